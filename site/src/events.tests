import ./fixtures { accepted, groups_of, record_of }

// The proofs of the date ranges would say nothing if no timing could fit.
test "a timing fits if it keeps to the observations, the dates and the order of the groups" {
  var record = record_of([[1, 2]])
  record.date(1, 10, 20)
  phasing = accepted(record, groups_of(:phase, [[1], [2]]))
  laid = each(9, 10, 20, 21)

  var years = Map<Event, Int>()
  for event in [Event.begins(1), :laid(1), :ends(1)] { years[event] = laid }
  for event in [Event.begins(2), :laid(2), :ends(2)] { years[event] = 30 }
  claim Timing { years }.fits(phasing) == (10 <= laid <= 20)
}
