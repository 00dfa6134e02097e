import ./fixtures { accepted, groups_of, record_of }

test "a date in one trench limits deposits in another, through the order of their phases" {
  var record = record_of([[1, 2]])
  record.date(5, 100, 120)
  record.date(6, 110, 300)
  spans = Spans(accepted(record, groups_of(:phase, [[1, 5], [2, 6, 7], []])))
  expect spans.of(:deposit(7)).text() == "from AD 100"
  expect spans.of(:deposit(1)).text() == "by AD 300"
  expect spans.of(:deposit(6)).text() == "AD 110–300"
  expect spans.of(:group(2)).text() == "from AD 100"
  expect spans.of(:group(3)).text() == "undated"
}

test "an old timber reused high in the bog takes the date of what is under it" {
  var record = record_of([[1, 2]])
  record.date(1, 200, 200)
  record.date(2, 50, 50, is_reused: true)
  spans = Spans(accepted(record, groups_of(:phase, [])))
  expect spans.of(:deposit(2)).text() == "from AD 200"
}
