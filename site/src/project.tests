import ./fixtures { record_of, two_phases }

test "a save that was edited out of shape can't be read" {
  whole = Project { record: record_of([[1, 2]]), grouping: two_phases() }
  text = json.encode(whole)
  expect read_saved(text) == whole

  (from, to) = each(
    (`"upper":2`, `"upper":20`),
    (`"upper":2`, `"upper":1`),
    (`"last_observation":1`, `"last_observation":0`),
    (`"parent":3`, `"parent":2`),
    (`"newest":4`, `"newest":3`),
  )
  expect text.contains(from) and read_saved(text.replace(from, to)) is none
}

test "what's set aside is saved with its reason, and is checked as it's read" {
  var record = record_of([[1, 2]])
  record.set_aside(record.observe(1, 2), "A burrow")
  record.set_aside(record.date(7, 5, 9), "Roots")
  whole = Project { record, grouping: two_phases() }
  text = json.encode(whole)
  expect read_saved(text) == whole

  (from, to) = each(
    (`"Roots"`, `" "`),
    (`"upper":1`, `"upper":20`),
    (`"deposit":7`, `"deposit":70`),
    (`"last_date":1`, `"last_date":0`),
    (`[2,{"entry":{"id":2`, `[1,{"entry":{"id":1`),
  )
  expect text.contains(from) and read_saved(text.replace(from, to)) is none
}

test "a save from before entries could be set aside opens with none" {
  text = `{"record":{"title":"Corlea","deposits":[[1,{"number":1,"material":"other","description":""}],[2,{"number":2,"material":"other","description":""}]],"observations":[[1,{"id":1,"upper":2,"lower":1,"source":""}]],"dates":[[1,{"id":1,"deposit":1,"earliest":5,"latest":9,"is_reused":false,"source":""}]],"last_observation":1,"last_date":1},"grouping":{"groups":[],"homes":[],"newest":0}}`
  record = (read_saved(text) else panic("it can be read")).record
  expect record.observations.size == 1 and record.dates.size == 1
  expect record.entries_aside().is_empty()
}
