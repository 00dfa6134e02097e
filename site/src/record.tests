import ./fixtures { bare_deposits }

test "an entry that makes no sense is refused" {
  var record = bare_deposits([1, 2, 3])
  expect record.observe(1, 9) fails :unknown_deposit(9)
  expect record.observe(8, 1) fails :unknown_deposit(8)
  expect record.observe(2, 2) fails :over_itself(2)
  expect record.date(9, 1, 2) fails :unknown_deposit(9)
  expect record.date(1, 2, 1) fails :years_reversed
  expect record == bare_deposits([1, 2, 3])
}

test "a repeated entry is kept once, unless it has another source" {
  var record = bare_deposits([1, 2, 3])
  for source in ["Section 1", "Section 1", "Plan 4"] {
    record.observe(2, 1, source)
    record.date(1, 5, 9, source: source)
  }

  expect record.observations.size == 2 and record.dates.size == 2
}

test "removing a deposit takes only its own entries, whose ids aren't used again" {
  var record = bare_deposits([1, 2, 3])
  record.observe(3, 1)
  record.observe(2, 1)
  record.observe(3, 2)
  record.date(2, 5, 9)
  record.remove_deposit(2)
  record.observe(3, 1, "Plan 4")
  record.date(1, 5, 9)
  expect record.observations.keys() == [1, 4] and record.dates.keys() == [2]
}

test "an entry that's set aside keeps its number, and goes back to its place without its reason" {
  var record = bare_deposits([1, 2, 3])
  entries = [record.observe(2, 1), record.date(1, 5, 9)]
  record.observe(3, 2)
  record.date(2, 7, 12)
  before = copy record

  for entry in entries { record.set_aside(entry, "Roots") }
  record.set_aside(entries[0], "A burrow")
  expect record.observations.keys() == [2] and record.dates.keys() == [2]
  expect record.all_observations() == before.observations.values()
  expect record.all_dates() == before.dates.values() and record.entries_aside() == entries
  expect entries.map(entry => record.reason_for(entry) else "") == ["A burrow", "Roots"]

  for entry in entries { record.reinstate(entry) }
  expect json.encode(record) == json.encode(before)
}

test "repeating an entry that's set aside leaves it there, and other dates may disagree with it" {
  var record = bare_deposits([1, 2, 3])
  entries = [record.observe(2, 1), record.date(1, 5, 9)]
  for entry in entries { record.set_aside(entry, "Roots") }
  before = copy record
  expect [record.observe(2, 1), record.date(1, 5, 9)] == entries and record == before
  expect record.observe(2, 1, "Plan 4").id() == 2 and record.date(1, 20, 30).id() == 2
}

test "an entry that's set aside is removed as any other is, by itself or with its deposit" {
  var record = bare_deposits([1, 2, 3])
  entries = [record.observe(2, 1), record.observe(3, 2), record.date(1, 5, 9), record.date(3, 5, 9)]
  for entry in entries { record.set_aside(entry, "Roots") }
  record.remove_deposit(1)
  expect record.entries_aside() == [entries[1], entries[3]]
  record.remove(entries[1])
  record.remove(entries[3])
  expect record.entries_aside().is_empty()
}
