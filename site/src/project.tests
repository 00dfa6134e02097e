import ./fixtures { record_of, two_phases }

test "a save that was edited out of shape can't be read" {
  whole = Project { record: record_of([[1, 2]]), grouping: two_phases() }
  text = json.encode(whole)
  expect read_saved(text) == whole

  (from, to) = each(
    (`"upper":2`, `"upper":20`),
    (`"upper":2`, `"upper":1`),
    (`"last_observation":1`, `"last_observation":0`),
    (`"parent":3`, `"parent":2`),
    (`"newest":4`, `"newest":3`),
  )
  expect text.contains(from) and read_saved(text.replace(from, to)) is none
}
