import ./fixtures { accepted, groups_of, record_of }

// Each group's number, in the order in which the groups were made.
fn texts(piles: [List<Int>], grouping: Grouping) -> List<Text> {
  found = numbers(accepted(record_of(piles), grouping))
  grouping.groups.keys().map(id => found.get(id)?.text() else "")
}

fn four_phases() -> Grouping { groups_of(:phase, [[1], [2], [3], [4]]) }

test "phases are numbered from the earliest, whichever was made first" {
  expect texts([[3, 1, 9, 4, 2]], four_phases()) == ["2", "4", "1", "3"]
  expect texts([], groups_of(:phase, [[1]])) == ["1"]
  expect texts([], Grouping()).is_empty()
}

test "unordered phases show the numbers that they could have, and the rest keep theirs" {
  expect texts([[1, 2, 4], [1, 3, 4]], four_phases()) == ["1", "2–3", "2–3", "4"]
  expect texts([[1, 2, 3]], four_phases()) == ["1–2", "2–3", "3–4", "1–4"]
  expect texts([[1, 3], [2, 3], [2, 4]], four_phases()) == ["1–3", "1–2", "3–4", "2–4"]
}

test "a structure outside a phase carries order along, and has no number" {
  grouping = groups_of(:phase, [[1], [4]])
    .changed(:gather([:deposit(2), :deposit(3)], :structure, "Between", none))
    .changed(:gather([:deposit(9)], :structure, "Unordered", none))
  expect texts([[1, 2], [3, 4]], grouping) == ["1", "2", "", ""]
}

test "a phase only has a number once it, or a structure in it, has a deposit" {
  grouping = groups_of(:phase, [[1], [], [3]]).changed(:gather([], :structure, "S", 2))
  expect texts([[1, 2, 3]], grouping) == ["1", "", "2", ""]
  expect texts([[1, 2, 3]], grouping.changed(:move([:deposit(2)], 4))) == ["1", "2", "3", ""]
}

test "a range is put in words that can't be read as a phase that lasted through it" {
  expect [3, 4, 5].map(highest => PhaseNumber { lowest: 3, highest }.in_words())
    == ["Phase 3", "Phase 3 or 4", "One of phases 3 to 5"]
}
