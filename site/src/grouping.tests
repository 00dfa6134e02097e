// Phase 2 holds deposit 30 and structure 1, which holds deposits 10 and 20.
fn nested() -> Grouping {
  Grouping()
    .changed(:gather([:deposit(10), :deposit(20)], :structure, "Track", none))
    .changed(:gather([:group(1), :deposit(30)], :phase, "Crossing", none))
}

test "a deposit is in its structure, and in that structure's phase" {
  grouping = nested()
  expect grouping.holders(:deposit(10)) == [1, 2]
  expect grouping.holders(:deposit(99)).is_empty()
  expect grouping.deposits_in(2) == [10, 20, 30]
  expect grouping.children(2) == [:group(1), :deposit(30)]
}

test "groups only nest one way" {
  grouping = nested()
  expect grouping.changed(:move([:group(2)], 1)) fails :nested_phase
  expect grouping.changed(:move([:group(1)], 1)) fails :nested_structure
  expect grouping.changed(:gather([:group(1)], :structure, "Outer", none)) fails :nested_structure
  expect grouping.changed(:move([:deposit(10)], 7)) fails :gone
}

test "dissolving a group passes its contents up one level" {
  expect nested().changed(:dissolve(1)).holders(:deposit(10)) == [2]

  unphased = nested().changed(:dissolve(2))
  expect unphased.holders(:deposit(10)) == [1]
  expect unphased.holders(:deposit(30)).is_empty()
}
