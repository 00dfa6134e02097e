import ./exporting
import ./fixtures {
  accepted, add_slips, deposits_along, groups_of, random_site, record_of, refused,
}
import ./matrix_plan
import ./remedies { suggest }

test "order is carried through loose deposits and through other phases" {
  phasing = accepted(record_of([[1, 2, 3], [4, 5]]), groups_of(:phase, [[1], [3, 4], [5], [9]]))
  expect deposits_along(phasing.why_before(1, 3) else []) == [(1, 2), (2, 3), (4, 5)]
  expect phasing.why_before(3, 1) is none
  expect phasing.unordered_with(1) == [4] and phasing.unordered_with(4) == [1, 2, 3]
  expect phasing.next_after(1) == [2]
  expect phasing.latest_first(none) == [3, 4, 2, 1]
}

test "a loose deposit may fall in the middle of a phase, but another phase may not" {
  record = record_of([[1, 2, 3]])
  _ = accepted(record, groups_of(:phase, [[1, 3]]))

  found = refused(record, groups_of(:phase, [[1, 3], [2]])).contradiction
  expect (found.first, found.second) == (:group(1), :group(2))
  expect deposits_along(found.before) == [(1, 2)] and deposits_along(found.after) == [(2, 3)]
}

test "a contradiction names the group that closes the circle, and not two bystanders" {
  found = refused(record_of([[1, 2, 3, 4]]), groups_of(:phase, [[2], [3], [1, 4]])).contradiction
  expect [found.first, found.second].has(:group(3))
}

test "the shortest circle is the one that is reported" {
  record = record_of([[1, 2, 3, 4, 5], [6, 7, 8]])
  found = refused(record, groups_of(:phase, [[1, 5], [3], [6, 8], [7]])).contradiction
  expect deposits_along(found.before + found.after) == [(6, 7), (7, 8)]
}

test "a record that contradicts itself is refused, even inside one group" {
  expect refused(record_of([[1, 2, 3, 1]]), groups_of(:phase, [[1, 2, 3]])).contradiction.level
    == :deposits

  var record = record_of([[1, 2]])
  record.date(1, 50, 60)
  record.date(2, 10, 20)
  found = refused(record, Grouping()).contradiction
  expect found.before[0].link is :observed(_) and found.after[0].link is :dated(_, _)
}

test "a deposit that isn't in the record can't be put in a group" {
  phasing = accepted(record_of([]), groups_of(:phase, [[1]]))
  expect phasing.regroup(:move([:deposit(2), :deposit(10)], 1)) fails :unrecorded(10)
  expect phasing.regroup(:gather([:deposit(10)], :structure, "S", 1)) fails :unrecorded(10)
}

test "two dates for one deposit have to share a year, unless the older is of reused wood" {
  var record = record_of([])
  record.date(1, 10, 19)
  (earliest, latest, is_reused, agrees) = each(
    (20, 30, false, false),
    (20, 30, true, false),
    (1, 9, false, false),
    (1, 9, true, true),
    (19, 30, false, true),
  )
  :date(date) = record.date(1, earliest, latest, is_reused: is_reused) else panic("it's a date")
  expect (record.date_against(date) is none) == agrees
  match judge(record, Grouping()) {
    :accepted(_) => expect agrees
    :refused(it) => expect not agrees and deposits_along(it.contradiction.before) == [(1, 1)]
  }
}

test "every order, range, line, refusal and split is the same as if what's aside were removed" (
  seed: u32,
  choice: u16,
) {
  var (aside, grouping) = random_site(seed, 10)
  _ = add_slips(seed, edit aside)
  var removed = copy aside
  entries = aside.all_dates().map(it => Entry.date(it))
    + aside.all_observations().map(it => Entry.observation(it))
  for at, entry in entries {
    if (choice >> (at % 16)) & 1 == 1 { continue }
    aside.set_aside(entry, "Doubtful")
    removed.remove(entry)
  }

  match (judge(aside, grouping), judge(removed, grouping)) {
    (:accepted(a), :accepted(b)) => {
      expect exporting.report(a) == exporting.report(b)
      expect matrix_plan.plan(a) == matrix_plan.plan(b)
    }
    (:refused(a), :refused(b)) => {
      expect a.contradiction == b.contradiction
      expect suggest(a).map(it => it.outcome.grouping) == suggest(b).map(it => it.outcome.grouping)
    }
    else => panic("only one was refused")
  }
}
