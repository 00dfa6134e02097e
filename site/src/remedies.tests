import ./fixtures { groups_of, random_site, record_of, refused }
import ./phasing { judge }

// Each group at the top of the outline, from the earliest to the latest.
fn outline(remedy: Remedy) -> List<(Text, List<Int>)> {
  grouping = remedy.outcome.grouping
  ids = remedy.outcome.latest_first(none).reversed()
  ids.map(id => (grouping.name_of(:group(id)), grouping.deposits_in(id).sorted()))
}

test "a phase is split where the other passes through it, or the two are joined" {
  found = suggest(refused(record_of([[1, 2, 3, 4]]), groups_of(:phase, [[1, 2, 4, 9], [3]])))
  expect found.size == 2
  expect outline(found[0]) == [("A", [1, 2, 9]), ("B", [3]), ("A (later)", [4])]
  expect outline(found[1]) == [("A", [1, 2, 3, 4, 9])]
}

test "the smaller side is the one that leaves" {
  found = suggest(refused(record_of([[1, 2, 3, 4]]), groups_of(:phase, [[1, 3, 4], [2]])))
  expect outline(found[0]) == [("A (earlier)", [1]), ("B", [2]), ("A", [3, 4])]
}

test "a structure is kept whole where it can be" {
  grouping = groups_of(:structure, [[1, 5, 6], [3, 9], [2]])
    .changed(:gather([:group(1), :group(2)], :phase, "P", none))
  found = suggest(refused(record_of([[1, 2, 3]]), grouping))
  expect outline(found[0]) == [("P", [1, 5, 6]), ("C", [2]), ("P (later)", [3, 9])]
  expect found[1].outcome.grouping.groups_in(4) == [1, 2, 3]
}

test "a structure that straddles the other phase is cut along with its own" {
  grouping =
    groups_of(:structure, [[1, 3, 5], [2]]).changed(:gather([:group(1)], :phase, "P", none))
  after = suggest(refused(record_of([[1, 2, 3]]), grouping))[0].outcome.grouping
  expect after.holders(:deposit(3)).map(id => after.name_of(:group(id)))
    == ["A (later)", "P (later)"]
}

test "groups that interleave take more than one cut" {
  found = suggest(refused(record_of([[1, 2, 3, 4]]), groups_of(:phase, [[1, 3], [2, 4]])))
  expect outline(found[0]).map(((_, deposits)) => deposits) == [[1], [2], [3], [4]]
}

test "every circle of groups has a split, which loses no deposit and alters no record" (seed: u32) {
  (record, grouping) = random_site(seed, 12)
  :refused(refusal) = judge(record, grouping) else return
  found = suggest(refusal)
  expect found.any(remedy => remedy.plan is :split(_)) == (refusal.contradiction.level != :deposits)
  for remedy in found {
    expect remedy.outcome.record == record
    expect remedy.outcome.grouping.homes.keys().sorted() == grouping.homes.keys().sorted()
  }
}

// The group at the top of the outline that each deposit is in.
fn tops(grouping: Grouping) -> Map<Int, Int?> {
  Map.of(grouping.homes.keys(), number => (number, grouping.holders(:deposit(number)).last()))
}

fn check_split(before: Grouping, after: Grouping, cuts: [(Cut, Int)]) {
  var expected = tops(before)
  for (cut, made) in cuts {
    expect not cut.deposits.is_empty() and not before.groups.has(made)
    expect after.group(made).kind == after.group(cut.group).kind
    if after.group(made).parent is not none { continue }
    for number in cut.deposits {
      expect expected.get(number) == some(some(cut.group))
      expected[number] = made
    }
  }

  expect tops(after) == expected
  for id, group in before.groups { expect after.group(id).name == group.name }

  // A split never brings together what was apart.
  for a, home in after.homes {
    for b in after.homes.keys().filter(other => after.homes.get(other) == home) {
      expect before.homes.get(a) == before.homes.get(b)
    }
  }
}

fn check_join(before: Grouping, after: Grouping, host: Int, others: [Int]) {
  joining = ([host] + others).flat_map(id => before.deposits_in(id))
  expect not others.is_empty() and after.deposits_in(host).sorted() == joining.sorted()
  for number, home in before.homes {
    if not others.has(home) { expect after.homes.get(number) == home }
  }
}

test "a remedy moves the deposits that it says it will, and no others" (seed: u32) {
  (record, grouping) = random_site(seed, 6 + seed % 20)
  :refused(refusal) = judge(record, grouping) else return
  for remedy in suggest(refusal) {
    match remedy.plan {
      :split(cuts) => check_split(grouping, remedy.outcome.grouping, cuts)
      :join(host, others) => check_join(grouping, remedy.outcome.grouping, host, others)
    }
  }
}
