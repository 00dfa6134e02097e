// Ways out of a contradiction. Each one holds a Phasing, so none that's offered can itself have a
// circle. That the search for them always ends well is only tested.
import ./evidence { Step, unit_of }
import ./grouping { Grouping, Item }
import ./order { Order }
import ./phasing { Phasing, Refusal }
import ./search { Network }

pub type Side = earlier | later

// These deposits leave a group for a new one, since they lie on that side of the rival.
pub data Cut { group: Int, rival: Int, side: Side, deposits: List<Int> }

// The cuts of a split are each paired with the group that they make.
pub type Plan = split(List<(Cut, Int)>) | join(host: Int, others: List<Int>)
pub data Remedy { plan: Plan, outcome: Phasing }

// The record is just as it was proposed, and no deposit has fallen loose or been drawn in.
pub spec fn loses_nothing(refusal: Refusal, remedy: Remedy) -> Bool {
  identical(remedy.outcome.record, refusal.record)
    and groups_the_same_deposits(remedy.outcome.grouping, refusal.grouping)
}

pub spec fn groups_the_same_deposits(a: Grouping, b: Grouping) -> Bool {
  every number: Int { a.homes.has(number) == b.homes.has(number) }
}

// The split that moves the fewest deposits comes first. There are no remedies for a record that
// contradicts itself, since no grouping can help that.
pub fn suggest(refusal: Refusal) -> List<Remedy> {
  claim if succeeds {
    every remedy in result { loses_nothing(refusal, remedy) }
  }

  claim if succeeds {
    if refusal.contradiction.level == :deposits {
      result.is_empty()
    } else {
      result.size > 0 and result[0].plan is :split(_)
    }
  }

  :group(first) = refusal.contradiction.first else return []
  :group(second) = refusal.contradiction.second else return []
  var openings =
    [(first, second), (second, first)].filter_map(((a, b)) => cut_around(refusal, a, b))
  if openings.is_empty() { openings.push(next_cut(refusal)) }

  var found = openings.map(cut => split_until_clear(refusal, cut))
  found.sort_by(remedy => upheaval(remedy.plan))

  // A split that needs more cuts than the other began in the wrong place.
  (fewest_cuts, _) = upheaval(found[0].plan)
  found.retain(remedy => upheaval(remedy.plan).0 == fewest_cuts)
  if joined(refusal, first) is some(remedy) { found.push(remedy) }
  found
}

// How many cuts a plan makes, and how many deposits they move.
fn upheaval(plan: Plan) -> (Int, Int) {
  :split(cuts) = plan else return (0, 0)
  (cuts.size, cuts.sum(((cut, _)) => cut.deposits.size))
}

// One cut may uncover another circle, so this goes on. It ends, since each cut makes a group
// smaller.
fn split_until_clear(refusal: Refusal, opening: Cut) -> Remedy {
  claim if succeeds { result.plan is :split(_) and loses_nothing(refusal, result) }

  var current = copy refusal, cut = copy opening
  var cuts = List<(Cut, Int)>()
  loop {
    invariant identical(current.record, refusal.record)

    grouping = after_cut(current.grouping, cut)
    cuts.push((cut, grouping.newest))
    match current.retry(grouping) {
      :accepted(outcome) => return Remedy { plan: :split(cuts), outcome }
      :refused(again) => (cut, current) = (next_cut(again), again)
    }
  }
}

// Of the groups in a tangle, the one with the very earliest deposit can always be cut.
fn next_cut(refusal: Refusal) -> Cut {
  for (group, rival) in tangled_groups(refusal) {
    if cut_around(refusal, group, rival) is some(cut) { return cut }
  }

  panic("a tangle always has a group that can be cut")
}

fn tangled_groups(refusal: Refusal) -> List<(Int, Int)> {
  parent = refusal.grouping.parent_of(refusal.contradiction.first)
  siblings = refusal.grouping.groups_in(parent).map(id => Item.group(id))
  pairs = Order(refusal.record, refusal.grouping, :groups(parent), siblings).tangled_pairs()
  pairs.filter_map(pair => if pair is (:group(a), :group(b)) { some((a, b)) } else { none })
}

// Finds where the rival passes through a group. A phase is cut between its structures if that
// parts it cleanly, and otherwise through them.
fn cut_around(refusal: Refusal, group: Int, rival: Int) -> Cut? {
  var (earlier, later) = sides(refusal, group, rival, [group])
  if earlier.any(number => later.has(number)) {
    (earlier, later) = sides(refusal, group, rival, [group] + refusal.grouping.groups_in(group))
  }

  if earlier.is_empty() or later.is_empty() { return none }
  (side, deposits) = if later.size <= earlier.size {
    (Side.later, later)
  } else {
    (Side.earlier, earlier)
  }

  if deposits.size == refusal.grouping.deposits_in(group).size { return none }
  Cut { group, rival, side, deposits }
}

// The group's deposits that come before the rival, and those that come after it, once the `opened`
// groups no longer hold their contents together.
fn sides(refusal: Refusal, group: Int, rival: Int, opened: [Int]) -> (List<Int>, List<Int>) {
  var apart = copy refusal.grouping
  for id in opened { apart = apart.changed(:dissolve(id)) }

  level = refusal.contradiction.level
  steps = evidence.steps(refusal.record, apart, level)
  before =
    Network(steps.map(step => Step { ..step, from: step.to, to: step.from })).reach(:group(rival))
  after = Network(steps).reach(:group(rival))
  members = refusal.grouping.deposits_in(group).sorted()
  (
    members.filter(number => before.has(unit_of(apart, level, number))),
    members.filter(number => after.has(unit_of(apart, level, number))),
  )
}

// A structure that the cut passes through is cut too.
fn after_cut(grouping: Grouping, cut: Cut) -> Grouping {
  claim if succeeds { groups_the_same_deposits(result, grouping) }

  var next = copy grouping
  var leaving = cut.deposits
    .filter(number => grouping.homes.get(number) == cut.group)
    .map(number => Item.deposit(number))
  for id in grouping.groups_in(cut.group) {
    invariant groups_the_same_deposits(next, grouping)
    invariant every item in leaving {
      if item is :deposit(number) { grouping.homes.has(number) }
    }

    members = grouping.deposits_in(id)
    deposits = members.filter(number => cut.deposits.has(number))
    if deposits.is_empty() { continue }
    if deposits.size == members.size {
      leaving.push(:group(id))
    } else {
      next = after_cut(next, Cut { ..cut, group: id, deposits })
      leaving.push(:group(next.newest))
    }
  }

  group = grouping.group(cut.group)
  name = next.unused_name("{group.name} ({cut.side.name})")
  next.changed(:gather(leaving, group.kind, name, group.parent))
}

// Perhaps the tangled groups are really one. They go into the largest, and a phase for choice.
fn joined(refusal: Refusal, first: Int) -> Remedy? {
  claim if succeeds and result is some(remedy) { loses_nothing(refusal, remedy) }

  var grouping = copy refusal.grouping
  tangle = [first] + tangled_groups(refusal).filter(((a, _)) => a == first).map(((_, b)) => b)
  host = try tangle.max_by(id => (grouping.group(id).kind == :phase, grouping.deposits_in(id).size))
  others = tangle.filter(id => id != host)
  for id in others {
    invariant groups_the_same_deposits(grouping, refusal.grouping)

    grouping = absorbed(grouping, id, host)
  }

  :accepted(outcome) = refusal.retry(grouping) else return none
  Remedy { plan: :join(host, others), outcome }
}

// A group of the host's own kind hands over its contents, and a structure goes into a phase whole.
fn absorbed(grouping: Grouping, id: Int, host: Int) -> Grouping {
  proved require id != host
  claim if succeeds { groups_the_same_deposits(result, grouping) }

  if grouping.group(id).kind != grouping.group(host).kind {
    return grouping.changed(:move([:group(id)], host))
  }

  emptied = grouping.changed(:move(grouping.children(id), host))
  emptied.changed(:dissolve(id))
}
