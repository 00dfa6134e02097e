// Lemmas about the order of groups.
part of phasing

pub proof fn never_both_ways(phasing: Phasing, a: Int, b: Int) {
  claim not (phasing.is_before(a, b) and phasing.is_before(b, a))

  // Both questions are put to the same order, which has no circle.
  pair = peers(phasing.grouping, a, b)
  if phasing.orders.get(pair.parent) is some(found) {
    prove not found.are_tangled(pair.first, pair.second)
  }
}

pub proof fn order_carries_on(phasing: Phasing, a: Int, b: Int, c: Int) {
  require phasing.grouping.are_siblings(a, b) and phasing.grouping.are_siblings(b, c)
  require phasing.is_before(a, b) and phasing.is_before(b, c)
  claim phasing.is_before(a, c)

  never_both_ways(phasing, a, b)
  every_order_has_a_chain(phasing, a, b)
  every_order_has_a_chain(phasing, b, c)
  misses_no_order(phasing, phasing.way(a, b) + phasing.way(b, c), a, c)
}

pub spec fn all_siblings(grouping: Grouping, ids: [Int]) -> Bool {
  every a in ids {
    every b in ids { grouping.are_siblings(a, b) }
  }
}

// Whatever is later than `b` is later than `a`, and so is `b` itself.
proof fn fewer_are_later(phasing: Phasing, ids: [Int], a: Int, b: Int) {
  require all_siblings(phasing.grouping, ids) and ids.has(a) and ids.has(b)
  claim if phasing.is_before(a, b) { phasing.count_later(ids, b) < phasing.count_later(ids, a) }

  if phasing.is_before(a, b) {
    prove every c in ids {
      if phasing.is_before(b, c) { phasing.is_before(a, c) }
    } by {
      order_carries_on(phasing, a, b, c)
    }

    counts_less(ids, c => phasing.is_before(b, c), c => phasing.is_before(a, c))
  }
}

pub proof fn counts_less(ids: [Int], narrow: fn(Int) -> Bool, wide: fn(Int) -> Bool) {
  require every id in ids {
    if narrow(id) { wide(id) }
  }

  claim ids.count(narrow) <= ids.count(wide)
  claim if any id in ids { wide(id) and not narrow(id) } { ids.count(narrow) < ids.count(wide) }

  if ids.size > 0 { counts_less(ids[1..], narrow, wide) }
}

// Going back from `last` ends at a group that has none before it.
pub proof fn one_is_first(phasing: Phasing, ids: [Int], last: Int) {
  require all_siblings(phasing.grouping, ids) and ids.has(last)
  claim any first in ids {
    (first == last or phasing.is_before(first, last))
      and every other in ids { not phasing.is_before(other, first) }
  }

  decreases ids.size - phasing.count_later(ids, last)

  if ids.first_where(other => phasing.is_before(other, last)) is some(earlier) {
    fewer_are_later(phasing, ids, earlier, last)
    one_is_first(phasing, ids, earlier)
    prove every first in ids {
      if phasing.is_before(first, earlier) { phasing.is_before(first, last) }
    } by {
      order_carries_on(phasing, first, earlier, last)
    }
  }
}

proof fn heeds_link(phasing: Phasing, link: Link, a: Int, b: Int) {
  require evidence.is_recorded(phasing.record, link)
  require holds_apart(phasing.grouping, a, link.earlier(), b, link.later())
  claim phasing.is_before(a, b)

  level = evidence.Level.groups(peers(phasing.grouping, a, b).parent)
  misses_no_order(phasing, [evidence.carry_up(phasing.grouping, level, link)], a, b)
}

// Some link of the circle is new, and so touches the entry's deposit. Begin the circle there.
proof fn finds_any_new_circle(
  phasing: Phasing,
  record: Record,
  entry: Entry,
  reach: search.Reach,
  circle: [Link],
) {
  require changes_only(phasing.record, record, entry, :in_force)
  require reach.start == :deposit(entry.deposit())
  require every step: Step {
    reach.steps.has(step) == evidence.is_evidence(record, phasing.grouping, :deposits, step)
  }

  claim if is_circle(record, circle) { reach.has(reach.start) }

  if is_circle(record, circle)
      and circle.find_where(link => not evidence.is_recorded(phasing.record, link)) is some(at) {
    evidence.rests_on_what_is_in_force(phasing.record, circle[at])
    evidence.rests_on_what_is_in_force(record, circle[at])

    // The entry is all that has changed, so the new link has to rest on it.
    prove circle[at].rests_on(entry)
    first = if circle[at].earlier() == entry.deposit() {
      at
    } else if at + 1 < circle.size {
      at + 1
    } else {
      0
    }

    goes_round(record, phasing.grouping, reach, circle, first)
  }
}

proof fn goes_round(
  record: Record,
  grouping: Grouping,
  reach: search.Reach,
  circle: [Link],
  first: Int,
) {
  require is_circle(record, circle) and 0 <= first < circle.size
  require reach.start == :deposit(circle[first].earlier())
  require every step: Step {
    reach.steps.has(step) == evidence.is_evidence(record, grouping, :deposits, step)
  }

  claim reach.has(reach.start)

  chain = circle.map(link => evidence.carry_up(grouping, :deposits, link))
  search.misses_nothing(reach, chain[first..] + chain[..first], reach.start)
}
