// Lemmas about counting the phases that come before and after one.
part of numbering

spec fn has_no_repeats(ids: [Int]) -> Bool {
  every j in 0..ids.size {
    every i in 0..j { ids[i] != ids[j] }
  }
}

spec fn keeps_to_order(phasing: Phasing, ids: [Int], a: Int, b: Int) -> Bool {
  (first, second) = (number_among(phasing, ids, a), number_among(phasing, ids, b))
  if phasing.is_before(a, b) {
    first.lowest < second.lowest and first.highest < second.highest
  } else {
    second.lowest <= first.highest
  }
}

proof fn compares_truly(phasing: Phasing, ids: [Int], a: Int, b: Int) {
  require all_siblings(phasing.grouping, ids) and ids.has(a) and ids.has(b)
  claim keeps_to_order(phasing, ids, a, b)

  if phasing.is_before(a, b) {
    prove every c in ids {
      (if phasing.is_before(c, a) { phasing.is_before(c, b) })
        and (if phasing.is_before(b, c) { phasing.is_before(a, c) })
    } by {
      if phasing.is_before(c, a) { order_carries_on(phasing, c, a, b) }
      if phasing.is_before(b, c) { order_carries_on(phasing, a, b, c) }
    }

    counts_less(ids, c => phasing.is_before(c, a), c => phasing.is_before(c, b))
    counts_less(ids, c => phasing.is_before(b, c), c => phasing.is_before(a, c))
  } else {
    // Nothing is both after `a` and before `b`, and `a` itself is neither.
    prove every c in ids { not (phasing.is_before(a, c) and phasing.is_before(c, b)) } by {
      if phasing.is_before(a, c) and phasing.is_before(c, b) { order_carries_on(phasing, a, c, b) }
    }

    counts_apart(ids, c => phasing.is_before(a, c), c => phasing.is_before(c, b))
  }
}

// If no id passes both tests, each passes the one, the other or neither.
proof fn counts_apart(ids: [Int], one: fn(Int) -> Bool, other: fn(Int) -> Bool) {
  require every id in ids { not (one(id) and other(id)) }
  claim ids.count(one) + ids.count(other) + ids.count(id => not one(id) and not other(id))
    == ids.size

  if ids.size > 0 { counts_apart(ids[1..], one, other) }
}

spec fn is_no_wider_than_needed(phasing: Phasing, ids: [Int], id: Int) -> Bool {
  number = number_among(phasing, ids, id)
  (number.lowest == number.highest) == every other in ids { not phasing.are_unordered(id, other) }
}

proof fn settles_if_ordered(phasing: Phasing, ids: [Int], id: Int) {
  require all_siblings(phasing.grouping, ids) and has_no_repeats(ids) and ids.has(id)
  claim is_no_wider_than_needed(phasing, ids, id)

  prove every c in ids { not (phasing.is_before(id, c) and phasing.is_before(c, id)) } by {
    never_both_ways(phasing, id, c)
  }

  counts_apart(ids, c => phasing.is_before(id, c), c => phasing.is_before(c, id))
  counts_once(ids, id, c => not phasing.is_before(id, c) and not phasing.is_before(c, id))
}

proof fn counts_once(ids: [Int], id: Int, passes: fn(Int) -> Bool) {
  require has_no_repeats(ids) and ids.has(id) and passes(id)
  claim (ids.count(passes) == 1) == every other in ids { other == id or not passes(other) }
}

spec fn could_be(phasing: Phasing, ids: [Int], id: Int, place: Int) -> Bool {
  number = number_among(phasing, ids, id)
  number.lowest <= place <= number.highest
}

// If the phase that could have the place before can't have this one, the first one after it can.
proof fn skips_none(phasing: Phasing, ids: [Int], place: Int) {
  require all_siblings(phasing.grouping, ids) and 1 <= place <= ids.size
  claim any id in ids { could_be(phasing, ids, id, place) }

  decreases place

  if place == 1 {
    one_is_first(phasing, ids, ids[0])
    if ids.first_where(id => ids.all(c => not phasing.is_before(c, id))) is some(first) {
      compares_truly(phasing, ids, first, first)
      prove could_be(phasing, ids, first, place)
    }
  } else {
    skips_none(phasing, ids, place - 1)
    if ids.first_where(id => could_be(phasing, ids, id, place - 1)) is some(last)
        and not could_be(phasing, ids, last, place) {
      later = ids.filter(c => phasing.is_before(last, c))
      one_is_first(phasing, later, later[0])
      if later.first_where(id => later.all(c => not phasing.is_before(c, id))) is some(next) {
        compares_truly(phasing, ids, last, next)
        counts_apart(ids, c => phasing.is_before(last, c), c => phasing.is_before(c, next))

        // Its range ends later than `last`'s, and begins no later than just after that.
        prove could_be(phasing, ids, next, place)
      }
    }
  }
}
