// The numbers by which a site report calls its phases. They're worked out from the order alone, and
// never saved. No tie is broken, since a reader would take that for an order.
import ./grouping { Grouping, Kind }
import ./phasing {
  Phasing, all_siblings, counts_less, never_both_ways, one_is_first, order_carries_on,
}

part proofs/numbering

// The numbers that a phase could have. There's just one, unless it's unordered with another phase.
pub data PhaseNumber { lowest: Int, highest: Int }

pub fn PhaseNumber.is_settled(self) -> Bool { @lowest == @highest }

pub fn PhaseNumber.text(self) -> Text {
  if @is_settled() { "{@lowest}" } else { "{@lowest}–{@highest}" }
}

// A range could be misread as a phase that lasted through several, so this spells it out.
pub fn PhaseNumber.in_words(self) -> Text {
  match @highest - @lowest {
    0 => "Phase {@lowest}"
    1 => "Phase {@lowest} or {@highest}"
    else => "One of phases {@lowest} to {@highest}"
  }
}

// By the id of each phase that has a number.
pub type Numbers = Map<Int, PhaseNumber>

pub spec fn is_numbered(grouping: Grouping, id: Int) -> Bool {
  grouping.kind_of(id) == Kind.phase
    and any number: Int { grouping.holders(:deposit(number)).has(id) }
}

pub fn numbers(phasing: Phasing) -> Numbers {
  claim every id: Int { result.has(id) == is_numbered(phasing.grouping, id) }

  // They run from 1 to the count of such phases, and none is skipped.
  claim every _, number in result { 1 <= number.lowest <= number.highest <= result.size }
  claim every place in 1..=result.size {
    any _, number in result { number.lowest <= place <= number.highest }
  }

  // An earlier phase has the lower number, or a range that's lower at both ends.
  claim every a, first in result {
    every b, second in result {
      if phasing.is_before(a, b) {
        first.lowest < second.lowest and first.highest < second.highest
      }
    }
  }

  // A reader who goes by the numbers is never told of an order that the evidence doesn't give.
  claim every a, first in result {
    every b, second in result {
      if first.highest < second.lowest { phasing.is_before(a, b) }
    }
  }

  // Nor is a single number held back from a phase that's in order with all the others.
  claim every id, number in result {
    (number.lowest == number.highest)
      == every other, _ in result { not phasing.are_unordered(id, other) }
  }

  ids = numbered_phases(phasing.grouping)
  prove every a in ids {
    every b in ids { keeps_to_order(phasing, ids, a, b) }
  } by {
    compares_truly(phasing, ids, a, b)
  }

  prove every id in ids { is_no_wider_than_needed(phasing, ids, id) } by {
    settles_if_ordered(phasing, ids, id)
  }

  prove every place in 1..=ids.size {
    any id in ids { could_be(phasing, ids, id, place) }
  } by {
    skips_none(phasing, ids, place)
  }

  Map.of(ids, id => (id, number_among(phasing, ids, id)))
}

fn numbered_phases(grouping: Grouping) -> List<Int> {
  claim every id: Int { result.has(id) == is_numbered(grouping, id) }
  claim all_siblings(grouping, result) and has_no_repeats(result)

  grouping.groups_in(none)
    .filter(id => grouping.group(id).kind == :phase and has_deposits(grouping, id))
}

fn has_deposits(grouping: Grouping, id: Int) -> Bool {
  claim result == any number: Int { grouping.holders(:deposit(number)).has(id) }

  first = grouping.deposits_in(id).first() else return false
  prove grouping.holders(:deposit(first)).has(id)
  true
}

// A phase is lowest if only those that must come before it do, and highest if all do that can.
fn number_among(phasing: Phasing, ids: [Int], id: Int) -> PhaseNumber {
  PhaseNumber {
    lowest: 1 + ids.count(other => phasing.is_before(other, id)),
    highest: ids.size - ids.count(other => phasing.is_before(id, other)),
  }
}
