// The numbers by which a site report calls its phases. They're worked out from the order alone, and
// never saved. No tie is broken, since a reader would take that for an order.
import ./grouping { Grouping }
import ./phasing { Phasing }

// The numbers that a phase could have. There's just one, unless it's unordered with another phase.
pub data PhaseNumber { lowest: Int, highest: Int }

pub fn PhaseNumber.is_settled(self) -> Bool { @lowest == @highest }

pub fn PhaseNumber.text(self) -> Text {
  if @is_settled() { "{@lowest}" } else { "{@lowest}–{@highest}" }
}

// A range could be misread as a phase that lasted through several, so this spells it out.
pub fn PhaseNumber.in_words(self) -> Text {
  match @highest - @lowest {
    0 => "Phase {@lowest}"
    1 => "Phase {@lowest} or {@highest}"
    else => "One of phases {@lowest} to {@highest}"
  }
}

// By the id of each phase that has a number.
pub type Numbers = Map<Int, PhaseNumber>

pub fn numbers(phasing: Phasing) -> Numbers {
  ids = numbered_phases(phasing.grouping)
  Map.of(ids, id => (id, number_among(phasing, ids, id)))
}

fn numbered_phases(grouping: Grouping) -> List<Int> {
  grouping.groups_in(none)
    .filter(id => grouping.group(id).kind == :phase and not grouping.deposits_in(id).is_empty())
}

// A phase is lowest if only those that must come before it do, and highest if all do that can.
fn number_among(phasing: Phasing, ids: [Int], id: Int) -> PhaseNumber {
  PhaseNumber {
    lowest: 1 + ids.count(other => phasing.is_before(other, id)),
    highest: ids.size - ids.count(other => phasing.is_before(id, other)),
  }
}
