// How early and how late each deposit and group can be.
import ./events { Event, successions }
import ./grouping { Item }
import ./phasing { Phasing }
import ./record { Dating }
import ./years

// The years that something can fall in. Each limit is kept as the date that sets it.
pub data Span { not_before: Dating? = none, not_after: Dating? = none }

pub fn Span.text(self) -> Text {
  match (@not_before, @not_after) {
    (some(first), some(last)) => years.show_span(first.earliest, last.latest)
    (some(first), none) => "from {years.show(first.earliest)}"
    (none, some(last)) => "by {years.show(last.latest)}"
    (none, none) => "undated"
  }
}

pub type Spans { of_item: Map<Item, Span> }

pub fn Spans.new(phasing: Phasing) -> Spans {
  pairs = successions(phasing)
  dates = phasing.record.dates.values()
  floors = limits(dates, pairs, date => date.earliest)

  // A reused timber may have lain about for any time, so it sets no latest year.
  backward = pairs.reversed().map(((first, second)) => (second, first))
  ceilings = limits(dates.filter(date => not date.is_reused), backward, date => -date.latest)

  var of_item = Map<Item, Span>()
  for number, _ in phasing.record.deposits {
    of_item[:deposit(number)] = Span {
      not_before: floors.get(:laid(number)),
      not_after: ceilings.get(:laid(number)),
    }
  }

  for id, _ in phasing.grouping.groups {
    members = phasing.grouping.deposits_in(id).filter_map(number => of_item.get(:deposit(number)))
    of_item[:group(id)] = covering(members)
  }

  Spans { of_item }
}

pub fn Spans.of(self, item: Item) -> Span { @of_item.get(item) else Span {} }

// For each event, the strictest of the dates that reach it along the pairs.
fn limits(
  dates: [Dating],
  pairs: [(Event, Event)],
  strictness: fn(Dating) -> Int,
) -> Map<Event, Dating> {
  var found = Map<Event, Dating>()
  for date in dates.sorted_by(date => strictness(date)) { found[:laid(date.deposit)] = date }
  for (from, to) in pairs {
    offered = copy (found.get(from) else continue)
    if found.get(to) is some(held) and strictness(held) >= strictness(offered) { continue }
    found[to] = offered
  }

  found
}

// A group can begin as early as any of its deposits can, and end as late.
fn covering(spans: [Span]) -> Span {
  floors = spans.filter_map(span => span.not_before)
  ceilings = spans.filter_map(span => span.not_after)
  Span {
    not_before: if floors.size < spans.size { none } else { floors.min_by(date => date.earliest) },
    not_after: if ceilings.size < spans.size { none } else { ceilings.max_by(date => date.latest) },
  }
}
