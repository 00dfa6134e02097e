// Carries dates along the thread of time: earliest years forward, and latest years back.
import ./events { Event, Timing }
import ./record { Dating }

pub type Bound = earliest | latest

// The greater this is, the more that the date rules out.
fn Bound.strictness(self, date: Dating) -> Int {
  match self {
    :earliest => date.earliest
    :latest => -date.latest
  }
}

// Having no limit is the least strict.
pub fn Bound.is_as_strict(self, limit: Dating?, other: Dating?) -> Bool {
  claim result == match (limit, other) {
    (_, none) => true
    (none, _) => false
    (some(a), some(b)) if self == :earliest => a.earliest >= b.earliest
    (some(a), some(b)) => a.latest <= b.latest
  }

  date = other else return true
  limit is some(held) and @strictness(held) >= @strictness(date)
}

// A limit on `from` is a limit on `to` as well.
pub spec fn Bound.passes(self, timing: Timing, from: Event, to: Event) -> Bool {
  match self {
    :earliest => timing.of(from) <= timing.of(to)
    :latest => timing.of(to) <= timing.of(from)
  }
}

pub spec fn Bound.passes_along(self, timing: Timing, pairs: [(Event, Event)]) -> Bool {
  every pair in pairs { @passes(timing, pair.0, pair.1) }
}

// Each limit is one of the dates, and the pairs really do pass it from its deposit to its event.
pub spec fn are_founded(
  found: Map<Event, Dating>,
  bound: Bound,
  dates: [Dating],
  pairs: [(Event, Event)],
) -> Bool {
  every event, date in found {
    dates.has(date) and every timing: Timing {
      if bound.passes_along(timing, pairs) { bound.passes(timing, :laid(date.deposit), event) }
    }
  }
}

pub spec fn heeds_dates(found: Map<Event, Dating>, bound: Bound, dates: [Dating]) -> Bool {
  every date in dates { bound.is_as_strict(found.get(:laid(date.deposit)), date) }
}

pub spec fn is_settled(found: Map<Event, Dating>, bound: Bound, pairs: [(Event, Event)]) -> Bool {
  every pair in pairs { bound.is_as_strict(found.get(pair.1), found.get(pair.0)) }
}

// For each event, the strictest of the dates that reach it along the pairs. If those are in order,
// the first pass does all the work, and the second only finds that there's none left.
pub fn limits(bound: Bound, dates: [Dating], pairs: [(Event, Event)]) -> Map<Event, Dating> {
  claim are_founded(result, bound, dates, pairs)
  claim heeds_dates(result, bound, dates) and is_settled(result, bound, pairs)

  var found = Map<Event, Dating>()
  for at, date in dates {
    invariant are_founded(found, bound, dates, pairs) and heeds_dates(found, bound, dates[..at])

    event = Event.laid(date.deposit)
    if not bound.is_as_strict(found.get(event), date) { found[event] = date }
  }

  loop {
    invariant are_founded(found, bound, dates, pairs) and heeds_dates(found, bound, dates)

    var has_changed = false
    for at, (from, to) in pairs {
      invariant are_founded(found, bound, dates, pairs) and heeds_dates(found, bound, dates)
      invariant has_changed or is_settled(found, bound, pairs[..at])

      offered = copy (found.get(from) else continue)
      if bound.is_as_strict(found.get(to), offered) { continue }
      found[to] = offered
      has_changed = true
    }

    if not has_changed { return found }
  }
}
