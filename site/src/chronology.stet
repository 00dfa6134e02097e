// How early and how late each deposit and group can be.
import ./events { Event, Timing, is_succession, successions }
import ./evidence { is_recorded }
import ./grouping { Grouping, Item }
import ./limits { Bound, limits }
import ./phasing { Phasing }
import ./record { Dating, Observation }
import ./years

part proofs/chronology

// The years that something can fall in. Each limit is kept as the date that sets it.
pub data Span { not_before: Dating? = none, not_after: Dating? = none }

pub fn Span.text(self) -> Text {
  match (@not_before, @not_after) {
    (some(first), some(last)) => years.show_span(first.earliest, last.latest)
    (some(first), none) => "from {years.show(first.earliest)}"
    (none, some(last)) => "by {years.show(last.latest)}"
    (none, none) => "undated"
  }
}

pub spec fn Span.allows(self, year: Int) -> Bool {
  (if @not_before is some(date) { date.earliest <= year })
    and (if @not_after is some(date) { year <= date.latest })
}

// The dates are in the record, and however things really happened, the one was laid no later than
// this deposit and the other no earlier.
pub spec fn Span.cites_truly(self, phasing: Phasing, number: Int) -> Bool {
  (if @not_before is some(date) { sets_limit(phasing, :earliest, date, :laid(number)) })
    and (if @not_after is some(date) { sets_limit(phasing, :latest, date, :laid(number)) })
}

pub spec fn sets_limit(phasing: Phasing, bound: Bound, date: Dating, event: Event) -> Bool {
  phasing.record.dates.get(date.id) == date
    and (bound == :earliest or not date.is_reused)
    and every timing: Timing {
      if timing.fits(phasing) { bound.passes(timing, :laid(date.deposit), event) }
    }
}

// What's later begins no earlier, and what's earlier ends no later.
pub spec fn Span.leads_to(self, later: Span) -> Bool {
  Bound.earliest.is_as_strict(later.not_before, @not_before)
    and Bound.latest.is_as_strict(@not_after, later.not_after)
}

pub spec fn Span.is_inside(self, date: Dating) -> Bool {
  Bound.earliest.is_as_strict(@not_before, date)
    and (date.is_reused or Bound.latest.is_as_strict(@not_after, date))
}

// Deposit `b` is in a group that comes just after one that `a` is in.
pub spec fn follows_by_group(phasing: Phasing, a: Int, b: Int) -> Bool {
  any earlier in phasing.grouping.holders(:deposit(a)) {
    any later in phasing.grouping.holders(:deposit(b)) { phasing.is_just_before(earlier, later) }
  }
}

// The span takes in all the others, and each of its limits is one of theirs.
pub spec fn Span.covers(self, spans: [Span]) -> Bool {
  if spans.is_empty() { return self == Span {} }
  (every span in spans {
    Bound.earliest.is_as_strict(span.not_before, @not_before)
      and Bound.latest.is_as_strict(span.not_after, @not_after)
  })
    and (any span in spans { span.not_before == @not_before })
    and (any span in spans { span.not_after == @not_after })
}

pub type Spans { thread: Thread, of_group: Map<Int, Span> }

pub fn Spans.new(phasing: Phasing) -> Spans {
  // No range rules out a year in which its deposit, or one of its group's, could have been laid.
  claim every timing: Timing {
    every number: Int {
      if timing.fits(phasing) {
        result.of(:deposit(number)).allows(timing.of(:laid(number)))
          and every id in phasing.grouping.holders(:deposit(number)) {
            result.of(:group(id)).allows(timing.of(:laid(number)))
          }
      }
    }
  }

  claim every number: Int { result.of(:deposit(number)).cites_truly(phasing, number) }

  // Nor is a date overlooked, on its own deposit or on the way through observations and groups.
  claim every _, date in phasing.record.dates { result.of(:deposit(date.deposit)).is_inside(date) }
  claim every _, seen in phasing.record.observations {
    result.of(:deposit(seen.lower)).leads_to(result.of(:deposit(seen.upper)))
  } by {
    passes_through_observation(result.thread, phasing, seen)
  }

  claim every a: Int {
    every b: Int {
      if follows_by_group(phasing, a, b) { result.of(:deposit(a)).leads_to(result.of(:deposit(b))) }
    }
  } by {
    passes_through_groups(result.thread, phasing, a, b)
  }

  claim every id, _ in phasing.grouping.groups {
    result.of(:group(id)).covers(result.of_members(phasing.grouping, id))
  }

  thread = Thread(phasing)
  var of_group = Map<Int, Span>()
  for id, _ in phasing.grouping.groups {
    invariant every done, _ in phasing.grouping.groups {
      _rest.has(done)
        or (of_group.get(done) is some(span)
          and span.covers(thread.of_members(phasing.grouping, done)))
    }

    of_group[id] = covering(thread.of_members(phasing.grouping, id))
  }

  Spans { thread, of_group }
}

pub fn Spans.of(self, item: Item) -> Span {
  match item {
    :deposit(number) => @thread.at(:laid(number))
    :group(id) => @of_group.get(id) else Span {}
  }
}

pub spec fn Spans.of_members(self, grouping: Grouping, id: Int) -> [Span] {
  @thread.of_members(grouping, id)
}

// The limits on every event.
type Thread { floors: Map<Event, Dating>, ceilings: Map<Event, Dating> }

fn Thread.new(phasing: Phasing) -> Thread {
  claim every event, date in result.floors { sets_limit(phasing, :earliest, date, event) }
  claim every event, date in result.ceilings { sets_limit(phasing, :latest, date, event) }
  claim every _, date in phasing.record.dates { result.at(:laid(date.deposit)).is_inside(date) }
  claim result.follows(phasing)

  forward = successions(phasing)
  backward = turned_round(forward)
  prove every timing: Timing {
    every pair in forward {
      if timing.fits(phasing) { timing.of(pair.0) <= timing.of(pair.1) }
    }
  } by {
    events.keeps_succession(timing, phasing, pair.0, pair.1)
  }

  // A reused timber may have lain about for any time, so it sets no latest year.
  dates = phasing.record.dates.values()
  Thread {
    floors: limits(:earliest, dates, forward),
    ceilings: limits(:latest, dates.filter(date => not date.is_reused), backward),
  }
}

fn turned_round(pairs: [(Event, Event)]) -> List<(Event, Event)> {
  claim every pair in pairs { result.has((pair.1, pair.0)) }
  claim every pair in result { pairs.has((pair.1, pair.0)) }

  pairs.reversed().map(((first, second)) => (second, first))
}

fn Thread.at(self, event: Event) -> Span {
  Span { not_before: @floors.get(event), not_after: @ceilings.get(event) }
}

fn Thread.of_members(self, grouping: Grouping, id: Int) -> List<Span> {
  claim every number: Int {
    if grouping.holders(:deposit(number)).has(id) { result.has(@at(:laid(number))) }
  }

  claim every span in result {
    any number: Int {
      grouping.holders(:deposit(number)).has(id) and span == @at(:laid(number))
    }
  }

  grouping.deposits_in(id).map(number => @at(:laid(number)))
}

spec fn Thread.follows(self, phasing: Phasing) -> Bool {
  every first: Event {
    every second: Event {
      if is_succession(phasing, first, second) { @at(first).leads_to(@at(second)) }
    }
  }
}

// A group can begin as early as any of its deposits can, and end as late.
fn covering(spans: [Span]) -> Span {
  claim result.covers(spans)

  var whole = copy (spans.first() else return Span {})
  for span in spans {
    if not Bound.earliest.is_as_strict(span.not_before, whole.not_before) {
      whole.not_before = span.not_before
    }

    if not Bound.latest.is_as_strict(span.not_after, whole.not_after) {
      whole.not_after = span.not_after
    }
  }

  whole
}
