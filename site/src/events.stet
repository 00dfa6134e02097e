// Puts deposits and groups on one thread of time.
import graph
import ./evidence { Link, is_recorded }
import ./phasing { Phasing }

pub type Event = laid(deposit: Int) | begins(group: Int) | ends(group: Int)

// A guess at the year of every event.
pub data Timing { years: Map<Event, Int> }

pub spec fn Timing.of(self, event: Event) -> Int { @years.get(event) else 0 }

// This is the one definition of "it could have happened in those years".
pub spec fn Timing.fits(self, phasing: Phasing) -> Bool {
  (every _, seen in phasing.record.observations {
    @of(:laid(seen.lower)) <= @of(:laid(seen.upper))
  })
    and (every _, date in phasing.record.dates {
      date.earliest <= @of(:laid(date.deposit))
        and (date.is_reused or @of(:laid(date.deposit)) <= date.latest)
    })
    and (every number: Int {
      every id in phasing.grouping.holders(:deposit(number)) {
        @of(:begins(id)) <= @of(:laid(number)) <= @of(:ends(id))
      }
    })
    and every a: Int {
      every b: Int {
        if phasing.is_before(a, b) { @of(:ends(a)) <= @of(:begins(b)) }
      }
    }
}

pub spec fn is_succession(phasing: Phasing, first: Event, second: Event) -> Bool {
  match (first, second) {
    (:laid(a), :laid(b)) => any link: Link {
      is_recorded(phasing.record, link) and link.earlier() == a and link.later() == b
    }
    (:begins(id), :laid(number)) | (:laid(number), :ends(id)) =>
      phasing.grouping.holders(:deposit(number)).has(id)
    (:ends(a), :begins(b)) => phasing.is_just_before(a, b)
    else => false
  }
}

pub proof fn keeps_succession(timing: Timing, phasing: Phasing, first: Event, second: Event) {
  require timing.fits(phasing) and is_succession(phasing, first, second)
  claim timing.of(first) <= timing.of(second)
}

// Pairs of events whose first can't be later than their second. Every pair that leads into an event
// comes before those that lead out of it, so one pass carries a fact all the way along.
pub fn successions(phasing: Phasing) -> List<(Event, Event)> {
  claim every first: Event {
    every second: Event {
      result.has((first, second)) == is_succession(phasing, first, second)
    }
  }

  var pairs = between_deposits(phasing) + between_groups(phasing) + within_groups(phasing)
  from_end = positions_from_end(phasing, pairs)
  pairs.sort_by(((first, _)) => -(from_end.get(first) else panic("every event was sorted")))
  pairs
}

fn between_deposits(phasing: Phasing) -> List<(Event, Event)> {
  claim every first: Event {
    every second: Event {
      result.has((first, second))
        == (first is :laid(_) and second is :laid(_) and is_succession(phasing, first, second))
    }
  }

  evidence.links(phasing.record).map(link => (Event.laid(link.earlier()), Event.laid(link.later())))
}

fn between_groups(phasing: Phasing) -> List<(Event, Event)> {
  claim every first: Event {
    every second: Event {
      result.has((first, second))
        == (first is :ends(a) and second is :begins(b) and phasing.is_just_before(a, b))
    }
  }

  var pairs = List<(Event, Event)>()
  for id, _ in phasing.grouping.groups {
    invariant every first: Event {
      every second: Event {
        pairs.has((first, second))
          == (first is :ends(a)
            and second is :begins(b)
            and not _rest.has(a)
            and phasing.is_just_before(a, b))
      }
    }

    pairs.append(phasing.next_after(id).map(next => (Event.ends(id), Event.begins(next))))
  }

  pairs
}

fn within_groups(phasing: Phasing) -> List<(Event, Event)> {
  claim every first: Event {
    every second: Event {
      result.has((first, second))
        == (member(first, second) is not none and is_succession(phasing, first, second))
    }
  }

  var pairs = List<(Event, Event)>()
  for number, _ in phasing.record.deposits {
    invariant every first: Event {
      every second: Event {
        pairs.has((first, second))
          == (member(first, second) is some(done)
            and not _rest.has(done)
            and is_succession(phasing, first, second))
      }
    }

    holders = phasing.grouping.holders(:deposit(number))
    pairs.append(holders.map(id => (Event.begins(id), Event.laid(number))))
    pairs.append(holders.map(id => (Event.laid(number), Event.ends(id))))
  }

  pairs
}

// The deposit in a pair that ties one to its group.
spec fn member(first: Event, second: Event) -> Int? {
  match (first, second) {
    (:begins(_), :laid(number)) | (:laid(number), :ends(_)) => number
    else => none
  }
}

fn positions_from_end(phasing: Phasing, pairs: [(Event, Event)]) -> Map<Event, Int> {
  var events = phasing.record.deposits.keys().map(number => Event.laid(number))
  for id, _ in phasing.grouping.groups { events.extend([:begins(id), :ends(id)]) }

  :sorted(last_first) = graph.dependency_order(events, pairs) else panic("a phasing has no circle")
  var from_end = Map<Event, Int>()
  for at, event in last_first { from_end[event] = at }
  from_end
}
