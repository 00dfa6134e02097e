// How an observation or a date is cited. One that's being refused has an id, but no table shows it
// and the next entry will take it, so it's cited as "new".
import ./evidence { Link, Step }
import ./record { Dating, Observation, Record }

pub type Entry = observation(Observation) | date(Dating)

// `known` is the record in which the person can look a number up.
pub fn Entry.is_new(self, known: Record) -> Bool {
  match self {
    :observation(seen) => known.observations.get(seen.id) != seen
    :date(date) => known.dates.get(date.id) != date
  }
}

pub fn Entry.label(self, known: Record) -> Text {
  // A number is given just if it leads to this very entry.
  claim match self {
    :observation(seen) => result
      == if known.observations.get(seen.id) == seen { "O{seen.id}" } else { "new" }
    :date(date) => result == if known.dates.get(date.id) == date { "D{date.id}" } else { "new" }
  }

  if @is_new(known) { return "new" }
  match self {
    :observation(seen) => "O{seen.id}"
    :date(date) => "D{date.id}"
  }
}

pub fn entries_of(link: Link) -> List<Entry> {
  match link {
    :observed(seen) => [:observation(seen)]
    :dated(earlier, later) => [:date(earlier), :date(later)]
  }
}

pub fn has_new_entry(link: Link, known: Record) -> Bool {
  entries_of(link).any(entry => entry.is_new(known))
}

// It's a set, since one date may be in two links.
pub fn new_entries(steps: [Step], known: Record) -> Set<Entry> {
  claim every entry: Entry {
    result.has(entry)
      == (entry.is_new(known) and any step in steps { entries_of(step.link).has(entry) })
  }

  Set.of(steps.flat_map(step => entries_of(step.link)).filter(entry => entry.is_new(known)))
}
