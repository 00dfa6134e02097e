// How an observation or a date is cited. One that's being refused has an id, but no table shows it
// and the next entry will take it, so it's cited as "new".
import ./evidence { Link, Step }
import ./record { Entry, Record }

// `known` is the record in which the person can look a number up.
pub fn label(entry: Entry, known: Record) -> Text {
  // A number is given just if it leads to this very entry, whether in force or set aside.
  claim match entry {
    :observation(seen) => result == if known.has(entry) { "O{seen.id}" } else { "new" }
    :date(date) => result == if known.has(entry) { "D{date.id}" } else { "new" }
  }

  if known.has(entry) { recorded_label(entry) } else { "new" }
}

// The label of an entry that was taken from the accepted record, as in O12 or D3.
pub fn recorded_label(entry: Entry) -> Text {
  match entry {
    :observation(seen) => "O{seen.id}"
    :date(date) => "D{date.id}"
  }
}

pub fn entries_of(link: Link) -> List<Entry> {
  claim every entry: Entry { result.has(entry) == link.rests_on(entry) }

  match link {
    :observed(seen) => [:observation(seen)]
    :dated(earlier, later) => [:date(earlier), :date(later)]
  }
}

pub fn has_new_entry(link: Link, known: Record) -> Bool {
  entries_of(link).any(entry => not known.has(entry))
}

// It's a set, since one date may be in two links.
pub fn new_entries(steps: [Step], known: Record) -> Set<Entry> {
  claim every entry: Entry {
    result.has(entry)
      == (not known.has(entry) and any step in steps { entries_of(step.link).has(entry) })
  }

  Set.of(steps.flat_map(step => entries_of(step.link)).filter(entry => not known.has(entry)))
}
