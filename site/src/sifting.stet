// Chooses the rows of an import to set aside, so that the rest can go in. It's given no groups.
import ./citing { entries_of }
import ./evidence { Link, Step, is_circle, is_recorded }
import ./grouping { Grouping, Item }
import ./record { Entry, Reason, Record }
import ./search { Network }

pub const reason: Reason = "Contradicted on import"

// `wanted` is the record with every row added, and `known` is the record before the import.
pub fn sifted(wanted: Record, known: Record) -> Record {
  claim is_sifted(result, wanted, known)

  var record = copy wanted
  for row in contradicted(wanted, known) { record.set_aside(row, reason) }
  record
}

// Nothing is lost, and all that stands differently is a new row that can't stand with the rest.
pub spec fn is_sifted(record: Record, wanted: Record, known: Record) -> Bool {
  identical(record.deposits, wanted.deposits) and every row: Entry {
    record.standing(row) == wanted.standing(row)
      or (wanted.is_in_force(row)
        and not known.has(row)
        and record.standing(row) == some(:aside(reason))
        and cannot_stand(row, record, wanted))
  }
}

// There's a circle that needs nothing but the row and what's in force in `record`.
pub spec fn cannot_stand(row: Entry, record: Record, wanted: Record) -> Bool {
  any circle: List<Link> {
    is_circle(wanted, circle) and every link in circle {
      every entry in entries_of(link) { entry == row or record.is_in_force(entry) }
    }
  }
}

// Each row is tried with what's recorded and the rows that were let in before it.
pub fn contradicted(wanted: Record, known: Record) -> Set<Entry> {
  rows = new_rows(wanted, known)
  whole = Network(evidence.steps(wanted, Grouping(), :deposits))
  var left_out = Set.of(rows)
  for row in rows {
    left_out.swap_remove(row)
    if has_circle_through(whole, :deposit(row.deposit()), left_out) { left_out.add(row) }
  }

  left_out
}

// They're in the order of their numbers, with observations before dates.
fn new_rows(wanted: Record, known: Record) -> List<Entry> {
  entries = wanted.observations.values().map(seen => Entry.observation(seen))
    + wanted.dates.values().map(date => Entry.date(date))
  entries.filter(entry => not known.has(entry))
}

// Most rows are on no circle even with every row let in, and need no network of their own.
fn has_circle_through(whole: Network, start: Item, left_out: Set<Entry>) -> Bool {
  nearby = whole.reach(start)
  if not nearby.has(start) { return false }
  steps = whole.steps.filter(
    step => nearby.has(step.from) and entries_of(step.link).all(entry => not left_out.has(entry))
  )
  Network(steps).reach(start).has(start)
}
