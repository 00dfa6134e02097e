// Chooses the rows of an import to set aside, so that the rest can go in. It's given no groups.
import ./citing { entries_of }
import ./evidence { Link, Step, is_circle, is_consistent, leads }
import ./grouping { Grouping, Item }
import ./record { Entry, Reason, Record, changes_only }
import ./search { Network }

part proofs/sifting

pub const reason: Reason = "Contradicted on import"

// `wanted` is the record with every row added, and `known` is the record before the import.
pub fn sifted(wanted: Record, known: Record) -> Record {
  claim is_sifted(result, wanted, known)

  rows = contradicted(wanted, known)
  var record = copy wanted
  for row in rows {
    invariant identical(record.deposits, wanted.deposits) and every entry: Entry {
      record.standing(entry)
        == if rows.has(entry) and not _rest.has(entry) {
          some(:aside(reason))
        } else {
          wanted.standing(entry)
        }
    }

    record.set_aside(row, reason)
  }

  prove every row in rows { cannot_stand(row, record) } by {
    circle_comes_back(wanted, record, rows, row)
  }

  record
}

// Nothing is lost, and all that stands differently is a new row that can't stand with the rest.
pub spec fn is_sifted(record: Record, wanted: Record, known: Record) -> Bool {
  identical(record.deposits, wanted.deposits) and every row: Entry {
    record.standing(row) == wanted.standing(row)
      or (wanted.is_in_force(row)
        and not known.has(row)
        and record.standing(row) == some(:aside(reason))
        and cannot_stand(row, record))
  }
}

// If it alone were reinstated, the record would contradict itself.
pub spec fn cannot_stand(row: Entry, record: Record) -> Bool {
  every back: Record {
    if changes_only(record, back, row, :in_force) { not is_consistent(back) }
  }
}

// Each row is tried with what's recorded and the rows that were let in before it.
pub fn contradicted(wanted: Record, known: Record) -> Set<Entry> {
  claim every row in result {
    wanted.is_in_force(row) and not known.has(row) and has_circle(wanted, row, result)
  }

  rows = new_rows(wanted, known)
  whole = Network(evidence.steps(wanted, Grouping(), :deposits))
  var left_out = Set.of(rows)
  for at, row in rows {
    invariant every entry in left_out { rows.has(entry) }
    invariant every done in rows[..at] {
      if left_out.has(done) { has_circle(wanted, done, left_out) }
    }

    if circle_through(whole, row, left_out) is some(chain) {
      proof is_a_circle(wanted, chain, row, left_out)
    } else {
      left_out.swap_remove(row)
    }
  }

  left_out
}

// They're in the order of their numbers, with observations before dates.
fn new_rows(wanted: Record, known: Record) -> List<Entry> {
  claim every row in result { wanted.is_in_force(row) and not known.has(row) }

  wanted.entries_in_force().filter(entry => not known.has(entry))
}

// Most rows are on no circle even with every row let in, and need no network of their own.
fn circle_through(whole: Network, row: Entry, left_out: Set<Entry>) -> List<Step>? {
  claim if result is some(chain) {
    leads(chain, :deposit(row.deposit()), :deposit(row.deposit()))
      and every step in chain { whole.steps.has(step) and avoids(step.link, row, left_out) }
  }

  start = Item.deposit(row.deposit())
  nearby = whole.reach(start)
  if not nearby.has(start) { return none }
  steps = whole.steps.filter(step => nearby.has(step.from) and may_use(step.link, row, left_out))
  reach = Network(steps).reach(start)
  if reach.has(start) { reach.chain_to(start) } else { none }
}

fn may_use(link: Link, row: Entry, left_out: Set<Entry>) -> Bool {
  claim result == avoids(link, row, left_out)

  entries_of(link).all(entry => entry == row or not left_out.has(entry))
}
