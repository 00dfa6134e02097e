// Lists only describe a recorded deposit differently if the person has agreed to just that change.
import ./record { Deposit, Record }
import ./spreadsheets { ChosenFile }

pub data Redescription { was: Deposit, now: Deposit }

// The record with the lists added, or else all that the person has to agree to first.
pub type Outcome = ready(Record) | needs_consent(List<Redescription>)

pub fn attempt(record: Record, files: [ChosenFile], agreed: [Redescription]) -> Outcome {
  claim if succeeds and result is :ready(larger) {
    every number, was in record.deposits {
      if larger.deposits.get(number) is some(now) {
        now == was or agreed.has(Redescription { was, now })
      }
    }
  }

  // There's no question unless something would change that hasn't been agreed to.
  claim if succeeds and result is :needs_consent(asked) {
    (any change in asked { not agreed.has(change) }) and every change in asked {
      record.deposits.get(change.now.number) == change.was and change.now != change.was
    }
  }

  merged = spreadsheets.imported(record, files)
  changes = record.deposits.values().filter_map(was => redescription(was, merged))
  if changes.all(change => agreed.has(change)) { :ready(merged) } else { :needs_consent(changes) }
}

fn redescription(was: Deposit, merged: Record) -> Redescription? {
  now = try merged.deposits.get(was.number)
  if now == was { none } else { Redescription { was, now } }
}
