// Reads entries as people write them, in a form or a spreadsheet, and adds them to a record.
import ./citing
import ./record { Entry, Mistake, Record }
import ./years { Year }

pub data Unusable { reason: Text }

pub fn deposit_number(text: Str) -> Int {
  if text.is_blank() { fail Unusable { reason: "A deposit's number is missing." } }
  if text.trim().to_int() is some(number) and number >= 0 { return number }
  fail Unusable { reason: "“{text.trim()}” isn't a deposit's number." }
}

fn year(text: Str) -> Year {
  years.parse(text)
    else fail Unusable { reason: "Write each year with its era, as in 1259 BC or AD 43." }
}

fn explained(mistake: Mistake, known: Record) -> Text {
  match mistake {
    :unknown_deposit(number) => "There is no deposit {number} in the record."
    :over_itself(number) => "Deposit {number} can't lie over itself."
    :years_reversed => "The earliest year comes after the latest."
    :disagrees_with(other) => {
      entry = Entry.date(other)
      name: Text = if known.has(entry) { citing.label(entry, known) } else { "a new entry" }
      "That contradicts {name}, which dates deposit {other.deposit} to {other.years()}. The older of the two may be reused wood."
    }
  }
}

pub fn add_observation(edit record: Record, upper: Str, lower: Str, source: Str) {
  (over, under) = (deposit_number(upper), deposit_number(lower))
  record.observe(over, under, source.trim()) catch mistake {
    fail Unusable { reason: explained(mistake, record) }
  }
}

pub data DateEntry {
  deposit: Text = "",
  earliest: Text = "",
  latest: Text = "",
  is_reused: Bool = false,
  source: Text = "",
}

// A date with no latest year is exact. `known` is the record without the rest of this import, if
// any.
pub fn add_date(edit record: Record, entry: DateEntry, known: Record) {
  number = deposit_number(entry.deposit)
  earliest = year(entry.earliest)
  latest = if entry.latest.is_blank() { earliest } else { year(entry.latest) }
  record.date(number, earliest, latest, entry.is_reused, entry.source.trim()) catch mistake {
    fail Unusable { reason: explained(mistake, known) }
  }
}
