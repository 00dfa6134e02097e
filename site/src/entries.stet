// Reads entries as people write them, in a form or a spreadsheet, and adds them to a record.
import ./record { Entry, Mistake, Record }
import ./years { Slip, Year }

pub data Unusable { reason: Text }

pub fn deposit_number(text: Str) -> Int {
  if text.is_blank() { fail Unusable { reason: "A deposit's number is missing." } }
  if text.trim().to_int() is some(number) and number >= 0 { return number }
  fail Unusable { reason: "“{text.trim()}” isn't a deposit's number." }
}

fn year(text: Str) -> Year {
  years.parse(text) catch slip { fail Unusable { reason: advice(slip) } }
}

table advice(slip: Slip) -> Str {
  :no_era       => "Write each year with its era, as in 1259 BC or AD 43."
  :not_digits   => "Write each year's number in digits alone, as in 1259 BC or AD 43."
  :out_of_range => "Years run from 100000 BC to AD 9999, with no year 0."
}

fn explained(mistake: Mistake) -> Text {
  match mistake {
    :unknown_deposit(number) => "There is no deposit {number} in the record."
    :over_itself(number) => "Deposit {number} can't lie over itself."
    :years_reversed => "The earliest year comes after the latest."
  }
}

pub fn add_observation(
  edit record: Record,
  upper: Str,
  lower: Str,
  source: Str,
) -> ignorable Entry {
  (over, under) = (deposit_number(upper), deposit_number(lower))
  record.observe(over, under, source.trim()) catch mistake {
    fail Unusable { reason: explained(mistake) }
  }
}

pub data TypedDate {
  deposit: Text = "",
  earliest: Text = "",
  latest: Text = "",
  is_reused: Bool = false,
  source: Text = "",
}

// A date with no latest year is exact.
pub fn add_date(edit record: Record, typed: TypedDate) -> ignorable Entry {
  number = deposit_number(typed.deposit)
  earliest = year(typed.earliest)
  latest = if typed.latest.is_blank() { earliest } else { year(typed.latest) }
  record.date(number, earliest, latest, typed.is_reused, typed.source.trim()) catch mistake {
    fail Unusable { reason: explained(mistake) }
  }
}
