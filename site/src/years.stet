// Calendar years, as archaeologists write them.

// There was no year between 1 BC and AD 1, so 0 stands for 1 BC, -1 for 2 BC, and so on.
pub type Year = Int where -99_999 <= it <= 9_999

pub fn show(year: Year) -> Text {
  if year > 0 { "AD {year}" } else { "{1 - year} BC" }
}

pub fn show_span(earliest: Year, latest: Year) -> Text {
  if earliest == latest { return show(earliest) }
  if latest <= 0 { return "{1 - earliest}–{show(latest)}" }
  if earliest > 0 { return "{show(earliest)}–{latest}" }
  "{show(earliest)}–{show(latest)}"
}

pub type Slip = no_era | not_digits | out_of_range

// Reads a year such as "1259 BC", "1400 cal BC" or "AD 43". A bare number is refused, since a wrong
// guess at its era would move it by thousands of years.
pub fn parse(text: Str) -> Year {
  lowered = text.lower_ascii()
  plain = lowered.replace("cal", "")
  year = number_beside(plain.trim(), ["bce", "bc"]).map(number => 1 - number)
    else number_beside(plain.trim(), ["ad", "ce"])
    else fail Slip.no_era
  Year.of(year) else fail Slip.out_of_range
}

// It's none unless the text has one of these eras, and a digit.
fn number_beside(text: Str, eras: [Str]) -> Int? {
  for era in eras {
    digits = text.strip_suffix(era) else text.strip_prefix(era) else continue
    if not digits.bytes.any(it => it.is_digit()) { return none }
    number = digits.trim().parse_int() catch e {
      fail if e == :too_large { Slip.out_of_range } else { Slip.not_digits }
    }

    if number <= 0 { fail Slip.out_of_range }
    return number
  }

  none
}
