import ./fixtures { record_of }

table Era | before: Str | after: Str | last: Int {
  bc      | ""          | " BC"      | 100_000
  bce     | ""          | "bce"      | 100_000
  cal_bc  | ""          | " cal BC"  | 100_000
  ad      | "AD "       | ""         | 9_999
  cal_ad  | "cal AD "   | ""         | 9_999
  ce      | ""          | " CE"      | 9_999
}

// What's wrong with a date that has this for its earliest year or its latest, if anything.
fn objection_to(written: Str, is_latest: Bool) -> Text? {
  var record = record_of([])
  typed = if is_latest {
    TypedDate { deposit: "1", earliest: "100000 BC", latest: written }
  } else {
    TypedDate { deposit: "1", earliest: written }
  }

  add_date(edit record, typed) catch e { return e.reason }
  none
}

const range = "Years run from 100000 BC to AD 9999, with no year 0."
const no_era = "Write each year with its era, as in 1259 BC or AD 43."

test "a whole number with an era goes in, or else is told the range" (
  drawn: Int,
  era: Era,
  is_latest: Bool,
) {
  for number in [drawn, -1, 0, 1, era.last, era.last + 1] {
    expected: Text? = if 1 <= number <= era.last { none } else { range }
    expect objection_to("{era.before}{number}{era.after}", is_latest) == expected
    expect objection_to("{number}", is_latest) == no_era
  }

  expect objection_to("{era.before}{"9".repeat(30)}{era.after}", is_latest) == range
}

test "a year that has its era is never asked for one" {
  (era, number) = (each(Era.all), each("12,590", "12.5", "12 590", "125o"))
  expect objection_to("{era.before}{number}{era.after}", false)
    == "Write each year's number in digits alone, as in 1259 BC or AD 43."
}

test "what has no era, or no year, is asked for both" {
  expect objection_to(each("", "3200 BP", "BC", "bad", "Bronze Age"), false) == no_era
}
