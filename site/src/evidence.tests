import ./record { Deposit }

fn ordered_by_date(first: (Int, Int), second: (Int, Int), reused: Int? = none) -> List<(Int, Int)> {
  var record = Record()
  for number, (earliest, latest) in [first, second] {
    record.describe(Deposit { number })
    record.date(number, earliest, latest, is_reused: reused == number)
  }

  links(record).map(link => (link.earlier(), link.later()))
}

test "dates give an order only if they share no year" {
  expect ordered_by_date((10, 19), (20, 30)) == [(0, 1)]
  expect ordered_by_date((20, 30), (10, 19)) == [(1, 0)]
  expect ordered_by_date((10, 20), (20, 30)).is_empty()
}

test "a reused timber can follow an older one, but comes before nothing" {
  expect ordered_by_date((10, 10), (90, 90), reused: 1) == [(0, 1)]
  expect ordered_by_date((10, 10), (90, 90), reused: 0).is_empty()
}
