// The axis of the timeline.
import ./record { Dating }
import ./years { Year }

const most_ticks = 5

pub type Scale { first: Int, last: Int }

// There's room at each end, for a range that has no limit to run out into.
pub fn Scale.covering(dates: [Dating]) -> Scale? {
  earliest = try dates.map(date => Int(date.earliest)).min()
  latest = try dates.map(date => Int(date.latest)).max()
  room = max((latest - earliest) / 8, 5)
  Scale { first: earliest - room, last: latest + room }
}

pub fn Scale.percent(self, year: Int) -> F64 { 100.0 * F64(year - @first) / F64(@last - @first) }

// The years whose written numbers are round, such as 1500 BC.
pub fn Scale.ticks(self) -> List<Year> {
  spacing = round_spacing((@last - @first) / most_ticks)
  var found = List<Year>()
  for year in @first + 1..@last {
    written = if year > 0 { year } else { 1 - year }
    if written % spacing == 0 and Year.of(year) is some(tick) { found.push(tick) }
  }

  found
}

fn round_spacing(least: Int) -> Int {
  var power = 1
  loop {
    for digit in [1, 2, 5] {
      if digit * power >= least { return digit * power }
    }

    power *= 10
  }
}

expect Scale { first: -120, last: 120 }.ticks().map(year => years.show(year))
  == ["100 BC", "50 BC", "AD 50", "AD 100"]
