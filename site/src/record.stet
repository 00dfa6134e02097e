// What was written down in the trench and the laboratory. Nothing here knows about groups.
import json { Json }
import ./years { Year }

pub table Material | label: Str {
  peat             | "Peat"
  silt             | "Silt or clay"
  sand             | "Sand"
  stone            | "Stone"
  brushwood        | "Brushwood"
  timber           | "Timber"
  stake            | "Stake"
  find             | "Find"
  other            | "Other"
}

pub data Deposit { key number: Int, material: Material = :other, description: Text = "" }

// Someone saw `upper` lying over `lower`. The source says where, such as on a section drawing.
pub data Observation { key id: Int, upper: Int, lower: Int, source: Text = "" }

// A timber was felled between these years, inclusive, and its deposit was laid down then. If the
// timber was reused, its deposit may be any amount later.
pub data Dating {
  key id: Int,
  deposit: Int,
  earliest: Year,
  latest: Year,
  is_reused: Bool = false,
  source: Text = "",
}

pub fn Dating.years(self) -> Text { years.show_span(@earliest, @latest) }

// No year is left in which their one deposit could have been laid.
fn disagree(a: Dating, b: Dating) -> Bool {
  a.deposit == b.deposit and not a.is_reused and a.latest < b.earliest
}

pub type Mistake = unknown_deposit(Int) | over_itself(Int) | years_reversed | disagrees_with(Dating)

pub type Record {
  pub title: Text = "Untitled excavation",
  pub readonly deposits: Map<Int, Deposit> = Map(),
  pub readonly observations: Map<Int, Observation> = Map(),
  pub readonly dates: Map<Int, Dating> = Map(),
  // The id of a removed entry isn't given out again, though that of a refused or undone one is.
  last_observation: Int = 0,
  last_date: Int = 0,
}
  claim every number, deposit in @deposits { deposit.number == number }
  claim every id, seen in @observations {
    seen.id == id
      and id <= @last_observation
      and seen.upper != seen.lower
      and @deposits.has(seen.upper)
      and @deposits.has(seen.lower)
  }
  claim every id, date in @dates {
    date.id == id
      and id <= @last_date
      and date.earliest <= date.latest
      and @deposits.has(date.deposit)
  }
  // allow(slow-guard): a site has few dates, and every pair of them is compared anyway.
  claim every _, a in @dates {
    every _, b in @dates { not disagree(a, b) }
  }

pub Record is Json

pub fn Record.new() -> Record { Record {} }

pub fn Record.description_of(self, number: Int) -> Text {
  @deposits.get(number)?.description else ""
}

pub fn Record.dates_of(self, number: Int) -> List<Dating> {
  @dates.values().filter(date => date.deposit == number)
}

// Adds a deposit, or describes again the one that has its number.
pub fn Record.describe(edit self, deposit: Deposit) {
  claim identical(@observations, old @observations) and identical(@dates, old @dates)
  claim every number: Int {
    @deposits.get(number)
      == if number == deposit.number { some(deposit) } else { (old @deposits).get(number) }
  }

  @deposits[deposit.number] = deposit
}

// Adding the very same observation again does nothing, so a file can be imported twice.
pub fn Record.observe(edit self, upper: Int, lower: Int, source: Str = "") {
  claim succeeds == (upper != lower and (old @deposits).has(upper) and (old @deposits).has(lower))
  claim identical(@deposits, old @deposits) and identical(@dates, old @dates)
  claim every id, seen in old @observations { @observations.get(id) == seen }
  claim every id, seen in @observations {
    (old @observations).has(id)
      or (id > old @last_observation and seen == Observation { id, upper, lower, source })
  }

  claim if succeeds {
    any _, seen in @observations { seen.upper == upper and seen.lower == lower }
  }

  if not @deposits.has(upper) { fail Mistake.unknown_deposit(upper) }
  if not @deposits.has(lower) { fail Mistake.unknown_deposit(lower) }
  if upper == lower { fail Mistake.over_itself(upper) }
  if @observations.any(
    (_, seen) => seen.upper == upper and seen.lower == lower and seen.source == source
  ) {
    return
  }

  id = @last_observation + 1
  @observations[id] = Observation { id, upper, lower, source }
  @last_observation = id
}

// As with an observation, adding the very same date again does nothing.
pub fn Record.date(
  edit self,
  deposit: Int,
  earliest: Year,
  latest: Year,
  is_reused: Bool = false,
  source: Str = "",
) {
  claim every id, date in old @dates { @dates.get(id) == date }
  claim every id, date in @dates {
    (old @dates).has(id) or date == Dating { id, deposit, earliest, latest, is_reused, source }
  }

  claim identical(@deposits, old @deposits) and identical(@observations, old @observations)
  claim if succeeds {
    any id, date in @dates {
      date == Dating { id, deposit, earliest, latest, is_reused, source }
    }
  }

  if not @deposits.has(deposit) { fail Mistake.unknown_deposit(deposit) }
  if earliest > latest { fail Mistake.years_reversed }
  date = Dating { id: @last_date + 1, deposit, earliest, latest, is_reused, source }
  if @dates.any((id, other) => other == Dating { ..date, id }) { return }
  for _, other in @dates {
    if disagree(date, other) or disagree(other, date) { fail Mistake.disagrees_with(other) }
  }

  @last_date = date.id
  @dates[date.id] = date
}

// The deposit's observations and dates go with it.
pub fn Record.remove_deposit(edit self, number: Int) {
  claim every id, seen in old @observations {
    seen.upper == number or seen.lower == number or @observations.get(id) == seen
  }

  claim every id, date in old @dates { date.deposit == number or @dates.get(id) == date }
  claim every other: Int {
    @deposits.get(other) == if other == number { none } else { (old @deposits).get(other) }
  }

  @observations.retain((_, seen) => seen.upper != number and seen.lower != number)
  @dates.retain((_, date) => date.deposit != number)
  @deposits.retain((other, _) => other != number)
}

pub fn Record.remove_observation(edit self, id: Int) {
  claim identical(@deposits, old @deposits) and identical(@dates, old @dates)
  claim every other: Int {
    @observations.get(other) == if other == id { none } else { (old @observations).get(other) }
  }

  @observations.retain((other, _) => other != id)
}

pub fn Record.remove_date(edit self, id: Int) {
  claim identical(@deposits, old @deposits) and identical(@observations, old @observations)
  claim every other: Int {
    @dates.get(other) == if other == id { none } else { (old @dates).get(other) }
  }

  @dates.retain((other, _) => other != id)
}
