// What was written down in the trench and the laboratory. Nothing here knows about groups.
import json { Json }
import ./years { Year }

pub table Material | label: Str {
  peat             | "Peat"
  silt             | "Silt or clay"
  sand             | "Sand"
  stone            | "Stone"
  brushwood        | "Brushwood"
  timber           | "Timber"
  stake            | "Stake"
  find             | "Find"
  other            | "Other"
}

pub data Deposit { key number: Int, material: Material = :other, description: Text = "" }

// Someone saw `upper` lying over `lower`. The source says where, such as on a section drawing.
pub data Observation { key id: Int, upper: Int, lower: Int, source: Text = "" }

// A timber was felled between these years, inclusive, and its deposit was laid down then. If the
// timber was reused, its deposit may be any amount later.
pub data Dating {
  key id: Int,
  deposit: Int,
  earliest: Year,
  latest: Year,
  is_reused: Bool = false,
  source: Text = "",
}

pub fn Dating.years(self) -> Text { years.show_span(@earliest, @latest) }

pub type Entry = observation(Observation) | date(Dating)

pub fn Entry.id(self) -> Int {
  match self {
    :observation(seen) => seen.id
    :date(date) => date.id
  }
}

// Every link that rests on the entry begins or ends at this deposit.
pub fn Entry.deposit(self) -> Int {
  match self {
    :observation(seen) => seen.upper
    :date(date) => date.deposit
  }
}

pub fn Entry.is_about(self, deposit: Int) -> Bool {
  match self {
    :observation(seen) => seen.upper == deposit or seen.lower == deposit
    :date(date) => date.deposit == deposit
  }
}

pub type Reason = Text where not it.is_blank()
pub type Standing = in_force | aside(Reason)

data Aside<T> { entry: T, reason: Reason }

// No year is left in which their one deposit could have been laid.
pub fn disagree(a: Dating, b: Dating) -> Bool {
  a.deposit == b.deposit and not a.is_reused and a.latest < b.earliest
}

pub type Mistake = unknown_deposit(Int) | over_itself(Int) | years_reversed

pub type Record {
  pub title: Text = "Untitled excavation",
  pub readonly deposits: Map<Int, Deposit> = Map(),
  // Just the entries that are in force. Those set aside are kept apart, where no rule reads them.
  pub readonly observations: Map<Int, Observation> = Map(),
  pub readonly dates: Map<Int, Dating> = Map(),
  observations_aside: Map<Int, Aside<Observation>> = Map(),
  dates_aside: Map<Int, Aside<Dating>> = Map(),
  // The id of a removed entry isn't given out again, though that of a refused or undone one is.
  last_observation: Int = 0,
  last_date: Int = 0,
}
  claim every number, deposit in @deposits { deposit.number == number }
  claim every id, seen in @observations {
    seen.id == id
      and id <= @last_observation
      and seen.upper != seen.lower
      and @deposits.has(seen.upper)
      and @deposits.has(seen.lower)
  }
  claim every id, date in @dates {
    date.id == id
      and id <= @last_date
      and date.earliest <= date.latest
      and @deposits.has(date.deposit)
  }
  // An entry that's set aside is as well formed as any other, and no other has its number.
  claim every id, aside in @observations_aside {
    aside.entry.id == id
      and id <= @last_observation
      and not @observations.has(id)
      and aside.entry.upper != aside.entry.lower
      and @deposits.has(aside.entry.upper)
      and @deposits.has(aside.entry.lower)
  }
  claim every id, aside in @dates_aside {
    aside.entry.id == id
      and id <= @last_date
      and not @dates.has(id)
      and aside.entry.earliest <= aside.entry.latest
      and @deposits.has(aside.entry.deposit)
  }

pub Record is Json

pub fn Record.new() -> Record { Record {} }

pub fn Record.description_of(self, number: Int) -> Text {
  @deposits.get(number)?.description else ""
}

pub fn Record.dates_of(self, number: Int) -> List<Dating> {
  @dates.values().filter(date => date.deposit == number)
}

// A date in force of the same deposit that this one can't stand with.
pub fn Record.date_against(self, date: Dating) -> Dating? {
  @dates_of(date.deposit).first_where(other => disagree(date, other) or disagree(other, date))
}

// It's none unless the record has this very entry, word for word and under its number.
pub fn Record.standing(self, entry: Entry) -> Standing? {
  match entry {
    :observation(seen) => standing_among(@observations, @observations_aside, seen.id, seen)
    :date(date) => standing_among(@dates, @dates_aside, date.id, date)
  }
}

fn standing_among<T: Equal>(
  in_force: Map<Int, T>,
  set_aside: Map<Int, Aside<T>>,
  id: Int,
  entry: T,
) -> Standing? {
  if in_force.get(id) is some(found) and found == entry { return :in_force }
  aside = try set_aside.get(id)
  if aside.entry == entry { :aside(aside.reason) } else { none }
}

pub fn Record.has(self, entry: Entry) -> Bool { @standing(entry) is not none }
pub fn Record.is_in_force(self, entry: Entry) -> Bool { @standing(entry) is some(:in_force) }

pub fn Record.reason_for(self, entry: Entry) -> Reason? {
  if @standing(entry) is some(:aside(reason)) { reason } else { none }
}

// These two include what's set aside, and are in the order of the entries' numbers.
pub fn Record.all_observations(self) -> List<Observation> {
  (@observations.values() + @observations_aside.values().map(it => it.entry)).sorted_by(it => it.id)
}

pub fn Record.all_dates(self) -> List<Dating> {
  (@dates.values() + @dates_aside.values().map(it => it.entry)).sorted_by(it => it.id)
}

// In these two, observations come before dates.
pub fn Record.entries_in_force(self) -> List<Entry> {
  claim every entry: Entry { result.has(entry) == @is_in_force(entry) }

  @observations.values().map(it => Entry.observation(it))
    + @dates.values().map(it => Entry.date(it))
}

pub fn Record.entries_aside(self) -> List<Entry> {
  claim every entry: Entry { result.has(entry) == (@standing(entry) is some(:aside(_))) }

  var found = @observations_aside.values().map(it => Entry.observation(it.entry))
    + @dates_aside.values().map(it => Entry.date(it.entry))
  found.sort_by(entry => (entry is :date(_), entry.id()))
  found
}

// Adds a deposit, or describes again the one that has its number.
pub fn Record.describe(edit self, deposit: Deposit) {
  claim identical(@observations, old @observations) and identical(@dates, old @dates)
  claim every entry: Entry { @standing(entry) == (old self).standing(entry) }
  claim every number: Int {
    @deposits.get(number)
      == if number == deposit.number { some(deposit) } else { (old @deposits).get(number) }
  }

  @deposits[deposit.number] = deposit
}

// Adding the very same observation again does nothing, even if it's set aside, so a file can be
// imported twice. This returns the entry that says it.
pub fn Record.observe(edit self, upper: Int, lower: Int, source: Str = "") -> ignorable Entry {
  claim succeeds == (upper != lower and (old @deposits).has(upper) and (old @deposits).has(lower))
  claim identical(@deposits, old @deposits) and identical(@dates, old @dates)

  // `keeps_standings` lets any entry be added. This says that it's only the one that was asked for.
  claim every id, seen in @observations {
    (old @observations).has(id)
      or (id > old @last_observation and seen == Observation { id, upper, lower, source })
  }

  claim if succeeds {
    @has(result) and result == :observation(Observation { id: result.id(), upper, lower, source })
  }

  claim keeps_standings(old self, self)

  if not @deposits.has(upper) { fail Mistake.unknown_deposit(upper) }
  if not @deposits.has(lower) { fail Mistake.unknown_deposit(lower) }
  if upper == lower { fail Mistake.over_itself(upper) }
  seen = Observation { id: @last_observation + 1, upper, lower, source }
  for _, other in @observations {
    if other.says_same_as(seen) { return :observation(other) }
  }

  for _, aside in @observations_aside {
    if aside.entry.says_same_as(seen) { return :observation(aside.entry) }
  }

  @last_observation = seen.id
  @observations[seen.id] = seen
  :observation(seen)
}

fn Observation.says_same_as(self, other: Observation) -> Bool {
  @upper == other.upper and @lower == other.lower and @source == other.source
}

// Each entry stands as it did, with the same reason, and any that's been added is in force.
pub spec fn keeps_standings(before: Record, after: Record) -> Bool {
  every entry: Entry {
    after.standing(entry) == before.standing(entry)
      or (not before.has(entry) and after.is_in_force(entry))
  }
}

// As with an observation, adding the very same date again does nothing.
pub fn Record.date(
  edit self,
  deposit: Int,
  earliest: Year,
  latest: Year,
  is_reused: Bool = false,
  source: Str = "",
) -> ignorable Entry {
  claim every id, date in @dates {
    (old @dates).has(id) or date == Dating { id, deposit, earliest, latest, is_reused, source }
  }

  claim identical(@deposits, old @deposits) and identical(@observations, old @observations)
  claim if succeeds {
    @has(result)
      and result == :date(Dating { id: result.id(), deposit, earliest, latest, is_reused, source })
  }

  claim keeps_standings(old self, self)

  if not @deposits.has(deposit) { fail Mistake.unknown_deposit(deposit) }
  if earliest > latest { fail Mistake.years_reversed }
  date = Dating { id: @last_date + 1, deposit, earliest, latest, is_reused, source }
  for id, other in @dates {
    if other == Dating { ..date, id } { return :date(other) }
  }

  for id, aside in @dates_aside {
    if aside.entry == Dating { ..date, id } { return :date(aside.entry) }
  }

  @last_date = date.id
  @dates[date.id] = date
  :date(date)
}

// If the entry is already set aside, this rewords its reason.
pub fn Record.set_aside(edit self, entry: Entry, reason: Reason) {
  claim changes_only(old self, self, entry, :aside(reason))

  // What's left in force is just what removing the entry leaves.
  claim if (old self).has(entry) {
    every id: Int {
      @observations.get(id)
          == (if entry is :observation(_) and id == entry.id() {
            none
          } else {
            (old @observations).get(id)
          })
        and @dates.get(id)
          == (if entry is :date(_) and id == entry.id() { none } else { (old @dates).get(id) })
    }
  }

  if not @has(entry) { return }
  match entry {
    :observation(seen) => {
      @observations.retain((id, _) => id != seen.id)
      @observations_aside[seen.id] = Aside { entry: seen, reason }
    }
    :date(date) => {
      @dates.retain((id, _) => id != date.id)
      @dates_aside[date.id] = Aside { entry: date, reason }
    }
  }
}

pub fn Record.reinstate(edit self, entry: Entry) {
  claim changes_only(old self, self, entry, :in_force)

  if not @has(entry) { return }
  match entry {
    :observation(seen) => {
      @observations_aside.retain((id, _) => id != seen.id)
      @observations = put_back(@observations, seen.id, seen)
    }
    :date(date) => {
      @dates_aside.retain((id, _) => id != date.id)
      @dates = put_back(@dates, date.id, date)
    }
  }
}

// No entry is lost, added, renumbered or reworded, and just this one stands differently.
pub spec fn changes_only(before: Record, after: Record, entry: Entry, now: Standing) -> Bool {
  identical(after.deposits, before.deposits)
    and after.title == before.title
    and every other: Entry {
      after.standing(other)
        == if other == entry and before.has(entry) { some(now) } else { before.standing(other) }
    }
}

// An entry goes back to its old place, since the order decides which of two equal chains is cited.
fn put_back<T: Owned + Copy + Equal>(entries: Map<Int, T>, id: Int, entry: T) -> Map<Int, T> {
  claim every other: Int {
    result.get(other) == if other == id { some(entry) } else { entries.get(other) }
  }

  var ordered = entries.filter((other, _) => other < id)
  ordered[id] = entry
  for other, later in entries {
    if other > id { ordered[other] = later }
  }

  ordered
}

// The deposit's observations and dates go with it.
pub fn Record.remove_deposit(edit self, number: Int) {
  claim every entry: Entry {
    @standing(entry) == if entry.is_about(number) { none } else { (old self).standing(entry) }
  }

  claim every other: Int {
    @deposits.get(other) == if other == number { none } else { (old @deposits).get(other) }
  }

  @observations.retain((_, seen) => seen.upper != number and seen.lower != number)
  @dates.retain((_, date) => date.deposit != number)
  @observations_aside.retain((_, it) => it.entry.upper != number and it.entry.lower != number)
  @dates_aside.retain((_, it) => it.entry.deposit != number)
  @deposits.retain((other, _) => other != number)
}

// `asked` is the record as it was when the person was asked. This returns false, and removes
// nothing, if the deposit or any of its entries has changed since.
pub fn Record.remove_if_unchanged(edit self, number: Int, asked: Record) -> Bool {
  claim result
    == ((old @deposits).get(number) == asked.deposits.get(number) and every entry: Entry {
      if entry.is_about(number) { (old self).standing(entry) == asked.standing(entry) }
    })

  claim if result { not @deposits.has(number) } else { identical(self, old self) }

  // Nothing is lost but what was there at the question, and is of this deposit.
  claim every other, deposit in old @deposits {
    @deposits.get(other) == deposit or (other == number and asked.deposits.get(other) == deposit)
  }

  claim every entry: Entry {
    @standing(entry) == (old self).standing(entry)
      or (entry.is_about(number) and asked.standing(entry) == (old self).standing(entry))
  }

  if @deposits.get(number) != asked.deposits.get(number) { return false }
  if not (@keeps_entries_of(number, asked) and asked.keeps_entries_of(number, self)) {
    return false
  }

  @remove_deposit(number)
  true
}

// Each entry that `other` has about the deposit is here too, and stands as it does there.
fn Record.keeps_entries_of(self, number: Int, other: Record) -> Bool {
  claim result == every entry: Entry {
    if entry.is_about(number) and other.has(entry) { @standing(entry) == other.standing(entry) }
  }

  other.all_entries()
    .all(entry => not entry.is_about(number) or @standing(entry) == other.standing(entry))
}

fn Record.all_entries(self) -> List<Entry> {
  claim every entry: Entry { result.has(entry) == @has(entry) }

  @entries_in_force() + @entries_aside()
}

// Removes the entry that has this one's kind and number, whether it's in force or set aside.
pub fn Record.remove(edit self, entry: Entry) {
  claim identical(@deposits, old @deposits)
  claim match entry {
    :observation(seen) => identical(@dates, old @dates) and every id: Int {
      @observations.get(id) == if id == seen.id { none } else { (old @observations).get(id) }
    }
    :date(date) => identical(@observations, old @observations) and every id: Int {
      @dates.get(id) == if id == date.id { none } else { (old @dates).get(id) }
    }
  }

  claim every other: Entry {
    @standing(other)
      == if (other is :date(_)) == (entry is :date(_)) and other.id() == entry.id() {
        none
      } else {
        (old self).standing(other)
      }
  }

  match entry {
    :observation(seen) => {
      @observations.retain((id, _) => id != seen.id)
      @observations_aside.retain((id, _) => id != seen.id)
    }
    :date(date) => {
      @dates.retain((id, _) => id != date.id)
      @dates_aside.retain((id, _) => id != date.id)
    }
  }
}
