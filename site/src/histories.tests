// A slow model that knows nothing of chains. It tries every order in which the deposits could have
// been laid, keeps those that fit, and reads the answers off them. The proofs say that the code
// follows chains correctly, and this says that chains are the right thing to follow.
import ./chronology { Span, Spans }
import ./fixtures { accepted, add_slips, groups_of, random_phases, random_phasing, random_site }
import ./grouping { Grouping }
import ./numbering
import ./phasing { Phasing, judge }
import ./record { Deposit, Entry, Record }
import ./sifting

// The deposits' numbers, from the first that was laid to the last.
type History = List<Int>

fn every_history(size: Int) -> List<History> {
  if size == 0 { return [[]] }
  var found = List<History>()
  for shorter in every_history(size - 1) {
    for at in 0..size { found.push(shorter[..at] + [size - 1] + shorter[at..]) }
  }

  found
}

// The first and last positions of a group's deposits.
fn extent(grouping: Grouping, history: History, id: Int) -> (Int, Int)? {
  members = grouping.deposits_in(id)
  (try history.find_where(n => members.has(n)), try history.find_last_where(n => members.has(n)))
}

// A structure that's still empty is somewhere within its phase.
fn place(grouping: Grouping, history: History, id: Int) -> (Int, Int)? {
  extent(grouping, history, id) else extent(grouping, history, try grouping.parent_of(:group(id)))
}

fn earliest_at(record: Record, history: History, at: Int) -> Int? {
  so_far = record.dates.values().filter(date => history[..at + 1].has(date.deposit))
  so_far.map(date => Int(date.earliest)).max()
}

fn latest_at(record: Record, history: History, at: Int) -> Int? {
  to_come =
    record.dates.values().filter(date => history[at..].has(date.deposit) and not date.is_reused)
  to_come.map(date => Int(date.latest)).min()
}

fn fits(record: Record, grouping: Grouping, history: History) -> Bool {
  for at, number in history {
    if record.observations.any(
      (_, seen) => seen.lower == number and history[..at].has(seen.upper)
    ) {
      return false
    }

    if earliest_at(record, history, at) is some(low)
        and latest_at(record, history, at) is some(high)
        and low > high {
      return false
    }
  }

  for a, first in grouping.groups {
    (a_begins, a_ends) = extent(grouping, history, a) else continue
    for b, second in grouping.groups {
      if a >= b or first.parent == b or second.parent == a { continue }
      (b_begins, b_ends) = extent(grouping, history, b) else continue
      if a_begins < b_ends and b_begins < a_ends { return false }
    }
  }

  true
}

fn check_order(phasing: Phasing, histories: [History], id: Int) {
  grouping = phasing.grouping
  for other, _ in grouping.groups {
    is_always_before = histories.all(
      history => place(grouping, history, id) is some((_, ends))
        and place(grouping, history, other) is some((begins, _))
        and ends < begins
    )
    expect phasing.is_before(id, other) == is_always_before
  }
}

const unlimited = 1000

// The first and last years in which any of the deposits could have been laid.
fn possible_years(record: Record, histories: [History], deposits: [Int]) -> (Int, Int) {
  var earliest = unlimited, latest = -unlimited
  for history in histories {
    for at, number in history {
      if not deposits.has(number) { continue }
      earliest = min(earliest, earliest_at(record, history, at) else (-unlimited))
      latest = max(latest, latest_at(record, history, at) else unlimited)
    }
  }

  (earliest, latest)
}

fn years_of(span: Span) -> (Int, Int) {
  (span.not_before?.earliest else (-unlimited), span.not_after?.latest else unlimited)
}

fn is_never_after(histories: [History], a: Int, b: Int) -> Bool {
  histories.all(history => (history.find(a) else 0) <= (history.find(b) else 0))
}

// A date that's cited is in the record, and limits one of the deposits in every history.
fn check_citations(record: Record, histories: [History], deposits: [Int], span: Span) {
  if span.not_before is some(date) {
    expect record.dates.get(date.id) == date
    expect deposits.any(number => is_never_after(histories, date.deposit, number))
  }

  if span.not_after is some(date) {
    expect record.dates.get(date.id) == date and not date.is_reused
    expect deposits.any(number => is_never_after(histories, number, date.deposit))
  }
}

fn check_ranges(phasing: Phasing, histories: [History]) {
  (record, grouping, spans) = (phasing.record, phasing.grouping, Spans(phasing))
  for id, _ in grouping.groups {
    (members, span) = (grouping.deposits_in(id), spans.of(:group(id)))
    check_citations(record, histories, members, span)
    if not members.is_empty() {
      expect years_of(span) == possible_years(record, histories, members)
    }
  }

  for number, _ in record.deposits {
    span = spans.of(:deposit(number))
    check_citations(record, histories, [number], span)
    expect years_of(span) == deposit_years(phasing, histories, number)
  }
}

// A deposit that's later than part of each of two groups is later than the whole of one of them.
// But no one date says so, so there its range is just what the single dates leave it.
fn deposit_years(phasing: Phasing, histories: [History], number: Int) -> (Int, Int) {
  numbers = phasing.record.deposits.keys()
  earlier = numbers.filter(other => is_never_after(histories, other, number))
  later = numbers.filter(other => is_never_after(histories, number, other))
  dates = phasing.record.dates.values()

  var (earliest, latest) = possible_years(phasing.record, histories, [number])
  if has_part_of_two(phasing.grouping, earlier, number) {
    floors = dates.filter(date => earlier.has(date.deposit))
    earliest = floors.map(date => Int(date.earliest)).max() else (-unlimited)
  }

  if has_part_of_two(phasing.grouping, later, number) {
    ceilings = dates.filter(date => later.has(date.deposit) and not date.is_reused)
    latest = ceilings.map(date => Int(date.latest)).min() else unlimited
  }

  (earliest, latest)
}

// The deposits include some but not all of two groups under one parent, neither holding `outsider`.
fn has_part_of_two(grouping: Grouping, deposits: [Int], outsider: Int) -> Bool {
  parted = grouping.groups.values().filter(group => {
    members = grouping.deposits_in(group.id)
    not members.has(outsider) and 0 < members.count(number => deposits.has(number)) < members.size
  })

  parted.any(a => parted.any(b => a.id != b.id and a.parent == b.parent))
}

// The phases as a history meets them, which is how its report would number them.
fn phases_met(grouping: Grouping, history: History) -> List<Int> {
  var met = List<Int>()
  for number in history {
    for id in grouping.holders(:deposit(number)) {
      if grouping.group(id).kind == :phase and not met.has(id) { met.push(id) }
    }
  }

  met
}

fn check_numbers(phasing: Phasing, histories: [History]) {
  numbers = numbering.numbers(phasing)
  reports = histories.map(history => phases_met(phasing.grouping, history))
  for id, _ in phasing.grouping.groups {
    for place in 1..=6 {
      is_shown = numbers.get(id) is some(number) and number.lowest <= place <= number.highest
      expect is_shown == reports.any(report => report.get(place - 1) == id)
    }
  }
}

fn check_site(record: Record, grouping: Grouping) {
  histories = every_history(5).filter(history => fits(record, grouping, history))
  match judge(record, grouping) {
    :refused(_) => expect histories.is_empty()
    :accepted(phasing) => {
      expect not histories.is_empty()
      for id, _ in grouping.groups { check_order(phasing, histories, id) }
      check_ranges(phasing, histories)
      check_numbers(phasing, histories)
    }
  }
}

test "refusals, orders and date ranges are just what the possible histories give" (seed: u32) {
  set_time_limit(2m)
  (record, grouping) = random_site(seed, 5)
  check_site(record, grouping)
}

test "a phase shows just the numbers that it has in some history" (seed: u32) {
  set_time_limit(2m)
  (record, _) = random_site(seed, 5)
  grouping = random_phases(seed, 5)
  :accepted(phasing) = judge(record, grouping) else return
  check_numbers(phasing, every_history(5).filter(history => fits(record, grouping, history)))
}

test "a further date is refused just if no history fits it, even beside its deposit's own" (
  seed: u32,
  choice: u8,
) {
  set_time_limit(2m)
  var (record, grouping) = random_site(seed, 5)
  first = copy (record.dates.values().first() else return)
  record.date(first.deposit, choice % 8, choice % 8, is_reused: choice >= 192)
  check_site(record, grouping)
}

fn has_history(record: Record, grouping: Grouping) -> Bool {
  every_history(5).any(history => fits(record, grouping, history))
}

fn with_entry(record: Record, entry: Entry) -> Record {
  var larger = copy record
  match entry {
    :observation(it) => larger.observe(it.upper, it.lower)
    :date(it) => larger.date(it.deposit, it.earliest, it.latest, is_reused: it.is_reused)
  }

  larger
}

test "an entry that's set aside would fit just if some history has room for it alone" (seed: u32) {
  set_time_limit(2m)
  site = random_phasing(seed, 5) else return
  var record = copy site.record
  slips = add_slips(seed, edit record)
  for entry in slips { record.set_aside(entry, "Doubtful") }

  phasing = accepted(record, site.grouping)
  for entry in slips {
    expect phasing.would_fit(entry) == has_history(with_entry(site.record, entry), site.grouping)
  }
}

test "an import sets a row aside just if no history has it with those in force before it" (
  seed: u32,
) {
  set_time_limit(2m)
  known = (random_phasing(seed, 5) else return).record
  var wanted = copy known, so_far = copy known
  rows = add_slips(seed, edit wanted)
  record = sifting.sifted(wanted, known)
  for row in rows {
    can_stand = has_history(with_entry(so_far, row), Grouping())
    if can_stand { so_far = with_entry(so_far, row) }
    expect record.standing(row)
      == some(if can_stand { :in_force } else { :aside("Contradicted on import") })
  }

  for row in record.entries_aside() {
    var back = copy record
    back.reinstate(row)
    expect rows.has(row) and not has_history(back, Grouping())
  }

  _ = accepted(record, Grouping())
}

test "a loose deposit under parts of two unordered phases isn't limited by either's date" {
  var record = Record()
  for number in 0..5 { record.describe(Deposit { number }) }
  record.observe(2, 1)
  record.observe(3, 1)
  record.date(0, 5, 6)
  record.date(4, 4, 5)
  grouping = groups_of(:phase, [[0, 3], [2, 4]])
  check_site(record, grouping)

  histories = every_history(5).filter(history => fits(record, grouping, history))
  expect possible_years(record, histories, [1]) == (-unlimited, 6)
  expect Spans(accepted(record, grouping)).of(:deposit(1)).text() == "undated"
}
