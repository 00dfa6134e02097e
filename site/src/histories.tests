// A slow model that knows nothing of chains. It tries every order in which the deposits could have
// been laid, keeps those that fit, and reads the answers off them. The proofs say that the code
// follows chains correctly, and this says that chains are the right thing to follow.
import ./chronology { Spans }
import ./fixtures { random_site }
import ./grouping { Grouping }
import ./phasing { Phasing, judge }
import ./record { Record }

// The deposits' numbers, from the first that was laid to the last.
type History = List<Int>

fn every_history(size: Int) -> List<History> {
  if size == 0 { return [[]] }
  var found = List<History>()
  for shorter in every_history(size - 1) {
    for at in 0..size { found.push(shorter[..at] + [size - 1] + shorter[at..]) }
  }

  found
}

// The first and last positions of a group's deposits.
fn extent(grouping: Grouping, history: History, id: Int) -> (Int, Int)? {
  members = grouping.deposits_in(id)
  (try history.find_where(n => members.has(n)), try history.find_last_where(n => members.has(n)))
}

// A structure that's still empty is somewhere within its phase.
fn place(grouping: Grouping, history: History, id: Int) -> (Int, Int)? {
  extent(grouping, history, id) else extent(grouping, history, try grouping.parent_of(:group(id)))
}

fn earliest_at(record: Record, history: History, at: Int) -> Int? {
  so_far = record.dates.values().filter(date => history[..at + 1].has(date.deposit))
  so_far.map(date => Int(date.earliest)).max()
}

fn latest_at(record: Record, history: History, at: Int) -> Int? {
  to_come =
    record.dates.values().filter(date => history[at..].has(date.deposit) and not date.is_reused)
  to_come.map(date => Int(date.latest)).min()
}

fn fits(record: Record, grouping: Grouping, history: History) -> Bool {
  for at, number in history {
    if record.observations.any(
      (_, seen) => seen.lower == number and history[..at].has(seen.upper)
    ) {
      return false
    }

    if earliest_at(record, history, at) is some(low)
        and latest_at(record, history, at) is some(high)
        and low > high {
      return false
    }
  }

  for a, first in grouping.groups {
    (a_begins, a_ends) = extent(grouping, history, a) else continue
    for b, second in grouping.groups {
      if a >= b or first.parent == b or second.parent == a { continue }
      (b_begins, b_ends) = extent(grouping, history, b) else continue
      if a_begins < b_ends and b_begins < a_ends { return false }
    }
  }

  true
}

fn check_group(phasing: Phasing, histories: [History], id: Int) {
  (record, grouping) = (phasing.record, phasing.grouping)
  for other, _ in grouping.groups {
    is_always_before = histories.all(
      history => place(grouping, history, id) is some((_, ends))
        and place(grouping, history, other) is some((begins, _))
        and ends < begins
    )
    expect phasing.is_before(id, other) == is_always_before
  }

  unlimited = 1000
  var earliest = unlimited, latest = -unlimited
  for history in histories {
    (begins, ends) = extent(grouping, history, id) else return
    earliest = min(earliest, earliest_at(record, history, begins) else (-unlimited))
    latest = max(latest, latest_at(record, history, ends) else unlimited)
  }

  span = Spans(phasing).of(:group(id))
  expect (span.not_before?.earliest else (-unlimited)) == earliest
  expect (span.not_after?.latest else unlimited) == latest
}

test "refusals, orders and date ranges are just what the possible histories give" (seed: u32) {
  set_time_limit(2m)
  (record, grouping) = random_site(seed, 5)
  histories = every_history(5).filter(history => fits(record, grouping, history))
  match judge(record, grouping) {
    :refused(_) => expect histories.is_empty()
    :accepted(phasing) => {
      expect not histories.is_empty()
      for id, _ in grouping.groups { check_group(phasing, histories, id) }
    }
  }
}
