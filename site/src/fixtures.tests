// Small sites for the tests of the rules.
import random
import ./evidence { Step }
import ./grouping { Grouping, Item, Kind }
import ./phasing { Phasing, Refusal, judge }
import ./record { Deposit, Entry, Record }
import ./remedies { suggest }

// A record of these deposits, and nothing else.
pub fn bare_deposits(numbers: [Int]) -> Record {
  var record = Record()
  for number in numbers { record.describe(Deposit { number }) }
  record
}

// Deposits 1 to `count`. Each pile lists some from the bottom up.
pub fn record_of(piles: [List<Int>], count: Size = 9) -> Record {
  var record = bare_deposits(List.filled_by(count, i => i + 1))
  for pile in piles {
    for i in 1..pile.size { record.observe(pile[i], pile[i - 1]) }
  }

  record
}

// The groups are numbered from 1, and named A, B and so on.
pub fn groups_of(kind: Kind, members: [List<Int>]) -> Grouping {
  var grouping = Grouping()
  for i, numbers in members {
    name = ["A", "B", "C", "D"][i]
    grouping =
      grouping.changed(:gather(numbers.map(number => Item.deposit(number)), kind, name, none))
  }

  grouping
}

// Phase P holds structure A, of deposits 1 and 2. Phase Q holds deposit 4, and structure B, of 3.
pub fn two_phases() -> Grouping {
  groups_of(:structure, [[1, 2], [3]])
    .changed(:gather([:group(1)], :phase, "P", none))
    .changed(:gather([:group(2), :deposit(4)], :phase, "Q", none))
}

pub fn accepted(record: Record, grouping: Grouping) -> Phasing {
  :accepted(phasing) = judge(record, grouping) else panic("it should be accepted")
  phasing
}

pub fn refused(record: Record, grouping: Grouping) -> Refusal {
  :refused(refusal) = judge(record, grouping) else panic("it should be refused")
  refusal
}

pub fn deposits_along(chain: [Step]) -> List<(Int, Int)> {
  chain.map(step => (step.link.earlier(), step.link.later()))
}

// A small site with groups at both levels, which may or may not contradict itself.
pub fn random_site(seed: u32, size: Int) -> (Record, Grouping) {
  var rng = random.new(seed)
  (random_record(edit rng, size), random_grouping(edit rng, size))
}

// A random site, split where it has to be. There's none if its record contradicts itself.
pub fn random_phasing(seed: u32, size: Int) -> Phasing? {
  (record, grouping) = random_site(seed, size)
  match judge(record, grouping) {
    :accepted(phasing) => phasing
    :refused(refusal) => suggest(refusal).first()?.outcome
  }
}

// Four phases, a structure in the first and another in none. Any of them may be empty.
pub fn random_phases(seed: u32, size: Int) -> Grouping {
  var rng = random.new(~seed)
  var grouping = groups_of(:phase, [[], [], [], []])
    .changed(:gather([], :structure, "S", 1))
    .changed(:gather([], :structure, "T", none))
  for number in 0..size {
    home = rng.below(7)
    if home > 0 { grouping = grouping.changed(:move([:deposit(number)], home)) }
  }

  grouping
}

// Adds entries that pay no heed to the others, so that many contradict them, and returns those that
// are new.
pub fn add_slips(seed: u32, edit record: Record) -> List<Entry> {
  var rng = random.new(~seed), added = List<Entry>()
  size = record.deposits.size
  before = copy record
  for _ in 0..rng.below(6) {
    upper = rng.below(size)
    added.push(record.observe(upper, (upper + 1 + rng.below(size - 1)) % size))
  }

  for _ in 0..rng.below(5) {
    year = rng.below(6)
    added.push(
      record.date(rng.below(size), year, year + rng.below(3), is_reused: rng.below(4) == 0)
    )
  }

  var fresh = List<Entry>()
  for entry in added {
    if not before.has(entry) and not fresh.has(entry) { fresh.push(entry) }
  }

  fresh
}

fn random_record(edit rng: random.Rng, size: Int) -> Record {
  var record = bare_deposits(List.filled_by(size, number => number))
  for _ in 0..rng.below(size + 1) {
    (a, b) = (rng.below(size), rng.below(size))
    if a == b { continue }
    if rng.below(8) == 0 { record.observe(a, b) } else { record.observe(max(a, b), min(a, b)) }
  }

  // The years are close together, so that ties are common.
  for _ in 0..rng.below(4) {
    earliest = rng.below(6)
    var dated = copy record
    dated.date(rng.below(size), earliest, earliest + rng.below(4), is_reused: rng.below(4) == 0)
    if evidence.disagreement(dated) is none { record = dated }
  }

  record
}

fn random_grouping(edit rng: random.Rng, size: Int) -> Grouping {
  var grouping = groups_of(:phase, [[], []])
  for name in ["S", "T", "U"] {
    parent = if rng.below(3) == 0 { none } else { some(1 + rng.below(2)) }
    grouping = grouping.changed(:gather([], :structure, name, parent))
  }

  for number in 0..size {
    home = rng.below(6)
    if home > 0 { grouping = grouping.changed(:move([:deposit(number)], home)) }
  }

  grouping
}
