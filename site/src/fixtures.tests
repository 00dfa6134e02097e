// Small sites for the tests of the rules.
import ./evidence { Step }
import ./grouping { Grouping, Item, Kind }
import ./phasing { Phasing, Refusal, judge }
import ./record { Deposit, Record }

// Deposits 1 to 9. Each pile lists some from the bottom up.
pub fn record_of(piles: [List<Int>]) -> Record {
  var record = Record()
  for number in 1..=9 { record.describe(Deposit { number }) }
  for pile in piles {
    for i in 1..pile.size { record.observe(pile[i], pile[i - 1]) }
  }

  record
}

// The groups are numbered from 1, and named A, B and so on.
pub fn groups_of(kind: Kind, members: [List<Int>]) -> Grouping {
  var grouping = Grouping()
  for i, numbers in members {
    name = ["A", "B", "C", "D"][i]
    grouping =
      grouping.changed(:gather(numbers.map(number => Item.deposit(number)), kind, name, none))
  }

  grouping
}

pub fn accepted(record: Record, grouping: Grouping) -> Phasing {
  :accepted(phasing) = judge(record, grouping) else panic("it should be accepted")
  phasing
}

pub fn refused(record: Record, grouping: Grouping) -> Refusal {
  :refused(refusal) = judge(record, grouping) else panic("it should be refused")
  refusal
}

pub fn deposits_along(chain: [Step]) -> List<(Int, Int)> {
  chain.map(step => (step.link.earlier(), step.link.later()))
}
