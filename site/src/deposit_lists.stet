// The rows of one import may repeat or complete what each other say of a deposit, but never differ.
import ./record { Deposit, Material, Record }

// A cell that's blank is none.
pub data Row { file: Text, line: Int, number: Int, description: Text?, material: Material? }

pub data Clash { first: Row, second: Row }

pub spec fn are_at_odds(a: Row, b: Row) -> Bool {
  a.number == b.number
    and ((a.description is some(first) and b.description is some(second) and first != second)
      or (a.material is some(first) and b.material is some(second) and first != second))
}

// Every cell that the row fills in is in the record.
pub spec fn is_recorded(row: Row, record: Record) -> Bool {
  record.deposits.get(row.number) is some(deposit)
    and (row.description is none or row.description == deposit.description)
    and (row.material is none or row.material == deposit.material)
}

// A blank cell doesn't erase what the record already says about a deposit.
pub fn added(record: Record, rows: [Row]) -> Record {
  claim fails == any a in rows {
    any b in rows { are_at_odds(a, b) }
  }

  claim if succeeds {
    every row in rows { is_recorded(row, result) }
  }

  claim if succeeds {
    identical(result.observations, record.observations) and identical(result.dates, record.dates)
  }

  var larger = copy record

  // For each deposit, the first row to give its description, and the first to give its material.
  var described = Map<Int, Row>(), classed = Map<Int, Row>()
  for at, row in rows {
    invariant every number, first in described {
      first.number == number and first.description is not none and rows.has(first)
    }

    invariant every number, first in classed {
      first.number == number and first.material is not none and rows.has(first)
    }

    invariant every done in rows[..at] {
      (done.description is none or described.get(done.number)?.description == done.description)
        and (done.material is none or classed.get(done.number)?.material == done.material)
    }

    invariant every done in rows[..at] { is_recorded(done, larger) }

    if row.description is not none {
      first = described.get_or_insert(row.number, row)
      if first.description != row.description { fail Clash { first, second: row } }
    }

    if row.material is not none {
      first = classed.get_or_insert(row.number, row)
      if first.material != row.material { fail Clash { first, second: row } }
    }

    known = larger.deposits.get(row.number) else Deposit { number: row.number }
    larger.describe(Deposit {
      number: row.number,
      material: row.material else known.material,
      description: row.description else known.description,
    })
  }

  larger
}
