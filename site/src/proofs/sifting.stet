// Lemmas about the rows that an import sets aside.
part of sifting

// There's a circle that needs none of the entries that are left out, apart from the row.
pub spec fn has_circle(wanted: Record, row: Entry, left_out: Set<Entry>) -> Bool {
  any circle: List<Link> {
    is_circle(wanted, circle) and every link in circle { avoids(link, row, left_out) }
  }
}

pub spec fn avoids(link: Link, row: Entry, left_out: Set<Entry>) -> Bool {
  every entry: Entry {
    if link.rests_on(entry) { entry == row or not left_out.has(entry) }
  }
}

proof fn is_a_circle(wanted: Record, chain: [Step], row: Entry, left_out: Set<Entry>) {
  require leads(chain, :deposit(row.deposit()), :deposit(row.deposit()))
  require chain.size <= Size.max_items() and every step in chain {
    evidence.is_evidence(wanted, Grouping(), :deposits, step) and avoids(step.link, row, left_out)
  }

  claim has_circle(wanted, row, left_out)

  circle = chain.map(step => step.link)
  prove is_circle(wanted, circle) and every link in circle { avoids(link, row, left_out) }
}

proof fn circle_comes_back(wanted: Record, record: Record, rows: Set<Entry>, row: Entry) {
  require has_circle(wanted, row, rows) and record.has(row)
  require every entry: Entry {
    rows.has(entry) or record.standing(entry) == wanted.standing(entry)
  }

  claim cannot_stand(row, record)

  prove every back: Record {
    every link: Link {
      if changes_only(record, back, row, :in_force)
          and evidence.is_recorded(wanted, link)
          and avoids(link, row, rows) {
        evidence.is_recorded(back, link)
      }
    }
  } by {
    evidence.rests_on_what_is_in_force(wanted, link)
    evidence.rests_on_what_is_in_force(back, link)
  }
}
