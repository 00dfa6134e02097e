import test_tabs { open_tab }
import ./fixtures { random_phasing }
import ./pages { choose }

fn names_in(cell: Str) -> List<Text> {
  if cell.is_empty() { [] } else { cell.split_text("; ").map(name => "{name}").sorted() }
}

test "the export has a row for each group, which says just what the evidence does" (seed: u32) {
  phasing = random_phasing(seed, 12) else return
  groups = phasing.grouping.groups.values()
  rows = csv.rows(report(phasing), ',')
  expect rows[1..].map(row => row[0]).sorted() == groups.map(group => group.name).sorted()

  for group in groups {
    row = rows.first_where(it => it[0] == group.name) else panic("it has a row")
    siblings = groups.filter(it => it.parent == group.parent and it.id != group.id)
    later = siblings.filter(it => phasing.is_before(group.id, it.id))
    next = later.filter(it => later.all(between => not phasing.is_before(between.id, it.id)))
    unordered = siblings.filter(it => not later.has(it) and not phasing.is_before(it.id, group.id))
    inside = phasing.record.deposits.keys()
      .filter(number => phasing.grouping.holders(:deposit(number)).has(group.id))

    expect row[1] == group.kind.name
    expect row[2] == (groups.first_where(it => it.id == group.parent)?.name else "")
    expect row[3] == Spans(phasing).of(:group(group.id)).text()
    expect names_in(row[4]) == next.map(it => it.name).sorted()
    expect names_in(row[5]) == unordered.map(it => it.name).sorted()
    expect names_in(row[6]) == inside.map(number => "{number}").sorted()
    expect row[7..] == [numbering.numbers(phasing).get(group.id)?.text() else ""]
  }
}

test "the exported phasing marks what is unordered" with test_tabs {
  tab = open_tab("/")
  choose(tab, "Export the phasing as CSV")
  rows = csv.rows(tab.downloads()[0].body.utf8_lossy(), ',').map(row => row.join("|"))
  expect rows[11]
    == "Pool offerings|phase||1690–1010 BC|Great flood|Plank road|807; 808; 809; 810; 811; 812; 813|3–4"
  expect rows[12] == "Bronze hoard|structure|Pool offerings|1410–1010 BC|||807; 808; 809|"
}
