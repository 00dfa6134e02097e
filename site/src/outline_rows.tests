import ./fixtures { random_phasing }

// Each row and the row that it's under, from the top of the outline down.
fn placements(rows: [trees.Item], parent: Int?) -> List<(Item, Int?)> {
  var found = List<(Item, Int?)>()
  for row in rows {
    item = item_of(row.id)
    found.push((item, parent))
    if item is :group(id) { found.append(placements(row.children, id)) }
  }

  found
}

test "the outline has each grouped thing once, in its group, and none above a later one" (
  seed: u32,
) {
  phasing = random_phasing(seed, 12) else return
  grouping = phasing.grouping
  rows = placements(group_rows(phasing), none)
  expect rows.size == grouping.groups.size + grouping.homes.size
  for number, home in grouping.homes { expect rows.has((:deposit(number), home)) }
  for id, group in grouping.groups {
    at = rows.find((:group(id), group.parent)) else panic("it has a row")
    expect not rows[at..].any(((item, _)) => item is :group(below) and phasing.is_before(id, below))
  }
}
