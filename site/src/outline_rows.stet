// The rows of the outline, as the tree view wants them.
import extra/viewers/trees
import ./grouping { Item }
import ./phasing { Phasing }
import ./record { Record }

pub fn row_id(item: Item) -> Text {
  match item {
    :deposit(number) => "d{number}"
    :group(id) => "g{id}"
  }
}

pub fn item_of(id: Str) -> Item {
  number = id[1..].to_int() else panic("a row's id comes from row_id")
  if id.starts_with("d") { :deposit(number) } else { :group(number) }
}

pub fn group_rows(phasing: Phasing, parent: Int? = none) -> List<trees.Item> {
  phasing.latest_first(parent).map(id => group_row(phasing, id))
}

fn group_row(phasing: Phasing, id: Int) -> trees.Item {
  grouping = phasing.grouping
  own = grouping.deposits_in(id).filter(number => grouping.homes.get(number) == id).sorted()
  trees.Item {
    id: row_id(:group(id)),
    label: grouping.group(id).name,
    children: group_rows(phasing, id) + deposit_rows(phasing.record, own),
    starts_open: grouping.group(id).kind == :phase,
  }
}

pub fn deposit_rows(record: Record, numbers: [Int]) -> List<trees.Item> {
  numbers.map(number => trees.Item {
    id: row_id(:deposit(number)),
    label: "{number} {record.description_of(number)}",
  })
}
