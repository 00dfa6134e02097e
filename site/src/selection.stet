// The deposits and groups that are selected, which every part of the page shares.
import ./dig
import ./grouping { Item }

var chosen = List<Item>()

// Undo or another tab may have removed something since it was chosen.
pub live items = @chosen.filter(item => match item {
  :deposit(number) => dig.record.deposits.has(number)
  :group(id) => dig.grouping.groups.has(id)
})

pub fn select(item: Item) { @chosen = [item] }
pub fn select_all(many: [Item]) { @chosen = many }
pub fn clear() { @chosen = [] }

pub fn toggle(item: Item) {
  @chosen = if @items.has(item) { @items.filter(other => other != item) } else { @items + [item] }
}
