// Moves what's selected, for anyone who can't drag or would rather not.
import icons { Icon }
import widgets/menus
import ./dig
import ./grouping { Item, Kind }
import ./marks { Mark }
import ./naming

pub view MoveMenu(selected: [Item]) {
  live items = dig.grouping.outermost(selected)
  live kinds = @items.filter_map(item => if item is :group(id) {
    dig.grouping.groups.get(id)?.kind
  } else {
    none
  })

  live hosts: List<Kind> = if @kinds.is_empty() { [:structure, :phase] } else { [:phase] }

  if @kinds.has(:phase) { return }
  <menus.Menu class="small">
    view label() { "Move to" <Icon name={icons.chevron_down}/> }
    for kind in @hosts {
      <menus.MenuItem on.click={gather(@items, kind)}>
        <Icon name={icons.plus}/>"A new {kind.name}…"
      </menus.MenuItem>
    }
    if @items.any(item => dig.grouping.parent_of(item) is not none) {
      <menus.MenuItem on.click={dig.regroup(:move(@items, none))}>
        <Icon name={icons.minus}/>"No group"
      </menus.MenuItem>
    }
    for id in dig.phasing.outline_order() {
      group = dig.grouping.group(id)
      if not @hosts.has(group.kind) { continue }
      <menus.MenuItem
        class.nested={group.parent is not none}
        on.click={dig.regroup(:move(@items, id))}
      >
        <Mark item={:group(id)}/>{group.name}
      </menus.MenuItem>
    }
  </menus.Menu>
}

fn gather(items: [Item], kind: Kind) {
  parent = if kind == :structure { dig.grouping.common_phase(items) } else { none }
  naming.ask(:new(kind, items, parent))
}
