// The keyboard's shortcuts, and the palette that finds a group or a deposit by name.
import widgets/shortcuts { Command }
import ./dig
import ./grouping { Item }
import ./selection

type Action = undo | redo | find

var listener = shortcuts.Listener()
var is_finding = false

live actions = [
  Command { id: Action.undo, label: "Undo", keys: "mod+z" },
  Command { id: Action.redo, label: "Redo", keys: "mod+shift+z" },
  Command { id: Action.find, label: "Find", keys: "mod+k" },
]

pub fn press(event: KeyEvent) {
  wanted = @listener.press(event, @actions) else return
  match wanted {
    :undo => dig.undo()
    :redo => dig.redo()
    :find => find()
  }
}

pub fn find() { @is_finding = true }

pub view Finder() {
  if @is_finding {
    <shortcuts.Palette
      commands={findable()}
      on.run={selection.select(value)}
      on.close={@is_finding = false}
    />
  }
}

fn findable() -> List<Command<Item>> {
  groups = dig.grouping.groups.values()
    .map(group => Command { id: Item.group(group.id), label: group.name })
  groups + dig.record.deposits.values().map(deposit => Command {
    id: Item.deposit(deposit.number),
    label: "{deposit.number} {deposit.description}",
  })
}
