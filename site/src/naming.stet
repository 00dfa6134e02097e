// The dialog that names a new group, or renames one.
import unicode
import widgets/dialog
import widgets/toasts
import ./dig
import ./grouping { Item, Kind }
import ./one_line { on_one_line }
import ./selection

pub type Request = new(kind: Kind, items: List<Item>, parent: Int?) | rename(id: Int)

var request: Request? = none

// What the request is about, and what each was called then. While the dialog is open, another tab
// may put something else under the same number.
var subjects = Map<Item, Text?>()

pub fn ask(wanted: Request) {
  items: List<Item> = match wanted {
    :new(_, gathered, _) => gathered
    :rename(id) => [:group(id)]
  }

  @subjects = Map.of(items, item => (item, called(item)))
  @request = wanted
}

fn called(item: Item) -> Text? {
  match item {
    :deposit(number) => "{number} {(try dig.record.deposits.get(number)).description}"
    :group(id) => dig.grouping.groups.get(id)?.name
  }
}

pub view NameDialog() {
  if @request is some(asked) { <NameForm asked={asked}/> }
}

view NameForm(asked: Request) {
  var name: Text = if asked is :rename(id) { dig.grouping.name_of(:group(id)) } else { "" }
  live trimmed: Text = unicode.trim(@name)
  live is_taken = dig.grouping.named(@trimmed) is some(other) and asked != :rename(other)
  live title: Text = if asked is :new(kind, _, _) { "New {kind.name}" } else { "Rename the group" }

  <dialog.Dialog aria-label={@title} on.close={@request = none}>
    <h2>{@title}</h2>
    <form on.submit={finish(asked, @trimmed)}>
      <label>
        "Name"
        <input autofocus autocomplete="off" value={on_one_line(@name)} on.input={@name = value}/>
      </label>
      if @is_taken {
        <p class="danger" role="alert">"Another group has that name."</p>
      }
      <footer>
        <button type="button" on.click={@request = none}>"Cancel"</button>
        <button class="primary" disabled={@trimmed.is_empty() or @is_taken}>"Save"</button>
      </footer>
    </form>
  </dialog.Dialog>
}

fn finish(take asked: Request, take name: Text) {
  @request = none

  // This catches a subject that's now called something else: it was changed, or it was removed and
  // another took its number. One that has only gone is left to `dig.regroup`, which refuses the
  // change and says so (`Misfit.gone` and `Misfit.unrecorded`).
  for item, before in @subjects {
    if before is some(was) and called(item) is some(now) and now != was {
      toasts.show("{was} has been changed or removed meanwhile.", kind: :warning)
      return
    }
  }

  match asked {
    :rename(id) => dig.regroup(:rename(id, name))
    :new(kind, items, parent) => if dig.regroup(:gather(items, kind, name, parent)) {
      selection.select(:group(dig.grouping.newest))
    }
  }
}
