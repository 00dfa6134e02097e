// What would happen if the things being dragged were let go.
import ./grouping { Grouping, Item }
import ./phasing { Phasing }
import ./wording

// A group to go into, or for none, the top of the outline or the tray.
pub data Target { group: Int? }

// A row that can't hold what's dropped on it passes that to the group that it's in.
pub fn target_for(grouping: Grouping, held: [Item], under: Item) -> Target {
  holds_group = held.any(item => item is :group(_))
  if under is :group(id) and (not holds_group or grouping.groups.get(id)?.kind is some(:phase)) {
    return Target { group: id }
  }

  Target { group: grouping.parent_of(under) }
}

pub type Outlook = nothing | fits | circle
pub data Forecast { outlook: Outlook, text: Text }

pub fn forecast(phasing: Phasing, held: [Item], target: Target?) -> Forecast {
  grouping = phasing.grouping
  if held.any(item => item is :group(id) and grouping.groups.get(id)?.kind is some(:phase)) {
    return nothing("Only the evidence can move a phase")
  }

  into = (target else return nothing("Drop on a group")).group
  if held.all(item => grouping.parent_of(item) == into) { return nothing("Already here") }
  verdict = phasing.regroup(:move(held, into)) catch misfit { return nothing(misfit.message()) }
  if verdict is :refused(refusal) {
    return Forecast {
      outlook: :circle,
      text: wording.headline(grouping, wording.as_told(refusal, grouping)),
    }
  }

  id = into else return Forecast { outlook: :fits, text: "Take out of its group" }
  Forecast { outlook: :fits, text: "Fits in {grouping.name_of(:group(id))}" }
}

fn nothing(text: Str) -> Forecast { Forecast { outlook: :nothing, text } }
