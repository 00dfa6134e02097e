// What can be done with the site as a whole.
import browser
import icons { Icon }
import json
import widgets/menus
import ./dig
import ./exporting
import ./grouping { Grouping }
import ./opening { OpenDialog }
import ./project { Project }
import ./record { Record }
import ./sample
import ./selection

pub view SiteMenu() {
  var is_opening = false

  <menus.Menu class="ghost">
    view label() { "Site" <Icon name={icons.chevron_down}/> }
    <menus.MenuItem on.click={@is_opening = true}>"Open or import…"</menus.MenuItem>
    <menus.MenuItem
      on.click={Files.download(File([json.encode(Project.of(dig.phasing))], "excavation.json"))}
    >
      "Save a copy"
    </menus.MenuItem>
    <menus.MenuItem on.click={Files.download(File([exporting.report(dig.phasing)], "phasing.csv"))}>
      "Export the phasing as CSV"
    </menus.MenuItem>
    <hr/>
    <menus.MenuItem
      on.click={start_over("an empty site", Project { record: Record(), grouping: Grouping() })}
    >
      "Start an empty site"
    </menus.MenuItem>
    <menus.MenuItem on.click={start_over("the sample", Project.of(sample.excavation()))}>
      "Go back to the sample"
    </menus.MenuItem>
  </menus.Menu>
  if @is_opening { <OpenDialog on.close={@is_opening = false}/> }
}

action start_over(name: Text, fresh: Project) {
  skip if running

  if not await opening.may_replace_with(name) { return }
  selection.clear()
  dig.open(fresh)
}
