// What can be done with the site as a whole.
import browser
import icons { Icon }
import json
import widgets/dialog
import widgets/menus
import ./dig
import ./grouping { Grouping }
import ./opening { OpenDialog }
import ./project { Project }
import ./record { Record }
import ./sample
import ./selection
import ./spreadsheets

pub view SiteMenu() {
  var is_opening = false

  <menus.Menu class="ghost">
    view label() { "Site" <Icon name={icons.chevron_down}/> }
    <menus.MenuItem on.click={@is_opening = true}>"Open or import…"</menus.MenuItem>
    <menus.MenuItem
      on.click={Files.download(File([json.encode(Project.of(dig.phasing))], "excavation.json"))}
    >
      "Save a copy"
    </menus.MenuItem>
    <menus.MenuItem
      on.click={Files.download(File([spreadsheets.report(dig.phasing)], "phasing.csv"))}
    >
      "Export the phasing as CSV"
    </menus.MenuItem>
    <hr/>
    <menus.MenuItem on.click={start_over(Project { record: Record(), grouping: Grouping() })}>
      "Start an empty site"
    </menus.MenuItem>
    <menus.MenuItem on.click={start_over(Project.of(sample.excavation()))}>
      "Go back to the sample"
    </menus.MenuItem>
  </menus.Menu>
  if @is_opening { <OpenDialog on.close={@is_opening = false}/> }
}

action start_over(fresh: Project) {
  skip if running

  detail = "Undo can bring it back until you leave the page. To keep it, save a copy first."
  if not await dialog.confirm(
    "Replace this site?",
    detail: detail,
    accept: "Replace",
    is_destructive: true,
  ) {
    return
  }

  selection.clear()
  dig.open(fresh)
}
