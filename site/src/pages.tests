// Targets and steps that the page tests share.
import json
import test_tabs { BrowserTab, css, open_tab, role }
import ./grouping { Grouping }
import ./project { Project }
import ./record { Record }

// Puts this site in storage, which the page hears as another tab's save.
pub fn save_in_other_tab(tab: BrowserTab, record: Record, grouping: Grouping = Grouping()) {
  tab.store(:unsent, "excavation", json.encode(Project { record, grouping }))
}

// Opens the page on this site, as if it had been saved on an earlier visit.
pub fn open_site(record: Record, grouping: Grouping) -> BrowserTab {
  tab = open_tab("/")
  save_in_other_tab(tab, record, grouping)
  tab.reload()
  tab
}

pub fn group_row(name: Str) -> Text { css(".groups .name", text: name) }
pub fn deposit_row(number: Int) -> Text { css("[role=treeitem] .number", text: "{number}") }
pub fn picked(tab: BrowserTab) -> List<Text> { tab.texts(css(".item.picked .number")) }

pub fn select_also(tab: BrowserTab, row: Str) {
  tab.key_down("ctrl")
  tab.click(row)
  tab.key_up("ctrl")
}

pub fn move_to(tab: BrowserTab, name: Str) {
  tab.click("Move to")
  tab.click(role(:menuitem, name))
}

pub fn give_name(tab: BrowserTab, name: Str) {
  tab.type("Name", name)
  tab.click("Save")
}

pub fn choose(tab: BrowserTab, item: Str) {
  tab.click("Site")
  tab.click(item)
}

pub fn open_empty_site() -> BrowserTab {
  tab = open_tab("/")
  choose(tab, "Start an empty site")
  tab.click("Replace")
  tab
}

pub fn bring(tab: BrowserTab, files: [(Str, Str)]) {
  choose(tab, "Open or import…")
  for (name, text) in files { tab.add_file(name, "text/plain", text.bytes) }
  tab.drop_files(css(".drop-zone"), files.map(((name, _)) => name))
}

// How many deposits, observations and dates the overview says there are.
pub fn tally(tab: BrowserTab) -> List<Text> { tab.texts(css(".tally dd")) }

pub fn open_register(name: Str) -> BrowserTab {
  tab = open_tab("/")
  tab.click(role(:tab, name))
  tab
}

pub fn add_observation(tab: BrowserTab, upper: Int, lower: Int) {
  tab.click(role(:tab, "Observations"))
  tab.type("This deposit", "{upper}")
  tab.type("Lies over", "{lower}")
  tab.click("Add")
}

// The groups that the selected deposit is in.
pub fn holders(tab: BrowserTab) -> List<Text> { tab.texts(css(".holders .name")) }

pub fn saved_project(tab: BrowserTab) -> Project {
  text = tab.stored(:unsent, "excavation") else panic("something was saved")
  json.try_decode<Project>(text) else panic("it can be read")
}

// The names of the groups that a deposit was saved in, innermost first.
pub fn saved_holders(tab: BrowserTab, number: Int) -> List<Text> {
  grouping = saved_project(tab).grouping
  grouping.holders(:deposit(number)).map(id => grouping.name_of(:group(id)))
}

pub fn give_reason(tab: BrowserTab, reason: Str) {
  tab.type("Reason", reason)
  tab.click("Save")
}

// Shows an entry's row, wherever it is in its table.
pub fn look_up(tab: BrowserTab, label: Str) {
  tab.click(role(:tab, if label.starts_with("O") { "Observations" } else { "Dates" }))
  tab.type(css(".register input[type=search]"), label)
  if tab.count(role(:button, "Remove {label}")) == 0 { tab.click("Id") }
}

pub fn set_aside(tab: BrowserTab, label: Str, reason: Str = "Doubtful") {
  look_up(tab, label)
  tab.click("Set aside {label}")
  give_reason(tab, reason)
}

pub fn reinstate(tab: BrowserTab, label: Str) {
  look_up(tab, label)
  tab.click("Reinstate {label}")
}

// What an entry's row says of it: "would fit", "conflicts", or else "in force".
pub fn standing(tab: BrowserTab, label: Str) -> Text {
  look_up(tab, label)
  if tab.count(role(:button, "Set aside {label}")) == 1 { return "in force" }
  tab.texts(css(".standing:has([aria-label='Reinstate {label}']) .fit")).join("")
}

pub fn exported(tab: BrowserTab) -> Text {
  choose(tab, "Export the phasing as CSV")
  (tab.downloads().last() else panic("it was exported")).body.utf8_lossy()
}

pub fn add_date(tab: BrowserTab, deposit: Int, year: Str) {
  tab.click(role(:tab, "Dates"))
  tab.type("This deposit", "{deposit}")
  tab.type("Dates from", year)
  tab.click("Add")
}

pub fn show_only_aside(tab: BrowserTab) {
  tab.click(css(".register button:not(th *)", text: "Standing"))
  tab.click(css("label:has([type=checkbox])", showing: "Set aside"))
  tab.press("escape")
}

// Sets aside an entry in a contradiction's chains, by its number or by what it says.
pub fn doubt(tab: BrowserTab, mention: Str) {
  tab.click(css(".objection [aria-label='Set aside {mention}']"))
  give_reason(tab, "Doubtful")
}

// The target is wholly inside the dialog and the window, with nothing scrolled.
pub fn is_in_sight(tab: BrowserTab, target: Str, window_height: F64) -> Bool {
  frame = tab.bounding_box(css(".objection"))
  tab.bounding_boxes(target)
    .all(box => box.y >= 0.0 and box.y + box.height <= min(frame.y + frame.height, window_height))
}
