// Targets and steps that the page tests share.
import json
import test_tabs { BrowserTab, css, role }
import ./project { Project }

pub fn group_row(name: Str) -> Text { css(".groups .name", text: name) }
pub fn deposit_row(number: Int) -> Text { css("[role=treeitem] .number", text: "{number}") }
pub fn picked(tab: BrowserTab) -> List<Text> { tab.texts(css(".item.picked .number")) }

pub fn move_to(tab: BrowserTab, name: Str) {
  tab.click("Move to")
  tab.click(role(:menuitem, name))
}

pub fn give_name(tab: BrowserTab, name: Str) {
  tab.type("Name", name)
  tab.click("Save")
}

// The groups that the selected deposit is in.
pub fn holders(tab: BrowserTab) -> List<Text> { tab.texts(css(".holders .name")) }

pub fn saved_project(tab: BrowserTab) -> Project {
  text = tab.stored(:unsent, "excavation") else panic("something was saved")
  json.try_decode<Project>(text) else panic("it can be read")
}
