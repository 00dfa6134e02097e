import test_tabs { BrowserTab, css, open_tab, role }
import ./pages {
  add_observation, deposit_row, give_name, group_row, holders, move_to, saved_project,
}

with test_tabs

test "a move can be undone and redone, and outlasts a reload" {
  tab = open_tab("/")
  tab.click(deposit_row(508))
  move_to(tab, "Oak walkway")
  move_to(tab, "Oak walkway")
  expect holders(tab) == ["Oak walkway", "Plank road"]
  tab.click("Undo")
  expect holders(tab).is_empty() and tab.is_disabled("Undo")
  tab.click("Redo")
  tab.reload()
  expect tab.is_visible("15 loose deposits")
}

test "Redo is kept through a save that changes nothing and a refusal, but not through a change" {
  set_time_limit(2m)
  tab = open_tab("/")
  add_observation(tab, 812, 707)
  tab.click("Undo")
  expect tab.is_disabled("Undo") and tab.is_enabled("Redo")
  for button in [role(:tab, "Deposits"), "Edit 101", "Save"] { tab.click(button) }
  expect tab.is_disabled("Undo") and tab.is_enabled("Redo")
  for button in ["Put it in the walkway", "Leave things as they were"] { tab.click(button) }
  expect tab.is_disabled("Undo") and tab.is_enabled("Redo")
  tab.type("Name of the site", "Corlea")
  tab.press("enter")
  expect tab.is_enabled("Undo") and tab.is_disabled("Redo")
}

test "a deposit becomes a structure and then a phase, which takes its place by itself" {
  tab = open_tab("/")
  tab.click(deposit_row(204))
  move_to(tab, "A new structure…")
  give_name(tab, "Patch")
  move_to(tab, "A new phase…")
  give_name(tab, "Repairs")
  expect tab.texts(css(".groups .name.phase"))[..3] == ["Raised bog", "Repairs", "Great flood"]
  expect tab.is_visible(css(".groups .text", text: "6 Repairs 961 BC"))
  expect tab.is_visible(css(".groups .text", text: "5 Great flood 1259–961 BC"))
}

test "a structure made of a phase's deposits stays in that phase" {
  tab = open_tab("/")
  tab.click(group_row("Drained surface"))
  tab.click(deposit_row(101))
  move_to(tab, "A new structure…")
  give_name(tab, "Turf bank")
  expect tab.texts(css(".inspector .unordered .name")) == ["Drained surface"]
}

test "ungrouping a phase keeps its structures" {
  tab = open_tab("/")
  tab.click(group_row("Great flood"))
  tab.click("Ungroup")
  expect not tab.is_visible(group_row("Great flood")) and tab.is_visible(group_row("Pool mud"))
  expect tab.is_visible("16 loose deposits")
}

test "two tabs build on each other's work, and neither can undo the other's" {
  (first, second) = (open_tab("/"), open_tab("/"))
  first.click(deposit_row(508))
  second.click(deposit_row(304))
  move_to(first, "Oak walkway")
  move_to(second, "Raised bog")
  expect first.is_visible("14 loose deposits") and first.is_disabled("Undo")
}

// Expects the last step to have saved another grouping of the sample's own record.
fn expect_regrouped(tab: BrowserTab, edit last: Project) {
  now = saved_project(tab)
  expect now.record == last.record and now.grouping != last.grouping
  last = now
}

test "each way of grouping saves the new groups, and the record as it was" {
  tab = open_tab("/")
  var last = Project.of(sample.excavation())
  tab.click(deposit_row(305))
  move_to(tab, "Oak walkway")
  tab.click("Split Plank road")
  expect_regrouped(tab, edit last)
  tab.drag(deposit_row(508), group_row("Oak walkway"))
  expect_regrouped(tab, edit last)
  tab.click(group_row("Sphagnum peat"))
  tab.click(deposit_row(103))
  move_to(tab, "Drained surface")
  tab.click("Join them")
  expect_regrouped(tab, edit last)
  tab.click(group_row("Great flood"))
  tab.click("Ungroup")
  expect_regrouped(tab, edit last)
  for button in ["Undo", "Redo"] {
    tab.click(button)
    expect_regrouped(tab, edit last)
  }
}
