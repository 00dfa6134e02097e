import test_tabs { css, open_tab }
import ./pages { group_row, saved_project }

with test_tabs

test "a group that another tab has just ungrouped isn't renamed" {
  (first, second) = (open_tab("/"), open_tab("/"))
  first.click(group_row("Great flood"))
  first.click("Rename")
  first.type("Name", "Deluge")
  second.click(group_row("Great flood"))
  second.click("Ungroup")
  first.click("Save")
  expect first.has_text(css("body"), "That group no longer exists.")
  expect saved_project(first).grouping.named("Deluge") is none
  expect not first.is_visible(group_row("Deluge"))
}
