import test_tabs { BrowserTab, css, role }
import ./fixtures { record_of, two_phases }
import ./pages {
  deposit_row, give_name, group_row, move_to, open_site, picked, saved_holders, select_also,
}

with test_tabs

fn choices(tab: BrowserTab) -> List<Text> {
  tab.click("Move to")
  found = tab.texts(role(:menuitem))
  tab.press("escape")
  found
}

test "the menu offers just the places that the selection can go" {
  tab = open_site(record_of([[1, 3]]), two_phases())
  tab.click(deposit_row(5))
  expect choices(tab) == ["A new structure…", "A new phase…", "Q", "B", "P", "A"]
  select_also(tab, deposit_row(4))
  expect choices(tab) == ["A new structure…", "A new phase…", "No group", "Q", "B", "P", "A"]
  tab.click(group_row("A"))
  expect choices(tab) == ["A new phase…", "No group", "Q", "P"]
  tab.click(group_row("P"))
  expect not tab.is_visible("Move to")
}

test "a structure that is moved along with one of its deposits keeps that deposit" {
  tab = open_site(record_of([]), two_phases())
  tab.click(group_row("A"))
  select_also(tab, deposit_row(1))
  move_to(tab, "Q")
  expect saved_holders(tab, 1) == ["A", "Q"]
}

test "a structure made from two phases' deposits is put in neither" {
  tab = open_site(record_of([]), two_phases())
  tab.click(group_row("A"))
  tab.click(deposit_row(1))
  select_also(tab, deposit_row(4))
  move_to(tab, "A new structure…")
  give_name(tab, " Causeway ")
  expect saved_holders(tab, 1) == ["Causeway"] and saved_holders(tab, 4) == ["Causeway"]
  expect saved_holders(tab, 2) == ["A", "P"]
}

test "a new group that is refused is named in the refusal, and leaves the selection alone" {
  tab = open_site(record_of([[5, 4, 6]]), two_phases())
  tab.click(deposit_row(5))
  select_also(tab, deposit_row(6))
  move_to(tab, "A new phase…")
  give_name(tab, "R")
  expect tab.texts(css(".objection h2")) == ["R would be both before and after Q"]
  tab.click("Leave things as they were")
  expect picked(tab) == ["5", "6"] and tab.is_disabled("Undo")
}
