import test_tabs { BrowserTab, css, open_tab, wait }
import ./fixtures { record_of, two_phases }
import ./pages { deposit_row, group_row, open_site, saved_holders, select_also }

with test_tabs

fn hold_over(tab: BrowserTab, from: Str, to: Str) {
  tab.point_at(from, 5.0, 5.0)
  tab.pointer_down()
  tab.point_at(from, 15.0, 5.0)
  tab.point_at(to, 5.0, 5.0)
}

test "a drag says whether it will fit before it is dropped" {
  tab = open_tab("/")
  hold_over(tab, deposit_row(205), group_row("Oak walkway"))
  expect tab.texts(css(".carried span"))
    == ["Plank road would be both before and after Great flood"]
  expect tab.texts(css(".item.drop-circle .name")) == ["Oak walkway"]
  tab.point_at(group_row("Sphagnum peat"), 5.0, 5.0)
  expect tab.texts(css(".carried span")) == ["Fits in Sphagnum peat"]
  expect tab.texts(css(".item.drop-fits .name")) == ["Sphagnum peat"]
  tab.pointer_up()
  expect tab.is_visible("15 loose deposits") and tab.is_visible("A structure of 18 deposits")
  expect tab.count(css(".carried")) == 0
}

test "a drop that forms a circle is refused and explained" {
  tab = open_tab("/")
  tab.drag(deposit_row(205), group_row("Oak walkway"))
  expect tab.is_visible("Split Plank road")
  tab.press("escape")
  expect tab.is_visible("16 loose deposits")
}

test "everything that is selected is carried together" {
  tab = open_tab("/")
  tab.click(deposit_row(204))
  tab.key_down("shift")
  tab.click(deposit_row(206))
  tab.key_up("shift")
  tab.drag(deposit_row(205), group_row("Pool mud"))
  expect tab.is_visible("13 loose deposits")
}

test "a structure dropped on another joins its phase, and one dropped in the tray leaves its own" {
  tab = open_tab("/")
  tab.drag(group_row("Pool mud"), group_row("Sphagnum peat"))
  expect tab.texts(css(".inspector h2")) == ["Raised bog"]
    and tab.is_visible("A phase of 33 deposits")
  tab.drag(group_row("Pool mud"), deposit_row(204))
  expect tab.texts(css(".inspector .before .name")) == ["Raised bog"]
}

test "a structure that is dragged along with one of its deposits keeps that deposit" {
  tab = open_site(record_of([]), two_phases())
  tab.click(group_row("A"))
  select_also(tab, deposit_row(1))
  tab.drag(deposit_row(1), group_row("Q"))
  expect saved_holders(tab, 1) == ["A", "Q"]
}

test "a drop on a deposit goes in its structure, even if part of what is dropped is there" {
  tab = open_site(record_of([]), two_phases())
  tab.click(group_row("A"))
  tab.click(deposit_row(1))
  select_also(tab, deposit_row(5))
  hold_over(tab, deposit_row(5), deposit_row(2))
  expect tab.texts(css(".carried > *")) == ["2 items", "Fits in A"]
  tab.pointer_up()
  for number in [1, 2, 5] { expect saved_holders(tab, number) == ["A", "P"] }
}

test "any part of the tray takes a deposit out of its group" {
  tab = open_site(record_of([]), two_phases())
  hold_over(tab, deposit_row(4), css(".tray h2"))
  expect tab.texts(css(".carried span")) == ["Take out of its group"]
  tab.pointer_up()
  expect saved_holders(tab, 4).is_empty() and saved_holders(tab, 3) == ["B", "Q"]
}

test "a drag that is called off, or goes nowhere, changes nothing" {
  tab = open_tab("/")
  hold_over(tab, deposit_row(205), group_row("Pool mud"))
  tab.press("escape")
  tab.pointer_up()
  tab.drag(deposit_row(205), css("h1"))
  hold_over(tab, group_row("Plank road"), group_row("Great flood"))
  expect tab.is_visible("Only the evidence can move a phase")
  tab.pointer_up()
  expect tab.is_disabled("Undo")
}

test "a finger rests on a row to lift it, and an interrupted touch drops nothing" {
  tab = open_tab("/")
  is_interrupted = each(true, false)
  tab.finger_down(deposit_row(205), 5.0, 5.0)
  wait(1s)
  tab.finger_move(group_row("Pool mud"), 5.0, 5.0)
  expect tab.is_visible("Fits in Pool mud")
  if is_interrupted { tab.cancel_touch() } else { tab.finger_up() }
  expect tab.is_disabled("Undo") == is_interrupted and tab.count(css(".carried")) == 0
}
