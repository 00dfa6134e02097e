import test_tabs { BrowserTab, css, open_tab }
import ./pages { deposit_row, group_row, holders, move_to }

with test_tabs

// Plank 305 lies above the flood that buried the walkway.
fn misplace_plank() -> BrowserTab {
  tab = open_tab("/")
  tab.click(deposit_row(305))
  move_to(tab, "Oak walkway")
  tab
}

test "a refused move shows the records on both sides, and changes nothing" {
  tab = misplace_plank()
  expect tab.is_visible("Plank road would be both before and after Great flood")
  expect tab.texts(css(".objection .before li")) == [
    "106 Washed sand Flood silts · Great flood",
    "lies over O6 Section 1",
    "107 Oak plank, north Oak walkway · Plank road",
  ]
  expect tab.texts(css(".objection .after .layer b")) == ["305", "307", "308"]
  expect tab.texts(css(".ring .stop")) == ["107", "106", "308", "307", "305"]
  expect tab.count(css(".ring .arrow")) == 3 and tab.count(css(".ring .bond")) == 2

  tab.click("Leave things as they were")
  expect holders(tab).is_empty() and tab.is_disabled("Undo")
}

test "the suggested split does what it says, as one step" {
  tab = misplace_plank()
  expect tab.texts(css(".offer p")) == [
    "Move 305 out of Plank road into a new phase, “Plank road (later)”, which comes after Great flood.",
  ]
  tab.click("Split Plank road")
  expect holders(tab) == ["Oak walkway (later)", "Plank road (later)"]
  expect tab.texts(css(".groups .name.phase"))[..4]
    == ["Raised bog", "Plank road (later)", "Great flood", "Plank road"]
  tab.click("Undo")
  expect holders(tab).is_empty() and tab.is_disabled("Undo")
}

test "structures in one phase can form a circle too, and be joined" {
  tab = open_tab("/")
  tab.click(group_row("Sphagnum peat"))
  tab.click(deposit_row(103))
  move_to(tab, "Drained surface")
  expect tab.is_visible("Drained surface would be both before and after Sphagnum peat")
  tab.click("Join them")
  expect not tab.is_visible(group_row("Drained surface"))
  expect holders(tab) == ["Sphagnum peat", "Raised bog"]
}

test "a remedy is withdrawn once another tab has changed the excavation" {
  first = misplace_plank()
  second = open_tab("/")
  second.click(deposit_row(304))
  move_to(second, "Raised bog")
  expect not first.is_visible("Split Plank road")
}
