import test_tabs { css, open_tab }
import ./pages { deposit_row, picked }

with test_tabs

test "the outline lists every group, latest first, with the years that it can fall in" {
  expect open_tab("/").texts(css(".groups .text")) == [
    "6 Raised bog from 1130 BC",
    "Drained surface from 790 BC",
    "Sphagnum peat from 1130 BC",
    "5 Great flood 1259–540 BC",
    "Pool mud 1130–540 BC",
    "Flood silts 1259–961 BC",
    "3–4 Plank road unordered 1690–1010 BC",
    "Oak walkway unordered 1690–1010 BC",
    "Stone landing unordered 1690–1010 BC",
    "Brushwood bed 1690–1259 BC",
    "3–4 Pool offerings unordered 1690–1010 BC",
    "Bronze hoard 1410–1010 BC",
    "Pool platform 1690–1010 BC",
    "2 First crossing 2310–1259 BC",
    "Hurdle path 2310–1259 BC",
    "Cattle trail 2310–1520 BC",
    "1 Lake and fen by 1520 BC",
    "Fen wood by 1520 BC",
    "Lake bed by 2290 BC",
  ]
}

test "the tray can be filtered" {
  tab = open_tab("/")
  expect tab.is_visible("16 loose deposits")
  tab.type("Filter loose deposits", "ASKEW ")
  expect tab.texts(css(".tray .text")) == ["204 Oak plank, askew 961 BC", "305 Oak plank, askew"]
  tab.type("Filter loose deposits", "gold")
  expect tab.is_visible("No loose deposit matches that.")
}

test "several rows are selected by Shift, by Control or by ticking" {
  tab = open_tab("/")
  tab.click(deposit_row(204))
  tab.key_down("shift")
  tab.click(deposit_row(206))
  tab.key_up("shift")
  expect picked(tab) == ["204", "205", "206"]
  tab.key_down("ctrl")
  tab.click(deposit_row(206))
  tab.key_up("ctrl")
  expect picked(tab) == ["204", "205"]
  tab.hover(deposit_row(304))
  tab.click("Tick 304 Leather shoe")
  expect picked(tab) == ["204", "205", "304"]
  tab.click(deposit_row(304))
  expect picked(tab) == ["304"]
}
