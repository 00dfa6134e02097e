import test_tabs { BrowserTab, css, open_tab }
import ./pages { deposit_row }

with test_tabs

fn level_of(tab: BrowserTab, name: Str) -> F64 {
  tab.bounding_box(css(".shape text", text: name)).y
}

test "later groups are drawn higher, and unordered ones side by side" {
  tab = open_tab("/")
  down = [
    "Raised bog", "Great flood", "Pool mud", "Flood silts", "Plank road", "First crossing",
    "Lake and fen",
  ]
  for i in 1..down.size { expect level_of(tab, down[i - 1]) < level_of(tab, down[i]) }
  expect level_of(tab, "Plank road") == level_of(tab, "Pool offerings")

  // There are six lines between phases, and seven inside them.
  expect tab.count(css(".order")) == 13
  expect tab.name_of(css(".order.dated")) == "First crossing before Pool offerings"
  expect tab.texts(css(".block .years"))[..2] == ["from 1130 BC", "1259–540 BC"]
}

test "a group in the drawing can be selected, dropped on and dragged" {
  tab = open_tab("/")
  tab.click(css(".shape text", text: "Great flood"))
  expect tab.texts(css(".inspector h2")) == ["Great flood"]
  tab.click(css(".tile", text: "Fen wood"))
  expect tab.texts(css(".inspector h2")) == ["Fen wood"]
  tab.drag(deposit_row(115), css(".tile", text: "Hurdle path"))
  expect tab.is_visible("A structure of 11 deposits")
  tab.drag(css(".tile", text: "Pool mud"), css(".shape text", text: "Raised bog"))
  expect tab.is_visible("A phase of 33 deposits")
}
