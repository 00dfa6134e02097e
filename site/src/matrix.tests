import test_tabs { css, open_tab }
import ./pages { group_row }
import ./sample

test "every observation's line runs from its upper deposit down to its lower one" {
  drawn = plan(sample.excavation())
  frames = Map.of(drawn.deposits, pair => pair)
  for (seen, path) in drawn.lines {
    upper = frames.get(seen.upper) else panic("it is drawn")
    lower = frames.get(seen.lower) else panic("it is drawn")
    expect upper.y + upper.height < lower.y
    expect path.starts_with("M{(upper.x + upper.width / 2.0).to_fixed(1)} {upper.y + upper.height}")
    expect path.ends_with("{(lower.x + lower.width / 2.0).to_fixed(1)} {lower.y}V{lower.y}")
  }
}

test "the matrix has the whole record, and lights up the selected group" with test_tabs {
  tab = open_tab("/")
  tab.click("Matrix")
  expect tab.count(css(".cell")) == 191 and tab.count(css(".observation")) == 213
  expect tab.count(css(".cell.loose")) == 16 and tab.count(css(".cell circle")) == 8
  tab.click(group_row("Bronze hoard"))
  expect tab.texts(css(".cell.lit text")) == ["807", "808", "809"]
  expect tab.count(css(".observation.lit")) == 7
  expect tab.name_of(css(".observation:first-of-type")) == "O1: 101 over 102"
  tab.drag(css(".cell[data-item=d508]"), group_row("Oak walkway"))
  expect tab.count(css(".cell.loose")) == 15
}

test "the zoom buttons cover no deposit, and still zoom" with test_tabs {
  tab = open_tab("/")
  tab.resize(1440, 900)
  tab.click("Matrix")
  cells = tab.bounding_boxes(css(".cell"))
  for button in tab.bounding_boxes(css(".canvas button")) {
    expect button.y + button.height <= 900.0 and not cells.any(cell => cell.overlaps(button))
  }

  tab.click("Zoom in")
  expect tab.is_enabled("Zoom out")
}
