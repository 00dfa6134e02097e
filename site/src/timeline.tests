import test_tabs { BrowserTab, css, open_tab }

// Reads a year BC off the axis, as a person would.
fn year_at(tab: BrowserTab, x: F64) -> F64 {
  (early, late) = (middle_of(tab, "2000 BC"), middle_of(tab, "1000 BC"))
  2000.0 - 1000.0 * (x - early) / (late - early)
}

fn middle_of(tab: BrowserTab, tick: Str) -> F64 {
  box = tab.bounding_box(css(".axis small", text: tick))
  box.x + box.width / 2.0
}

test "bars and timbers line up with their years on the axis" with test_tabs {
  tab = open_tab("/")
  tab.click("Timeline")
  for (part, from, to) in [(".bar", 2310.0, 1259.0), (".timber", 1690.0, 1520.0)] {
    box = tab.bounding_box(css("[aria-label^='Hurdle path,'] {part}"))
    expect (year_at(tab, box.x) - from).abs() < 5.0
    expect (year_at(tab, box.x + box.width) - to).abs() < 5.0
  }

  expect tab.texts(css(".lane:has(.open-start)")) == ["1 Lake and fen", "Fen wood", "Lake bed"]
  expect tab.texts(css(".lane:has(.reused) .name")) == ["Oak walkway"]
  expect tab.texts(css(".outermost:has(.warning) .name")) == ["Plank road", "Pool offerings"]
}

test "a bar with no limit runs to that end of the axis" with test_tabs {
  tab = open_tab("/")
  tab.click("Timeline")
  track = tab.bounding_box(css("[aria-label^='Lake bed,'] .track"))
  first = tab.bounding_box(css("[aria-label^='Lake bed,'] .bar"))
  last = tab.bounding_box(css("[aria-label^='Raised bog,'] .bar"))
  expect (first.x - track.x).abs() < 1.0
  expect (last.x + last.width - track.x - track.width).abs() < 1.0
}

test "an unordered mark keeps clear of the next name" with test_tabs {
  tab = open_tab("/")
  tab.resize(1440, 900)
  tab.click("Timeline")
  names = tab.bounding_boxes(css(".lane .name"))
  for mark in tab.bounding_boxes(css(".lane .warning")) {
    next = names.first_where(name => name.y > mark.y) else panic("none is in the last lane")
    expect next.y - (mark.y + mark.height) >= 8.0
  }
}
