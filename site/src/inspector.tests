import test_tabs { BrowserTab, css, open_tab }
import ./fixtures { groups_of, record_of }
import ./pages { deposit_row, group_row, open_site, picked, select_also }

with test_tabs

fn ask_why(tab: BrowserTab, other: Str) { tab.click(css(".inspector .name", text: other)) }

test "a phase lists what it comes before and after, and the dates that limit it" {
  tab = open_tab("/")
  tab.click(group_row("Plank road"))
  expect tab.texts(css(".before .name")) == ["Raised bog", "Great flood"]
  expect tab.texts(css(".inspector .unordered .name")) == ["Pool offerings"]
  expect tab.texts(css(".after .name")) == ["First crossing", "Lake and fen"]
  expect tab.texts(css(".years small"))
    == ["No earlier than 1690 BC, by D2 on 417", "No later than 1010 BC, by D6 on 406"]
}

test "an order that rests on observations cites each of them" {
  tab = open_tab("/")
  tab.click(group_row("Plank road"))
  ask_why(tab, "First crossing")
  expect tab.texts(css(".chain li")) == [
    "114 Alder brushwood Brushwood bed · Plank road",
    "lies over O17 Section 1",
    "115 Sedge peat Loose",
    "lies over O18 Section 1",
    "116 Hazel hurdle, east Hurdle path · First crossing",
  ]
}

test "an order that rests on dates alone cites both dates" {
  tab = open_tab("/")
  tab.click(group_row("Pool offerings"))
  ask_why(tab, "First crossing")
  expect tab.texts(css(".chain cite"))
    == ["D3 dates 810 to 1410–1190 BC", "D2 dates 417 to 1690–1520 BC"]
}

test "a deposit shows its neighbors, and the years that they leave it" {
  tab = open_tab("/")
  tab.click(deposit_row(206))
  expect tab.texts(css(".under .name")) == ["204 Oak plank, askew", "205 Oak plank, broken"]
  expect tab.texts(css(".over .name")) == ["207 Green pool mud"]
  expect tab.texts(css(".years strong")) == ["1130–961 BC"]
}

test "the overview lists the unordered pairs, and any two groups can be compared" {
  tab = open_tab("/")
  expect tab.texts(css(".open-questions .name"))
    == ["Plank road and Pool offerings", "Oak walkway and Stone landing"]
  tab.click("Plank road and Pool offerings")
  expect tab.has_text(css(".comparison"), "They're unordered.")

  tab.click(group_row("Great flood"))
  tab.key_down("ctrl")
  tab.click(group_row("Bronze hoard"))
  expect tab.is_visible("Bronze hoard comes before Great flood.")
}

test "a chain that passes through a group says so, whichever end it is asked from" {
  tab = open_site(record_of([[1, 2], [3, 4]]), groups_of(:phase, [[1], [2, 3], [4]]))
  (first, second) = each(("A", "C"), ("C", "A"))
  chain: List<Text> = ["4 C", "lies over O2", "3 B", "is in B with", "2 B", "lies over O1", "1 A"]
  tab.click(group_row(first))
  ask_why(tab, second)
  expect tab.texts(css(".chain li")) == chain

  select_also(tab, group_row(second))
  expect tab.texts(css(".comparison p")) == ["A comes before C."]
  expect tab.texts(css(".chain li")) == chain
}

test "a structure is ordered among its phase's others, and not against the phase itself" {
  tab = open_tab("/")
  tab.click(group_row("Brushwood bed"))
  expect tab.texts(css(".before .name")) == ["Oak walkway", "Stone landing"]
  expect tab.count(css(".after .name")) == 0
  select_also(tab, group_row("Plank road"))
  expect tab.texts(css(".comparison p")) == ["Neither, since one is part of the other."]
}

test "a deposit cites its observations, and leads to the deposit whose date limits it" {
  var record = record_of([[5, 6, 7]])
  record.date(7, 10, 20)
  tab = open_site(record, groups_of(:phase, []))
  tab.click(deposit_row(6))
  expect tab.texts(css(".under .line")) == ["7 O2"] and tab.texts(css(".over .line")) == ["5 O1"]
  expect tab.texts(css(".years small"))
    == ["No date stops it being earlier", "No later than AD 20, by D1 on 7"]
  tab.click(css(".years .link"))
  expect picked(tab) == ["7"]
}
