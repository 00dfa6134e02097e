import test_tabs { BrowserTab, css, open_tab, role }
import ./fixtures { groups_of, record_of }
import ./pages {
  bring, doubt, is_in_sight, open_site, saved_project, set_aside, show_only_aside, standing, tally,
}
import ./project { Project }
import ./sample

with test_tabs

// Each saved entry that's set aside, with its reason.
fn aside(tab: BrowserTab) -> List<Text> {
  record = saved_project(tab).record
  record.entries_aside().map(it => "{citing.label(it, record)} {record.reason_for(it) else ""}")
}

fn standings(tab: BrowserTab, labels: [Str]) -> List<Text> {
  labels.map(label => standing(tab, label))
}

const slipshod_lists = [
  (
    "dates.csv",
    "deposit,earliest,reused\n1,1000 BC,\n2,1200 BC,\n3,1500 BC,yes\n4,900 BC,\n4,800 BC,\n",
  ),
  ("over.csv", "upper,lower\n2,1\n3,2\n1,3\n4,3\n3,4\n"),
  ("deposits.csv", "deposit,description\n1,\n2,\n3,\n4,\n"),
]

test "lists go in with the rows set aside that contradict those before them, and those stay aside" {
  set_time_limit(2m)
  tab = open_site(Record(), Grouping())
  bring(tab, slipshod_lists)
  tab.click("Import, and set aside 4")
  expect tally(tab) == ["4", "5", "5"]
  expect aside(tab) == ["O3", "O5", "D2", "D5"].map(it => "{it} Contradicted on import")
  expect standings(tab, ["O3", "O5", "D2", "D5"]).all(it => it == "conflicts")

  before = saved_project(tab)
  bring(tab, slipshod_lists)
  expect tab.count(css("dialog")) == 0 and saved_project(tab) == before

  set_aside(tab, "O2")
  expect standings(tab, ["O2", "O3", "O5", "D2", "D5"])
    == ["would fit", "would fit", "conflicts", "conflicts", "conflicts"]
}

test "what's left of an import may still need a split, and all of it is one step" {
  set_time_limit(2m)
  tab = open_tab("/")
  for answer in ["Leave things as they were", "Split Brushwood bed"] {
    expect tally(tab) == ["191", "213", "8"] and tab.is_disabled("Undo")
    bring(tab, [("a.csv", "upper,lower\n812,707\n102,101\n710,108\n")])
    tab.click("Import, and set aside 1")
    expect ["Brushwood bed", "Oak walkway"].all(name => tab.has_text(css(".objection h2"), name))
    expect tab.is_visible("If this change goes in, “102 lies over 101” will be set aside.")
    tab.click(answer)
  }

  expect tally(tab) == ["191", "216", "8"] and aside(tab) == ["O215 Contradicted on import"]
  tab.click("Undo")
  expect saved_project(tab) == Project.of(sample.excavation()) and tab.is_disabled("Undo")
}

test "a changed description is asked about first, and another mistake stops it all" {
  tab = open_site(record_of([[1, 2]]), Grouping())
  hearth = ("a.csv", "deposit,description\n1,Hearth\n")
  bring(tab, [hearth, ("b.csv", "upper,lower\n1,2\n3,3\n")])
  expect tab.is_visible("Nothing was changed. b.csv: line 3: Deposit 3 can't lie over itself.")
  tab.click("Close")

  bring(tab, [hearth, ("b.csv", "upper,lower\n1,2\n")])
  tab.click("Import")
  expect saved_project(tab).record == record_of([[1, 2]])
  tab.click("Import, and set aside 1")
  expect saved_project(tab).record.description_of(1) == "Hearth"
  expect aside(tab) == ["O2 Contradicted on import"]
}

test "the count follows what's set aside by hand" {
  tab = open_site(record_of([[1, 2], [3, 4]]), Grouping())
  bring(tab, [("a.csv", "upper,lower\n1,2\n3,4\n")])
  expect tab.is_visible("Import, and set aside 2")
  doubt(tab, "O1")
  tab.click("Import, and set aside 1")
  expect aside(tab) == ["O1 Doubtful", "O4 Contradicted on import"]
}

// O1 has 2 over 1. The first row contradicts it, and the second puts 3 over 2, so B is inside A.
fn sift_into_groups(more_rows: Str) -> BrowserTab {
  tab = open_site(record_of([[1, 2]]), groups_of(:phase, [[1, 3], [2]]))
  bring(tab, [("a.csv", "upper,lower\n1,2\n3,2\n{more_rows}")])
  tab.click("Import, and set aside 1")
  tab
}

test "a row stays aside if another is then set aside by hand" {
  tab = sift_into_groups("")
  doubt(tab, "“3 lies over 2”")
  expect aside(tab) == ["O2 Contradicted on import", "O3 Doubtful"]
}

test "a row isn't set aside after all, if what contradicted it is" {
  tab = sift_into_groups("")
  doubt(tab, "O1")
  expect aside(tab) == ["O1 Doubtful"] and tally(tab) == ["9", "3", "0"]
}

test "the import asks again if that puts another row in the wrong" {
  tab = sift_into_groups("2,4\n4,1\n")
  doubt(tab, "O1")
  expect saved_project(tab).record == record_of([[1, 2]])
  tab.click("Import, and set aside 1")
  expect aside(tab) == ["O1 Doubtful", "O5 Contradicted on import"]
}

test "thirty trenches go in, less the thirty rows that close their circles" {
  set_time_limit(3m)
  var deposits = "deposit,description\n", over = "upper,lower\n"
  for trench in 1..=30 {
    for number in trench * 100 + 1..=trench * 100 + 30 {
      deposits.add("{number},Peat\n")
      if number % 100 < 30 { over.add("{number},{number + 1}\n") }
    }
  }

  for trench in 1..=30 { over.add("{trench * 100 + 30},{trench * 100 + 1}\n") }
  tab = open_site(Record(), Grouping())
  tab.resize(1440, 900)
  bring(tab, [("deposits.csv", deposits), ("over.csv", over)])
  expect is_in_sight(tab, "Import, and set aside 30", 900.0)
  tab.click("Import, and set aside 30")
  expect aside(tab) == List.filled_by(30, i => "O{871 + i} Contradicted on import")

  tab.click(role(:tab, "Observations"))
  show_only_aside(tab)
  var shown = tab.texts(css("tbody :is(tr > :first-child, .fit)"))
  tab.click("Next page")
  shown += tab.texts(css("tbody :is(tr > :first-child, .fit)"))
  expect shown.join(" ") == List.filled_by(30, i => "O{900 - i} conflicts").join(" ")
}
