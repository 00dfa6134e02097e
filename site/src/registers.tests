import json
import test_tabs { BrowserTab, css, open_tab, role }
import ./fixtures { groups_of, record_of }
import ./grouping { Grouping }
import ./pages {
  add_date, add_observation, bring, choose, deposit_row, move_to, open_site, save_in_other_tab,
  saved_project, set_aside, standing, tally,
}
import ./project { Project }
import ./record { Dating, Deposit, Observation, Record }
import ./sample

with test_tabs

fn open_register(name: Str) -> BrowserTab {
  tab = open_tab("/")
  tab.click(role(:tab, name))
  tab
}

test "one observation orders two phases, and removing it unorders them" {
  tab = open_tab("/")
  add_observation(tab, 812, 707)
  expect tab.texts(css("tbody tr"))[0]
    == "O214 812 Ash pile, east 707 Flagstones In force Set aside"
  expect tab.texts(css(".groups .name.phase"))[2..4] == ["Pool offerings", "Plank road"]
  expect not tab.is_visible("Plank road and Pool offerings")
  tab.click("Remove O214")
  expect tab.is_visible("Plank road and Pool offerings")
}

test "a slip is explained, and what was typed is kept" {
  tab = open_tab("/")
  add_observation(tab, 101, 999)
  expect tab.is_visible("There is no deposit 999 in the record.")
    and tab.value("This deposit") == "101"
  tab.type("Lies over", "")
  tab.click("Add")
  expect tab.is_visible("A deposit's number is missing.") and tab.is_disabled("Undo")
}

test "an observation waits in its form while its missing deposit is added" {
  tab = open_register("Observations")
  tab.type("Seen in", "Plan 4")
  add_observation(tab, 101, 999)
  tab.click(role(:tab, "Deposits"))
  tab.type("Number", "999")
  tab.click("Add")
  tab.click(role(:tab, "Observations"))
  tab.click("Add")
  expect saved_project(tab).record.observations.get(214)
    == Observation { id: 214, upper: 101, lower: 999, source: "Plan 4" }
}

table Register | title: Str     | fields: [Str] {
  deposits     | "Deposits"     | ["Number", "What it is"]
  observations | "Observations" | ["This deposit", "Lies over", "Seen in"]
  dates        | "Dates"        | ["This deposit", "Dates from", "To", "Dated by"]
}

test "every field keeps its text through other views, an edit and a turn of the screen" {
  tab = open_tab("/")
  for register in Register.all {
    tab.click(role(:tab, register.title))
    for field in register.fields { tab.type(field, "{register.title}: {field}") }
  }

  tab.click(role(:tab, "Deposits"))
  tab.click("Edit 107")
  tab.type("What it is", "Ash plank")
  tab.resize(800, 1280)
  tab.click(role(:tab, "Deposits"))
  expect tab.value("What it is") == "Ash plank"
  tab.click("Save")

  for register in Register.all {
    tab.click(role(:tab, register.title))
    for field in register.fields { expect tab.value(field) == "{register.title}: {field}" }
  }
}

test "a refused entry leaves its form just if a remedy brings it in" {
  (name, answer) =
    (each("Observations", "Dates"), each(css(".offer .primary"), "Leave things as they were"))
  tab = open_tab("/")
  if name == "Dates" { add_date(tab, 707, "900 BC") } else { add_observation(tab, 707, 106) }
  tab.click(answer)
  expect tab.value("This deposit") == if tab.is_disabled("Undo") { "707" } else { "" }
}

test "an observation that contradicts others is refused with all of them" {
  tab = open_tab("/")
  add_observation(tab, 103, 101)
  expect tab.texts(css(".objection cite b")).sorted() == ["O1", "O2", "new"]
  expect tab.count(css(".offer")) == 0
  tab.click("Leave things as they were")
  expect tab.value("This deposit") == "103" and tab.value("Lies over") == "101"
}

test "a date that contradicts the grouping is recorded along with a split" {
  tab = open_tab("/")
  add_date(tab, 707, "900")
  expect tab.has_text(css("form"), "with its era")
  add_date(tab, 707, "900 BC")
  expect tab.texts(css(".objection .dated cite b")) == ["new", "D6"]
  tab.click("Split Plank road")
  expect tab.texts(css("tbody tr"))[0] == "D9 707 Flagstones 900 BC In force Set aside"
}

test "a date that goes in with a split leaves nothing behind for the next one" {
  tab = open_register("Dates")
  tab.type("To", "880 BC")
  tab.click("Reused wood, so the deposit may be later")
  add_date(tab, 707, "900 BC")
  tab.click("Split Plank road")
  add_date(tab, 305, "961 BC")
  expect saved_project(tab).record.dates.get(10)
    == Dating { id: 10, deposit: 305, earliest: -960, latest: -960 }
}

test "a date that was refused doesn't slip in with the remedy for a later move" {
  tab = open_tab("/")
  add_date(tab, 707, "900 BC")
  tab.click("Leave things as they were")
  tab.click(deposit_row(305))
  move_to(tab, "Oak walkway")
  tab.click("Split Plank road")
  expect saved_project(tab).record == sample.excavation().record
}

test "a deposit can be added, described again and removed, but not added twice" {
  tab = open_register("Deposits")
  for _ in 0..2 {
    expect tab.value("What it is") == ""
    tab.type("Number", "7")
    tab.type("What it is", "Bog butter")
    tab.click("Add")
  }

  expect tab.is_visible("There is already a deposit 7.")
  tab.click("Edit 7")
  tab.type("What it is", "Keg")
  tab.click("Save")
  expect tab.texts(css("tbody tr"))[0] == "7 Keg Peat Loose"

  tab.click("Remove 114")
  tab.click("Remove")
  tab.click(deposit_row(115))
  expect tab.is_visible("Nothing was recorded over it.")
}

test "all that is typed about an observation is recorded, and can be undone" {
  tab = open_register("Observations")
  tab.type("Seen in", "Plan 4")
  add_observation(tab, 812, 707)
  expect saved_project(tab).record.observations.get(214)
    == Observation { id: 214, upper: 812, lower: 707, source: "Plan 4" }
  tab.click("Undo")
  expect saved_project(tab).record == sample.excavation().record
}

test "all that is typed about a date is recorded, and removing it takes nothing else" {
  tab = open_register("Dates")
  tab.type("To", "1401 BC")
  tab.type("Dated by", "Radiocarbon")
  tab.click("Reused wood, so the deposit may be later")
  add_date(tab, 305, "1501 BC")
  expect saved_project(tab).record.dates.get(9) == Dating {
    id: 9,
    deposit: 305,
    earliest: -1500,
    latest: -1400,
    is_reused: true,
    source: "Radiocarbon",
  }

  expect tab.texts(css("tbody tr"))[0]
    == "D9 305 Oak plank, askew 1501–1401 BC, reused Radiocarbon In force Set aside"

  tab.click("Remove D9")
  (now, before) = (saved_project(tab).record, sample.excavation().record)
  expect now.dates == before.dates and now.observations == before.observations
}

test "describing a deposit again keeps what it is made of" {
  tab = open_register("Deposits")
  tab.click("Edit 107")
  tab.type("What it is", "Ash plank")
  tab.click("Save")
  expect saved_project(tab).record.deposits.get(107)
    == Deposit { number: 107, material: :timber, description: "Ash plank" }
}

test "a deposit that is removed while it is being edited isn't brought back" {
  tab = open_register("Deposits")
  tab.click("Edit 107")
  tab.type("What it is", "Ash plank")
  tab.click("Remove 107")
  tab.click("Remove")
  tab.click("Save")
  expect not saved_project(tab).record.deposits.has(107)
  expect tab.is_visible("Deposit 107 has been changed or removed since you began to edit it.")
  expect tab.value("What it is") == "Ash plank"
}

test "a deposit is only removed after a yes, and is then no longer selected" {
  tab = open_register("Deposits")
  tab.click(deposit_row(115))
  tab.click("Remove 115")
  tab.click("Cancel")
  expect tab.is_disabled("Undo") and not tab.is_visible("Still unordered")
  tab.click("Remove 115")
  tab.click("Remove")
  expect tab.is_visible("15 loose deposits") and tab.is_visible("Still unordered")
}

test "the last column of each table is in sight" {
  tab = open_register(each("Deposits", "Observations", "Dates"))
  expect tab.bounding_box(css("table")).width < tab.bounding_box(css(".register")).width
}

test "a date that disagrees with its deposit's other one is refused in the form" {
  tab = open_tab("/")
  add_date(tab, 108, "1100 BC")
  expect tab.texts(css("form [role=alert]")) == [
    "That contradicts D4, which dates deposit 108 to 1259 BC. The older of the two may be reused wood.",
  ]
  expect tab.count(css("dialog")) == 0 and tab.is_disabled("Undo")
  expect tab.is_visible("Set one of them aside…")
  tab.type("This deposit", "107")
  expect not tab.is_visible("Set one of them aside…")
}

const has_changed = "Deposit 101 has changed meanwhile, so nothing was removed."

test "a yes to removing a deposit doesn't remove another site's" {
  set_time_limit(2m)
  (first, second) = (open_register("Deposits"), open_tab("/"))
  first.click("Remove 101")
  choose(second, "Start an empty site")
  second.click("Replace")
  bring(second, [
    ("deposits.csv", "deposit,description\n101,Gold torc\n102,Peat\n"),
    ("over.csv", "upper,lower\n102,101\n"),
  ])
  first.click("Remove")
  for tab in [first, second] { expect tally(tab) == ["2", "1", "0"] }
  expect first.is_visible(has_changed)

  first.click("Remove 101")
  first.click("Remove")
  for tab in [first, second] { expect tally(tab) == ["1", "0", "0"] }
}

test "an observation that's added meanwhile stops a removal just if it's of that deposit" {
  set_time_limit(2m)
  (first, second) = (open_register("Deposits"), open_tab("/"))
  first.click("Remove 101")
  (upper, lower) = each((101, 103), (812, 707))
  add_observation(second, upper, lower)
  first.click("Remove")
  expect tally(first) == if upper == 101 { ["191", "214", "8"] } else { ["190", "213", "8"] }
  expect first.is_visible(has_changed) == (upper == 101)
  expect saved_project(first).record.observations.get(214) == Observation { id: 214, upper, lower }
}

type Meanwhile =
  | describe
  | change_material
  | remove
  | lay_over
  | lay_under
  | remove_observation
  | add_date
  | remove_date
  | set_aside
  | reword
  | reinstate
  | remove_aside
  | group

// Deposits 1 and 2 each have an observation, a date, and a date that's set aside.
fn twin_deposits() -> Record {
  var record = record_of([[1, 3], [2, 4]])
  for number in 1..=2 { record.date(number, 5, 9) }
  for number in 1..=2 { record.set_aside(record.date(number, 6, 9), "Doubtful") }
  record
}

fn changed(change: Meanwhile, number: Int) -> Project {
  var record = twin_deposits(), grouping = Grouping()
  seen = Entry.observation(record.all_observations()[number - 1])
  dated = Entry.date(record.all_dates()[number - 1])
  aside = record.entries_aside()[number - 1]
  match change {
    :describe => record.describe(Deposit { number, description: "Gold torc" })
    :change_material => record.describe(Deposit { number, material: :find })
    :remove => record.remove_deposit(number)
    :lay_over => record.observe(number, 5)
    :lay_under => record.observe(5, number)
    :remove_observation => record.remove(seen)
    :add_date => record.date(number, 7, 9)
    :remove_date => record.remove(dated)
    :set_aside => record.set_aside(seen, "Doubtful")
    :reword => record.set_aside(aside, "Mislabeled")
    :reinstate => record.reinstate(aside)
    :remove_aside => record.remove(aside)
    :group => grouping = groups_of(:phase, [[number, 9]])
  }

  Project { record, grouping }
}

test "a deposit is removed just if all that's recorded of it is as it was at the question" {
  set_time_limit(2m)
  (change, number) = (each(Meanwhile.all), each(1, 2))
  tab = open_site(twin_deposits(), Grouping())
  tab.click(role(:tab, "Deposits"))
  tab.click("Remove 1")
  var expected = changed(change, number)
  save_in_other_tab(tab, expected.record, expected.grouping)
  tab.click("Remove")

  is_as_asked = number != 1 or change == :group
  if is_as_asked {
    expected.record.remove_deposit(1)
    expected.grouping.keep_only(Set.of(expected.record.deposits.keys()))
  }

  expect saved_project(tab) == expected
  expect tab.is_visible("Deposit 1 has changed meanwhile, so nothing was removed.") != is_as_asked
}

test "editing a description of two lines keeps its words apart" {
  set_time_limit(2m)
  description = "Oak plank{each("\n", "\r\n")}with mortise"
  list = "deposit,description\n6,\"{description}\"\n"
  tab = open_site(Record(), Grouping())
  if each(false, true) {
    var record = Record()
    record.describe(Deposit { number: 6, description })
    bring(tab, [("a.json", json.encode(Project { record, grouping: Grouping() }))])
    tab.click("Replace")
  } else {
    bring(tab, [("a.csv", list)])
  }

  tab.click(role(:tab, "Deposits"))
  tab.click("Edit 6")
  tab.click("Save")
  bring(tab, [("a.csv", list)])
  expect tab.count(css("dialog")) == 0

  tab.click("Edit 6")
  tab.type("What it is", "{tab.value("What it is")}, broken")
  tab.click("Save")
  expect saved_project(tab).record.description_of(6) == "Oak plank with mortise, broken"
  tab.reload()
  tab.click(role(:tab, "Deposits"))
  expect tab.texts(css("tbody tr")) == ["6 Oak plank with mortise, broken Other Loose"]
}

test "saving a deposit without typing leaves its description exactly as it was" {
  set_time_limit(2m)
  description: Text = each(" Oak  plank\t", "\nOak\r\nplank\n", "\n")
  var record = Record()
  record.describe(Deposit { number: 6, description })
  tab = open_site(record, Grouping())
  tab.click(role(:tab, "Deposits"))
  tab.click("Edit 6")
  tab.type("Made of", "Timber")
  tab.click("Save")
  expect saved_project(tab).record.deposits.get(6)
    == Deposit { number: 6, material: :timber, description }
}

const year_range = "Years run from 100000 BC to AD 9999, with no year 0."

test "a year that has its era, but is out of range, is refused by giving the range" {
  set_time_limit(2m)
  tab = open_site(record_of([]), Grouping())
  for (year, message) in [
    ("100001 BC", year_range),
    ("AD 12590", year_range),
    ("AD 0", year_range),
    ("1259", "Write each year with its era, as in 1259 BC or AD 43."),
  ] {
    add_date(tab, 1, year)
    expect tab.texts(css("form [role=alert]")) == [message]
    bring(tab, [("a.csv", "deposit,earliest\n1,{year}\n")])
    expect tab.is_visible("Nothing was changed. a.csv: line 2: {message}")
    tab.click("Close")
  }

  expect tally(tab) == ["9", "0", "0"]
  tab.type("To", "AD 9999")
  add_date(tab, 1, "100000 BC")
  expect tab.texts(css("tbody tr")) == ["D1 1 100000 BC–AD 9999 In force Set aside"]
}

fn labels(tab: BrowserTab) -> List<Text> { tab.texts(css("tbody tr > :first-child")) }

test "the dates are listed newest first, sort by their years, and are found by reason or reuse" {
  set_time_limit(2m)
  tab = open_register("Dates")
  expect labels(tab) == ["D8", "D7", "D6", "D5", "D4", "D3", "D2", "D1"]
  tab.click("Years")
  expect labels(tab) == ["D1", "D2", "D5", "D3", "D4", "D6", "D7", "D8"]
  set_aside(tab, "D3", reason: "Root contamination")
  for (word, label) in [("root", "D3"), ("reused", "D5")] {
    tab.type(css(".register input[type=search]"), word)
    expect labels(tab) == [label]
  }
}

test "a date that's set aside is removed with no question, and Undo brings it back as it stood" {
  set_time_limit(2m)
  tab = open_tab("/")
  set_aside(tab, "D8", reason: "Roots")
  tab.click("Remove D8")
  expect tab.count(css("dialog")) == 0
  expect tally(tab) == ["191", "213", "7"] and tab.is_visible("0 entries set aside")
  add_date(tab, 503, "600 BC")
  expect standing(tab, "D9") == "in force"
  for _ in 0..2 { tab.click("Undo") }
  expect standing(tab, "D8") == "would fit" and tab.texts(css(".reason")) == ["Roots"]
}
