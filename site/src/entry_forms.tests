import json
import test_tabs { css, open_tab, role }
import ./fixtures { record_of }
import ./grouping { Grouping }
import ./pages {
  add_date, add_observation, bring, deposit_row, move_to, open_register, open_site, saved_project,
  tally,
}
import ./project { Project }
import ./record { Dating, Observation }
import ./sample

with test_tabs

test "a slip is explained, and what was typed is kept" {
  tab = open_tab("/")
  add_observation(tab, 101, 999)
  expect tab.is_visible("There is no deposit 999 in the record.")
    and tab.value("This deposit") == "101"
  tab.type("Lies over", "")
  tab.click("Add")
  expect tab.is_visible("A deposit's number is missing.") and tab.is_disabled("Undo")
}

test "an observation waits in its form while its missing deposit is added" {
  tab = open_register("Observations")
  tab.type("Seen in", "Plan 4")
  add_observation(tab, 101, 999)
  tab.click(role(:tab, "Deposits"))
  tab.type("Number", "999")
  tab.click("Add")
  tab.click(role(:tab, "Observations"))
  tab.click("Add")
  expect saved_project(tab).record.observations.get(214)
    == Observation { id: 214, upper: 101, lower: 999, source: "Plan 4" }
}

table Register | title: Str     | fields: [Str] {
  deposits     | "Deposits"     | ["Number", "What it is"]
  observations | "Observations" | ["This deposit", "Lies over", "Seen in"]
  dates        | "Dates"        | ["This deposit", "Dates from", "To", "Dated by"]
}

test "every field keeps its text through other views, an edit and a turn of the screen" {
  tab = open_tab("/")
  for register in Register.all {
    tab.click(role(:tab, register.title))
    for field in register.fields { tab.type(field, "{register.title}: {field}") }
  }

  tab.click(role(:tab, "Deposits"))
  tab.click("Edit 107")
  tab.type("What it is", "Ash plank")
  tab.resize(800, 1280)
  tab.click(role(:tab, "Deposits"))
  expect tab.value("What it is") == "Ash plank"
  tab.click("Save")

  for register in Register.all {
    tab.click(role(:tab, register.title))
    for field in register.fields { expect tab.value(field) == "{register.title}: {field}" }
  }
}

test "a refused entry leaves its form just if a remedy brings it in" {
  (name, answer) =
    (each("Observations", "Dates"), each(css(".offer .primary"), "Leave things as they were"))
  tab = open_tab("/")
  if name == "Dates" { add_date(tab, 707, "900 BC") } else { add_observation(tab, 707, 106) }
  tab.click(answer)
  expect tab.value("This deposit") == if tab.is_disabled("Undo") { "707" } else { "" }
}

test "an observation that contradicts others is refused with all of them" {
  tab = open_tab("/")
  add_observation(tab, 103, 101)
  expect tab.texts(css(".objection cite b")).sorted() == ["O1", "O2", "new"]
  expect tab.count(css(".offer")) == 0
  tab.click("Leave things as they were")
  expect tab.value("This deposit") == "103" and tab.value("Lies over") == "101"
}

test "a date that contradicts the grouping is recorded along with a split" {
  tab = open_tab("/")
  add_date(tab, 707, "900")
  expect tab.has_text(css("form"), "with its era")
  add_date(tab, 707, "900 BC")
  expect tab.texts(css(".objection .dated cite b")) == ["new", "D6"]
  tab.click("Split Plank road")
  expect tab.texts(css("tbody tr"))[0] == "D9 707 Flagstones 900 BC In force Set aside"
}

test "a date that goes in with a split leaves nothing behind for the next one" {
  tab = open_register("Dates")
  tab.type("To", "880 BC")
  tab.click("Reused wood, so the deposit may be later")
  add_date(tab, 707, "900 BC")
  tab.click("Split Plank road")
  add_date(tab, 305, "961 BC")
  expect saved_project(tab).record.dates.get(10)
    == Dating { id: 10, deposit: 305, earliest: -960, latest: -960 }
}

test "a date that was refused doesn't slip in with the remedy for a later move" {
  tab = open_tab("/")
  add_date(tab, 707, "900 BC")
  tab.click("Leave things as they were")
  tab.click(deposit_row(305))
  move_to(tab, "Oak walkway")
  tab.click("Split Plank road")
  expect saved_project(tab).record == sample.excavation().record
}

test "all that is typed about an observation is recorded, and can be undone" {
  tab = open_register("Observations")
  tab.type("Seen in", "Plan 4")
  add_observation(tab, 812, 707)
  expect saved_project(tab).record.observations.get(214)
    == Observation { id: 214, upper: 812, lower: 707, source: "Plan 4" }
  tab.click("Undo")
  expect saved_project(tab).record == sample.excavation().record
}

test "all that is typed about a date is recorded, and removing it takes nothing else" {
  tab = open_register("Dates")
  tab.type("To", "1401 BC")
  tab.type("Dated by", "Radiocarbon")
  tab.click("Reused wood, so the deposit may be later")
  add_date(tab, 305, "1501 BC")
  expect saved_project(tab).record.dates.get(9) == Dating {
    id: 9,
    deposit: 305,
    earliest: -1500,
    latest: -1400,
    is_reused: true,
    source: "Radiocarbon",
  }

  expect tab.texts(css("tbody tr"))[0]
    == "D9 305 Oak plank, askew 1501–1401 BC, reused Radiocarbon In force Set aside"

  tab.click("Remove D9")
  (now, before) = (saved_project(tab).record, sample.excavation().record)
  expect now.dates == before.dates and now.observations == before.observations
}

test "describing a deposit again keeps what it is made of" {
  tab = open_register("Deposits")
  tab.click("Edit 107")
  tab.type("What it is", "Ash plank")
  tab.click("Save")
  expect saved_project(tab).record.deposits.get(107)
    == Deposit { number: 107, material: :timber, description: "Ash plank" }
}

test "a deposit that is removed while it is being edited isn't brought back" {
  tab = open_register("Deposits")
  tab.click("Edit 107")
  tab.type("What it is", "Ash plank")
  tab.click("Remove 107")
  tab.click("Remove")
  tab.click("Save")
  expect not saved_project(tab).record.deposits.has(107)
  expect tab.is_visible("Deposit 107 has been changed or removed since you began to edit it.")
  expect tab.value("What it is") == "Ash plank"
}

test "a date that disagrees with its deposit's other one is refused in the form" {
  tab = open_tab("/")
  add_date(tab, 108, "1100 BC")
  expect tab.texts(css("form [role=alert]")) == [
    "That contradicts D4, which dates deposit 108 to 1259 BC. The older of the two may be reused wood.",
  ]
  expect tab.count(css("dialog")) == 0 and tab.is_disabled("Undo")
  expect tab.is_visible("Set one of them aside…")
  tab.type("This deposit", "107")
  expect not tab.is_visible("Set one of them aside…")
}

test "an edit goes through beside an observation of that deposit from another tab" {
  set_time_limit(2m)
  (first, second) = (open_tab("/"), open_tab("/"))
  first.click(role(:tab, "Deposits"))
  first.click("Edit 101")
  first.type("What it is", "Cut peat")
  add_observation(second, 101, 103)
  first.click("Save")
  expect saved_project(first).record.description_of(101) == "Cut peat"
  expect tally(first) == ["191", "214", "8"]
}

test "editing a description of two lines keeps its words apart" {
  set_time_limit(2m)
  description = "Oak plank{each("\n", "\r\n")}with mortise"
  list = "deposit,description\n6,\"{description}\"\n"
  tab = open_site(Record(), Grouping())
  if each(false, true) {
    var record = Record()
    record.describe(Deposit { number: 6, description })
    bring(tab, [("a.json", json.encode(Project { record, grouping: Grouping() }))])
    tab.click("Replace")
  } else {
    bring(tab, [("a.csv", list)])
  }

  tab.click(role(:tab, "Deposits"))
  tab.click("Edit 6")
  tab.click("Save")
  bring(tab, [("a.csv", list)])
  expect tab.count(css("dialog")) == 0

  tab.click("Edit 6")
  tab.type("What it is", "{tab.value("What it is")}, broken")
  tab.click("Save")
  expect saved_project(tab).record.description_of(6) == "Oak plank with mortise, broken"
  tab.reload()
  tab.click(role(:tab, "Deposits"))
  expect tab.texts(css("tbody tr")) == ["6 Oak plank with mortise, broken Other Loose"]
}

test "saving a deposit without typing leaves its description exactly as it was" {
  set_time_limit(2m)
  description: Text = each(" Oak  plank\t", "\nOak\r\nplank\n", "\n")
  var record = Record()
  record.describe(Deposit { number: 6, description })
  tab = open_site(record, Grouping())
  tab.click(role(:tab, "Deposits"))
  tab.click("Edit 6")
  tab.type("Made of", "Timber")
  tab.click("Save")
  expect saved_project(tab).record.deposits.get(6)
    == Deposit { number: 6, material: :timber, description }
}

const year_range = "Years run from 100000 BC to AD 9999, with no year 0."

test "a year that has its era, but is out of range, is refused by giving the range" {
  set_time_limit(2m)
  tab = open_site(record_of([]), Grouping())
  for (year, message) in [
    ("100001 BC", year_range),
    ("AD 12590", year_range),
    ("AD 0", year_range),
    ("1259", "Write each year with its era, as in 1259 BC or AD 43."),
  ] {
    add_date(tab, 1, year)
    expect tab.texts(css("form [role=alert]")) == [message]
    bring(tab, [("a.csv", "deposit,earliest\n1,{year}\n")])
    expect tab.is_visible("Nothing was changed. a.csv: line 2: {message}")
    tab.click("Close")
  }

  expect tally(tab) == ["9", "0", "0"]
  tab.type("To", "AD 9999")
  add_date(tab, 1, "100000 BC")
  expect tab.texts(css("tbody tr")) == ["D1 1 100000 BC–AD 9999 In force Set aside"]
}
