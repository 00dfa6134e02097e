// The tables, and removing things from them. entry_forms.tests has the forms above them.
import test_tabs { BrowserTab, css, open_tab, role }
import ./fixtures { groups_of, record_of }
import ./grouping { Grouping }
import ./pages {
  add_date, add_observation, bring, choose, deposit_row, open_register, open_site,
  save_in_other_tab, saved_project, set_aside, standing, tally,
}
import ./project { Project }
import ./record { Deposit, Observation, Record }

with test_tabs

test "one observation orders two phases, and removing it unorders them" {
  tab = open_tab("/")
  add_observation(tab, 812, 707)
  expect tab.texts(css("tbody tr"))[0]
    == "O214 812 Ash pile, east 707 Flagstones In force Set aside"
  expect tab.texts(css(".groups .name.phase"))[2..4] == ["Pool offerings", "Plank road"]
  expect not tab.is_visible("Plank road and Pool offerings")
  tab.click("Remove O214")
  expect tab.is_visible("Plank road and Pool offerings")
}

test "a deposit can be added, described again and removed, but not added twice" {
  tab = open_register("Deposits")
  for _ in 0..2 {
    expect tab.value("What it is") == ""
    tab.type("Number", "7")
    tab.type("What it is", "Bog butter")
    tab.click("Add")
  }

  expect tab.is_visible("There is already a deposit 7.")
  tab.click("Edit 7")
  tab.type("What it is", "Keg")
  tab.click("Save")
  expect tab.texts(css("tbody tr"))[0] == "7 Keg Peat Loose"

  tab.click("Remove 114")
  tab.click("Remove")
  tab.click(deposit_row(115))
  expect tab.is_visible("Nothing was recorded over it.")
}

test "a deposit is only removed after a yes, and is then no longer selected" {
  tab = open_register("Deposits")
  tab.click(deposit_row(115))
  tab.click("Remove 115")
  tab.click("Cancel")
  expect tab.is_disabled("Undo") and not tab.is_visible("Still unordered")
  tab.click("Remove 115")
  tab.click("Remove")
  expect tab.is_visible("15 loose deposits") and tab.is_visible("Still unordered")
}

test "the last column of each table is in sight" {
  tab = open_register(each("Deposits", "Observations", "Dates"))
  expect tab.bounding_box(css("table")).width < tab.bounding_box(css(".register")).width
}

const has_changed = "Deposit 101 has changed meanwhile, so nothing was removed."

test "a yes to removing a deposit doesn't remove another site's" {
  set_time_limit(2m)
  (first, second) = (open_register("Deposits"), open_tab("/"))
  first.click("Remove 101")
  choose(second, "Start an empty site")
  second.click("Replace")
  bring(second, [
    ("deposits.csv", "deposit,description\n101,Gold torc\n102,Peat\n"),
    ("over.csv", "upper,lower\n102,101\n"),
  ])
  first.click("Remove")
  for tab in [first, second] { expect tally(tab) == ["2", "1", "0"] }
  expect first.is_visible(has_changed)

  first.click("Remove 101")
  first.click("Remove")
  for tab in [first, second] { expect tally(tab) == ["1", "0", "0"] }
}

test "an observation that's added meanwhile stops a removal just if it's of that deposit" {
  set_time_limit(2m)
  (first, second) = (open_register("Deposits"), open_tab("/"))
  first.click("Remove 101")
  (upper, lower) = each((101, 103), (812, 707))
  add_observation(second, upper, lower)
  first.click("Remove")
  expect tally(first) == if upper == 101 { ["191", "214", "8"] } else { ["190", "213", "8"] }
  expect first.is_visible(has_changed) == (upper == 101)
  expect saved_project(first).record.observations.get(214) == Observation { id: 214, upper, lower }
}

type Meanwhile =
  | describe
  | change_material
  | remove
  | lay_over
  | lay_under
  | remove_observation
  | add_date
  | remove_date
  | set_aside
  | reword
  | reinstate
  | remove_aside
  | group

// Deposits 1 and 2 each have an observation, a date, and a date that's set aside.
fn twin_deposits() -> Record {
  var record = record_of([[1, 3], [2, 4]])
  for number in 1..=2 { record.date(number, 5, 9) }
  for number in 1..=2 { record.set_aside(record.date(number, 6, 9), "Doubtful") }
  record
}

fn changed(change: Meanwhile, number: Int) -> Project {
  var record = twin_deposits(), grouping = Grouping()
  seen = Entry.observation(record.all_observations()[number - 1])
  dated = Entry.date(record.all_dates()[number - 1])
  aside = record.entries_aside()[number - 1]
  match change {
    :describe => record.describe(Deposit { number, description: "Gold torc" })
    :change_material => record.describe(Deposit { number, material: :find })
    :remove => record.remove_deposit(number)
    :lay_over => record.observe(number, 5)
    :lay_under => record.observe(5, number)
    :remove_observation => record.remove(seen)
    :add_date => record.date(number, 7, 9)
    :remove_date => record.remove(dated)
    :set_aside => record.set_aside(seen, "Doubtful")
    :reword => record.set_aside(aside, "Mislabeled")
    :reinstate => record.reinstate(aside)
    :remove_aside => record.remove(aside)
    :group => grouping = groups_of(:phase, [[number, 9]])
  }

  Project { record, grouping }
}

test "a deposit is removed just if all that's recorded of it is as it was at the question" {
  set_time_limit(2m)
  (change, number) = (each(Meanwhile.all), each(1, 2))
  tab = open_site(twin_deposits(), Grouping())
  tab.click(role(:tab, "Deposits"))
  tab.click("Remove 1")
  var expected = changed(change, number)
  save_in_other_tab(tab, expected.record, expected.grouping)
  tab.click("Remove")

  is_as_asked = number != 1 or change == :group
  if is_as_asked {
    expected.record.remove_deposit(1)
    expected.grouping.keep_only(Set.of(expected.record.deposits.keys()))
  }

  expect saved_project(tab) == expected
  expect tab.is_visible("Deposit 1 has changed meanwhile, so nothing was removed.") != is_as_asked
}

fn labels(tab: BrowserTab) -> List<Text> { tab.texts(css("tbody tr > :first-child")) }

test "the dates are listed newest first, sort by their years, and are found by reason or reuse" {
  set_time_limit(2m)
  tab = open_register("Dates")
  expect labels(tab) == ["D8", "D7", "D6", "D5", "D4", "D3", "D2", "D1"]
  tab.click("Years")
  expect labels(tab) == ["D1", "D2", "D5", "D3", "D4", "D6", "D7", "D8"]
  set_aside(tab, "D3", reason: "Root contamination")
  for (word, label) in [("root", "D3"), ("reused", "D5")] {
    tab.type(css(".register input[type=search]"), word)
    expect labels(tab) == [label]
  }
}

test "a date that's set aside is removed with no question, and Undo brings it back as it stood" {
  set_time_limit(2m)
  tab = open_tab("/")
  set_aside(tab, "D8", reason: "Roots")
  tab.click("Remove D8")
  expect tab.count(css("dialog")) == 0
  expect tally(tab) == ["191", "213", "7"] and tab.is_visible("0 entries set aside")
  add_date(tab, 503, "600 BC")
  expect standing(tab, "D9") == "in force"
  for _ in 0..2 { tab.click("Undo") }
  expect standing(tab, "D8") == "would fit" and tab.texts(css(".reason")) == ["Roots"]
}
