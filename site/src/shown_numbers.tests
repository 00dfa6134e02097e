// Reads the phases' numbers back from each place that shows them.
import csv
import test_tabs { BrowserTab, css, open_tab, role }
import ./fixtures { bare_deposits, record_of }
import ./grouping { Grouping }
import ./pages {
  add_date, add_observation, bring, choose, deposit_row, doubt, exported, give_name, group_row,
  look_up, move_to, open_site, saved_project,
}
import ./sample

with test_tabs

// The numbers in one part of the page, each with the name that follows it.
fn numbers_in(tab: BrowserTab, part: Str) -> List<Text> {
  texts = tab.texts(css("{part} .phase-number, {part} .phase-number + .name"))
  texts.chunks(2).map(pair => pair.join(" ")).sorted()
}

// Each is a number and a name, as in "1 Lake and fen". No other group may have a number.
fn expect_numbers(tab: BrowserTab, phases: [Text]) {
  wanted = phases.sorted()
  expect numbers_in(tab, ".groups") == wanted
  tab.click(role(:tab, "Sequence"))
  expect numbers_in(tab, ".block") == wanted
  tab.click(role(:tab, "Timeline"))
  expect numbers_in(tab, ".lane") == wanted

  rows = csv.rows(exported(tab), ',')
  expect rows[0][6..] == ["Deposits", "Phase number"]
  expect rows[1..].filter(row => row[7] != "").map(row => "{row[7]} {row[0]}").sorted() == wanted

  for phase in phases {
    (number, name) = phase.cut(' ')
    expect panel_number(tab, name else panic("it has a name")) == [number]
  }
}

fn panel_number(tab: BrowserTab, name: Str) -> List<Text> {
  tab.click(group_row(name))
  expect tab.texts(css(".inspector h2")) == [name]
  shown = tab.texts(css(".inspector .phase-number"))
  tab.click("Clear the selection")
  shown
}

// O214 puts the sample's two unordered phases in order.
fn ordered_sample() -> BrowserTab {
  tab = open_tab("/")
  add_observation(tab, 812, 707)
  tab
}

const in_order: List<Text> = [
  "1 Lake and fen", "2 First crossing", "3 Plank road", "4 Pool offerings", "5 Great flood",
  "6 Raised bog",
]

test "phases have the same numbers everywhere, after a reload and in a copy" {
  set_time_limit(2m)
  tab = ordered_sample()
  expect_numbers(tab, in_order)
  expect panel_number(tab, "Oak walkway").is_empty()
  tab.reload()
  expect_numbers(tab, in_order)
  expect saved_project(tab).grouping == sample.excavation().grouping

  choose(tab, "Save a copy")
  saved = tab.downloads().last() else panic("it was saved")
  other = open_tab("/", browser: "other")
  bring(other, [("excavation.json", saved.body.utf8_lossy())])
  other.click("Replace")
  expect_numbers(other, in_order)
}

test "two unordered phases share a range, which their panels explain, until evidence orders them" {
  set_time_limit(2m)
  tab = open_tab("/")
  expect_numbers(tab, in_order[..2] + ["3–4 Plank road", "3–4 Pool offerings"] + in_order[4..])
  expect tab.texts(css(".groups .unsettled + .name")) == ["Plank road", "Pool offerings"]
  expect tab.name_of(css(".lane:has(.unsettled)", showing: "Plank road"))
    == "Plank road, Phase 3 or 4, 1690–1010 BC"
  tab.click(group_row("Plank road"))
  expect tab.texts(css(".open-number")) == ["Phase 3 or 4. The evidence doesn't say which."]
  add_observation(tab, 812, 707)
  expect tab.texts(css(".inspector .phase-number")) == ["3"]
  expect tab.count(css(".open-number, .unsettled")) == 0
}

test "the numbers follow a split, Undo and Redo, but not a refusal" {
  set_time_limit(2m)
  tab = ordered_sample()
  tab.click(role(:tab, "Sequence"))
  tab.click("Put it in the walkway")
  expect tab.is_visible(css(".objection"))
  expect numbers_in(tab, ".groups") == in_order and numbers_in(tab, ".block") == in_order
  tab.click("Split Plank road")
  split = in_order[..5] + ["6 Plank road (later)", "7 Raised bog"]
  expect_numbers(tab, split)
  tab.click("Undo")
  expect_numbers(tab, in_order)
  tab.click("Redo")
  expect_numbers(tab, split)
}

test "two phases change numbers when the observation between them gives way to its opposite" {
  set_time_limit(2m)
  tab = ordered_sample()
  add_observation(tab, 707, 812)
  doubt(tab, "O214")
  expect_numbers(tab, in_order[..2] + ["3 Pool offerings", "4 Plank road"] + in_order[4..])
  look_up(tab, "O215")
  expect tab.texts(css(".standing")) == ["In force Set aside"] and tab.is_visible("Set aside O215")
  look_up(tab, "O214")
  expect tab.texts(css(".standing")) == ["Set aside conflicts Doubtful Reinstate"]
}

test "an ungrouped phase leaves no gap, and its structures get no numbers" {
  set_time_limit(2m)
  tab = ordered_sample()
  tab.click(group_row("First crossing"))
  tab.click("Ungroup")
  expect_numbers(tab, [
    "1 Lake and fen", "2 Plank road", "3 Pool offerings", "4 Great flood", "5 Raised bog",
  ])
  for name in ["Hurdle path", "Cattle trail"] { expect panel_number(tab, name).is_empty() }
}

test "an empty phase uses up no number, and a name has no bearing on one" {
  set_time_limit(2m)
  tab = ordered_sample()
  tab.click("Add a phase")
  give_name(tab, "Spare")
  expect panel_number(tab, "Spare").is_empty()
  expect_numbers(tab, in_order)
  tab.click(group_row("Lake and fen"))
  tab.click("Rename")
  give_name(tab, "Phase 7")
  expect_numbers(tab, ["1 Phase 7"] + in_order[1..])
}

test "dates alone number the phases" {
  set_time_limit(2m)
  tab = open_site(bare_deposits([1, 2, 3]), Grouping())
  for (number, year) in [(1, "500 BC"), (2, "AD 43"), (3, "1500 BC")] {
    add_date(tab, number, year)
  }

  for (number, name) in [(1, "Alder"), (2, "Birch"), (3, "Cotton grass")] {
    tab.click(deposit_row(number))
    move_to(tab, "A new phase…")
    give_name(tab, name)
  }

  expect_numbers(tab, ["1 Cotton grass", "2 Alder", "3 Birch"])
}

// Each number is in the window, and ends before its name begins.
fn expect_room(tab: BrowserTab, part: Str, count: Int) {
  pills = tab.bounding_boxes(css("{part} .phase-number"))
  names = tab.bounding_boxes(css("{part} .phase-number + *"))
  expect pills.size == count and names.size == count
  for i, pill in pills {
    expect pill.y >= 0.0 and pill.y + pill.height <= 900.0
    expect pill.x >= 0.0 and pill.x + pill.width + 4.0 <= names[i].x
  }
}

test "twelve phases are numbered as numbers, and none is cut off or covers a name" {
  set_time_limit(2m)

  // With a thirteenth that nothing ties to them, each has a range, which is wider.
  count = each(12, 13)
  var record = record_of([], count: count), grouping = Grouping()
  for number in 1..12 { record.observe(number, number + 1) }
  for number in 1..=count {
    grouping = grouping.changed(:gather([:deposit(number)], :phase, "Level of {number}", none))
  }

  tab = open_site(record, grouping)
  tab.resize(1440, 900)
  expect_room(tab, ".groups", count)
  expect_room(tab, ".block", count)
  digits = tab.bounding_boxes(css(".block .phase-number text"))
  for i, pill in tab.bounding_boxes(css(".block .phase-number rect")) {
    expect pill.x < digits[i].x and digits[i].x + digits[i].width < pill.x + pill.width
  }

  tab.click(group_row("Level of 1"))
  expect_room(tab, ".inspector", 1)
  tab.click("Clear the selection")

  // The Timeline isn't drawn until there's a date, and one alone orders nothing.
  add_date(tab, 1, "500 BC")
  tab.click(role(:tab, "Timeline"))
  expect_room(tab, ".lane", count)
  expect_numbers(
    tab,
    if count == 12 {
      List.filled_by(12, i => "{i + 1} Level of {12 - i}")
    } else {
      List.filled_by(12, i => "{i + 1}–{i + 2} Level of {12 - i}") + ["1–13 Level of 13"]
    },
  )
}
