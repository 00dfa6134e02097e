import csv
import test_tabs { BrowserTab, css, open_tab, role }
import ./exporting
import ./fixtures { record_of }
import ./grouping { Grouping }
import ./pages {
  add_date, bring, choose, deposit_row, exported, give_reason, group_row, move_to, open_site,
  reinstate, save_in_other_tab, saved_project, set_aside, show_only_aside, standing, tally,
}
import ./project { Project }
import ./sample

with test_tabs

fn exported_row(tab: BrowserTab, group: Str) -> Text {
  rows = csv.rows(exported(tab), ',')
  (rows.first_where(row => row[0] == group) else panic("it has a row"))[3..6].join("|")
}

fn expect_d3_counts_for_nothing(tab: BrowserTab) {
  expect tab.is_visible(css(".groups .text", text: "2–4 Pool offerings unordered 2310–1010 BC"))
  expect tab.is_visible(css(".groups .text", text: "Bronze hoard 2310–1010 BC"))
  expect tab.is_visible("First crossing and Pool offerings")
  expect exported_row(tab, "Pool offerings")
    == "2310–1010 BC|Great flood|First crossing; Plank road"
  tab.click(role(:tab, "Matrix"))
  expect tab.count(css(".cell circle")) == 7 and tab.count(css("[data-item=d810] circle")) == 0
  tab.click(role(:tab, "Timeline"))
  expect tab.count(css(".timber[data-tip^=D3]")) == 0 and tab.count(css(".timber")) == 6
  expect tally(tab) == ["191", "213", "8"] and tab.is_visible("1 entry set aside")
  expect standing(tab, "D3") == "would fit"
  expect tab.texts(css("tbody tr")) == [
    "D3 810 Alder log, east 1410–1190 BC Radiocarbon Set aside would fit Root contamination Reinstate",
  ]
}

test "a date that's set aside counts for nothing, through a reload and a copy, until it's back" {
  set_time_limit(2m)
  tab = open_tab("/")
  set_aside(tab, "D3", reason: "   ")
  expect tab.is_visible("The reason can't be blank.")
  expect tab.stored(:unsent, "excavation") is none
  give_reason(tab, "Root contamination")
  expect_d3_counts_for_nothing(tab)
  tab.reload()
  expect_d3_counts_for_nothing(tab)

  choose(tab, "Save a copy")
  saved = tab.downloads().last() else panic("it was saved")
  other = open_tab("/", browser: "other")
  bring(other, [("excavation.json", saved.body.utf8_lossy())])
  other.click("Replace")
  expect_d3_counts_for_nothing(other)

  reinstate(other, "D3")
  expect exported(other) == exporting.report(sample.excavation())
  expect saved_project(other) == Project.of(sample.excavation())
  expect not other.screen().contains("Root contamination")
    and other.is_visible("0 entries set aside")
}

test "a reason can be reworded, and each step can be undone" {
  tab = open_site(record_of([[1, 2]]), Grouping())
  set_aside(tab, "O1", reason: " Roots ")
  expect tab.is_focused("Reinstate O1")
  tab.click("Reword the reason for O1")
  expect tab.value("Reason") == "Roots"
  give_reason(tab, "A burrow")
  tab.click("Reinstate O1")
  for reason in ["A burrow", "Roots"] {
    tab.click("Undo")
    expect tab.texts(css(".reason")) == [reason]
  }

  tab.click("Undo")
  expect standing(tab, "O1") == "in force" and tab.is_disabled("Undo")
}

test "a reason isn't saved over what another tab has done to the entry meanwhile" {
  var record = record_of([])
  entry = record.observe(2, 1)
  is_rewording = each(false, true)
  if is_rewording { record.set_aside(entry, "Roots") }
  tab = open_site(record, Grouping())
  tab.click(role(:tab, "Observations"))
  tab.click(if is_rewording { "Reword the reason for O1" } else { "Set aside O1" })
  tab.type("Reason", "A burrow")

  if is_rewording { record.reinstate(entry) } else { record.set_aside(entry, "Theirs") }
  save_in_other_tab(tab, record)
  tab.click("Save")
  expect tab.is_visible("This entry has been changed or removed meanwhile.")
  expect saved_project(tab).record == record and tab.value("Reason") == "A burrow"
}

test "a move that was refused is accepted once its evidence is set aside, and a split brings that back" {
  set_time_limit(2m)
  tab = open_tab("/")
  tab.click(group_row("Drained surface"))
  tab.click(deposit_row(101))
  move_to(tab, "Lake bed")
  expect tab.is_visible(css(".objection")) and not tab.has_text(css(".objection"), "Set aside")
  tab.click("Leave things as they were")

  set_aside(tab, "O1")
  expect standing(tab, "O1") == "would fit"
  move_to(tab, "Lake bed")
  expect standing(tab, "O1") == "conflicts"
  reinstate(tab, "O1")
  expect tab.texts(css(".objection cite b")).has("O1") and tab.count(css(".new")) == 0
  tab.click("Split Lake and fen")
  expect standing(tab, "O1") == "in force"
  expect saved_project(tab).record == sample.excavation().record
}

test "a date can disagree with one that's set aside, which then can't come back" {
  set_time_limit(2m)
  tab = open_tab("/")
  set_aside(tab, "D4")
  add_date(tab, 108, "1100 BC")
  expect standing(tab, "D9") == "in force" and standing(tab, "D4") == "conflicts"
  expect tab.is_visible(css(".groups .text", text: "Brushwood bed 1410–1100 BC"))
  expect exported_row(tab, "Pool offerings").split('|').list()[1] == "Plank road"
  reinstate(tab, "D4")
  expect tab.texts(css(".objection cite")) == ["D9 dates 108 to 1100 BC", "D4 dates 108 to 1259 BC"]
  tab.click("Leave things as they were")
  expect standing(tab, "D4") == "conflicts"

  before = saved_project(tab)
  tab.type("Dated by", "Tree rings, to the bark")
  add_date(tab, 108, "1259 BC")
  expect tab.has_text(css("form [role=alert]"), "Nothing was added. D4 is set aside (“Doubtful”)")
  expect saved_project(tab) == before and tab.count(css("dialog")) == 0
}

fn open_with_two_aside() -> BrowserTab {
  var record = record_of([[1, 2, 3]])
  record.date(3, 40, 50)
  record.set_aside(record.observe(2, 1), "A burrow")
  record.set_aside(record.date(2, 60, 70, source: "Rings"), "Roots")
  open_site(record, Grouping())
}

test "a row says that it's in force just if it is" {
  tab = open_with_two_aside()
  tab.click(role(:tab, "Observations"))
  expect tab.texts(css(".standing"))
    == ["In force Set aside", "Set aside would fit A burrow Reinstate"]
  tab.click(role(:tab, "Dates"))
  expect tab.texts(css(".standing"))
    == ["Set aside conflicts Roots Reinstate", "In force Set aside"]
}

test "each table can show only what's set aside" {
  tab = open_with_two_aside()
  (name, label) = each(("Observations", "O1"), ("Dates", "D2"))
  tab.click(role(:tab, name))
  expect tab.count(css("tbody tr")) == 2
  expect tab.bounding_box(css("table")).width < tab.bounding_box(css(".register")).width
  show_only_aside(tab)
  expect tab.texts(css("tbody tr > :first-child")) == [label]
  tab.click("Remove {label}")
  expect tab.is_visible("1 entry set aside")
}

test "a deposit lists what's set aside about it, and rests nothing on that" {
  tab = open_with_two_aside()
  expect tally(tab) == ["9", "2", "2"] and tab.is_visible("2 entries set aside")
  expect tab.texts(css(".tray .text"))[1..3] == ["2", "3 AD 40–50"]
  tab.click(deposit_row(2))
  expect tab.texts(css(".inspector .aside")) == [
    "O1 2 lies over 1 Set aside would fit A burrow",
    "D2 2 is dated to AD 60–70 (Rings) Set aside conflicts Roots",
  ]
  expect tab.texts(css(".over p")) == ["What was recorded under it is set aside."]
  expect tab.texts(css(".years strong")) == ["by AD 50"]
  tab.click(deposit_row(3))
  expect tab.count(css(".inspector .aside")) == 0
  tab.click(role(:tab, "Matrix"))
  expect tab.count(css(".observation")) == 1
}
