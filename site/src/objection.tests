import json
import test_tabs { BrowserTab, css, open_tab }
import ./exporting
import ./fixtures { groups_of, random_site, record_of }
import ./pages {
  add_date, add_observation, bring, deposit_row, doubt, exported, group_row, holders, is_in_sight,
  move_to, open_site, reinstate, save_in_other_tab, saved_holders, saved_project, select_also,
  set_aside, standing, tally,
}
import ./project { Project }
import ./record { Deposit }
import ./sample

with test_tabs

// Plank 305 lies above the flood that buried the walkway.
fn misplace_plank() -> BrowserTab {
  tab = open_tab("/")
  tab.click(deposit_row(305))
  move_to(tab, "Oak walkway")
  tab
}

test "a refused move shows the records on both sides, and changes nothing" {
  tab = misplace_plank()
  expect tab.is_visible("Plank road would be both before and after Great flood")
  expect tab.texts(css(".objection .before li")) == [
    "106 Washed sand Flood silts · Great flood",
    "lies over O6 Section 1",
    "107 Oak plank, north Oak walkway · Plank road",
  ]
  expect tab.texts(css(".objection .after .layer b")) == ["305", "307", "308"]
  expect tab.texts(css(".objection .after .layer small"))
    == ["Oak walkway · Plank road", "Loose", "Pool mud · Great flood"]
  expect tab.texts(css(".ring .stop")) == ["107", "106", "308", "307", "305"]
  expect tab.count(css(".ring .arrow")) == 3 and tab.count(css(".ring .bond")) == 2

  tab.click("Leave things as they were")
  expect holders(tab).is_empty() and tab.is_disabled("Undo")
}

test "the suggested split does what it says, as one step" {
  tab = misplace_plank()
  expect tab.texts(css(".offer p")) == [
    "Move 305 out of Plank road into a new phase, “Plank road (later)”, which comes after Great flood.",
    "That splits Oak walkway too: 305 will be in “Oak walkway (later)”.",
  ]
  tab.click("Split Plank road")
  expect holders(tab) == ["Oak walkway (later)", "Plank road (later)"]
  expect tab.texts(css(".groups .name.phase"))[..4]
    == ["Raised bog", "Plank road (later)", "Great flood", "Plank road"]
  tab.click("Undo")
  expect holders(tab).is_empty() and tab.is_disabled("Undo")
}

const no_grouping_helps = "These records contradict each other however they're grouped."

test "a circle is shown in the groups that were proposed, and its ring cites the same records" {
  var record = record_of([[4, 5, 6], [1, 2]])
  record.date(2, 10, 20)
  record.date(3, 30, 40, is_reused: true)
  tab = open_site(record, groups_of(:phase, [[3, 9], [2]]))
  tab.click(deposit_row(1))
  move_to(tab, "A")
  expect tab.texts(css(".objection .before li")) == ["2 B", "lies over O3", "1 A"]
  expect tab.texts(css(".objection .after li"))
    == ["3 A", "is dated after D2 dates 3 to AD 30–40 or later D1 dates 2 to AD 10–20", "2 B"]
  expect tab.texts(css(".ring .cite")) == ["O3", "D1, D2"]
  expect tab.texts(css(".offer p"))[0]
    == "Move 3 out of A into a new phase, “A (later)”, which comes after B."
  expect not tab.has_text(css(".objection"), no_grouping_helps)
}

test "a record that contradicts itself is said to be beyond any grouping" {
  tab = open_site(record_of([[1, 2]]), groups_of(:phase, []))
  add_observation(tab, 1, 2)
  expect tab.has_text(css(".objection"), no_grouping_helps)
}

test "a split of several cuts tells of each one, and of the side that it goes to" {
  tab = open_site(record_of([[1, 2, 3, 4, 5]]), groups_of(:phase, [[1, 3, 4], []]))
  tab.click(deposit_row(2))
  select_also(tab, deposit_row(5))
  move_to(tab, "B")
  expect tab.texts(css(".offer:has(.primary) p")) == [
    "Move 2 out of B into a new phase, “B (earlier)”, which comes before A.",
    "Move 1 out of A into a new phase, “A (earlier)”, which comes before B (earlier).",
  ]
  tab.click(css(".offer .primary"))
  expect [1, 2, 3, 4, 5].flat_map(number => saved_holders(tab, number))
    == ["A (earlier)", "B (earlier)", "A", "A", "B"]
}

test "an offer names every group that taking it makes" {
  (record, grouping) = random_site(127, 20)
  tab = open_tab("/")
  bring(tab, [("a.json", json.encode(Project { record, grouping }))])
  tab.click("Replace")
  said = tab.texts(css(".offer:has(.primary) p")).join(" ")
  tab.click(css(".offer .primary"))
  for id, group in saved_project(tab).grouping.groups {
    expect said.contains("“{group.name}”") == not grouping.groups.has(id)
  }
}

test "structures in one phase can form a circle too, and be joined" {
  tab = open_tab("/")
  tab.click(group_row("Sphagnum peat"))
  tab.click(deposit_row(103))
  move_to(tab, "Drained surface")
  expect tab.is_visible("Drained surface would be both before and after Sphagnum peat")
  expect tab.texts(css(".offer p")).last()
    == "Make Drained surface part of Sphagnum peat, if they were really one episode."
  tab.click("Join them")
  expect not tab.is_visible(group_row("Drained surface"))
  expect holders(tab) == ["Sphagnum peat", "Raised bog"]
}

test "a remedy is withdrawn once another tab has changed the excavation" {
  first = misplace_plank()
  second = open_tab("/")
  second.click(deposit_row(304))
  move_to(second, "Raised bog")
  expect not first.is_visible("Split Plank road")
}

fn cited(tab: BrowserTab) -> List<Text> { tab.texts(css(".objection cite")).sorted() }
fn announced(tab: BrowserTab) -> List<Text> { tab.texts(css(".objection h2 + .entries li")) }

test "a refused observation is cited as new, and named in sight under the heading" {
  tab = open_tab("/")
  tab.resize(1440, 900)
  add_observation(tab, 124, 101)
  expect not tab.screen().contains("O214")
  expect announced(tab) == ["new 124 lies over 101"]
  box = tab.bounding_box(css(".objection .entries"))
  expect box.y > 0.0 and box.y + box.height < 900.0
  expect tab.texts(css(".objection .joint.new")) == ["lies over new Set aside"]
  expect cited(tab).size > 10 and cited(tab).filter(it => not it.starts_with("O")) == ["new"]
}

test "a refused date is cited as new, beside a recorded one with its number" {
  tab = open_tab("/")
  add_date(tab, 101, "2000 BC")
  expect not tab.screen().contains("D9")
  expect tab.texts(css(".objection .joint.new cite"))
    == ["D4 dates 108 to 1259 BC", "new dates 101 to 2000 BC"]
  expect announced(tab) == ["new 101 is dated to 2000 BC"]
  expect tab.texts(css(".ring .cite")).has("new, D4")
}

test "a new entry gets its number once a split brings it in" {
  tab = open_tab("/")
  add_observation(tab, 710, 108)
  expect cited(tab) == ["O13 Section 1", "new"]
  expect tab.texts(css(".ring .cite")).sorted() == ["O13", "new"]
  tab.click("Split Brushwood bed")
  expect tab.texts(css("tbody tr"))[0].starts_with("O214 710 ") and tab.count(css(".new")) == 0
}

test "of the entries in an import, just those in the circle are named as new" {
  tab = open_tab("/")
  bring(tab, [("a.csv", "upper,lower,source\n812,707,Plan 4\n102,101,Plan 9\n")])
  expect cited(tab) == ["O1 Section 1", "new Plan 9"]
  expect announced(tab) == ["new 102 lies over 101 (Plan 9)"]
  for absent in ["Plan 4", "O214", "O215", "copy's"] { expect not tab.screen().contains(absent) }
}

test "a refused copy's entries keep its numbers, and are said to be the copy's" {
  tab = open_tab("/")
  circular = Project { record: record_of([[1, 2, 1]]), grouping: groups_of(:phase, []) }
  bring(tab, [("a.json", json.encode(circular))])
  tab.click("Replace")
  expect cited(tab) == ["O1", "O2"] and tab.count(css(".new")) == 0
  expect tab.texts(css(".objection button")) == ["Leave things as they were"]
  expect tab.is_visible("These entries and their numbers are the saved copy's, not this site's.")
  tab.click("Leave things as they were")
  expect tally(tab) == ["191", "213", "8"] and tab.is_disabled("Undo")

  add_observation(tab, 102, 101)
  expect cited(tab) == ["O1 Section 1", "new"] and not tab.screen().contains("copy's")
}

test "an imported date that disagrees with another cites it by a number only if it's recorded" {
  var record = record_of([])
  record.date(1, 5, 5)
  tab = open_site(record, groups_of(:phase, []))
  (deposit, other) = each((2, "new dates 2 to AD 7"), (1, "D1 dates 1 to AD 5"))
  bring(tab, [("a.csv", "deposit,earliest\n2,AD 7\n{deposit},AD 9\n")])
  expect tab.is_visible("Deposit {deposit} would have two dates that share no year")
  expect cited(tab) == [other, "new dates {deposit} to AD 9"]
  expect tab.is_visible("The older of the two may be reused wood.")
  expect saved_project(tab).record == record
}

test "a recorded entry gives way to a typed one as one step, and can take its place again" {
  set_time_limit(2m)
  tab = open_tab("/")
  add_observation(tab, 110, 107)
  expect cited(tab) == ["O9 Section 1", "new"] and tab.count(css(".doubt")) == 2
  doubt(tab, "O9")
  expect tally(tab) == ["191", "214", "8"] and tab.value("This deposit") == ""
  expect standing(tab, "O214") == "in force" and standing(tab, "O9") == "conflicts"
  tab.click("Undo")
  expect saved_project(tab) == Project.of(sample.excavation()) and tab.is_disabled("Undo")

  tab.click("Redo")
  reinstate(tab, "O9")
  expect cited(tab) == ["O214", "O9 Section 1"] and tab.count(css(".new")) == 0
  doubt(tab, "O214")
  expect standing(tab, "O9") == "in force" and standing(tab, "O214") == "conflicts"
}

test "nothing is set aside until the whole change goes in, and a new entry then gets its number" {
  set_time_limit(2m)
  tab = open_tab("/")
  add_observation(tab, 102, 101)
  doubt(tab, "O1")
  expect tab.is_visible("Sphagnum peat would be both before and after Drained surface")
  expect tab.texts(css(".offer button")).sorted()
    == ["Join them", "Split Drained surface", "Split Sphagnum peat"]
  expect tab.is_visible("If this change goes in, O1 will be set aside.")
  expect tab.stored(:unsent, "excavation") is none
  tab.click("Leave things as they were")
  expect tally(tab) == ["191", "213", "8"] and tab.is_disabled("Undo")
  expect tab.is_visible("0 entries set aside") and tab.value("This deposit") == "102"

  tab.click("Add")
  doubt(tab, "“102 lies over 101”")
  expect tab.value("This deposit") == "" and tab.is_visible("1 entry set aside")
  expect standing(tab, "O214") == "conflicts" and standing(tab, "O1") == "in force"
  expect exported(tab) == exporting.report(sample.excavation())

  add_observation(tab, 102, 101)
  expect tab.has_text(css("form [role=alert]"), "O214 is set aside")
  expect tally(tab) == ["191", "214", "8"] and tab.count(css("dialog")) == 0
}

test "an entry that's set aside on the way goes in with the remedy for the next circle" {
  tab = open_tab("/")
  add_observation(tab, 102, 101)
  doubt(tab, "O1")
  tab.click("Join them")
  expect tally(tab) == ["191", "214", "8"] and tab.is_visible("1 entry set aside")
  tab.click("Undo")
  expect saved_project(tab) == Project.of(sample.excavation()) and tab.is_disabled("Undo")
}

test "either of two dates that disagree can be set aside, starting from the form" {
  var record = record_of([])
  record.date(1, 5, 5)
  tab = open_site(record, groups_of(:phase, []))
  add_date(tab, 1, "AD 9")
  tab.click("Set one of them aside…")
  (mention, standings) =
    each(("D1", "conflicts, in force"), ("“1 is dated to AD 9”", "in force, conflicts"))
  doubt(tab, mention)
  expect tab.value("This deposit") == "" and tab.count(css("form [role=alert]")) == 0
  expect "{standing(tab, "D1")}, {standing(tab, "D2")}" == standings
}

test "a refused move offers no setting aside, even after a refused entry did" {
  tab = open_site(record_of([[1, 2, 3]]), groups_of(:phase, [[1], [2]]))
  add_observation(tab, 1, 2)
  tab.click(css(".joint.new .doubt"))
  tab.press("escape")
  expect tab.count(css("dialog")) == 1 and tab.count(css(".doubt")) == 2
  tab.click("Leave things as they were")
  tab.click(deposit_row(3))
  move_to(tab, "A")
  expect tab.is_visible(css(".objection")) and tab.count(css(".doubt")) == 0
}

test "a question about an entry goes with its contradiction, if another tab changes the site" {
  var record = record_of([[1, 2]])
  tab = open_site(record, groups_of(:phase, []))
  add_observation(tab, 1, 2)
  tab.click(css(".objection [aria-label='Set aside O1']"))
  record.observe(4, 3)
  save_in_other_tab(tab, record)
  expect tab.count(css("dialog")) == 0 and tab.is_visible("0 entries set aside")
  expect tab.value("This deposit") == "1"
}

test "a long contradiction's choices are in sight without scrolling" {
  var record = record_of([List.filled_by(40, i => i + 1)], count: 40)
  record.describe(Deposit { number: 50 })
  tab = open_site(record, groups_of(:phase, [[1, 50], [40]]))
  tab.resize(1440, 900)

  (upper, choices) = each((1, 1), (50, 3))
  add_observation(tab, upper, 40)
  expect tab.bounding_box(css(".case")).height > 1800.0
  buttons = css(".objection :is(.offer, footer) button")
  expect tab.count(buttons) == choices and is_in_sight(tab, buttons, 900.0)
}
