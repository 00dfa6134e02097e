// The dialog, and saved copies. importing.tests has the lists.
import json
import test_tabs { css, open_tab }
import ./fixtures { groups_of, record_of }
import ./grouping { Grouping }
import ./pages { add_observation, bring, open_site, saved_project, tally }

with test_tabs

fn small_copy() -> Text {
  json.encode(Project { record: record_of([[1, 2]], count: 2), grouping: Grouping() })
}

test "a saved copy only replaces the site after a yes to a question that names it" {
  tab = open_tab("/")
  add_observation(tab, 812, 707)
  bring(tab, [("Corlea.json", small_copy())])
  expect tally(tab) == ["191", "214", "8"]
  expect tab.is_visible("Replace this site?") and tab.has_text(css(".confirm"), "Corlea.json")
  tab.click("Cancel")
  tab.reload()
  expect tally(tab) == ["191", "214", "8"]

  bring(tab, [("Corlea.json", small_copy())])
  tab.click("Replace")
  expect tally(tab) == ["2", "1", "0"] and tab.count(css("dialog")) == 0
  tab.click("Undo")
  expect tally(tab) == ["191", "214", "8"]
}

test "a file that isn't a saved copy is refused" {
  tab = open_tab("/")
  bring(tab, [("notes.json", "[1, 2]")])
  expect tab.is_visible("Nothing was changed. notes.json isn't a saved copy of a site.")
}

test "a copy whose groups form a circle only replaces the site along with a split" {
  tab = open_tab("/")
  circular = Project { record: record_of([[1, 2, 3]]), grouping: groups_of(:phase, [[1, 3], [2]]) }
  bring(tab, [("excavation.json", json.encode(circular))])
  tab.click("Replace")
  expect tally(tab) == ["191", "213", "8"]
  tab.click("Split A")
  expect tally(tab) == ["9", "2", "0"]
}

test "a file that isn't a saved copy is refused with no question" {
  var record = record_of([])
  for year in [5, 9] { record.date(1, year, year) }
  tab = open_tab("/")
  text: Text = each(`{"record":{}}`, json.encode(Project { record, grouping: Grouping() }))
  bring(tab, [("half.json", text)])
  expect tab.is_visible("Nothing was changed. half.json isn't a saved copy of a site.")
  expect not tab.is_visible("Replace this site?")
}

test "Escape answers either question with a no, and other files can then be chosen" {
  tab = open_site(record_of([]), Grouping())
  bring(tab, [each(("a.json", small_copy()), ("a.csv", "deposit,description\n1,Hearth\n"))])
  tab.press("escape")
  expect tab.count(css("dialog")) == 1 and tab.is_disabled("Undo")
  tab.add_file("b.csv", "text/plain", "deposit,description\n10,Pit\n".bytes)
  tab.drop_files(css(".drop-zone"), ["b.csv"])
  expect tally(tab) == ["10", "0", "0"] and saved_project(tab).record.description_of(1) == ""
}
