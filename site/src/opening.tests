import test_tabs { css, open_tab }
import ./grouping { Grouping }
import ./pages { add_observation, bring, tally }
import ./record { Deposit, Record }

with test_tabs

fn small_copy() -> Text {
  var record = Record()
  for number in 1..=2 { record.describe(Deposit { number }) }
  record.observe(2, 1)
  json.encode(Project { record, grouping: Grouping() })
}

test "a saved copy only replaces the site after a yes to a question that names it" {
  tab = open_tab("/")
  add_observation(tab, 812, 707)
  bring(tab, [("Corlea.json", small_copy())])
  expect tally(tab) == ["191", "214", "8"]
  expect tab.is_visible("Replace this site?") and tab.has_text(css(".confirm"), "Corlea.json")
  tab.click("Cancel")
  tab.reload()
  expect tally(tab) == ["191", "214", "8"]

  bring(tab, [("Corlea.json", small_copy())])
  tab.click("Replace")
  expect tally(tab) == ["2", "1", "0"] and tab.count(css("dialog")) == 0
  tab.click("Undo")
  expect tally(tab) == ["191", "214", "8"]
}

test "a file that isn't a saved copy is refused with no question" {
  tab = open_tab("/")
  bring(tab, [("half.json", `{"record":{}}`)])
  expect tab.is_visible("Nothing was changed. half.json isn't a saved copy of a site.")
  expect not tab.is_visible("Replace this site?")
}
