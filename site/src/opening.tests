import test_tabs { css, open_tab }
import ./grouping { Grouping }
import ./pages { add_observation, bring, saved_holders, saved_project, tally }
import ./record { Deposit, Record }
import ./sample

with test_tabs

fn small_copy() -> Text {
  var record = Record()
  for number in 1..=2 { record.describe(Deposit { number }) }
  record.observe(2, 1)
  json.encode(Project { record, grouping: Grouping() })
}

test "a saved copy only replaces the site after a yes to a question that names it" {
  tab = open_tab("/")
  add_observation(tab, 812, 707)
  bring(tab, [("Corlea.json", small_copy())])
  expect tally(tab) == ["191", "214", "8"]
  expect tab.is_visible("Replace this site?") and tab.has_text(css(".confirm"), "Corlea.json")
  tab.click("Cancel")
  tab.reload()
  expect tally(tab) == ["191", "214", "8"]

  bring(tab, [("Corlea.json", small_copy())])
  tab.click("Replace")
  expect tally(tab) == ["2", "1", "0"] and tab.count(css("dialog")) == 0
  tab.click("Undo")
  expect tally(tab) == ["191", "214", "8"]
}

test "a file that isn't a saved copy is refused with no question" {
  tab = open_tab("/")
  bring(tab, [("half.json", `{"record":{}}`)])
  expect tab.is_visible("Nothing was changed. half.json isn't a saved copy of a site.")
  expect not tab.is_visible("Replace this site?")
}

const hearth_lists = [
  ("deposits.csv", "deposit,description\n107,Hearth\n108,Ash\n901,Pit\n"),
  ("over.csv", "upper,lower\n901,101\n"),
]

test "lists that describe recorded deposits differently only go in after a yes" {
  set_time_limit(2m)
  tab = open_tab("/")
  bring(tab, hearth_lists)
  expect tally(tab) == ["191", "213", "8"]
  expect tab.is_visible("2 deposits would change")
    and tab.texts(css(".changes li"))
      == ["107 “Oak plank, north” becomes “Hearth”", "108 “Oak plank, middle” becomes “Ash”"]
  for words in ["keep their observations, dates and groups", "begin with “Start an empty site”"] {
    expect tab.has_text(css(".redescribing"), words)
  }

  tab.click("Cancel")
  tab.click("Close")
  expect tally(tab) == ["191", "213", "8"] and tab.is_disabled("Undo")

  bring(tab, hearth_lists)
  tab.click("Import")
  expect tally(tab) == ["192", "214", "8"] and tab.count(css("dialog")) == 0
  expect saved_project(tab).record.description_of(107) == "Hearth"
  expect saved_holders(tab, 107) == ["Oak walkway", "Plank road"]
  tab.click("Undo")
  expect saved_project(tab) == Project.of(sample.excavation()) and tab.is_disabled("Undo")
}

test "a list asks about a material too, but not if it changes nothing or has a mistake" {
  set_time_limit(2m)
  (tab, heading) = (open_tab("/"), "deposit,description,material\n")
  bring(tab, [("a.csv", "{heading}107,\"Oak plank, north\",timber\n108,,\n901,Pit,other\n")])
  expect tally(tab) == ["192", "213", "8"] and tab.count(css("dialog")) == 0

  bring(tab, [("b.csv", "{heading}107,,stone\n")])
  expect tab.texts(css(".changes li"))
    == ["107 “Oak plank, north” (Timber) becomes “Oak plank, north” (Stone)"]
  expect tab.is_visible("1 deposit would change")
  tab.click("Cancel")
  tab.click("Close")

  bring(tab, [("c.csv", "{heading}107,Hearth,\nx,Pit,\n")])
  expect tab.is_visible("Nothing was changed. c.csv: line 3: “x” isn't a deposit's number.")
  expect not tab.is_visible(css(".redescribing"))
}
