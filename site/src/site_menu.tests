import test_tabs { BrowserTab, css, open_tab, role }
import ./pages { bring, choose, deposit_row, open_empty_site, picked, saved_project, tally }

with test_tabs

test "every view of an empty site says what it is waiting for" {
  tab = open_empty_site()
  for name in ["Sequence", "Timeline", "Matrix"] {
    tab.click(role(:tab, name))
    expect tab.count(css(".drawings .empty")) == 1
  }
}

test "a saved copy brings back the record, the groups and the title" {
  first = open_tab("/", browser: "other")
  first.type("Name of the site", "Corlea")
  choose(first, "Save a copy")
  tab = open_empty_site()
  bring(tab, [("excavation.json", first.downloads()[0].body.utf8_lossy())])
  tab.click("Replace")
  expect tally(tab) == ["191", "213", "8"] and tab.is_visible("175 of 191 grouped")
  expect tab.value("Name of the site") == "Corlea"
}

test "the site is only replaced after a yes" {
  tab = open_tab("/")
  choose(tab, "Start an empty site")
  tab.click("Cancel")
  expect tally(tab) == ["191", "213", "8"] and tab.is_disabled("Undo")
}

test "going back to the sample clears the selection, and can be undone" {
  set_time_limit(2m)
  tab = open_empty_site()
  bring(tab, [("a.csv", "deposit,description\n115,Torc\n")])
  tab.click(deposit_row(115))
  expect picked(tab) == ["115"]
  choose(tab, "Go back to the sample")
  tab.click("Replace")
  expect tally(tab) == ["191", "213", "8"] and picked(tab).is_empty()
  tab.click("Undo")
  expect tally(tab) == ["1", "0", "0"] and tab.texts(css(".tray .text")) == ["115 Torc"]
}

test "every way of replacing the site gives the limits of Undo, and advises a copy" {
  tab = open_tab("/")
  successor: Str = each("an empty site", "the sample", "a.json")
  match successor {
    "an empty site" => choose(tab, "Start an empty site")
    "the sample" => choose(tab, "Go back to the sample")
    else =>
      bring(tab, [(successor, json.encode(Project { record: Record(), grouping: Grouping() }))])
  }

  expect tab.is_visible(
    "It will be replaced by {successor}. Undo keeps only the last 200 changes, and forgets them all if you reload or leave the page, or change the site in another tab. To keep this site, save a copy first."
  )
}

// What may happen after the site is replaced, and the words that have to warn of it, if it's fatal.
table Sequel           | warning: Str? {
  changes_to_the_limit | none
  one_change_more      | "last 200 changes"
  reload               | "reload"
  leaving              | "leave"
  look_in_other_tab    | none
  change_in_other_tab  | "another tab"
}

fn type_in_deposits(tab: BrowserTab, count: Int) {
  tab.click(role(:tab, "Deposits"))
  for number in 1..=count {
    tab.type(css("#first-field"), "{number}")
    tab.press("enter")
  }
}

test "Undo brings a replaced site back, unless the question warned of what came next" {
  set_time_limit(5m)
  (tab, sequel) = (open_tab("/"), each(Sequel.all))
  choose(tab, "Start an empty site")
  question = tab.texts(css(".confirm")).join("")
  tab.click("Replace")
  match sequel {
    :changes_to_the_limit => type_in_deposits(tab, 199)
    :one_change_more => for count in 1..=200 {
      tab.type(css(".titles input"), "Site {count}")
      tab.press("enter")
    }
    :reload => tab.reload()
    :leaving => tab.close()
    :look_in_other_tab => open_tab("/").click(role(:tab, "Deposits"))
    :change_in_other_tab => type_in_deposits(open_tab("/"), 1)
  }

  last = if sequel == :leaving { open_tab("/") } else { tab }
  undo = css("[aria-label=Undo]")
  if sequel is :changes_to_the_limit | :one_change_more {
    for _ in 0..200 { last.click(undo) }
  } else if last.is_enabled(undo) {
    last.click(undo)
  }

  expect last.is_disabled(undo)
  expect (saved_project(last) == Project.of(sample.excavation())) == (sequel.warning is none)
  if sequel.warning is some(words) { expect question.contains(words) }
}
