// Lists, as they're imported through the page. spreadsheets.tests has the reading of their rows.
import test_tabs { css, open_tab }
import ./pages { bring, choose, saved_project, tally }

with test_tabs

test "of mistakes in several files, the same one is always reported first" {
  set_time_limit(2m)
  files: List<(Str, Str)> = [
    ("dates.csv", "deposit,earliest\n101,1259\n"),
    ("over.csv", "upper,lower\n101,999\n"),
    ("pits.csv", "deposit,description\n901,Pit\n901,Ditch\n"),
    ("notes.csv", "trench,note\n1,Wet\n"),
  ]
  tab = open_tab("/")
  for (count, mistake) in [
    (2, "over.csv: line 2: There is no deposit 999 in the record."),
    (
      3,
      "Two rows describe deposit 901 differently: line 2 of pits.csv has “Pit”, and line 3 of pits.csv has “Ditch”.",
    ),
    (4, "notes.csv: its first row doesn't name the columns of any list above."),
  ] {
    bring(tab, files[..count])
    expect tab.texts(css("dialog [role=alert]")) == ["Nothing was changed. {mistake}"]
    tab.click("Close")
  }

  expect tab.is_disabled("Undo")
}

test "a file that isn't UTF-8 is refused" {
  tab = open_tab("/")
  choose(tab, "Open or import…")
  tab.add_file("old.csv", "text/plain", [100, 243, 10])
  tab.drop_files(css(".drop-zone"), ["old.csv"])
  expect tab.is_visible("Nothing was changed. old.csv isn't UTF-8 text.")
}

test "a list may have a byte order mark, tabs between its cells and capitals in its headings" {
  tab = open_tab("/")
  bring(tab, [("a.csv", "\u{feff}Deposit\tDescription\n901\tPit, wet\n")])
  expect tally(tab) == ["192", "213", "8"] and tab.count(css("dialog")) == 0
  expect saved_project(tab).record.description_of(901) == "Pit, wet"
}

test "a mistake's line number counts the lines inside a quoted cell" {
  tab = open_tab("/")
  bring(tab, [("a.csv", "deposit,description\n901,\"Oak plank\nwith mortise\"\nx,Pit\n")])
  expect tab.is_visible("Nothing was changed. a.csv: line 4: “x” isn't a deposit's number.")
}
