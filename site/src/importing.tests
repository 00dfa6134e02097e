// Lists, as they're imported through the page. spreadsheets.tests has the reading of their rows.
import test_tabs { css, open_tab }
import ./fixtures { bare_deposits, record_of }
import ./grouping { Grouping }
import ./pages {
  bring, choose, open_empty_site, open_site, save_in_other_tab, saved_holders, saved_project, tally,
}
import ./project { Project }
import ./sample

with test_tabs

test "lists are imported in any order, and importing them twice adds nothing" {
  tab = open_empty_site()
  for _ in 0..2 {
    bring(tab, [
      ("dates.csv", "deposit,earliest,reused\n1,148 BC,yes\n"),
      ("over.csv", " Upper;Lower\n2;1\n;\n3;2\n"),
      ("deposits.csv", "deposit,description\n1,Plank\n2,Peat\n3,Turf\n"),
    ])
    expect tally(tab) == ["3", "2", "1"]
  }

  expect tab.texts(css(".tray .text")) == ["1 Plank reused, 148 BC", "2 Peat", "3 Turf"]
  tab.click(css(".tray .name", text: "Turf"))
  expect tab.texts(css(".years strong")) == ["from 148 BC"]
}

test "one bad row stops the whole import, and is pointed out" {
  tab = open_empty_site()
  bring(tab, [
    ("a.csv", "deposit,description\n1,Plank\n2,Peat\n"),
    ("b.csv", "upper,lower\n2,1\n2,9\n"),
  ])
  expect tab.is_visible("Nothing was changed. b.csv: line 3: There is no deposit 9 in the record.")
  tab.click("Close")
  expect tally(tab) == ["0", "0", "0"]
}

test "of mistakes in several files, the same one is always reported first" {
  set_time_limit(2m)
  files: List<(Str, Str)> = [
    ("dates.csv", "deposit,earliest\n101,1259\n"),
    ("over.csv", "upper,lower\n101,999\n"),
    ("pits.csv", "deposit,description\n901,Pit\n901,Ditch\n"),
    ("notes.csv", "trench,note\n1,Wet\n"),
  ]
  tab = open_tab("/")
  for (count, mistake) in [
    (2, "over.csv: line 2: There is no deposit 999 in the record."),
    (
      3,
      "Two rows describe deposit 901 differently: line 2 of pits.csv has “Pit”, and line 3 of pits.csv has “Ditch”.",
    ),
    (4, "notes.csv: its first row doesn't name the columns of any list above."),
  ] {
    bring(tab, files[..count])
    expect tab.texts(css("dialog [role=alert]")) == ["Nothing was changed. {mistake}"]
    tab.click("Close")
  }

  expect tab.is_disabled("Undo")
}

test "a file that isn't UTF-8 is refused" {
  tab = open_tab("/")
  choose(tab, "Open or import…")
  tab.add_file("old.csv", "text/plain", [100, 243, 10])
  tab.drop_files(css(".drop-zone"), ["old.csv"])
  expect tab.is_visible("Nothing was changed. old.csv isn't UTF-8 text.")
}

test "a list may have a byte order mark, tabs between its cells and capitals in its headings" {
  tab = open_tab("/")
  bring(tab, [("a.csv", "\u{feff}Deposit\tDescription\n901\tPit, wet\n")])
  expect tally(tab) == ["192", "213", "8"] and tab.count(css("dialog")) == 0
  expect saved_project(tab).record.description_of(901) == "Pit, wet"
}

test "a mistake's line number counts the lines inside a quoted cell" {
  tab = open_tab("/")
  bring(tab, [("a.csv", "deposit,description\n901,\"Oak plank\nwith mortise\"\nx,Pit\n")])
  expect tab.is_visible("Nothing was changed. a.csv: line 4: “x” isn't a deposit's number.")
}

const hearth_lists = [
  ("deposits.csv", "deposit,description\n107,Hearth\n108,Ash\n901,Pit\n"),
  ("over.csv", "upper,lower\n901,101\n"),
]

test "lists that describe recorded deposits differently only go in after a yes" {
  set_time_limit(2m)
  tab = open_tab("/")
  bring(tab, hearth_lists)
  expect tally(tab) == ["191", "213", "8"]
  expect tab.is_visible("2 deposits would change")
    and tab.texts(css(".changes li"))
      == ["107 “Oak plank, north” becomes “Hearth”", "108 “Oak plank, middle” becomes “Ash”"]
  for words in ["keep their observations, dates and groups", "begin with “Start an empty site”"] {
    expect tab.has_text(css(".redescribing"), words)
  }

  tab.click("Cancel")
  tab.click("Close")
  expect tally(tab) == ["191", "213", "8"] and tab.is_disabled("Undo")

  bring(tab, hearth_lists)
  tab.click("Import")
  expect tally(tab) == ["192", "214", "8"] and tab.count(css("dialog")) == 0
  expect saved_project(tab).record.description_of(107) == "Hearth"
  expect saved_holders(tab, 107) == ["Oak walkway", "Plank road"]
  tab.click("Undo")
  expect saved_project(tab) == Project.of(sample.excavation()) and tab.is_disabled("Undo")
}

test "a list asks about a material too, but not if it changes nothing or has a mistake" {
  set_time_limit(2m)
  (tab, heading) = (open_tab("/"), "deposit,description,material\n")
  bring(tab, [("a.csv", "{heading}107,\"Oak plank, north\",timber\n108,,\n901,Pit,other\n")])
  expect tally(tab) == ["192", "213", "8"] and tab.count(css("dialog")) == 0

  bring(tab, [("b.csv", "{heading}107,,stone\n")])
  expect tab.texts(css(".changes li"))
    == ["107 “Oak plank, north” (Timber) becomes “Oak plank, north” (Stone)"]
  expect tab.is_visible("1 deposit would change")
  tab.click("Cancel")
  tab.click("Close")

  bring(tab, [("c.csv", "{heading}107,Hearth,\nx,Pit,\n")])
  expect tab.is_visible("Nothing was changed. c.csv: line 3: “x” isn't a deposit's number.")
  expect not tab.is_visible(css(".redescribing"))
}

test "a yes adds the lists to the site as it then stands, and covers only what was shown" {
  var record = record_of([])
  tab = open_site(record, Grouping())
  bring(tab, [("a.csv", "deposit,description\n1,Hearth\n10,Pit\n")])
  expect tab.texts(css(".changes li")) == ["1 no description becomes “Hearth”"]

  record.observe(2, 1)
  is_pit_taken = each(false, true)
  if is_pit_taken {
    record.describe(Deposit { number: 10, description: "Ditch" })
  }

  save_in_other_tab(tab, record)
  tab.click("Import")
  if is_pit_taken {
    expect saved_project(tab).record == record
    expect tab.texts(css(".changes li"))
      == ["1 no description becomes “Hearth”", "10 “Ditch” becomes “Pit”"]
    tab.click("Import")
  }

  record.describe(Deposit { number: 1, description: "Hearth" })
  record.describe(Deposit { number: 10, description: "Pit" })
  expect saved_project(tab).record == record
}

test "lists are refused after a yes if a deposit that they need has gone meanwhile" {
  var record = record_of([])
  tab = open_site(record, Grouping())
  bring(tab, [("a.csv", "deposit,description\n1,Hearth\n"), ("b.csv", "upper,lower\n2,1\n")])
  record.remove_deposit(2)
  save_in_other_tab(tab, record)
  tab.click("Import")
  expect tab.is_visible("Nothing was changed. b.csv: line 2: There is no deposit 2 in the record.")
  expect saved_project(tab).record == record
}

const deposit_columns = "deposit,description,material\n"

test "two lists that describe a new deposit differently are refused, in either order" {
  set_time_limit(2m)
  last_row: Str = each("1,Gravel,stone", "1,Oak plank,stone")
  north = "{deposit_columns}1,Oak plank,timber\n2,Moss,peat\n"
  south = "{deposit_columns}3,Peg,stake\n{last_row}\n"
  files: List<(Str, Str)> = [("north.csv", north), ("south.csv", south)]
  tab = open_site(Record(), Grouping())
  for chosen in [files, files.reversed()] {
    bring(tab, chosen)
    expect tally(tab) == ["0", "0", "0"]
    for words in ["deposit 1 ", "line 2 of north.csv", "line 3 of south.csv"] {
      expect tab.has_text(css("dialog [role=alert]"), words)
    }

    tab.click("Close")
  }
}

test "two lists that describe a recorded deposit differently are refused with no question" {
  tab = open_tab("/")
  bring(tab, [
    ("a.csv", "{deposit_columns}107,Hearth,\n"),
    ("b.csv", "{deposit_columns}107,Ash,\n"),
  ])
  expect not tab.is_visible(css(".redescribing"))
  expect tab.is_visible(
    "Nothing was changed. Two rows describe deposit 107 differently: line 2 of a.csv has “Hearth”, and line 2 of b.csv has “Ash”."
  )
  tab.click("Close")
  expect tab.is_disabled("Undo") and tab.stored(:unsent, "excavation") is none
}

test "two lists that complete each other go in with no question, in either order" {
  (one, other) =
    ("{deposit_columns}1,Oak plank,\n2,Moss,peat\n", "{deposit_columns}1,,timber\n2,Moss,peat\n")
  files: List<(Str, Str)> = [("a.csv", one), ("b.csv", other)]
  tab = open_site(Record(), Grouping())
  bring(tab, each(files, files.reversed()))
  expect tally(tab) == ["2", "0", "0"] and tab.count(css("dialog")) == 0
  expect saved_project(tab).record.deposits.get(1)
    == Deposit { number: 1, material: :timber, description: "Oak plank" }
}

test "a file whose columns fit two kinds of list is refused, and so is a good one beside it" {
  set_time_limit(2m)
  (record, depths) = (bare_deposits([10, 20]), "“upper” and “lower”")
  tab = open_site(record, Grouping())
  files: List<(Str, Str)> = [
    ("deposit,description,upper,lower\n10,Moss peat,10,20\n", depths),
    ("Deposit,Upper,Lower\n10,10,20\n", depths),
    (
      "deposit,description,earliest,latest,reused\n10,Oak plank,1259 BC,,no\n",
      "“description” and “earliest”",
    ),
  ]
  for (text, columns) in files {
    bring(tab, [("good.csv", "deposit,description\n30,Peg\n"), ("mixed.csv", text)])
    expect saved_project(tab).record == record
    expect tab.is_visible(
      "Nothing was changed. mixed.csv: it has “deposit” beside {columns}, so it could be more than one kind of list. Rename or remove one of those columns."
    )
    tab.click("Close")
  }
}

test "depths under other headings are left out, and so is an observation's description" {
  tab = open_site(bare_deposits([10, 20]), Grouping())
  bring(tab, [("a.csv", "deposit,description,top,base\n10,Moss peat,10,20\n")])
  tab.click("Import")
  expect tally(tab) == ["2", "0", "0"]
  bring(tab, [("b.csv", "upper,lower,description\n10,20,Sharp contact\n")])
  expect tally(tab) == ["2", "1", "0"]
  expect saved_project(tab).record.description_of(10) == "Moss peat"
}
