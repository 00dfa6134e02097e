import test_tabs { css, open_tab, role }
import ./pages { bring, deposit_row, exported, give_name, move_to, open_empty_site, select_also }

with test_tabs

test "the example in README.md runs as it's shown" {
  set_time_limit(2m)
  tab = open_empty_site()
  bring(tab, [
    ("deposits.csv", "deposit,description\n1,Lower plank\n2,Flood silt\n3,Upper plank\n"),
    ("over.csv", "upper,lower\n2,1\n3,2\n"),
    ("dates.csv", "deposit,earliest\n1,1259 BC\n3,961 BC\n"),
  ])
  tab.click(deposit_row(2))
  move_to(tab, "A new phase…")
  give_name(tab, "Flood")
  tab.click(deposit_row(1))
  select_also(tab, deposit_row(3))
  move_to(tab, "A new phase…")
  give_name(tab, "Trackway")

  expect tab.is_visible("Trackway would be both before and after Flood")
  expect tab.texts(css(".objection .before li"))
    == ["2 Flood silt Flood", "lies over O1", "1 Lower plank Trackway"]
  expect tab.texts(css(".objection .after li"))
    == ["3 Upper plank Trackway", "lies over O2", "2 Flood silt Flood"]
  expect tab.texts(css(".offer:has(.primary) p"))
    == ["Move 3 out of Trackway into a new phase, “Trackway (later)”, which comes after Flood."]
  tab.click("Split Trackway")
  expect exported(tab).lines() == [
    "Group,Kind,Phase,Possible dates,Directly before,Unordered with,Deposits,Phase number",
    "Trackway (later),phase,,961 BC,,,3,3",
    "Flood,phase,,1259–961 BC,Trackway (later),,2,2",
    "Trackway,phase,,1259 BC,Flood,,1,1",
  ]
}

test "every view fits a phone, and so does a contradiction" {
  tab = open_tab("/")
  tab.resize(390, 800)
  for name in ["Timeline", "Matrix", "Deposits", "Observations", "Dates", "Outline"] {
    tab.click(role(:tab, name))
    expect not tab.overflows_horizontally(css("html"))
      and not tab.overflows_horizontally(css(".panel"))
  }

  tab.click(deposit_row(204))
  move_to(tab, "Oak walkway")
  expect not tab.overflows_horizontally(css(".objection"))
}

test "the page stands up to random use" {
  set_time_limit(2m)
  open_tab("/").run_random_steps(100)
}
