import test_tabs { BrowserTab, css, open_tab, role }
import ./fixtures { groups_of, record_of, two_phases }
import ./pages {
  add_observation, deposit_row, give_name, group_row, holders, move_to, open_site,
  save_in_other_tab, saved_project,
}
import ./record { Deposit, Reason }

with test_tabs

test "a move can be undone and redone, and outlasts a reload" {
  tab = open_tab("/")
  tab.click(deposit_row(508))
  move_to(tab, "Oak walkway")
  move_to(tab, "Oak walkway")
  expect holders(tab) == ["Oak walkway", "Plank road"]
  tab.click("Undo")
  expect holders(tab).is_empty() and tab.is_disabled("Undo")
  tab.click("Redo")
  tab.reload()
  expect tab.is_visible("15 loose deposits")
}

test "Redo is kept through a save that changes nothing and a refusal, but not through a change" {
  set_time_limit(2m)
  tab = open_tab("/")
  add_observation(tab, 812, 707)
  tab.click("Undo")
  expect tab.is_disabled("Undo") and tab.is_enabled("Redo")
  for button in [role(:tab, "Deposits"), "Edit 101", "Save"] { tab.click(button) }
  expect tab.is_disabled("Undo") and tab.is_enabled("Redo")
  for button in ["Put it in the walkway", "Leave things as they were"] { tab.click(button) }
  expect tab.is_disabled("Undo") and tab.is_enabled("Redo")
  tab.type("Name of the site", "Corlea")
  tab.press("enter")
  expect tab.is_enabled("Undo") and tab.is_disabled("Redo")
}

test "a deposit becomes a structure and then a phase, which takes its place by itself" {
  tab = open_tab("/")
  tab.click(deposit_row(204))
  move_to(tab, "A new structure…")
  give_name(tab, "Patch")
  move_to(tab, "A new phase…")
  give_name(tab, "Repairs")
  expect tab.texts(css(".groups .name.phase"))[..3] == ["Raised bog", "Repairs", "Great flood"]
  expect tab.is_visible(css(".groups .text", text: "6 Repairs 961 BC"))
  expect tab.is_visible(css(".groups .text", text: "5 Great flood 1259–961 BC"))
}

test "a structure made of a phase's deposits stays in that phase" {
  tab = open_tab("/")
  tab.click(group_row("Drained surface"))
  tab.click(deposit_row(101))
  move_to(tab, "A new structure…")
  give_name(tab, "Turf bank")
  expect tab.texts(css(".inspector .unordered .name")) == ["Drained surface"]
}

test "a name can't be blank or taken, and an abandoned one is forgotten" {
  tab = open_tab("/")
  tab.click("Add a phase")
  for name in ["  ", "Plank road "] {
    tab.type("Name", name)
    expect tab.is_disabled("Save")
  }

  tab.press("escape")
  tab.click(group_row("Plank road"))
  tab.click("Rename")
  expect tab.value("Name") == "Plank road" and tab.is_enabled("Save")
  give_name(tab, "Togher")
  expect tab.is_visible(group_row("Togher"))
}

test "ungrouping a phase keeps its structures" {
  tab = open_tab("/")
  tab.click(group_row("Great flood"))
  tab.click("Ungroup")
  expect not tab.is_visible(group_row("Great flood")) and tab.is_visible(group_row("Pool mud"))
  expect tab.is_visible("16 loose deposits")
}

test "two tabs build on each other's work, and neither can undo the other's" {
  (first, second) = (open_tab("/"), open_tab("/"))
  first.click(deposit_row(508))
  second.click(deposit_row(304))
  move_to(first, "Oak walkway")
  move_to(second, "Raised bog")
  expect first.is_visible("14 loose deposits") and first.is_disabled("Undo")
}

test "a deposit that another tab has just removed isn't put in a group" {
  (first, second) = (open_tab("/"), open_tab("/"))
  first.click(deposit_row(115))
  move_to(first, "A new structure…")
  second.click(role(:tab, "Deposits"))
  second.click("Remove 115")
  second.click("Remove")
  give_name(first, "Sedge")
  expect first.has_text(css("body"), "Deposit 115 is no longer in the record.")
  expect not first.is_visible(group_row("Sedge"))
}

test "a name that was meant for one group isn't given to another" {
  (first, second) = (open_tab("/"), open_tab("/"))
  second.click("Add a phase")
  give_name(second, "Repairs")
  first.click(group_row("Repairs"))
  first.click("Rename")
  second.click("Undo")
  second.click("Add a structure")
  give_name(second, "Drain")
  give_name(first, "Late repairs")
  expect first.is_visible(group_row("Drain"))
  expect first.has_text(css("body"), "Repairs has been changed or removed meanwhile.")
}

type Form = edit_deposit | rename | gather_deposit | gather_structure

fn begin_form(tab: BrowserTab, form: Form) {
  tab.click(if form == :gather_deposit { deposit_row(9) } else { group_row("A") })
  match form {
    :edit_deposit => {
      tab.click(role(:tab, "Deposits"))
      tab.click("Edit 9")
    }
    :rename => tab.click("Rename")
    :gather_deposit | :gather_structure => move_to(tab, "A new phase…")
  }

  tab.type(if form == :edit_deposit { "What it is" } else { "Name" }, "Typed")
}

test "a form is saved just if what it was opened on is still the same" {
  set_time_limit(2m)
  (form, is_replaced) = (each(Form.all), each(false, true))
  var other = Project { record: record_of([]), grouping: two_phases() }
  tab = open_site(other.record, other.grouping)
  begin_form(tab, form)

  other.record.observe(8, 7)
  if is_replaced {
    other.record.describe(Deposit { number: 9, description: "Another deposit" })
    other.grouping = other.grouping.changed(:rename(1, "Another structure"))
  }

  save_in_other_tab(tab, other.record, other.grouping)
  tab.click("Save")
  expect (saved_project(tab) == other) == is_replaced
  expect saved_project(tab).record.observations == other.record.observations
}

// Every field that begins with text from the site, which a list or a copy may have broken into
// lines.
table Field   | label: Str {
  description | "What it is"
  group_name  | "Name"
  reason      | "Reason"
  title       | "Name of the site"
}

fn open_field(tab: BrowserTab, field: Field) {
  match field {
    :description => for button in [role(:tab, "Deposits"), "Edit 1"] { tab.click(button) }
    :group_name => for button in [css(".groups .name.phase"), "Rename"] { tab.click(button) }
    :reason => for button in [role(:tab, "Observations"), "Reword the reason for O1"] {
      tab.click(button)
    }
    :title => tab.focus(field.label)
  }
}

fn text_of(site: Project, field: Field) -> Text {
  match field {
    :description => site.record.description_of(1)
    :group_name => site.grouping.name_of(:group(1))
    :reason => site.record.reason_for(site.record.entries_aside()[0]) else ""
    :title => site.record.title
  }
}

test "no field joins words that were on two lines, or changes them unless it's typed in" {
  set_time_limit(2m)
  lines: Reason = "Oak\nplank\r\nwith\rone \n\n mortise"
  var broken = record_of([])
  broken.describe(Deposit { number: 1, description: lines })
  broken.set_aside(broken.observe(2, 1), lines)
  broken.title = lines
  tab = open_site(broken, groups_of(:phase, [[1]]).changed(:rename(1, lines)))
  field = each(Field.all)

  open_field(tab, field)
  expect tab.value(field.label) == "Oak plank with one mortise"
  tab.press_in(field.label, "enter")
  expect text_of(saved_project(tab), field) == lines

  open_field(tab, field)
  for key in ["home", "a", "n", "space", "end", "space", "x", "enter"] {
    tab.press_in(field.label, key)
  }

  expect text_of(saved_project(tab), field) == "an Oak plank with one mortise x"
}

// Expects the last step to have saved another grouping of the sample's own record.
fn expect_regrouped(tab: BrowserTab, edit last: Project) {
  now = saved_project(tab)
  expect now.record == last.record and now.grouping != last.grouping
  last = now
}

test "each way of grouping saves the new groups, and the record as it was" {
  tab = open_tab("/")
  var last = Project.of(sample.excavation())
  tab.click(deposit_row(305))
  move_to(tab, "Oak walkway")
  tab.click("Split Plank road")
  expect_regrouped(tab, edit last)
  tab.drag(deposit_row(508), group_row("Oak walkway"))
  expect_regrouped(tab, edit last)
  tab.click(group_row("Sphagnum peat"))
  tab.click(deposit_row(103))
  move_to(tab, "Drained surface")
  tab.click("Join them")
  expect_regrouped(tab, edit last)
  tab.click(group_row("Great flood"))
  tab.click("Ungroup")
  expect_regrouped(tab, edit last)
  for button in ["Undo", "Redo"] {
    tab.click(button)
    expect_regrouped(tab, edit last)
  }
}
