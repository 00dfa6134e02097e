import test_tabs { BrowserTab, css, open_tab, role }
import ./fixtures { record_of, two_phases }
import ./pages {
  deposit_row, give_name, group_row, move_to, open_site, save_in_other_tab, saved_project,
}
import ./project { Project }
import ./record { Deposit }

with test_tabs

test "a name can't be blank or taken, and an abandoned one is forgotten" {
  tab = open_tab("/")
  tab.click("Add a phase")
  for name in ["  ", "Plank road "] {
    tab.type("Name", name)
    expect tab.is_disabled("Save")
  }

  tab.press("escape")
  tab.click(group_row("Plank road"))
  tab.click("Rename")
  expect tab.value("Name") == "Plank road" and tab.is_enabled("Save")
  give_name(tab, "Togher")
  expect tab.is_visible(group_row("Togher"))
}

test "a deposit that another tab has just removed isn't put in a group" {
  (first, second) = (open_tab("/"), open_tab("/"))
  first.click(deposit_row(115))
  move_to(first, "A new structure…")
  second.click(role(:tab, "Deposits"))
  second.click("Remove 115")
  second.click("Remove")
  give_name(first, "Sedge")
  expect first.has_text(css("body"), "Deposit 115 is no longer in the record.")
  expect not first.is_visible(group_row("Sedge"))
}

test "a name that was meant for one group isn't given to another" {
  (first, second) = (open_tab("/"), open_tab("/"))
  second.click("Add a phase")
  give_name(second, "Repairs")
  first.click(group_row("Repairs"))
  first.click("Rename")
  second.click("Undo")
  second.click("Add a structure")
  give_name(second, "Drain")
  give_name(first, "Late repairs")
  expect first.is_visible(group_row("Drain"))
  expect first.has_text(css("body"), "Repairs has been changed or removed meanwhile.")
}

test "a group that another tab has just ungrouped isn't renamed" {
  (first, second) = (open_tab("/"), open_tab("/"))
  first.click(group_row("Great flood"))
  first.click("Rename")
  first.type("Name", "Deluge")
  second.click(group_row("Great flood"))
  second.click("Ungroup")
  first.click("Save")
  expect first.has_text(css("body"), "That group no longer exists.")
  expect saved_project(first).grouping.named("Deluge") is none
  expect not first.is_visible(group_row("Deluge"))
}

type Form = edit_deposit | rename | gather_deposit | gather_structure

fn begin_form(tab: BrowserTab, form: Form) {
  tab.click(if form == :gather_deposit { deposit_row(9) } else { group_row("A") })
  match form {
    :edit_deposit => {
      tab.click(role(:tab, "Deposits"))
      tab.click("Edit 9")
    }
    :rename => tab.click("Rename")
    :gather_deposit | :gather_structure => move_to(tab, "A new phase…")
  }

  tab.type(if form == :edit_deposit { "What it is" } else { "Name" }, "Typed")
}

test "a form is saved just if what it was opened on is still the same" {
  set_time_limit(2m)
  (form, is_replaced) = (each(Form.all), each(false, true))
  var other = Project { record: record_of([]), grouping: two_phases() }
  tab = open_site(other.record, other.grouping)
  begin_form(tab, form)

  other.record.observe(8, 7)
  if is_replaced {
    other.record.describe(Deposit { number: 9, description: "Another deposit" })
    other.grouping = other.grouping.changed(:rename(1, "Another structure"))
  }

  save_in_other_tab(tab, other.record, other.grouping)
  tab.click("Save")
  expect (saved_project(tab) == other) == is_replaced
  expect saved_project(tab).record.observations == other.record.observations
}
