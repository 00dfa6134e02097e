import test_tabs { open_tab, role }
import ./pages { add_observation, saved_project, tally }

with test_tabs

test "an edit goes through beside an observation of that deposit from another tab" {
  set_time_limit(2m)
  (first, second) = (open_tab("/"), open_tab("/"))
  first.click(role(:tab, "Deposits"))
  first.click("Edit 101")
  first.type("What it is", "Cut peat")
  add_observation(second, 101, 103)
  first.click("Save")
  expect saved_project(first).record.description_of(101) == "Cut peat"
  expect tally(first) == ["191", "214", "8"]
}
