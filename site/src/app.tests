import test_tabs { css, open_tab, role }
import ./pages { deposit_row, move_to }

with test_tabs

test "every view fits a phone, and so does a contradiction" {
  tab = open_tab("/")
  tab.resize(390, 800)
  for name in ["Timeline", "Matrix", "Deposits", "Observations", "Dates", "Outline"] {
    tab.click(role(:tab, name))
    expect not tab.overflows_horizontally(css("html"))
      and not tab.overflows_horizontally(css(".panel"))
  }

  tab.click(deposit_row(204))
  move_to(tab, "Oak walkway")
  expect not tab.overflows_horizontally(css(".objection"))
}

test "the page stands up to random use" {
  set_time_limit(2m)
  open_tab("/").run_random_steps(100)
}
