import test_tabs { open_tab }

test "the suggested mistake is refused, and isn't suggested once it is settled" with test_tabs {
  tab = open_tab("/")
  tab.click("Put it in the walkway")
  tab.click("Split Plank road")
  expect not tab.is_visible("Put it in the walkway")
}
