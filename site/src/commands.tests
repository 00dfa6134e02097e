import test_tabs { css, open_tab }
import ./pages { holders, move_to, picked }

test "a deposit is found inside a closed group, and its move undone, by the keys" with test_tabs {
  tab = open_tab("/")
  tab.press("ctrl+k")
  tab.type(css("dialog input"), "rapier")
  tab.press("enter")
  expect picked(tab) == ["807"]
  move_to(tab, "No group")
  tab.press("ctrl+z")
  expect holders(tab) == ["Bronze hoard", "Pool offerings"]
  tab.press("ctrl+shift+z")
  expect holders(tab).is_empty()
}
