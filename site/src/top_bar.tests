import test_tabs { open_tab }

with test_tabs

test "the page asks before it is left with the site's name still being typed" {
  tab = open_tab("/")
  tab.type("Name of the site", "Corlea")
  tab.press("enter")
  tab.reload()
  expect tab.value("Name of the site") == "Corlea" and tab.browser_messages().is_empty()
  tab.type("Name of the site", "Corlea 1")
  tab.reload()
  expect tab.browser_messages() == ["Leave site?"]
}
