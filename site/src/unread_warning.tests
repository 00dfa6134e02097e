import test_tabs { BrowserTab, css, open_tab }
import ./pages { add_observation, choose, tally }

with test_tabs

fn open_on(text: Str) -> BrowserTab {
  tab = open_tab("/")
  tab.store(:unsent, "excavation", text)
  tab.reload()
  tab
}

fn download(tab: BrowserTab) -> Text? {
  tab.click("Download what was saved")
  tab.downloads().last()?.text()
}

test "a save that can't be read is offered until it's discarded, while new work is saved" {
  tab = open_on("not an excavation")
  add_observation(tab, 812, 707)
  tab.reload()
  expect tally(tab) == ["191", "214", "8"] and tab.is_visible(css(".alert.warning"))
  expect download(tab) == "not an excavation"

  choose(tab, "Start an empty site")
  tab.click("Replace")
  tab.reload()
  tab.click("Discard it")
  tab.click("Cancel")
  expect download(tab) == "not an excavation" and tab.downloads().size == 2

  tab.click("Discard it")
  tab.click("Discard")
  expect not tab.is_visible(css(".alert.warning"))
  tab.reload()
  expect tally(tab) == ["0", "0", "0"] and not tab.is_visible(css(".alert.warning"))
}
