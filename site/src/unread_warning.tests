import random
import test_tabs { BrowserTab, css, open_tab, wait }
import ./fixtures { record_of }
import ./grouping { Grouping }
import ./pages { add_observation, choose, open_site, tally }

with test_tabs

fn open_on(text: Str) -> BrowserTab {
  tab = open_tab("/")
  tab.store(:unsent, "excavation", text)
  tab.reload()
  tab
}

fn download(tab: BrowserTab) -> Text? {
  tab.click("Download what was saved")
  tab.downloads().last()?.text()
}

test "a save that can't be read is owned up to" {
  tab = open_on("not an excavation")
  expect tab.has_text(css(".alert"), "can't be read") and tab.is_visible("16 loose deposits")
}

test "a save that contradicts itself counts as unreadable" {
  tab = open_site(record_of([[1, 2, 1]]), Grouping())
  expect tab.has_text(css(".alert"), "can't be read") and tab.is_visible("16 loose deposits")
}

test "a save that can't be read is offered until it's discarded, while new work is saved" {
  set_time_limit(2m)
  tab = open_on("not an excavation")
  add_observation(tab, 812, 707)
  tab.reload()
  expect tally(tab) == ["191", "214", "8"] and tab.is_visible(css(".alert.warning"))
  expect download(tab) == "not an excavation"

  choose(tab, "Start an empty site")
  tab.click("Replace")
  tab.reload()
  tab.click("Discard it")
  tab.click("Cancel")
  expect download(tab) == "not an excavation" and tab.downloads().size == 2

  tab.click("Discard it")
  tab.click("Discard")
  expect not tab.is_visible(css(".alert.warning"))
  tab.reload()
  expect tally(tab) == ["0", "0", "0"] and not tab.is_visible(css(".alert.warning"))
}

test "with no room for both, the old text stays, and new work is saved once it's discarded" {
  tab = open_on("not an excavation")
  expect tab.texts(css(".unread p")) == [
    "What was saved in this browser can't be read, so this is the sample. It's kept until you discard it.",
  ]
  tab.set_storage_full(true)
  add_observation(tab, 812, 707)
  expect tab.texts(css(".unread p")) == [
    "What was saved in this browser can't be read. It's kept until you discard it. New work isn't being saved, since there's no room for both.",
  ]
  expect tab.stored(:unsent, "excavation") == "not an excavation"
  expect tally(tab) == ["191", "214", "8"]

  tab.set_storage_full(false)
  tab.click("Discard it")
  tab.click("Discard")
  tab.reload()
  expect tally(tab) == ["191", "214", "8"] and not tab.is_visible(css(".alert.warning"))
}

test "a save that was damaged unnoticed is kept too, and leaves the open site alone" {
  set_time_limit(2m)
  tab = open_tab("/")
  add_observation(tab, 812, 707)
  tab.store(:unsent, "excavation", "damaged", is_heard: each(false, true))
  tab.set_storage_full(each(false, true))
  add_observation(tab, 813, 707)
  expect tally(tab) == ["191", "215", "8"] and download(tab) == "damaged"
}

test "discarding a save that was damaged under the open site saves that site again" {
  tab = open_tab("/")
  add_observation(tab, 812, 707)
  tab.store(:unsent, "excavation", "damaged")
  discarder = if each(false, true) { open_tab("/") } else { tab }
  discarder.click("Discard it")
  discarder.click("Discard")
  tab.reload()
  expect tally(tab) == ["191", "214", "8"] and not tab.is_visible(css(".alert.warning"))
}

test "discarding a save takes nothing that another tab has saved meanwhile" {
  first = open_on("not an excavation")
  second = open_tab("/")
  first.click("Discard it")
  add_observation(second, 812, 707)
  first.click("Discard")
  expect not second.is_visible(css(".alert.warning"))
  first.reload()
  expect tally(first) == ["191", "214", "8"] and not first.is_visible(css(".alert.warning"))
}

test "work that had no room is saved when another tab discards what was in its way" {
  first = open_on("not an excavation")
  second = open_tab("/")
  first.set_storage_full(true)
  add_observation(first, 812, 707)
  first.set_storage_full(false)
  second.click("Discard it")
  second.click("Discard")
  expect tally(first) == ["191", "214", "8"] and tally(second) == ["191", "214", "8"]
  expect not first.is_visible(css(".alert.warning"))
}

fn button_of(warning: Int, label: Str) -> Text {
  css(".unread .alert:nth-child({warning + 1}) button", text: label)
}

// What each warning gives to download, from the top.
fn on_offer(tab: BrowserTab) -> List<Text> {
  earlier = tab.downloads().size
  for at in 0..tab.count(css(".unread .alert")) {
    tab.click(button_of(at, "Download what was saved"))
  }

  wait(2s)
  tab.downloads()[earlier..].map(file => file.text())
}

type Happening = damage | change | start_over | undo | reload | fill_or_free | discard

const damaged: List<Text> = ["\u{feff} \{\"record\":\r\n“Ω”\u{0} ", "", `{"record":{}}`, "null"]

test "whatever happens, just the unreadable saves that weren't discarded are on offer" {
  set_time_limit(2m)
  var rng = random.new(each(0..4)), happenings = Happening.all.flat_map(it => List.filled(3, it))
  rng.shuffle(edit happenings)
  tab = open_on(damaged[0])
  var kept: List<Text> = [damaged[0]]
  var damages = 1, is_full = false
  for at, happening in happenings {
    match happening {
      :damage => {
        // The page can't keep a text that someone else overwrites before it has saved anything.
        if is_full or kept.any(text => tab.stored(:unsent, "excavation") == text) { continue }
        tab.store(:unsent, "excavation", damaged[damages])
        kept.push(damaged[damages])
        damages += 1
      }
      :change => {
        tab.type("Name of the site", "Site {at}")
        tab.press("enter")
        expect (tab.stored(:unsent, "excavation") else "").contains("Site {at}") == not is_full
        expect tab.has_text(css("body"), "New work isn't being saved")
          == (is_full and not kept.is_empty())
      }
      :start_over => {
        choose(tab, "Start an empty site")
        tab.click("Replace")
      }
      :undo => if tab.is_enabled("Undo") { tab.click("Undo") }
      :reload => tab.reload()
      :fill_or_free => {
        is_full = not is_full
        tab.set_storage_full(is_full)
      }
      :discard => {
        unwanted = on_offer(tab).first() else continue
        title = tab.value("Name of the site")
        tab.click(button_of(0, "Discard it"))
        tab.click("Discard")
        kept.retain(text => text != unwanted)
        expect tab.value("Name of the site") == title
      }
    }

    expect on_offer(tab).sorted() == kept.sorted()
  }
}
