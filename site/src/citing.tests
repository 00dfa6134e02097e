import random
import test_tabs { css }
import ./fixtures { random_phasing }
import ./pages { bring, open_site, saved_project }
import ./record { Record }

// Lists for deposits 0 to 5, in which every entry's source is "Fresh".
fn random_lists(edit rng: random.Rng) -> (Text, Text) {
  var over = "upper,lower,source\n", dates = "deposit,earliest,source\n"
  for _ in 0..rng.below(4) {
    upper = rng.below(6)
    over.add("{upper},{(upper + 1 + rng.below(5)) % 6},Fresh\n")
  }

  for _ in 0..rng.below(4) { dates.add("{rng.below(6)},AD {1 + rng.below(9)},Fresh\n") }
  (over, dates)
}

fn is_unknown_number(word: [u8], record: Record) -> Bool {
  number = word[1..].utf8_lossy().to_int() else return false
  (word[0] == 'O' and not record.observations.has(number))
    or (word[0] == 'D' and not record.dates.has(number))
}

test "no refusal cites a number that isn't in the record, or calls a recorded entry new"
    with test_tabs {
  set_time_limit(2m)
  seed: u32 = each(1, 2, 3, 4)
  site = random_phasing(seed, 6) else panic("these seeds give sound records")
  tab = open_site(site.record, site.grouping)
  var rng = random.new(seed), refusals = 0
  for _ in 0..10 {
    (over, dates) = random_lists(edit rng)
    bring(tab, [("a.csv", over), ("b.csv", dates)])
    if tab.count(css("dialog")) == 0 {
      if tab.is_enabled("Undo") { tab.click("Undo") }
      continue
    }

    refusals += 1
    said = tab.texts(css("dialog :is(b, text, [role=alert])")).join(" ").replace(",", " ")
    expect said.words().list().filter(word => is_unknown_number(word, site.record)).is_empty()
    for cite in tab.texts(css(".joint:not(.dated) cite")) {
      expect cite.starts_with("new") == cite.ends_with("Fresh")
    }

    named = tab.texts(css(".entries li"))
    expect named.all(it => it.ends_with("(Fresh)"))
    expect named.is_empty() == (tab.count(css(".objection")) == 0)
    tab.press("escape")
  }

  expect refusals > 0 and saved_project(tab).record == site.record
}
