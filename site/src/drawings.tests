// No claim says what a view draws, so these read the page back against the proved answers.
import test_tabs { BrowserTab, css }
import ./chronology { Spans }
import ./fixtures { random_phasing }
import ./numbering
import ./pages { open_site }
import ./phasing { Phasing }
import ./sequence_plan { Line, Plan, plan }

with test_tabs

fn names(phasing: Phasing, ids: [Int]) -> List<Text> {
  ids.map(id => phasing.grouping.group(id).name)
}

fn all_lines(level: Plan) -> List<Line> {
  level.lines + level.groups.flat_map(placed => all_lines(placed.inside))
}

fn check_lines(tab: BrowserTab, phasing: Phasing) {
  lines = all_lines(plan(phasing, numbering.numbers(phasing)))
  expect tab.count(css(".order")) == lines.size
  for line in lines {
    // Lines in two phases can have the same path, since each is drawn from its own corner.
    drawn = css(".order[d='{line.path}']")
    expect tab.count(drawn) == lines.count(other => other.path == line.path)
    if tab.count(drawn) > 1 { continue }
    expect tab.name_of(drawn) == names(phasing, [line.earlier, line.later]).join(" before ")
  }
}

fn check_timeline(tab: BrowserTab, phasing: Phasing, unordered: [Int]) {
  (ids, spans) = (phasing.outline_order(), Spans(phasing))
  expect tab.texts(css(".lane .name")) == names(phasing, ids)
  expect tab.texts(css(".lane:has(.warning) .name")) == names(phasing, unordered)
  expect tab.texts(css(".lane:has(.open-start) .name"))
    == names(phasing, ids.filter(id => spans.of(:group(id)).not_before is none))
  expect tab.texts(css(".lane:has(.open-end) .name"))
    == names(phasing, ids.filter(id => spans.of(:group(id)).not_after is none))
}

test "the outline, the Sequence and the timeline mark and join just the right groups" {
  set_time_limit(2m)
  phasing = random_phasing(u32(each(1..=12)), 12) else return
  tab = open_site(phasing.record, phasing.grouping)
  unordered = phasing.outline_order().filter(id => not phasing.unordered_with(id).is_empty())
  expect tab.texts(css(".groups .text:has(.warning) .name")) == names(phasing, unordered)
  check_lines(tab, phasing)

  tab.click("Timeline")
  if not phasing.record.dates.is_empty() { check_timeline(tab, phasing, unordered) }
}
