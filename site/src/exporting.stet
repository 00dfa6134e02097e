// The finished phasing, as a CSV file for a spreadsheet.
import csv
import ./chronology { Spans }
import ./grouping { Grouping }
import ./numbering
import ./phasing { Phasing }

// A row for each group, in the outline's order.
pub fn report(phasing: Phasing) -> Text {
  (grouping, spans, numbers) = (phasing.grouping, Spans(phasing), numbering.numbers(phasing))
  var out = csv.Writer.for_people(',')
  out.write_row([
    "Group", "Kind", "Phase", "Possible dates", "Directly before", "Unordered with", "Deposits",
    "Phase number",
  ])
  for id in phasing.outline_order() {
    out.write_row([
      grouping.group(id).name,
      grouping.group(id).kind.name,
      names(grouping, grouping.holders(:group(id))),
      spans.of(:group(id)).text(),
      names(grouping, phasing.next_after(id)),
      names(grouping, phasing.unordered_with(id)),
      grouping.deposits_in(id).sorted().map(number => "{number}").join("; "),
      numbers.get(id)?.text() else "",
    ])
  }

  // Without this mark, Excel wouldn't read the file as UTF-8.
  "\u{feff}{out.take_text()}"
}

fn names(grouping: Grouping, ids: [Int]) -> Text {
  ids.map(id => grouping.name_of(:group(id))).join("; ")
}
