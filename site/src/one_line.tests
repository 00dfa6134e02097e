import test_tabs { BrowserTab, css, role }
import ./fixtures { groups_of, record_of }
import ./pages { open_site, saved_project }
import ./project { Project }
import ./record { Deposit, Reason }

table Piece       | text: Str {
  word            | "Oak"
  accented        | "Tóchar"
  space           | " "
  tab             | "\t"
  line_feed       | "\n"
  carriage_return | "\r"
}

test "text on one line has the same words, and is the same if it had no break" (
  pieces: List<Piece>,
) {
  text = pieces.map(it => it.text).join("")
  line = on_one_line(text)
  expect line.words().list() == text.words().list()
  expect not line.has('\n') and not line.has('\r')
  if not pieces.any(it => it is :line_feed | :carriage_return) { expect line == text }
}

// Every field that begins with text from the site, which a list or a copy may have broken into
// lines.
table Field   | label: Str {
  description | "What it is"
  group_name  | "Name"
  reason      | "Reason"
  title       | "Name of the site"
}

fn open_field(tab: BrowserTab, field: Field) {
  match field {
    :description => for button in [role(:tab, "Deposits"), "Edit 1"] { tab.click(button) }
    :group_name => for button in [css(".groups .name.phase"), "Rename"] { tab.click(button) }
    :reason => for button in [role(:tab, "Observations"), "Reword the reason for O1"] {
      tab.click(button)
    }
    :title => tab.focus(field.label)
  }
}

fn text_of(site: Project, field: Field) -> Text {
  match field {
    :description => site.record.description_of(1)
    :group_name => site.grouping.name_of(:group(1))
    :reason => site.record.reason_for(site.record.entries_aside()[0]) else ""
    :title => site.record.title
  }
}

test "no field joins words that were on two lines, or changes them unless it's typed in"
    with test_tabs {
  set_time_limit(2m)
  lines: Reason = "Oak\nplank\r\nwith\rone \n\n mortise"
  var broken = record_of([])
  broken.describe(Deposit { number: 1, description: lines })
  broken.set_aside(broken.observe(2, 1), lines)
  broken.title = lines
  tab = open_site(broken, groups_of(:phase, [[1]]).changed(:rename(1, lines)))
  field = each(Field.all)

  open_field(tab, field)
  expect tab.value(field.label) == "Oak plank with one mortise"
  tab.press_in(field.label, "enter")
  expect text_of(saved_project(tab), field) == lines

  open_field(tab, field)
  for key in ["home", "a", "n", "space", "end", "space", "x", "enter"] {
    tab.press_in(field.label, key)
  }

  expect text_of(saved_project(tab), field) == "an Oak plank with one mortise x"
}
