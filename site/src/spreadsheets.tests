import ./fixtures { record_of }
import ./record { Dating, Deposit, Observation }
import ./years { Year }

test "a second import keeps whatever it doesn't mention" {
  earlier = imported(Record(), [
    ChosenFile {
      name: "a.csv",
      text: "deposit,description,material\n1,Plank,Timber\n2,Moss,peat\n",
    },
  ])
  record = imported(earlier, [
    ChosenFile { name: "b.csv", text: "deposit,description\n1,Oak plank\n2,\n" },
  ])
  expect record.deposits.values() == [
    Deposit { number: 1, material: :timber, description: "Oak plank" },
    Deposit { number: 2, material: :peat, description: "Moss" },
  ]
}

test "a material is read as the page writes it, and one that isn't known is pointed out" {
  file = ChosenFile { name: "a.csv", text: "deposit,description,material\n1,Mud,Silt or clay\n" }
  expect imported(Record(), [file]).deposits.get(1)?.material == Material.silt
  expect imported(Record(), [
    ChosenFile { ..file, text: "{file.text}2,Plank,wood\n" },
  ]) fails Unusable {
    reason: "a.csv: line 3: “wood” isn't one of the materials: peat, silt, sand, stone, brushwood, timber, stake, find, other.",
  }
}

test "a number that a list gives to two deposits doesn't make them one" {
  file = ChosenFile { name: "a.csv", text: "deposit,description\n1,Plank\n2,Moss\n1,Gravel\n" }
  expect imported(Record(), [file]) fails Unusable {
    reason: "Two rows describe deposit 1 differently: line 2 of a.csv has “Plank”, and line 4 of a.csv has “Gravel”.",
  }
}

fn deposit_list(name: Str, rows: [Text]) -> ChosenFile {
  ChosenFile { name, text: "deposit,description,material\n{rows.map(row => "{row}\n").join("")}" }
}

// One of all the orders that the items can be put in.
fn in_some_order(take items: List<Text>) -> List<Text> {
  var ordered = List<Text>()
  while not items.is_empty() { ordered.push(items.remove(each(0..items.size))) }
  ordered
}

// Each file has one mistake, and these words are in just its message. The ranks are the order in
// which they're looked for, and within a rank the file that was chosen first is reported.
table Flawed  | rank: Int | words: Str          | text: Str {
  headings    | 0         | "its first row"     | "trench,note\n1,Wet\n"
  deposit     | 0         | "“x” isn't"         | "deposit,description\nx,Pit\n"
  clash       | 1         | "Two rows describe" | "deposit,description\n1,Pit\n1,Ditch\n"
  observation | 2         | "no deposit 99"     | "upper,lower\n1,99\n\"\n"
  quote       | 2         | "quote.csv"         | "upper,lower\n\"\n"
  date        | 3         | "with its era"      | "deposit,earliest\n1,1259\n"
}

test "the mistake that's reported goes by its kind, and then by the order of the files" {
  pair = [each(Flawed.all), each(Flawed.all)]
  first = if pair[1].rank < pair[0].rank { pair[1] } else { pair[0] }
  files = pair.map(it => ChosenFile { name: "{it.name}.csv", text: it.text })
  record = record_of([])
  _ = imported(record, files) catch e {
    expect e.reason.contains(first.words)
    return
  }

  panic("it should be refused")
}

test "rows may repeat or complete each other, in any order and in one file or two" {
  rows = in_some_order(["1,Oak plank,", "2,Moss,peat", "1,,timber", "2,Moss,peat"])
  cut = each(2, 4)
  record =
    imported(Record(), [deposit_list("a.csv", rows[..cut]), deposit_list("b.csv", rows[cut..])])
  expect record.deposits.values().sorted_by(it => it.number) == [
    Deposit { number: 1, material: :timber, description: "Oak plank" },
    Deposit { number: 2, material: :peat, description: "Moss" },
  ]
}

test "a blank cell between two that differ doesn't hide them" {
  files = in_some_order(["Oak plank", "", "Gravel"]).map(it => deposit_list("a.csv", ["1,{it},"]))
  expect imported(Record(), files) fails Unusable { .. }
}

test "the row that's named is the one that filled in the cell" {
  files = [
    deposit_list("a.csv", ["1,Plank,", "1,,timber"]),
    deposit_list("b.csv", ["1,Plank,stone"]),
  ]
  expect imported(Record(), files) fails Unusable {
    reason: "Two rows describe deposit 1 differently: line 3 of a.csv has no description (Timber), and line 2 of b.csv has “Plank” (Stone).",
  }
}

type Few = Int where 0 <= it <= 3
type MaterialCell = blank | by_name(Material) | by_label(Material) | unknown
data DrawnRow { file: Few, number: Few, description: Few?, material: MaterialCell }

fn DrawnRow.meant_description(self) -> Text? { @description.map(it => "Layer {it}") }

fn DrawnRow.meant_material(self) -> Material? {
  if @material is :by_name(it) | :by_label(it) { it } else { none }
}

fn DrawnRow.text(self) -> Text {
  material: Text = match @material {
    :blank => ""
    :by_name(it) => it.name
    :by_label(it) => it.label
    :unknown => "wood"
  }

  "{@number},{@meant_description() else ""},{material}\n"
}

// With just two values for each cell, all of them usable, rows often meet, and often agree.
fn DrawnRow.crowded(self) -> DrawnRow {
  material: MaterialCell = match @material {
    :blank => :blank
    :by_name(_) => :by_name(:timber)
    :by_label(_) | :unknown => :by_name(:other)
  }

  DrawnRow { ..self, number: @number % 2, description: @description.map(it => it % 2), material }
}

fn are_at_odds(a: DrawnRow, b: DrawnRow) -> Bool {
  a.number == b.number
    and (differ(a.description, b.description) or differ(a.meant_material(), b.meant_material()))
}

fn differ<T: Equal>(one: T?, other: T?) -> Bool {
  one is not none and other is not none and one != other
}

// Either all that the rows say is recorded, or the refusal names an unknown material, or two rows
// that are at odds.
fn check_import(before: Record, rows: [DrawnRow]) {
  var files = List.filled_by(4, file => deposit_list("{file}.csv", [])), places = List<Text>()
  for row in rows {
    files[row.file].text.add(row.text())
    places.push("line {files[row.file].text.count("\n")} of {row.file}.csv")
  }

  has_unknown = rows.any(row => row.material == :unknown)
  after = imported(before, files) catch e {
    named = [0, 1, 2, 3].filter(at => e.reason.contains(places[at])).map(at => rows[at])
    if has_unknown {
      expect e.reason.contains("“wood” isn't one of the materials")
    } else {
      expect named is [a, b] and are_at_odds(a, b) and e.reason.contains("deposit {a.number} ")
    }

    return
  }

  expect not has_unknown
  for row in rows {
    was = before.deposits.get(row.number) else Deposit { number: row.number }
    now = after.deposits.get(row.number) else panic("it was imported")
    if row.meant_description() is some(it) { expect now.description == it }
    if row.meant_material() is some(it) { expect now.material == it }

    its_rows = rows.filter(it => it.number == row.number)
    if its_rows.all(it => it.description is none) { expect now.description == was.description }
    if its_rows.all(it => it.material == :blank) { expect now.material == was.material }
  }
}

test "all that a list says of its deposits is recorded, or the list is refused" (
  first: DrawnRow,
  second: DrawnRow,
  third: DrawnRow,
) {
  check_import(record_of([]), [first, second, third, first].map(row => DrawnRow { ..row, file: 0 }))
}

test "however rows are spread over files, all they say is recorded or two at odds are named" (
  first: DrawnRow,
  second: DrawnRow,
  third: DrawnRow,
  fourth: DrawnRow,
  is_recorded: Bool,
) {
  var before = Record()
  if is_recorded {
    before.describe(Deposit { number: 0, material: :peat, description: "Moss" })
  }

  check_import(before, [first, second, third, fourth].map(row => row.crowded()))
}

test "every column of an observation and of a date is read" {
  record = imported(record_of([]), [
    ChosenFile { name: "a.csv", text: "source,lower,upper\nPlan 4,1,2\n" },
    ChosenFile {
      name: "b.csv",
      text: "deposit,earliest,latest,reused,source\n1,AD 5,AD 9,Yes,Rings\n",
    },
  ])
  expect record.observations.values()
    == [Observation { id: 1, upper: 2, lower: 1, source: "Plan 4" }]
  expect record.dates.values()
    == [Dating { id: 1, deposit: 1, earliest: 5, latest: 9, is_reused: true, source: "Rings" }]
}

test "an unclear answer about reuse isn't taken for a no" {
  file = ChosenFile { name: "a.csv", text: "deposit,earliest,reused\n1,AD 5,probably\n" }
  expect imported(record_of([]), [file]) fails Unusable {
    reason: "a.csv: line 2: Write yes or no under “reused”.",
  }
}

test "a range isn't taken for an exact year because of how its column is headed" {
  file = ChosenFile { name: "a.csv", text: "deposit,earliest,latest date\n1,1400 BC,1100 BC\n" }
  expect imported(record_of([]), [file]) fails Unusable {
    reason: "a.csv: line 2: The column “latest date” isn't read, and none is called “latest”. Rename the column that means that, or add an empty one.",
  }
}

// A list of one row, from pairs of a heading and its cell.
fn file_of(columns: [(Text, Text)]) -> ChosenFile {
  (headings, cells) = (columns.map(it => it.0), columns.map(it => it.1))
  ChosenFile { name: "a.csv", text: "{headings.join(",")}\n{cells.join(",")}\n" }
}

test "whichever columns a file has, it's read as the one list that it is, or else refused" {
  row: List<(Text, Text)> = [
    ("deposit", "1"), ("description", "Moss"), ("upper", "2"), ("lower", "3"), ("earliest", "AD 5"),
  ]
  var columns: List<(Text, Text)> = [("latest", ""), ("reused", "")]
  for column in row {
    if each(false, true) { columns.push(column) }
  }

  headings = columns.map(it => it.0)
  describes = headings.has("deposit") and headings.has("description")
  observes = headings.has("upper") and headings.has("lower")
  dates = headings.has("deposit") and headings.has("earliest")
  is_clear =
    [describes, observes, dates].count(it => it) == 1 and not (observes and headings.has("deposit"))
  record = imported(record_of([]), [file_of(columns)]) catch _ {
    expect not is_clear
    return
  }

  expect is_clear
  expect (record.description_of(1) == "Moss", record.observations.size == 1, record.dates.size == 1)
    == (describes, observes, dates)
}

table Spelling | latest: Str   | reused: Str | is_known: Bool {
  plain        | "latest"      | "reused"    | true
  capitals     | " LATEST"     | "Reused "   | true
  longer       | "latest date" | "reused?"   | false
  other_words  | "to"          | "old wood"  | false
  blank        | ""            | ""          | false
}

test "however a list is headed, a date goes in as it was meant or not at all" (
  a: Year,
  b: Year,
  is_reused: Bool,
  of_latest: Spelling?,
  of_reused: Spelling?,
  has_extra: Bool,
) {
  var meant = Dating { id: 1, deposit: 1, earliest: min(a, b), latest: min(a, b) }
  var columns: List<(Text, Text)> = [
    ("deposit", "1"),
    ("earliest", years.show(meant.earliest)),
    ("notes", ""),
  ]
  if of_latest is some(spelling) {
    meant.latest = max(a, b)
    columns.push((spelling.latest, years.show(meant.latest)))
  }

  if of_reused is some(spelling) {
    meant.is_reused = is_reused
    columns.push((spelling.reused, "{is_reused}"))
  }

  if has_extra { columns.push(("lab code", "UBA-1")) }

  is_clear = [of_latest, of_reused].all(it => it?.is_known else (not has_extra))
  record = imported(record_of([]), [file_of(columns)]) catch _ {
    expect not is_clear
    return
  }

  expect record.dates.values() == [meant]
}
