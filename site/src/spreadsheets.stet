// Reads lists of deposits, observations and dates from CSV files, and adds them to a record.
import csv
import ./deposit_rows { Clash, Row }
import ./entries { DateEntry, Unusable }
import ./record { Material, Record }

pub data Sheet { name: Text, text: Text }

type Contents = deposits | observations | dates

// If any row of any sheet can't be used, this fails and says which, so nothing is half imported.
// The deposits come first, since the other lists name them.
pub fn imported(record: Record, sheets: [Sheet]) -> Record {
  var rows = List<Row>()
  read_rows(:deposits, sheets, (file, row) => rows.push(deposit_in(file, row)))
  var larger = deposit_rows.added(record, rows) catch clash {
    fail Unusable { reason: explained(clash) }
  }

  read_rows(:observations, sheets, (_, row) => {
    entries.add_observation(
      edit larger,
      cell(row, "upper"),
      cell(row, "lower"),
      cell(row, "source"),
    )
  })

  read_rows(:dates, sheets, (_, row) => { entries.add_date(edit larger, date_in(row)) })
  larger
}

// Hands over each row of the sheets that have the wanted contents, with the name of its file.
fn read_rows(wanted: Contents, sheets: [Sheet], use_row: fn(Str, csv.Reader) fails Unusable) {
  for sheet in sheets {
    read_if(wanted, sheet.text, row => use_row(sheet.name, row)) catch e {
      reason: Text = match e {
        Unusable(problem) => problem.reason
        csv.ParseError(problem) => "{problem}"
      }

      fail Unusable { reason: "{sheet.name}: {reason}" }
    }
  }
}

fn read_if(wanted: Contents, text: Str, use_row: fn(csv.Reader) fails Unusable) {
  var rows = csv.named_reader(text, csv.guess_separator(text))
  rows.rename_columns(name => name.trim().lower_ascii())
  if contents_of(rows.names) != wanted { return }

  while rows.next() {
    if rows.row.all(it => it.is_blank()) { continue }
    use_row(rows) catch e { fail Unusable { reason: "line {rows.line}: {e.reason}" } }
  }
}

fn contents_of(columns: [Text]) -> Contents {
  // No observation is read from a list of deposits, and none of its descriptions is passed over.
  claim if succeeds and columns.has("deposit") {
    result != :observations and (result == :deposits) == columns.has("description")
  }

  if columns.has("deposit") {
    refuse_beside_deposit(columns, "upper", "lower")
    refuse_beside_deposit(columns, "description", "earliest")
  }

  if columns.has("upper") and columns.has("lower") { return :observations }
  if columns.has("deposit") and columns.has("earliest") { return :dates }
  if columns.has("deposit") and columns.has("description") { return :deposits }
  fail Unusable { reason: "its first row doesn't name the columns of any list above." }
}

fn refuse_beside_deposit(columns: [Text], one: Str, other: Str) {
  if columns.has(one) and columns.has(other) {
    fail Unusable {
      reason: "it has “deposit” beside “{one}” and “{other}”, so it could be more than one kind of list. Rename or remove one of those columns.",
    }
  }
}

fn cell(row: csv.Reader, column: Str) -> Text { (row.get(column) else "").trim() }

fn deposit_in(file: Str, row: csv.Reader) -> Row {
  (material, description) = (cell(row, "material"), cell(row, "description"))
  Row {
    file,
    line: row.line,
    number: entries.deposit_number(cell(row, "deposit")),
    description: if description.is_empty() { none } else { description },
    material: if material.is_empty() { none } else { material_called(material) },
  }
}

fn explained(clash: Clash) -> Text {
  "Two rows describe deposit {clash.first.number} differently: {quoted(clash.first)}, and {quoted(clash.second)}."
}

fn quoted(row: Row) -> Text {
  description = row.description.map(it => "“{it}”") else "no description"
  material = row.material.map(it => " ({it.label})") else ""
  "line {row.line} of {row.file} has {description}{material}"
}

fn material_called(word: Str) -> Material {
  wanted = word.lower_ascii()
  Material.all.first_where(it => it.name == wanted or it.label.lower_ascii() == wanted)
    else fail Unusable {
      reason: "“{word}” isn't one of the materials: {Material.all.map(it => it.name).join(", ")}.",
    }
}

const date_columns: List<Text> = ["deposit", "earliest", "latest", "reused", "source"]

// With no "latest" a date is exact, and with no "reused" its wood was fresh. Either can put groups
// in order, so neither is assumed if the row may say otherwise under another heading.
fn date_in(row: csv.Reader) -> DateEntry {
  if ["latest", "reused"].first_where(name => not row.names.has(name)) is some(missing) {
    for at, name in row.names {
      if date_columns.has(name) or row.row[at].is_blank() { continue }
      fail Unusable {
        reason: "The column “{name}” isn't read, and none is called “{missing}”. Rename the column that means that, or add an empty one.",
      }
    }
  }

  DateEntry {
    deposit: cell(row, "deposit"),
    earliest: cell(row, "earliest"),
    latest: cell(row, "latest"),
    is_reused: is_yes(cell(row, "reused")),
    source: cell(row, "source"),
  }
}

fn is_yes(answer: Str) -> Bool {
  match answer.lower_ascii() {
    "yes" | "true" => true
    "no" | "false" | "" => false
    else => fail Unusable { reason: "Write yes or no under “reused”." }
  }
}
