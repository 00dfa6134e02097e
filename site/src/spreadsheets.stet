// Reads lists of deposits, observations and dates from CSV files, and adds them to a record.
import csv
import ./deposit_lists { Clash, Row }
import ./entries { TypedDate, Unusable }
import ./record { Material, Record }
import ./wording

pub data ChosenFile { name: Text, text: Text }

type Contents = deposits | observations | dates

// A file whose headings have been read, and whose rows are still to come.
type OpenList { name: Str, contents: Contents, rows: csv.Reader }

// This fails at the first mistake and says where it is, so nothing is half imported. The order of
// the steps therefore decides which of several mistakes is reported. Within a step, the files are
// taken in the order in which they were chosen, and each from the top.
pub fn imported(record: Record, files: [ChosenFile]) -> Record {
  // First come each file's headings, and its rows too if they're of deposits. The other lists name
  // deposits, so they have to wait.
  var deposits = List<Row>(), observation_lists = List<OpenList>(), date_lists = List<OpenList>()
  for file in files {
    list = open_list(file)
    match list.contents {
      :deposits => read_rows(list, row => deposits.push(deposit_in(file.name, row)))
      :observations => observation_lists.push(list)
      :dates => date_lists.push(list)
    }
  }

  // Then the deposits' rows are held against each other.
  var larger = deposit_lists.added(record, deposits) catch clash {
    fail Unusable { reason: explained(clash) }
  }

  // Then come the observations, and last the dates.
  for list in take observation_lists {
    read_rows(list, row => {
      entries.add_observation(
        edit larger,
        cell(row, "upper"),
        cell(row, "lower"),
        cell(row, "source"),
      )
    })
  }

  for list in take date_lists {
    read_rows(list, row => { entries.add_date(edit larger, date_in(row)) })
  }

  larger
}

fn open_list(file: ChosenFile) -> OpenList {
  var rows = csv.named_reader(file.text, csv.guess_separator(file.text)) catch e {
    fail mistake_in(file.name, "{e}")
  }

  rows.rename_columns(name => name.trim().lower_ascii()) catch e {
    fail mistake_in(file.name, "{e}")
  }

  contents = contents_of(rows.names) catch e { fail mistake_in(file.name, e.reason) }
  OpenList { name: file.name, contents, rows }
}

// Hands over each row that isn't blank.
fn read_rows(take list: OpenList, use_row: fn(csv.Reader) fails Unusable) {
  loop {
    has_row = list.rows.next() catch e { fail mistake_in(list.name, "{e}") }
    if not has_row { return }
    if list.rows.row.all(it => it.is_blank()) { continue }
    use_row(list.rows) catch e {
      fail mistake_in(list.name, "line {list.rows.line}: {e.reason}")
    }
  }
}

fn mistake_in(file: Str, reason: Str) -> Unusable { Unusable { reason: "{file}: {reason}" } }

fn contents_of(columns: [Text]) -> Contents {
  // No observation is read from a list of deposits, and none of its descriptions is passed over.
  claim if succeeds and columns.has("deposit") {
    result != :observations and (result == :deposits) == columns.has("description")
  }

  if columns.has("deposit") {
    refuse_beside_deposit(columns, "upper", "lower")
    refuse_beside_deposit(columns, "description", "earliest")
  }

  if columns.has("upper") and columns.has("lower") { return :observations }
  if columns.has("deposit") and columns.has("earliest") { return :dates }
  if columns.has("deposit") and columns.has("description") { return :deposits }
  fail Unusable { reason: "its first row doesn't name the columns of any list above." }
}

fn refuse_beside_deposit(columns: [Text], one: Str, other: Str) {
  if columns.has(one) and columns.has(other) {
    fail Unusable {
      reason: "it has “deposit” beside “{one}” and “{other}”, so it could be more than one kind of list. Rename or remove one of those columns.",
    }
  }
}

fn cell(row: csv.Reader, column: Str) -> Text { (row.get(column) else "").trim() }

fn deposit_in(file: Str, row: csv.Reader) -> Row {
  (material, description) = (cell(row, "material"), cell(row, "description"))
  Row {
    file,
    line: row.line,
    number: entries.deposit_number(cell(row, "deposit")),
    description: if description.is_empty() { none } else { description },
    material: if material.is_empty() { none } else { material_called(material) },
  }
}

fn explained(clash: Clash) -> Text {
  "Two rows describe deposit {clash.first.number} differently: {quoted(clash.first)}, and {quoted(clash.second)}."
}

fn quoted(row: Row) -> Text {
  "line {row.line} of {row.file} has {wording.described(row.description else "", row.material)}"
}

fn material_called(word: Str) -> Material {
  wanted = word.lower_ascii()
  Material.all.first_where(it => it.name == wanted or it.label.lower_ascii() == wanted)
    else fail Unusable {
      reason: "“{word}” isn't one of the materials: {Material.all.map(it => it.name).join(", ")}.",
    }
}

const date_columns: List<Text> = ["deposit", "earliest", "latest", "reused", "source"]

// With no "latest" a date is exact, and with no "reused" its wood was fresh. Either can put groups
// in order, so neither is assumed if the row may say otherwise under another heading.
fn date_in(row: csv.Reader) -> TypedDate {
  if ["latest", "reused"].first_where(name => not row.names.has(name)) is some(missing) {
    for at, name in row.names {
      if date_columns.has(name) or row.row[at].is_blank() { continue }
      fail Unusable {
        reason: "The column “{name}” isn't read, and none is called “{missing}”. Rename the column that means that, or add an empty one.",
      }
    }
  }

  TypedDate {
    deposit: cell(row, "deposit"),
    earliest: cell(row, "earliest"),
    latest: cell(row, "latest"),
    is_reused: is_yes(cell(row, "reused")),
    source: cell(row, "source"),
  }
}

fn is_yes(answer: Str) -> Bool {
  match answer.lower_ascii() {
    "yes" | "true" => true
    "no" | "false" | "" => false
    else => fail Unusable { reason: "Write yes or no under “reused”." }
  }
}
