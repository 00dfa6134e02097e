// The record as three tables. Apart from files, this is the only place where it can be changed.
import fields
import icons { Icon }
import extra/data_table { Column, DataTable, FilterOption, actions_column, column }
import widgets/dialog
import widgets/toasts
import ./dig
import ./entry_forms { DateForm, DepositForm, ObservationForm }
import ./marks { ItemButton }
import ./record { Entry }
import ./standings { StandingCell }

data DepositRow { number: Int, description: Text, material: Text, group: Text }
DepositRow is fields.Fields

pub view Deposits() {
  live rows = dig.record.deposits.values().map(deposit => DepositRow {
    number: deposit.number,
    description: deposit.description,
    material: deposit.material.label,
    group: dig.grouping.homes.get(deposit.number).map(id => dig.grouping.name_of(:group(id)))
      else "Loose",
  })

  live columns = [
    column("number", "Deposit", also_shows: ["description"]),
    column("material", "Material", filter: true),
    column("group", "Group", filter: true),
    actions_column("Actions", width: 84),
  ]
  live table = data_table.table(@rows, row => "{row.number}", @columns, default_sort: "number")

  <div class="register">
    <DepositForm/>
    <DataTable
      table={@table}
      label="Recorded deposits"
      empty="Add a deposit above, or import a list from the Site menu."
    >
      view cell(row, field) {
        match field {
          "number" => <ItemButton item={:deposit(row.number)}/>
          "actions" => {
            <button
              class="ghost icon small"
              aria-label="Edit {row.number}"
              on.click={entry_forms.begin_editing(row.number)}
            >
              <Icon name={icons.pencil}/>
            </button>
            <RemoveButton aria-label="Remove {row.number}" on.click={remove_deposit(row.number)}/>
          }
          else => "{@table.cell_text(row, field)}"
        }
      }
    </DataTable>
  </div>
}

fn standing_column() -> Column {
  options = ["In force", "Set aside"].map(it => FilterOption { value: it, label: it })
  column("standing", "Standing", options: options, also_shows: ["reason"])
}

fn standing_of(entry: Entry) -> Text {
  if dig.record.is_in_force(entry) { "In force" } else { "Set aside" }
}

data ObservationRow {
  id: Text,
  upper: Int,
  lower: Int,
  source: Text,
  standing: Text,
  reason: Text,
  number: Int,
}

ObservationRow is fields.Fields

pub view Observations() {
  live entries = Map.of(dig.record.all_observations(), seen => (seen.id, seen))
  live rows = @entries.values().reversed().map(seen => ObservationRow {
    id: "O{seen.id}",
    upper: seen.upper,
    lower: seen.lower,
    source: seen.source,
    standing: standing_of(:observation(seen)),
    reason: dig.record.reason_for(:observation(seen)) else "",
    number: seen.id,
  })

  live columns = [
    column("id", "Id"), column("upper", "Upper"), column("lower", "Lower"),
    column("source", "Source"), standing_column(), actions_column("Actions"),
  ]
  live table = data_table.table(@rows, row => row.id, @columns)

  <div class="register">
    <ObservationForm/>
    <DataTable
      table={@table}
      label="Recorded observations"
      empty="Nothing is recorded as lying over anything yet."
    >
      view cell(row, field) {
        match field {
          "upper" => <ItemButton item={:deposit(row.upper)}/>
          "lower" => <ItemButton item={:deposit(row.lower)}/>
          "standing" => if @entries.get(row.number) is some(seen) {
            <StandingCell entry={:observation(seen)}/>
          }
          "actions" => <RemoveButton
            aria-label="Remove {row.id}"
            on.click={remove_observation(row.number)}
          />
          else => "{@table.cell_text(row, field)}"
        }
      }
    </DataTable>
  </div>
}

data DateRow {
  id: Text,
  deposit: Int,
  earliest: Int,
  years: Text,
  source: Text,
  standing: Text,
  reason: Text,
  number: Int,
}

DateRow is fields.Fields

pub view Dates() {
  live entries = Map.of(dig.record.all_dates(), date => (date.id, date))
  live rows = @entries.values().reversed().map(date => DateRow {
    id: "D{date.id}",
    deposit: date.deposit,
    earliest: date.earliest,
    years: if date.is_reused { "{date.years()}, reused" } else { date.years() },
    source: date.source,
    standing: standing_of(:date(date)),
    reason: dig.record.reason_for(:date(date)) else "",
    number: date.id,
  })

  live columns = [
    column("id", "Id"),
    column("deposit", "Deposit"),
    column("earliest", "Years", also_shows: ["years"]),
    column("source", "Source"),
    standing_column(),
    actions_column("Actions"),
  ]
  live table = data_table.table(@rows, row => row.id, @columns)

  <div class="register">
    <DateForm/>
    <DataTable table={@table} label="Recorded dates" empty="No timber has been dated yet.">
      view cell(row, field) {
        match field {
          "deposit" => <ItemButton item={:deposit(row.deposit)}/>
          "earliest" => "{row.years}"
          "standing" => if @entries.get(row.number) is some(date) {
            <StandingCell entry={:date(date)}/>
          }
          "actions" => <RemoveButton
            aria-label="Remove {row.id}"
            on.click={remove_date(row.number)}
          />
          else => "{@table.cell_text(row, field)}"
        }
      }
    </DataTable>
  </div>
}

view RemoveButton(...button) {
  <button class="ghost icon small" ...><Icon name={icons.trash_2}/></button>
}

action remove_deposit(number: Int) {
  skip if running

  // While the question is open, Undo or another tab may change what has this number.
  asked = copy dig.record
  if not await dialog.confirm(
    "Remove deposit {number}?",
    detail: "Its observations and dates go with it.",
    accept: "Remove",
    is_destructive: true,
  ) {
    return
  }

  var record = copy dig.record
  if record.remove_if_unchanged(number, asked) {
    dig.amend(record)
  } else {
    toasts.show("Deposit {number} has changed meanwhile, so nothing was removed.", kind: :warning)
  }
}

fn remove_observation(id: Int) {
  var record = copy dig.record
  record.remove_observation(id)
  dig.amend(record)
}

fn remove_date(id: Int) {
  var record = copy dig.record
  record.remove_date(id)
  dig.amend(record)
}
