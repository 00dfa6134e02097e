// The record as three tables, where most changes to it are made. The Site menu, the site's name and
// the contradiction dialog change it too. The claims in app.stet list all that may.
import fields
import icons { Icon }
import extra/data_table { Column, DataTable, FilterOption, actions_column, column }
import widgets/dialog
import widgets/toasts
import ./citing
import ./dig
import ./entry_forms { DateForm, DepositForm, ObservationForm }
import ./marks { ItemButton }
import ./record { Entry }
import ./standings { StandingCell }

data DepositRow { number: Int, description: Text, material: Text, group: Text }
DepositRow is fields.Fields

pub view Deposits() {
  live rows = dig.record.deposits.values().map(deposit => DepositRow {
    number: deposit.number,
    description: deposit.description,
    material: deposit.material.label,
    group: dig.grouping.homes.get(deposit.number).map(id => dig.grouping.name_of(:group(id)))
      else "Loose",
  })

  live columns = [
    column("number", "Deposit", also_shows: ["description"]),
    column("material", "Material", filter: true),
    column("group", "Group", filter: true),
    actions_column("Actions", width: 84),
  ]
  live table = data_table.table(@rows, row => "{row.number}", @columns, default_sort: "number")

  <div class="register">
    <DepositForm/>
    <DataTable
      table={@table}
      label="Recorded deposits"
      empty="Add a deposit above, or import a list from the Site menu."
    >
      view cell(row, field) {
        match field {
          "number" => <ItemButton item={:deposit(row.number)}/>
          "actions" => {
            <button
              class="ghost icon small"
              aria-label="Edit {row.number}"
              on.click={entry_forms.begin_editing(row.number)}
            >
              <Icon name={icons.pencil}/>
            </button>
            <RemoveButton aria-label="Remove {row.number}" on.click={remove_deposit(row.number)}/>
          }
          else => "{@table.cell_text(row, field)}"
        }
      }
    </DataTable>
  </div>
}

pub view Observations() {
  <div class="register">
    <ObservationForm/>
    <EntryTable
      entries={dig.record.all_observations().map(seen => Entry.observation(seen))}
      own_columns={[column("deposit", "Upper"), column("lower", "Lower")]}
      label="Recorded observations"
      empty="Nothing is recorded as lying over anything yet."
    />
  </div>
}

pub view Dates() {
  <div class="register">
    <DateForm/>
    <EntryTable
      entries={dig.record.all_dates().map(date => Entry.date(date))}
      own_columns={[
        column("deposit", "Deposit"),
        column("earliest", "Years", also_shows: ["years"]),
      ]}
      label="Recorded dates"
      empty="No timber has been dated yet."
    />
  </div>
}

// An entry, with all that a table can sort, search or filter it by.
data EntryRow {
  entry: Entry,
  id: Text,
  // An observation's upper deposit, or the one that's dated.
  deposit: Int,
  // Only an observation has this.
  lower: Int? = none,
  // Only a date has these.
  earliest: Int? = none,
  years: Text = "",
  source: Text = "",
  standing: Text,
  reason: Text,
}

EntryRow is fields.Fields

fn row_of(entry: Entry) -> EntryRow {
  reason = dig.record.reason_for(entry)
  row = EntryRow {
    entry,
    id: citing.recorded_label(entry),
    deposit: entry.deposit(),
    standing: if reason is none { "In force" } else { "Set aside" },
    reason: reason else "",
  }

  match entry {
    :observation(seen) => EntryRow { ..row, lower: seen.lower, source: seen.source }
    :date(date) => EntryRow {
      ..row,
      earliest: date.earliest,
      years: if date.is_reused { "{date.years()}, reused" } else { date.years() },
      source: date.source,
    }
  }
}

// The newest entry is at the top. `own_columns` are those that the other kind of entry hasn't.
view EntryTable(entries: [Entry], own_columns: [Column], label: Str, empty: Str) {
  live rows = entries.reversed().map(entry => row_of(entry))
  live columns = [column("id", "Id")]
    + own_columns
    + [column("source", "Source"), standing_column(), actions_column("Actions")]
  live table = data_table.table(@rows, row => row.id, @columns)

  <DataTable table={@table} label={label} empty={empty}>
    view cell(row, field) {
      match field {
        "deposit" => <ItemButton item={:deposit(row.deposit)}/>
        "lower" => if row.lower is some(lower) { <ItemButton item={:deposit(lower)}/> }
        "earliest" => "{row.years}"
        "standing" => <StandingCell entry={row.entry}/>
        "actions" => <RemoveButton aria-label="Remove {row.id}" on.click={remove_entry(row.entry)}/>
        else => "{@table.cell_text(row, field)}"
      }
    }
  </DataTable>
}

fn standing_column() -> Column {
  options = ["In force", "Set aside"].map(it => FilterOption { value: it, label: it })
  column("standing", "Standing", options: options, also_shows: ["reason"])
}

view RemoveButton(...button) {
  <button class="ghost icon small" ...><Icon name={icons.trash_2}/></button>
}

action remove_deposit(number: Int) {
  skip if running

  // While the question is open, Undo or another tab may change what has this number.
  asked = copy dig.record
  if not await dialog.confirm(
    "Remove deposit {number}?",
    detail: "Its observations and dates go with it.",
    accept: "Remove",
    is_destructive: true,
  ) {
    return
  }

  var record = copy dig.record
  if record.remove_if_unchanged(number, asked) {
    dig.amend(record)
  } else {
    toasts.show("Deposit {number} has changed meanwhile, so nothing was removed.", kind: :warning)
  }
}

fn remove_entry(entry: Entry) {
  var record = copy dig.record
  record.remove(entry)
  dig.amend(record)
}
