// The forms that add to the record. Each keeps what was typed until it has been accepted. That's
// kept outside the views, which go whenever another tab is chosen or the screen is turned.
import ./citing
import ./dig
import ./entries { TypedDate }
import ./one_line { on_one_line }
import ./record { Deposit, Entry, Material, Record }
import ./wording

data TypedDeposit { number: Text = "", material: Material = :peat, description: Text = "" }
data TypedObservation { upper: Text = "", lower: Text = "", source: Text = "" }

var new_deposit = TypedDeposit {}
var new_observation = TypedObservation {}
var new_date = TypedDate {}

// The deposit that's being described again, as it was when that began, and what's typed about it.
var original: Deposit? = none
var revision = TypedDeposit {}

pub fn begin_editing(number: Int) {
  deposit = dig.record.deposits.get(number) else return
  @original = deposit
  @revision = TypedDeposit {
    number: "{number}",
    material: deposit.material,
    description: deposit.description,
  }
}

type Form = observation | date

// A form whose entry met a circle, and that entry, which may yet go in with a remedy or set aside.
var disputed: (Form, Entry)? = none

task settle_dispute {
  run while @disputed is not none and dig.refusal is none

  if @disputed is some((form, entry)) and dig.record.has(entry) { empty(form) }
  @disputed = none
}

// Returns what the form has to say about the entry, if anything.
fn propose(form: Form, wanted: Record, entry: Entry) -> Text {
  if wanted.reason_for(entry) is some(reason) {
    return wording.already_aside(citing.label(entry, wanted), reason)
  }

  if dig.amend(wanted) { empty(form) } else { @disputed = (form, entry) }
  ""
}

// An observation's source stays, since the next is likely to be from the same drawing.
fn empty(form: Form) {
  match form {
    :observation => @new_observation = TypedObservation { source: @new_observation.source }
    :date => @new_date = TypedDate {}
  }

  Window.focus("first-field")
}

pub view DepositForm() {
  if @original is some(deposit) {
    <DepositFields key={deposit} editing={deposit} typed={edit @revision}/>
  } else {
    <DepositFields editing={none} typed={edit @new_deposit}/>
  }
}

view DepositFields(editing: Deposit?, edit typed: TypedDeposit) {
  var problem = ""

  fn submit() {
    parsed = entries.deposit_number(@typed.number) catch e {
      @problem = e.reason
      return
    }

    if editing is none and dig.record.deposits.has(parsed) {
      @problem = "There is already a deposit {parsed}."
      return
    }

    if editing is not none and dig.record.deposits.get(parsed) != editing {
      @problem = "Deposit {parsed} has been changed or removed since you began to edit it."
      return
    }

    is_untouched = editing?.description == @typed.description
    var record = copy dig.record
    record.describe(Deposit {
      number: parsed,
      material: @typed.material,
      description: if is_untouched { @typed.description } else { @typed.description.trim() },
    })

    dig.amend(record)
    (@typed, @problem) = (TypedDeposit {}, "")
    Window.focus("first-field")
    @original = none
  }

  <form on.submit={submit()}>
    <label>
      "Number"
      <input
        id="first-field"
        inputmode="numeric"
        disabled={editing is not none}
        value={edit @typed.number}
      />
    </label>
    <label>
      "Made of"
      <select value={edit @typed.material}>
        for choice in Material.all { <option value={choice.name}>{choice.label}</option> }
      </select>
    </label>
    <label class="long">
      "What it is"
      <input
        autofocus={editing is not none}
        value={on_one_line(@typed.description)}
        on.input={@typed.description = value}
      />
    </label>
    <button class="primary">
      if editing is none { "Add" } else { "Save" }
    </button>
    if editing is not none {
      <button type="button" on.click={@original = none}>"Cancel"</button>
    }
    <Problem text={@problem}/>
  </form>
}

pub view ObservationForm() {
  var problem = ""

  fn submit() {
    var record = copy dig.record
    entry = entries.add_observation(
      edit record,
      @new_observation.upper,
      @new_observation.lower,
      @new_observation.source,
    ) catch e {
      @problem = e.reason
      return
    }

    @problem = propose(:observation, record, entry)
  }

  <form on.submit={submit()}>
    <label>
      "This deposit"
      <input id="first-field" inputmode="numeric" value={edit @new_observation.upper}/>
    </label>
    <label>"Lies over" <input inputmode="numeric" value={edit @new_observation.lower}/></label>
    <label class="long">
      "Seen in" <input placeholder="Section 3" value={edit @new_observation.source}/>
    </label>
    <button class="primary">"Add"</button>
    <Problem text={@problem}/>
  </form>
}

pub view DateForm() {
  var problem = ""

  // What the form held when it was last refused for disagreeing with another date.
  var disagreed: TypedDate? = none

  fn submit(may_disagree: Bool) {
    @disagreed = none
    var record = copy dig.record
    entry = entries.add_date(edit record, @new_date) catch e {
      @problem = e.reason
      return
    }

    is_checked = record.is_in_force(entry) and not may_disagree
    if is_checked and entry is :date(date) and record.date_against(date) is some(other) {
      (@problem, @disagreed) = (wording.disagreement(other), @new_date)
      return
    }

    @problem = propose(:date, record, entry)
  }

  <form on.submit={submit(false)}>
    <label>
      "This deposit" <input id="first-field" inputmode="numeric" value={edit @new_date.deposit}/>
    </label>
    <label>"Dates from" <input placeholder="1410 BC" value={edit @new_date.earliest}/></label>
    <label>"To" <input placeholder="if a range" value={edit @new_date.latest}/></label>
    <label class="long">
      "Dated by" <input placeholder="Tree rings" value={edit @new_date.source}/>
    </label>
    <label class="tick">
      <input type="checkbox" checked={edit @new_date.is_reused}/>
      "Reused wood, so the deposit may be later"
    </label>
    <button class="primary">"Add"</button>
    <Problem text={@problem}/>
    if @disagreed == @new_date {
      <button type="button" on.click={submit(true)}>"Set one of them aside…"</button>
    }
  </form>
}

view Problem(text: Str) {
  if not text.is_empty() { <p class="danger" role="alert">{text}</p> }
}
