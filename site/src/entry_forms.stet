// The forms that add to the record. Each keeps what was typed until it has been accepted.
import ./dig
import ./entries { DateEntry }
import ./record { Deposit, Material }

// With `editing`, the form describes that deposit again.
pub view DepositForm(editing: Deposit?, on.done) {
  var number: Text = editing.map(deposit => "{deposit.number}") else ""
  var material = editing?.material else Material.peat
  var description: Text = editing?.description else ""
  var problem = ""

  fn submit() {
    parsed = entries.deposit_number(@number) catch e {
      @problem = e.reason
      return
    }

    if editing is none and dig.record.deposits.has(parsed) {
      @problem = "There is already a deposit {parsed}."
      return
    }

    if editing is not none and dig.record.deposits.get(parsed) != editing {
      @problem = "Deposit {parsed} has been changed or removed since you began to edit it."
      return
    }

    var record = copy dig.record
    record.describe(Deposit {
      number: parsed,
      material: @material,
      description: @description.trim(),
    })

    dig.amend(record)
    (@number, @description, @problem) = ("", "", "")
    Window.focus("first-field")
    on.done()
  }

  <form on.submit={submit()}>
    <label>
      "Number"
      <input
        id="first-field"
        inputmode="numeric"
        disabled={editing is not none}
        value={edit @number}
      />
    </label>
    <label>
      "Made of"
      <select value={edit @material}>
        for choice in Material.all { <option value={choice.name}>{choice.label}</option> }
      </select>
    </label>
    <label class="long">
      "What it is" <input autofocus={editing is not none} value={edit @description}/>
    </label>
    <button class="primary">
      if editing is none { "Add" } else { "Save" }
    </button>
    if editing is not none {
      <button type="button" on.click={on.done()}>"Cancel"</button>
    }
    <Problem text={@problem}/>
  </form>
}

pub view ObservationForm() {
  var upper = ""
  var lower = ""
  var source = ""
  var problem = ""

  // The source stays, since the next observation is likely to be from the same drawing.
  fn submit() {
    var record = copy dig.record
    entries.add_observation(edit record, @upper, @lower, @source) catch e {
      @problem = e.reason
      return
    }

    @problem = ""
    if not dig.amend(record) { return }
    (@upper, @lower) = ("", "")
    Window.focus("first-field")
  }

  <form on.submit={submit()}>
    <label>"This deposit" <input id="first-field" inputmode="numeric" value={edit @upper}/></label>
    <label>"Lies over" <input inputmode="numeric" value={edit @lower}/></label>
    <label class="long">"Seen in" <input placeholder="Section 3" value={edit @source}/></label>
    <button class="primary">"Add"</button>
    <Problem text={@problem}/>
  </form>
}

pub view DateForm() {
  var entry = DateEntry {}
  var problem = ""

  fn submit() {
    var record = copy dig.record
    entries.add_date(edit record, @entry) catch e {
      @problem = e.reason
      return
    }

    @problem = ""
    if not dig.amend(record) { return }
    @entry = DateEntry {}
    Window.focus("first-field")
  }

  <form on.submit={submit()}>
    <label>
      "This deposit" <input id="first-field" inputmode="numeric" value={edit @entry.deposit}/>
    </label>
    <label>"Dates from" <input placeholder="1410 BC" value={edit @entry.earliest}/></label>
    <label>"To" <input placeholder="if a range" value={edit @entry.latest}/></label>
    <label class="long">
      "Dated by" <input placeholder="Tree rings" value={edit @entry.source}/>
    </label>
    <label class="tick">
      <input type="checkbox" checked={edit @entry.is_reused}/>
      "Reused wood, so the deposit may be later"
    </label>
    <button class="primary">"Add"</button>
    <Problem text={@problem}/>
  </form>
}

view Problem(text: Str) {
  if not text.is_empty() { <p class="danger" role="alert">{text}</p> }
}
