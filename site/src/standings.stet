// Whether an entry is in force or set aside, and the tables' buttons that change that.
import icons { Icon }
import ./citing
import ./dig
import ./reason_dialog { ReasonDialog }
import ./record { Entry, Reason, Standing }

// The entry whose reason is being asked for, and how it stood then. This is kept outside the
// tables, which go if the screen is turned.
var asked: (Entry, Standing?)? = none

pub fn ask(entry: Entry) { @asked = (entry, dig.record.standing(entry)) }

pub view StandingCell(entry: Entry) {
  live label = citing.label(entry, dig.record)
  live is_aside = dig.record.reason_for(entry) is not none
  live verb: Text = if @is_aside { "Reinstate" } else { "Set aside" }

  <div class="standing" class.aside={@is_aside}>
    <Note entry={entry}/>
    <div class="buttons">
      if not @is_aside { <span class="in-force">"In force"</span> }
      // One button does both, so that it keeps the focus.
      <button
        class="small"
        aria-label="{@verb} {@label}"
        on.click={if @is_aside { try_reinstating(entry) } else { ask(entry) }}
      >
        {@verb}
      </button>
      if @is_aside {
        <button
          class="ghost icon small"
          aria-label="Reword the reason for {@label}"
          data-tip="Reword the reason"
          on.click={ask(entry)}
        >
          <Icon name={icons.pencil}/>
        </button>
      }
    </div>
  </div>
}

// It's empty for an entry that's in force.
pub view Note(entry: Entry) {
  reason = dig.record.reason_for(entry) else return
  would_fit = dig.phasing.would_fit(entry)

  <p>
    <span class="badge">"Set aside"</span>
    " "
    <small class="fit" class.success={would_fit} class.danger={not would_fit}>
      if would_fit { "would fit" } else { "conflicts" }
    </small>
  </p>
  <p class="reason">{reason}</p>
}

fn try_reinstating(entry: Entry) {
  var record = copy dig.record
  record.reinstate(entry)
  dig.amend(record)
}

pub view ReasonQuestion() {
  (entry, standing) = @asked else return

  // Undo or another tab may have reinstated the entry, or given it another reason.
  is_stale = dig.record.standing(entry) != standing

  <ReasonDialog
    entry={entry}
    known={dig.record}
    title={if standing is some(:aside(_)) { "Reword the reason" } else { "Set this entry aside" }}
    problem={if is_stale { "This entry has been changed or removed meanwhile." } else { "" }}
    on.save={if not is_stale { save_reason(entry, value) }}
    on.close={@asked = none}
  />
}

fn save_reason(take entry: Entry, reason: Reason) {
  var record = copy dig.record
  record.set_aside(entry, reason)
  dig.amend(record)
  @asked = none
}
