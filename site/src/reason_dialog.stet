// The dialog that asks why an entry is being set aside.
import unicode
import widgets/dialog
import ./chain { Label }
import ./one_line { on_one_line }
import ./record { Entry, Reason, Record }
import ./wording

// It begins with the reason that the entry has in `known`, if it has one there.
pub view ReasonDialog(
  entry: Entry,
  known: Record,
  title: Str,
  problem: Str = "",
  on.save: Reason,
  on.close,
) {
  var typed: Text = known.reason_for(entry) else ""
  var was_blank = false

  fn submit() {
    if Reason.of(unicode.trim(@typed)) is some(reason) {
      on.save(reason)
    } else {
      @was_blank = true
    }
  }

  <dialog.AlertDialog class="reasoning" aria-label={title} on.close={on.close()}>
    <h2>{title}</h2>
    <p class="said"><Label entry={entry} known={known}/> " {wording.statement(entry)}"</p>
    <form on.submit={submit()}>
      <label>
        "Reason"
        <input autofocus value={on_one_line(@typed)} on.input={@typed = value}/>
      </label>
      <small class="muted">"The entry stays in the record, and counts for nothing."</small>
      if @was_blank and @typed.is_blank() {
        <p class="danger" role="alert">"The reason can't be blank."</p>
      } else if not problem.is_empty() {
        <p class="danger" role="alert">{problem}</p>
      }
      <footer>
        <button type="button" on.click={on.close()}>"Cancel"</button>
        <button class="primary">"Save"</button>
      </footer>
    </form>
  </dialog.AlertDialog>
}
