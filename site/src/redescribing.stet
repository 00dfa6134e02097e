// The question that's asked before lists describe recorded deposits differently.
import widgets/dialog
import ./importing { Redescription }
import ./record { Deposit }

pub view RedescribeDialog(changes: [Redescription], on.accept, on.cancel) {
  <dialog.AlertDialog class="redescribing" aria-label="Change deposits?" on.close={on.cancel()}>
    <h2>"{changes.size.with_noun("deposit", "deposits")} would change"</h2>
    <p>"These are already in the record, and the lists describe them differently."</p>
    <ul class="changes" aria-label="Changes" tabindex="0">
      for change in changes key change.was.number {
        has_material = change.was.material != change.now.material
        <li>
          <b>"{change.was.number}"</b>
          " {described(change.was, has_material)} becomes {described(change.now, has_material)}"
        </li>
      }
    </ul>
    <p>
      "They keep their observations, dates and groups. A different excavation should begin with “Start an empty site”, in the Site menu."
    </p>
    <footer>
      <button autofocus on.click={on.cancel()}>"Cancel"</button>
      <button class="danger" on.click={on.accept()}>"Import"</button>
    </footer>
  </dialog.AlertDialog>
}

fn described(deposit: Deposit, has_material: Bool) -> Text {
  words: Text = if deposit.description.is_empty() {
    "no description"
  } else {
    "“{deposit.description}”"
  }

  if has_material { "{words} ({deposit.material.label})" } else { words }
}
