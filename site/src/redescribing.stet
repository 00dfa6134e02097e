// The question that's asked before lists describe recorded deposits differently.
import widgets/dialog
import ./importing { Redescription }
import ./wording

pub view RedescribeDialog(changes: [Redescription], on.accept, on.cancel) {
  <dialog.AlertDialog class="redescribing" aria-label="Change deposits?" on.close={on.cancel()}>
    <h2>"{changes.size.with_noun("deposit", "deposits")} would change"</h2>
    <p>"These are already in the record, and the lists describe them differently."</p>
    <ul class="changes" aria-label="Changes" tabindex="0">
      for change in changes key change.was.number {
        <li><b>"{change.was.number}"</b> " {told(change)}"</li>
      }
    </ul>
    <p>
      "They keep their observations, dates and groups. A different excavation should begin with “Start an empty site”, in the Site menu."
    </p>
    <footer>
      <button autofocus on.click={on.cancel()}>"Cancel"</button>
      <button class="danger" on.click={on.accept()}>"Import"</button>
    </footer>
  </dialog.AlertDialog>
}

// The material is only mentioned if it would change.
fn told(change: Redescription) -> Text {
  has_material = change.was.material != change.now.material
  [change.was, change.now]
    .map(
      it => wording.described(it.description, if has_material { some(it.material) } else { none })
    )
    .join(" becomes ")
}
