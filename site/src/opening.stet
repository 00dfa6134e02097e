// The dialog that opens a saved copy, or adds lists from a spreadsheet to the record.
import uploads
import widgets/dialog
import ./dig
import ./entries { Unusable }
import ./importing { Redescription }
import ./project { Project }
import ./redescribing { RedescribeDialog }
import ./spreadsheets { ChosenFile }

const examples = [
  ("Deposits", "deposit,description,material\n107,Oak plank,timber"),
  ("Observations", "upper,lower,source\n106,107,Section 1"),
  ("Dates", "deposit,earliest,latest,reused,source\n107,1410 BC,1190 BC,no,Radiocarbon"),
]

// Lists that are waiting for a yes, and the changes that it would agree to.
data Question { files: List<ChosenFile>, changes: List<Redescription> }

pub view OpenDialog(on.close) {
  var problem = ""
  var question: Question? = none

  action take_in(files: List<File>) {
    skip if running

    @problem = ""
    is_done = await bring_in(await read_all(files)) catch e {
      @problem = e.reason
      return
    }

    if is_done { await on.close() }
  }

  fn bring_in(files: [ChosenFile]) -> Bool {
    if files is [only] and only.name.lower_ascii().ends_with(".json") {
      await open_copy(only)
    } else {
      add_lists(files, [])
    }
  }

  // Returns false if it has to ask first.
  fn add_lists(files: [ChosenFile], agreed: [Redescription]) -> Bool {
    match importing.attempt(dig.record, files, agreed) {
      :ready(larger) => dig.take_lists(larger)
      :needs_consent(changes) => @question = Question { files, changes }
    }

    @question is none
  }

  // The lists are read again, since another tab may have changed the site meanwhile.
  fn agree() {
    asked = @question.take() else return
    is_done = add_lists(asked.files, asked.changes) catch e {
      @problem = e.reason
      return
    }

    if is_done { on.close() }
  }

  <dialog.Dialog aria-label="Open or import" on.close={on.close()}>
    <h2>"Open or import"</h2>
    <p>
      "A saved copy (.json) replaces this site. Lists (.csv) like these are added to its record, and any other columns are left out."
    </p>
    for (title, text) in examples key title { <div><h3>{title}</h3><pre>{text}</pre></div> }
    <uploads.DropZone class="empty" on.files={take_in(value)}>
      <uploads.FileButton class="primary" accept=".json,.csv" on.files={take_in(value)}>
        "Choose files"
      </uploads.FileButton>
      "or drop them here"
    </uploads.DropZone>
    if not @problem.is_empty() {
      <p class="danger" role="alert">"Nothing was changed. {@problem}"</p>
    }
    <footer><button on.click={on.close()}>"Close"</button></footer>
  </dialog.Dialog>
  if @question is some(asked) {
    <RedescribeDialog
      key={asked.changes}
      changes={asked.changes}
      on.accept={agree()}
      on.cancel={@question = none}
    />
  }
}

fn read_all(files: [File]) -> List<ChosenFile> {
  var chosen = List<ChosenFile>()
  for file in files {
    name = Files.name(file)
    text = await Files.read_text(file) else fail Unusable { reason: "{name} isn't UTF-8 text." }
    chosen.push(ChosenFile { name, text })
  }

  chosen
}

// Returns false if the person thinks better of it.
fn open_copy(file: ChosenFile) -> Bool {
  other = project.read_copy(file.text)
    else fail Unusable { reason: "{file.name} isn't a saved copy of a site." }
  if not await may_replace_with(file.name) { return false }
  dig.open(other)
  true
}

pub fn may_replace_with(successor: Str) -> Bool {
  await dialog.confirm(
    "Replace this site?",
    detail: "It will be replaced by {successor}. Undo keeps only the last {dig.undo_limit} changes, and forgets them all if you reload or leave the page, or change the site in another tab. To keep this site, save a copy first.",
    accept: "Replace",
    is_destructive: true,
  )
}
