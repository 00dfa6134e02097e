// A warning for each save that can't be read, which stays until the person discards that save.
import browser
import widgets/dialog
import ./dig

pub view UnreadWarnings() {
  <div class="unread">
    for i, text in dig.unread key text {
      <div class="alert warning" role="alert">
        <p>
          if dig.unread.size > 1 { "{i + 1} of {dig.unread.size}: " }
          "What was saved in this browser can't be read"
          if dig.is_sample_standing_in { ", so this is the sample" }
          ". It's kept until you discard it."
          if dig.has_save_failed {
            <strong>" New work isn't being saved, since there's no room for both."</strong>
          }
        </p>
        <button class="small" on.click={Files.download(File([text], "unreadable-save.json"))}>
          "Download what was saved"
        </button>
        <button class="small" on.click={ask_to_discard(text)}>"Discard it"</button>
      </div>
    }
  </div>
}

action ask_to_discard(text: Text) {
  skip if running

  if await dialog.confirm(
    "Discard the save that can't be read?",
    detail: "Undo can't bring it back. If it might be repaired, download it first.",
    accept: "Discard",
    is_destructive: true,
  ) {
    dig.discard_unread(text)
  }
}
