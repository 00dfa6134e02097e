// A warning for each save that can't be read, which stays until the person discards that save.
import browser
import storage
import widgets/dialog
import ./dig
import ./unread_saves

live unread = unread_saves.among(unread_saves.stored, dig.is_save_unreadable)
live other_tabs = storage.watch(unread_saves.site_key, on.outside_change: follow_discard())

pub view UnreadWarnings() {
  <div class="unread">
    for i, text in @unread key text {
      <div class="alert warning" role="alert">
        <p>
          if @unread.size > 1 { "{i + 1} of {@unread.size}: " }
          "What was saved in this browser can't be read"
          if dig.is_sample_standing_in { ", so this is the sample" }
          ". It's kept until you discard it."
          if dig.has_save_failed {
            <strong>" New work isn't being saved, since there's no room for both."</strong>
          }
        </p>
        <button class="small" on.click={Files.download(File([text], "unreadable-save.json"))}>
          "Download what was saved"
        </button>
        <button class="small" on.click={ask_to_discard(text)}>"Discard it"</button>
      </div>
    }
  </div>
}

action ask_to_discard(text: Text) {
  skip if running

  if await dialog.confirm(
    "Discard the save that can't be read?",
    detail: "Undo can't bring it back. If it might be repaired, download it first.",
    accept: "Discard",
    is_destructive: true,
  ) {
    discard(text)
  }
}

// A discard, in this tab or another, may make room for work that couldn't be saved.
fn discard(text: Str) {
  unread_saves.erase(text)
  unread_saves.look_at_storage()
  dig.retry_failed_save()
}

fn follow_discard() {
  unread_saves.look_at_storage()
  if unread_saves.stored.is_empty() { dig.retry_failed_save() }
}
