// Saved text that can't be read. It lies under the site's key until the next save, when Stet's slot
// first copies it to KEY.unread, KEY.unread.2 and so on. If there's no room for that, the slot
// saves nothing.

pub const site_key = "excavation"

// The site's key and those of the copies, with what each held at the last look.
pub var stored = stored_now()

pub fn look_at_storage() { @stored = stored_now() }

fn stored_now() -> List<(Text, Text)> {
  keys().filter_map(name => Storage.get(:unsent, name).map(text => (name, text)))
}

// Each text once, since one is under two keys if its copy fitted and the new save didn't.
pub fn among(found: [(Text, Text)], is_site_unreadable: Bool) -> List<Text> {
  var texts = List<Text>()
  for (name, text) in found {
    if (is_site_unreadable or name != site_key) and not texts.has(text) { texts.push(text) }
  }

  texts
}

// It goes by the text, since another tab may have moved that, or put something else under its key.
pub fn erase(text: Str) {
  claim before Storage.set(area, name, _) {
    last Storage.get(area, name) returned held and held == text
  }

  for name in keys() {
    if Storage.get(:unsent, name) == text { _ = Storage.set(:unsent, name, none) }
  }
}

fn keys() -> List<Text> {
  Storage.keys(:unsent).filter(name => name == site_key or name.starts_with("{site_key}.unread"))
}
