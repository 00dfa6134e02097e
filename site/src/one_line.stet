// A browser drops the line breaks from what's put in an <input>, which would join the words on
// either side. So a field that begins with text from the site shows it through this.

const line_breaks = ascii_set("\r\n")

// Text with no break stays exactly as it is, since it may be halfway through being typed.
pub fn on_one_line(text: Str) -> Text {
  lines = text.split_in(line_breaks)
  if lines.size == 1 { return text }
  lines.map(line => line.trim()).filter(line => not line.is_empty()).join(" ")
}
