table Piece       | text: Str {
  word            | "Oak"
  accented        | "Tóchar"
  space           | " "
  tab             | "\t"
  line_feed       | "\n"
  carriage_return | "\r"
}

test "text on one line has the same words, and is the same if it had no break" (
  pieces: List<Piece>,
) {
  text = pieces.map(it => it.text).join("")
  line = on_one_line(text)
  expect line.words().list() == text.words().list()
  expect not line.has('\n') and not line.has('\r')
  if not pieces.any(it => it is :line_feed | :carriage_return) { expect line == text }
}
