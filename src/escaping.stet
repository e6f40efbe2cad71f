// Makes a path safe to print in a dispute or a status.

// The path as the log gives it, but whole and without quotes around it. The log cuts a long text
// short, so each character is escaped by itself.
pub fn printable(path: Str) -> Text {
  var shown = ""
  for char in path.chars {
    if char.is_unsafe_to_print() or char is '"' | '\\' {
      shown.add(quoted_line("{char}").trim_chars("\""))
    } else {
      shown.push_char(char)
    }
  }

  shown
}
