import system

test "a path is shown as the log gives it, with no control character" (name: Text) {
  path = name.first_bytes(100) + "\t\n\u{1b}\u{85}\u{2028}é" + system.decode_file_name([0xff])
  shown = printable(path)
  expect shown.chars.all(char => not char.is_unsafe_to_print())
  expect "\"{shown}\"" == quoted_line(path)[..]
}
