const sample = """
  voyage AURORA-041E
  bay 12
  revision 17
  limits 60000kg 7800mm
  container MSKU1234565 stack 1 30480kg 2591mm
  container TGHU7654321 stack 2 4100kg 2896mm
  end 17
  """

const sample_plan = Plan {
  bay: Bay { voyage: "AURORA-041E", number: 12 },
  revision: 17,
  limits: Limits { weight: 60000, height: 7800 },
  containers: [
    Container { stack: 1, weight: 30480, height: 2591 },
    Container { stack: 2, weight: 4100, height: 2896 },
  ],
}

test "a plan is read, however its tool lays it out" {
  contents: Text = each(
    sample,
    sample + "\n",
    sample + " \n\n",
    sample.replace("\n", "\r\n") + "\r\n",
    sample.replace("stack ", "\tstack   0"),
    sample.replace("bay 12\n", "\n# on deck\n  bay 012\n"),
    sample.replace("AURORA", "Aurora"),
  )
  expect parse(contents) == sample_plan
  expect parse(concat([byte_order_mark, contents])) == sample_plan
}

test "a file that's cut short anywhere is unfinished" {
  size = each(0..sample.size)
  expected: Problem = if size == sample.size - 1 { :marker_of_other_revision } else { :no_marker }
  _ = parse(sample.bytes[..size]) catch problem {
    expect problem == expected
    return
  }

  panic("a partial file was read")
}

test "the marker has to be the whole of the last line" {
  expect parse(sample + each("\ncontainer", "\n# done", " x")) fails :no_marker
  expect parse(sample.replace("\nend", each(" end", "\n# end"))) fails :no_marker
}

test "a file that's partly overwritten by its next revision is unfinished" {
  next = sample.replace("17", "18").replace("30480kg", "9000kg")
  written = each((next.bytes.find_bytes("\nlimits") else panic("it has limits"))..next.size - 6)
  torn = concat([next.bytes[..written], sample.bytes[written..]])
  expect parse(torn) fails :marker_of_other_revision
}

test "a mistake is refused, with its line" {
  expect parse(sample.replace("AURORA", "\u{1b}[2J")) fails :invalid(1, :voyage)
  expect parse(sample.replace("bay 12", each("bay", "bay x", "row 12"))) fails :invalid(2, :bay)
  expect parse(sample.replace("revision 17\n", "")) fails :invalid(3, :revision)
  expect parse(sample.replace("60000kg 7800mm", "7800mm 60000kg")) fails :invalid(4, :limits)
  expect parse("voyage A\nbay 1\nrevision 1\nend 1") fails :invalid(4, :limits)
  expect parse(sample + "\nend 17") fails :invalid(7, :container)
}

test "a weight is a whole number of kilograms" {
  weight = each("-1kg", "+1kg", "4.1kg", "4100", "4t", "kg", "9223372036854775808kg")
  expect parse(sample.replace("4100kg", weight)) fails :invalid(6, :container)
}

test "any plan reads back" (
  number: Number,
  revision: Revision,
  limits: Limits,
  containers: List<Container>,
) {
  var text = "voyage V\nbay {number}\nrevision {revision}\n"
  text.add("limits {limits.weight}kg {limits.height}mm\n")
  for box in containers {
    text.add("container X stack {box.stack} {box.weight}kg {box.height}mm\n")
  }

  text.add("end {revision}\n")
  expect parse(text) == Plan { bay: Bay { voyage: "V", number }, revision, limits, containers }
}

test "a damaged byte never drops a container, unless it makes the line a comment" {
  for position in 0..sample.size {
    for byte in 0..256 {
      var contents = copy sample.bytes
      contents[position] = u8(byte)
      plan = parse(contents) catch _ { continue }
      expect plan.containers.size == if contents.contains("#ontainer") { 1 } else { 2 }
    }
  }
}

table Line  | text: Str {
  container | "container X stack 1 1kg 1mm"
  comment   | "# deck"
  indented  | " \t#"
  blank     | " \u{c}"
  empty     | ""
}

table Break | text: Str {
  lf        | "\n"
  cr_lf     | "\r\n"
  cr        | "\r"
}

// The harm, without the format's rules: an editor that breaks lines at a CR too shows a container
// that the plan doesn't have.
test "however lines end, a plan has every container that an editor shows, or is refused" (
  lines: List<(Line, Break)>,
) {
  body = lines.map(((line, ending)) => "{line.text}{ending.text}").join("")
  plan = parse("voyage V\nbay 1\nrevision 1\nlimits 1kg 1mm\n{body}\nend 1") catch problem {
    expect problem is :invalid(_, :container) and lines.any(((_, ending)) => ending is :cr)
    return
  }

  expect plan.containers.size == lines.count(((line, _)) => line is :container)
}

test "a comment is invalid on any line, if more than blank space follows a CR in it" {
  at = each(0..7)
  lines = sample.lines()
  template = (lines[..at] + ["@"] + lines[at..]).join("\n")
  expect parse(template.replace("@", each("#\r", "# a\r \t\r", "\r# a"))) == sample_plan
  _ = parse(template.replace("@", each("#\rx", "# a\r# b", " # a\r\r b\r"))) catch problem {
    expect problem is :invalid(line_number, _) and line_number == at + 1
    return
  }

  panic("it was accepted")
}
