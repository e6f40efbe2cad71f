// What a plan file means, for claims. This follows README.md, and shares no code with the parser.
import ./plans { Container, Limits, Plan }

const blank_space = ascii_set(" \t\n\r\u{c}")

// Whether a file with these contents is finished, and says exactly this plan.
pub spec fn spells(contents: [u8], plan: Plan) -> Bool {
  lines = lines_above_marker(contents)
  ends_with_marker(contents, plan.revision)
    and lines.size >= 4
    and spells_voyage(lines[0], plan.bay.voyage)
    and spells_labeled(lines[1], "bay", plan.bay.number)
    and spells_labeled(lines[2], "revision", plan.revision)
    and spells_limits(lines[3], plan.limits)
    and spells_containers(lines[4..], plan.containers)
}

spec fn ends_with_marker(contents: [u8], revision: Int) -> Bool {
  text = contents.trim_end_chars(blank_space)
  text.find_last('\n') is some(last_break)
    and text[last_break + 1..].strip_prefix("end ") is some(digits)
    and digits.parse_digits(10) is some(marked)
    and marked == revision
}

pub spec fn lines_above_marker(contents: [u8]) -> [[[u8]]] {
  text = contents.trim_end_chars(blank_space)
  body = text[..text.find_last('\n') else 0]
  lines_that_count(body.strip_prefix("\u{feff}") else body)
}

// The words of each line that isn't skipped.
pub spec fn lines_that_count(text: [u8]) -> [[[u8]]] {
  text.parts('\n').filter(line => not is_skipped(line)).map(line => line.word_list())
}

// Whether the line is blank, or is a comment that no editor would show as more than one line.
spec fn is_skipped(line: [u8]) -> Bool {
  words = line.word_list()
  words.size == 0 or (words[0].starts_with("#") and not line.trim_chars(blank_space).has('\r'))
}

pub proof fn first_line_splits_off(text: [u8]) {
  spec first = text.cut('\n').0
  spec later = if text.cut('\n').1 is some(rest) { lines_that_count(rest) } else { [] }
  claim lines_that_count(text)
    == if is_skipped(first) { later } else { [first.word_list()] + later }
}

pub spec fn spells_voyage(words: [[u8]], voyage: [u8]) -> Bool {
  words.size == 2
    and words[0] == "voyage"
    and words[1].size == voyage.size
    and every at, byte in words[1] { '!' <= byte <= '~' and voyage[at] == byte.upper_ascii() }
}

pub spec fn spells_labeled(words: [[u8]], label: [u8], number: Int) -> Bool {
  words.size == 2 and words[0] == label and words[1].parse_digits(10) == number
}

pub spec fn spells_limits(words: [[u8]], limits: Limits) -> Bool {
  words.size == 3
    and words[0] == "limits"
    and spells_amount(words[1], limits.weight, "kg")
    and spells_amount(words[2], limits.height, "mm")
}

// Each line is one container, so none is dropped, repeated or made up.
pub spec fn spells_containers(lines: [[[u8]]], containers: [Container]) -> Bool {
  lines.size == containers.size
    and every at, container in containers { spells_container(lines[at], container) }
}

pub spec fn spells_container(words: [[u8]], container: Container) -> Bool {
  words.size == 6
    and words[0] == "container"
    and words[2] == "stack"
    and words[3].parse_digits(10) == container.stack
    and spells_amount(words[4], container.weight, "kg")
    and spells_amount(words[5], container.height, "mm")
}

spec fn spells_amount(word: [u8], amount: Int, unit: [u8]) -> Bool {
  word.ends_with(unit) and word[..word.size - unit.size].parse_digits(10) == amount
}
