// Reads a bay plan file. README.md describes the format.
import bytes { Bytes }
import ./plan_format {
  first_line_splits_off, lines_that_count, spells, spells_container, spells_containers,
  spells_voyage,
}

pub type Number = Int where it >= 0
pub type Revision = Number
pub type Kilograms = Number
pub type Millimeters = Number

// Every vessel has a bay 12, so a bay is known by its voyage too.
pub data Bay { voyage: Text, number: Number }
pub data Limits { weight: Kilograms, height: Millimeters }
pub data Container { stack: Number, weight: Kilograms, height: Millimeters }
pub data Plan { bay: Bay, revision: Revision, limits: Limits, containers: List<Container> }

// Its bytes are what a receipt's fingerprint is made from.
pub Plan is Bytes

pub type Problem =
  | no_marker
  // A tool that overwrites a file in place leaves the old marker there until it's done.
  | marker_of_other_revision
  | invalid(line_number: Int, expected: LineKind)

pub table LineKind | form: Str {
  voyage           | "voyage NAME"
  bay              | "bay NUMBER"
  revision         | "revision NUMBER"
  limits           | "limits WEIGHTkg HEIGHTmm"
  container        | "container ID stack NUMBER WEIGHTkg HEIGHTmm"
}

pub fn parse(contents: [u8]) -> Plan fails Problem {
  claim if succeeds { spells(contents, result) }

  // No valid file is refused.
  claim every plan: Plan {
    if spells(contents, plan) { succeeds }
  }

  (body, some(last_line)) = contents.trim_end().cut_last('\n') else fail Problem.no_marker
  marked_revision = parse_marker(last_line) else fail Problem.no_marker

  var lines = Lines { rest: body.strip_prefix(byte_order_mark) else body }
  voyage = parse_voyage(lines.next_words()) else fail lines.invalid(:voyage)
  number = parse_labeled("bay", lines.next_words()) else fail lines.invalid(:bay)
  revision = parse_labeled("revision", lines.next_words()) else fail lines.invalid(:revision)
  if revision != marked_revision { fail Problem.marker_of_other_revision }

  limits = parse_limits(lines.next_words()) else fail lines.invalid(:limits)
  Plan { bay: Bay { voyage, number }, revision, limits, containers: parse_containers(lines) }
}

const byte_order_mark: [u8; 3] = [0xef, 0xbb, 0xbf]

// The lines above the marker that haven't been read yet.
type Lines { rest: [u8]?, line_number: Int = 0 }

spec fn Lines.remaining(self) -> [[[u8]]] {
  if @rest is some(rest) { lines_that_count(rest) } else { [] }
}

// Returns the words of the next line that isn't blank or a valid comment, or [] at the marker.
fn Lines.next_words(edit self) -> List<[u8]> {
  claim if result.is_empty() {
    (old self).remaining().size == 0 and @remaining().size == 0
  } else {
    (old self).remaining() == [result] + @remaining()
  }

  loop {
    invariant @remaining() == (old self).remaining()

    @line_number += 1
    text = @rest else return []
    proof first_line_splits_off(text)
    (line, rest) = text.cut('\n')
    @rest = rest
    words = line.words().list()
    first = words.first() else continue

    // Some editors start a new line at a CR, so what follows one may be meant as a container.
    if not first.starts_with("#") or line.trim().has('\r') { return words }
  }
}

fn Lines.invalid(self, expected: LineKind) -> Problem { :invalid(@line_number, expected) }

fn parse_containers(take lines: Lines) -> List<Container> {
  claim if succeeds { spells_containers((old lines).remaining(), result) }
  claim every declared: List<Container> {
    if spells_containers((old lines).remaining(), declared) { succeeds }
  }

  var containers = List<Container>()
  loop {
    words = lines.next_words()
    if words.is_empty() { return containers }
    containers.push(parse_container(words) else fail lines.invalid(:container))
  }
}

fn parse_marker(line: [u8]) -> Revision? { parse_number(try line.strip_prefix("end ")) }

fn parse_voyage(words: [[u8]]) -> Text? {
  claim if result is some(voyage) { spells_voyage(words, voyage) }
  claim every voyage: Text {
    if spells_voyage(words, voyage) { result is not none }
  }

  ["voyage", name] = words else return none
  parse_voyage_name(name)
}

// The name is printed, so it can't have control characters. Its case is ignored, or a planner who
// typed it differently would start the bay's revisions afresh.
pub fn parse_voyage_name(name: [u8]) -> Text? {
  if not name.all(byte => byte is '!'..='~') { return none }
  (try name.utf8()).upper_ascii()
}

fn parse_labeled(label: Str, words: [[u8]]) -> Number? {
  [first, digits] = words else return none
  if first == label.bytes { parse_number(digits) } else { none }
}

fn parse_limits(words: [[u8]]) -> Limits? {
  ["limits", weight, height] = words else return none
  Limits { weight: try parse_amount(weight, "kg"), height: try parse_amount(height, "mm") }
}

fn parse_container(words: [[u8]]) -> Container? {
  claim if result is some(container) { spells_container(words, container) }
  claim every container: Container {
    if spells_container(words, container) { result is not none }
  }

  ["container", _, "stack", stack, weight, height] = words else return none
  Container {
    stack: try parse_number(stack),
    weight: try parse_amount(weight, "kg"),
    height: try parse_amount(height, "mm"),
  }
}

fn parse_amount(word: [u8], unit: Str) -> Number? { parse_number(try word.strip_suffix(unit)) }

pub fn parse_number(digits: [u8]) -> Number? { Number.of(try digits.parse_digits(10)) }
