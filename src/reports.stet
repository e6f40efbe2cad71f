// What the check of one plan finds, and the words that it's printed in.
import ./plans { Bay, Limits, Revision }

// An i128 has room for the longest possible list of the largest possible containers.
pub data Stack { number: Int, weight: i128 = 0, height: i128 = 0 }

pub fn Stack.is_too_heavy(self, limits: Limits) -> Bool { @weight > limits.weight }
pub fn Stack.is_too_tall(self, limits: Limits) -> Bool { @height > limits.height }

pub data Report {
  bay: Bay,
  revision: Revision,
  limits: Limits,
  stack_count: Size,
  exceeding: List<Stack>,
}

// What the officer sees for a report, as README.md shows it.
pub spec fn printed_form(report: Report) -> [u8] {
  printed_title(report.bay, report.revision) + ": " + printed_outcome(report, "")
}

pub spec fn printed_title(bay: Bay, revision: Int) -> [u8] {
  bay.voyage + " bay " + signed_decimal(bay.number) + " revision " + signed_decimal(revision)
}

pub spec fn printed_outcome(report: Report, indent: [u8]) -> [u8] {
  stacks = decimal_with_commas(report.stack_count)
    + if report.stack_count == 1 { " stack" } else { " stacks" }
  if report.exceeding.size == 0 { return "OK, " + stacks + " within limits\n" }

  "EXCEEDED in "
    + signed_decimal(report.exceeding.size)
    + " of "
    + stacks
    + "\n"
    + report.exceeding.flat_map(stack => indent + printed_stack(stack, report.limits))
}

spec fn printed_stack(stack: Stack, limits: Limits) -> [u8] {
  "  stack "
    + signed_decimal(stack.number)
    + ": weight "
    + printed_amount(stack.weight, limits.weight, " kg")
    + ", height "
    + printed_amount(stack.height, limits.height, " mm")
    + "\n"
}

spec fn printed_amount(amount: Int, limit: Int, unit: [u8]) -> [u8] {
  signed_decimal(amount)
    + unit
    + if amount > limit { " (over " + signed_decimal(limit) + unit + ")" } else { "" }
}

pub fn Report.text(self) -> Text {
  claim result == printed_form(self)

  "{title(@bay, @revision)}: {@outcome("")}"
}

pub fn title(bay: Bay, revision: Revision) -> Text {
  claim result == printed_title(bay, revision)

  "{bay.voyage} bay {bay.number} revision {revision}"
}

// A bay that's within its limits gets a line too, which tells the officer that it has been mended.
// `indent` goes before each stack's line.
pub fn Report.outcome(self, indent: Str) -> Text {
  claim result == printed_outcome(self, indent)

  stacks = @stack_count.with_noun("stack", "stacks")
  if @exceeding.is_empty() { return "OK, {stacks} within limits\n" }

  var text = "EXCEEDED in {@exceeding.size} of {stacks}\n"
  spec heading = text
  for at, stack in @exceeding {
    invariant text
      == heading + @exceeding[..at].flat_map(listed => indent + printed_stack(listed, @limits))

    text.add(indent)
    stack.add_line(edit text, @limits)
  }

  text
}

fn Stack.add_line(self, edit text: Text, limits: Limits) {
  claim text == old text + printed_stack(self, limits)

  text.add("  stack {@number}: weight {@weight} kg")
  if @is_too_heavy(limits) { text.add(" (over {limits.weight} kg)") }
  text.add(", height {@height} mm")
  if @is_too_tall(limits) { text.add(" (over {limits.height} mm)") }
  text.add("\n")
}
