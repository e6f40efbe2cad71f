// Adds up each stack of a plan, and compares it with the bay's limits.
import ./plans { Bay, Container, Limits, Plan, Revision }

// An i128 has room for the longest possible list of the largest possible containers.
pub data Stack { number: Int, weight: i128 = 0, height: i128 = 0 }

pub data Report {
  bay: Bay,
  revision: Revision,
  limits: Limits,
  stack_count: Size,
  exceeding: List<Stack>,
}

spec fn declared_weight(containers: [Container], stack: Int) -> Int {
  containers.sum(container => if container.stack == stack { container.weight } else { 0 })
}

spec fn declared_height(containers: [Container], stack: Int) -> Int {
  containers.sum(container => if container.stack == stack { container.height } else { 0 })
}

spec fn count_stacks(containers: [Container]) -> Int {
  last = containers.last() else return 0
  earlier = containers[..containers.size - 1]
  count_stacks(earlier) + if earlier.any(other => other.stack == last.stack) { 0 } else { 1 }
}

spec fn is_over_limits(plan: Plan, stack: Int) -> Bool {
  declared_weight(plan.containers, stack) > plan.limits.weight
    or declared_height(plan.containers, stack) > plan.limits.height
}

proof fn stacks_outweigh_their_containers(containers: [Container]) {
  claim every container in containers {
    container.weight <= declared_weight(containers, container.stack)
  }

  claim every stack: Int { declared_weight(containers, stack) >= 0 }

  if containers.size > 0 {
    stacks_outweigh_their_containers(containers[..containers.size - 1])
  }
}

pub fn check(plan: Plan) -> Report {
  claim never panics
  claim result.bay == plan.bay and result.revision == plan.revision and result.limits == plan.limits
  claim every stack in result.exceeding {
    stack.weight == declared_weight(plan.containers, stack.number)
      and stack.height == declared_height(plan.containers, stack.number)
  }

  // There's no false alarm, and no stack is missed.
  claim every stack in result.exceeding { is_over_limits(plan, stack.number) }
  claim every number: Int {
    if is_over_limits(plan, number) {
      any stack in result.exceeding { stack.number == number }
    }
  }

  // No stack is listed twice, and the count is of the stacks that hold a container.
  claim every later in 0..result.exceeding.size {
    every earlier in 0..later {
      result.exceeding[earlier].number < result.exceeding[later].number
    }
  }

  claim result.stack_count == count_stacks(plan.containers)

  // A bay is never called OK while it holds a container that's too heavy all by itself.
  claim if result.exceeding.is_empty() {
    every container in plan.containers { container.weight <= plan.limits.weight }
  }

  proof stacks_outweigh_their_containers(plan.containers)
  stacks = add_up(plan.containers)
  Report {
    bay: plan.bay,
    revision: plan.revision,
    limits: plan.limits,
    stack_count: stacks.size,
    exceeding: stacks.values()
      .filter(stack => stack.is_too_heavy(plan.limits) or stack.is_too_tall(plan.limits))
      .sorted_by(stack => stack.number),
  }
}

spec fn holds_totals(stacks: Map<Int, Stack>, containers: [Container]) -> Bool {
  every number: Int {
    weight = declared_weight(containers, number)
    height = declared_height(containers, number)
    match stacks.get(number) {
      some(stack) => stack.number == number and stack.weight == weight and stack.height == height
      none => weight == 0 and height == 0
    }
  }
}

fn add_up(containers: [Container]) -> Map<Int, Stack> {
  claim never panics
  claim holds_totals(result, containers)
  claim result.size == count_stacks(containers)

  var stacks = Map<Int, Stack>()
  for at, container in containers {
    invariant holds_totals(stacks, containers[..at])
    invariant stacks.size == count_stacks(containers[..at])
    invariant every number: Int {
      stacks.has(number) == containers[..at].any(other => other.stack == number)
    }

    invariant every _, stack in stacks {
      0 <= stack.weight <= at * Int.max_value() and 0 <= stack.height <= at * Int.max_value()
    }

    edit stack = stacks.get_or_insert(container.stack, Stack { number: container.stack })
    stack.weight += container.weight
    stack.height += container.height
  }

  stacks
}

fn Stack.is_too_heavy(self, limits: Limits) -> Bool { @weight > limits.weight }
fn Stack.is_too_tall(self, limits: Limits) -> Bool { @height > limits.height }

// What the officer sees for a report, as README.md shows it.
pub spec fn printed_form(report: Report) -> [u8] {
  printed_title(report.bay, report.revision) + ": " + printed_outcome(report, "")
}

pub spec fn printed_title(bay: Bay, revision: Int) -> [u8] {
  bay.voyage + " bay " + signed_decimal(bay.number) + " revision " + signed_decimal(revision)
}

pub spec fn printed_outcome(report: Report, indent: [u8]) -> [u8] {
  stacks = decimal_with_commas(report.stack_count)
    + if report.stack_count == 1 { " stack" } else { " stacks" }
  if report.exceeding.size == 0 { return "OK, " + stacks + " within limits\n" }

  "EXCEEDED in "
    + signed_decimal(report.exceeding.size)
    + " of "
    + stacks
    + "\n"
    + report.exceeding.flat_map(stack => indent + printed_stack(stack, report.limits))
}

spec fn printed_stack(stack: Stack, limits: Limits) -> [u8] {
  "  stack "
    + signed_decimal(stack.number)
    + ": weight "
    + printed_amount(stack.weight, limits.weight, " kg")
    + ", height "
    + printed_amount(stack.height, limits.height, " mm")
    + "\n"
}

spec fn printed_amount(amount: Int, limit: Int, unit: [u8]) -> [u8] {
  signed_decimal(amount)
    + unit
    + if amount > limit { " (over " + signed_decimal(limit) + unit + ")" } else { "" }
}

pub fn Report.text(self) -> Text {
  claim result == printed_form(self)

  "{title(@bay, @revision)}: {@outcome("")}"
}

pub fn title(bay: Bay, revision: Revision) -> Text {
  claim result == printed_title(bay, revision)

  "{bay.voyage} bay {bay.number} revision {revision}"
}

// A bay that's within its limits gets a line too, which tells the officer that it has been mended.
// `indent` goes before each stack's line.
pub fn Report.outcome(self, indent: Str) -> Text {
  claim result == printed_outcome(self, indent)

  stacks = @stack_count.with_noun("stack", "stacks")
  if @exceeding.is_empty() { return "OK, {stacks} within limits\n" }

  var text = "EXCEEDED in {@exceeding.size} of {stacks}\n"
  spec heading = text
  for at, stack in @exceeding {
    invariant text
      == heading + @exceeding[..at].flat_map(listed => indent + printed_stack(listed, @limits))

    text.add(indent)
    stack.add_line(edit text, @limits)
  }

  text
}

fn Stack.add_line(self, edit text: Text, limits: Limits) {
  claim text == old text + printed_stack(self, limits)

  text.add("  stack {@number}: weight {@weight} kg")
  if @is_too_heavy(limits) { text.add(" (over {limits.weight} kg)") }
  text.add(", height {@height} mm")
  if @is_too_tall(limits) { text.add(" (over {limits.height} mm)") }
  text.add("\n")
}
