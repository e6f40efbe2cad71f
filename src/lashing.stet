// Adds up each stack of a plan, and compares it with the bay's limits.
import ./plans { Bay, Container, Limits, Plan, Revision }

// An i128 has room for the longest possible list of the largest possible containers.
pub data Stack { number: Int, weight: i128 = 0, height: i128 = 0 }

pub data Report {
  bay: Bay,
  revision: Revision,
  limits: Limits,
  stack_count: Size,
  exceeding: List<Stack>,
}

pub fn check(plan: Plan) -> Report {
  stacks = add_up(plan.containers)
  Report {
    bay: plan.bay,
    revision: plan.revision,
    limits: plan.limits,
    stack_count: stacks.size,
    exceeding: stacks.values()
      .filter(stack => stack.is_too_heavy(plan.limits) or stack.is_too_tall(plan.limits))
      .sorted_by(stack => stack.number),
  }
}

fn add_up(containers: [Container]) -> Map<Int, Stack> {
  var stacks = Map<Int, Stack>()
  for container in containers {
    edit stack = stacks.get_or_insert(container.stack, Stack { number: container.stack })
    stack.weight += container.weight
    stack.height += container.height
  }

  stacks
}

fn Stack.is_too_heavy(self, limits: Limits) -> Bool { @weight > limits.weight }
fn Stack.is_too_tall(self, limits: Limits) -> Bool { @height > limits.height }

// A bay that's within its limits gets a line too, which tells the officer that it has been mended.
pub fn Report.text(self) -> Text {
  title = "{@bay.voyage} bay {@bay.number} revision {@revision}"
  stacks = @stack_count.with_noun("stack", "stacks")
  if @exceeding.is_empty() { return "{title}: OK, {stacks} within limits\n" }

  var text = "{title}: EXCEEDED in {@exceeding.size} of {stacks}\n"
  for stack in @exceeding {
    text.add("  stack {stack.number}: weight {stack.weight} kg")
    if stack.is_too_heavy(@limits) { text.add(" (over {@limits.weight} kg)") }
    text.add(", height {stack.height} mm")
    if stack.is_too_tall(@limits) { text.add(" (over {@limits.height} mm)") }
    text.add("\n")
  }

  text
}
