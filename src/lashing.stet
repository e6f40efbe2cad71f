// Adds up each stack of a plan, and compares it with the bay's limits.
import ./plans { Container, Plan }
import ./reports { Report, Stack }

spec fn declared_weight(containers: [Container], stack: Int) -> Int {
  containers.sum(container => if container.stack == stack { container.weight } else { 0 })
}

spec fn declared_height(containers: [Container], stack: Int) -> Int {
  containers.sum(container => if container.stack == stack { container.height } else { 0 })
}

spec fn count_stacks(containers: [Container]) -> Int {
  last = containers.last() else return 0
  earlier = containers[..containers.size - 1]
  count_stacks(earlier) + if earlier.any(other => other.stack == last.stack) { 0 } else { 1 }
}

spec fn is_over_limits(plan: Plan, stack: Int) -> Bool {
  declared_weight(plan.containers, stack) > plan.limits.weight
    or declared_height(plan.containers, stack) > plan.limits.height
}

proof fn stacks_outweigh_their_containers(containers: [Container]) {
  claim every container in containers {
    container.weight <= declared_weight(containers, container.stack)
  }

  claim every stack: Int { declared_weight(containers, stack) >= 0 }

  if containers.size > 0 {
    stacks_outweigh_their_containers(containers[..containers.size - 1])
  }
}

pub fn check(plan: Plan) -> Report {
  claim never panics
  claim result.bay == plan.bay and result.revision == plan.revision and result.limits == plan.limits
  claim every stack in result.exceeding {
    stack.weight == declared_weight(plan.containers, stack.number)
      and stack.height == declared_height(plan.containers, stack.number)
  }

  // There's no false alarm, and no stack is missed.
  claim every stack in result.exceeding { is_over_limits(plan, stack.number) }
  claim every number: Int {
    if is_over_limits(plan, number) {
      any stack in result.exceeding { stack.number == number }
    }
  }

  // No stack is listed twice, and the count is of the stacks that hold a container.
  claim every later in 0..result.exceeding.size {
    every earlier in 0..later {
      result.exceeding[earlier].number < result.exceeding[later].number
    }
  }

  claim result.stack_count == count_stacks(plan.containers)

  // A bay is never called OK while it holds a container that's too heavy all by itself.
  claim if result.exceeding.is_empty() {
    every container in plan.containers { container.weight <= plan.limits.weight }
  }

  proof stacks_outweigh_their_containers(plan.containers)
  stacks = add_up(plan.containers)
  Report {
    bay: plan.bay,
    revision: plan.revision,
    limits: plan.limits,
    stack_count: stacks.size,
    exceeding: stacks.values()
      .filter(stack => stack.is_too_heavy(plan.limits) or stack.is_too_tall(plan.limits))
      .sorted_by(stack => stack.number),
  }
}

spec fn holds_totals(stacks: Map<Int, Stack>, containers: [Container]) -> Bool {
  every number: Int {
    weight = declared_weight(containers, number)
    height = declared_height(containers, number)
    match stacks.get(number) {
      some(stack) => stack.number == number and stack.weight == weight and stack.height == height
      none => weight == 0 and height == 0
    }
  }
}

fn add_up(containers: [Container]) -> Map<Int, Stack> {
  claim never panics
  claim holds_totals(result, containers)
  claim result.size == count_stacks(containers)

  var stacks = Map<Int, Stack>()
  for at, container in containers {
    invariant holds_totals(stacks, containers[..at])
    invariant stacks.size == count_stacks(containers[..at])
    invariant every number: Int {
      stacks.has(number) == containers[..at].any(other => other.stack == number)
    }

    invariant every _, stack in stacks {
      0 <= stack.weight <= at * Int.max_value() and 0 <= stack.height <= at * Int.max_value()
    }

    edit stack = stacks.get_or_insert(container.stack, Stack { number: container.stack })
    stack.weight += container.weight
    stack.height += container.height
  }

  stacks
}
