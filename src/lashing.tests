import ./plans { Bay, Limits }

fn plan_of(containers: [Container], limits: Limits = Limits { weight: 100, height: 50 }) -> Plan {
  Plan { bay: Bay { voyage: "V", number: 12 }, revision: 3, limits, containers }
}

test "the stacks over either limit are listed in order, and one at its limits is fine" {
  plan = plan_of([
    Container { stack: 10, weight: 101, height: 51 },
    Container { stack: 2, weight: 60, height: 25 },
    Container { stack: 1, weight: 100, height: 50 },
    Container { stack: 3, weight: 1, height: 51 },
    Container { stack: 2, weight: 41, height: 25 },
  ])
  expect check(plan).text() == """
    V bay 12 revision 3: EXCEEDED in 3 of 4 stacks
      stack 2: weight 101 kg (over 100 kg), height 50 mm
      stack 3: weight 1 kg, height 51 mm (over 50 mm)
      stack 10: weight 101 kg (over 100 kg), height 51 mm (over 50 mm)

    """
}

test "a bay that's within its limits says so" {
  expect check(plan_of([])).text() == "V bay 12 revision 3: OK, 0 stacks within limits\n"
  expect check(plan_of([Container { stack: 0, weight: 0, height: 50 }])).text()
    == "V bay 12 revision 3: OK, 1 stack within limits\n"
}

test "a sum beyond 64 bits is exact" {
  huge = Container { stack: 1, weight: Int.max_value(), height: Int.max_value() }
  text = check(plan_of([huge, huge, huge])).text()
  expect text.contains("weight 27670116110564327421 kg")
  expect text.contains("height 27670116110564327421 mm")
}

type StackNumber = Int where 0 <= it < 4

test "matches a simple model" (boxes: List<(StackNumber, u8, u8)>, max_weight: u8, max_height: u8) {
  var expected = List<Stack>()
  for number in 0..4 {
    own = boxes.filter(box => box.0 == number)
    weight = own.sum(box => Int(box.1))
    height = own.sum(box => Int(box.2))
    if weight > max_weight or height > max_height {
      expected.push(Stack { number, weight, height })
    }
  }

  containers = boxes.map(((stack, weight, height)) => Container { stack, weight, height })
  report = check(plan_of(containers, Limits { weight: max_weight, height: max_height }))
  expect report.exceeding == expected
  expect report.stack_count == Set.of(boxes.map(box => box.0)).size
}
