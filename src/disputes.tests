import ./lashing
import ./plans { Container, Limits, Plan }

test "each side has its own result, with every stack that's over its own limits" {
  bay = Bay { voyage: "V", number: 12 }
  containers: List<Container> = [
    Container { stack: 2, weight: 101, height: 1 },
    Container { stack: 1, weight: 1, height: 51 },
  ]

  sides = [("a.bay", 100, 50), ("b.bay", 101, 51), ("c.bay", 101, 50)].map(
    ((path, weight, height)) => Side {
      path,
      report: lashing.check(Plan {
        bay,
        revision: 3,
        limits: Limits { weight, height },
        containers,
      }),
    }
  )

  expect Dispute { bay, revision: 3, sides }.text() == """
    V bay 12 revision 3: DISPUTED between 3 files
      a.bay: EXCEEDED in 2 of 2 stacks
        stack 1: weight 1 kg, height 51 mm (over 50 mm)
        stack 2: weight 101 kg (over 100 kg), height 1 mm
      b.bay: OK, 2 stacks within limits
      c.bay: EXCEEDED in 1 of 2 stacks
        stack 1: weight 1 kg, height 51 mm (over 50 mm)

    """
}
