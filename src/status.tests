import ./disputes { Dispute, Side }
import ./lashing
import ./plans { Container, Limits, Number, Plan }
import ./reports { Report }

fn bay(number: Number) -> Bay { Bay { voyage: "V", number } }

fn report(number: Number, weight: Number) -> Report {
  lashing.check(Plan {
    bay: bay(number),
    revision: 7,
    limits: Limits { weight: 100, height: 50 },
    containers: [Container { stack: 1, weight, height: 1 }],
  })
}

fn checked(number: Number, weight: Number) -> BayStatus {
  BayStatus { bay: bay(number), newest: 7, shown: :agreed(report(number, weight)) }
}

fn missing(number: Number, newest: Revision?) -> BayStatus {
  BayStatus { bay: bay(number), newest, shown: none }
}

test "a status has its bays, what's unchecked and the verdict" {
  status = Status {
    voyage: "V",
    bays: [checked(12, 101), checked(14, 100), missing(16, 2), missing(18, none)],
    unchecked: [Unchecked { path: "plans/20.bay", reason: :partial }],
  }

  expect status.text() == """
    V bay 12 revision 7: EXCEEDED in 1 of 1 stack
      stack 1: weight 101 kg (over 100 kg), height 1 mm
    V bay 14 revision 7: OK, 1 stack within limits
    V bay 16 revision 2: MISSING
    V bay 18: MISSING
    unchecked plans/20.bay: partial
    V: NOT CLEAR (bays OK: 1 of 4, unchecked: 1)

    """
}

test "any one fault is enough to keep a vessel from being clear" {
  clear = Status { voyage: "V", bays: [checked(12, 100)], unchecked: [] }
  expect clear.is_clear() and clear.verdict() == "V: CLEAR (bays OK: 1 of 1, unchecked: 0)\n"

  sides = [1, 2].map(weight => Side { path: "{weight}.bay", report: report(14, weight) })
  dispute = Dispute { bay: bay(14), revision: 7, sides }
  fault = each(checked(14, 101), missing(14, 7), BayStatus {
    bay: bay(14),
    newest: 7,
    shown: :disputed(dispute),
  })

  expect not Status { ..clear, bays: clear.bays + [fault] }.is_clear()
  expect not Status { ..clear, bays: [] }.is_clear()
  expect not Status { ..clear, unchecked: [Unchecked { path: "a", reason: :link }] }.is_clear()
}
