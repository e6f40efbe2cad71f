// What's printed when files hold different plans for one revision of a bay.
import ./plans { Bay, Revision }
import ./reports { Report, printed_outcome, printed_title }

pub data Dispute { bay: Bay, revision: Revision, sides: List<Side> }

// One file's result. Its path has been made safe to print.
pub data Side { path: Text, report: Report }

// What the officer sees, as README.md shows it.
pub spec fn printed_form(dispute: Dispute) -> [u8] {
  printed_title(dispute.bay, dispute.revision)
    + ": DISPUTED between "
    + signed_decimal(dispute.sides.size)
    + " files\n"
    + dispute.sides.flat_map(side => printed_side(side))
}

spec fn printed_side(side: Side) -> [u8] {
  "  " + side.path + ": " + printed_outcome(side.report, "  ")
}

pub fn Dispute.text(self) -> Text {
  claim result == printed_form(self)

  var text = "{reports.title(@bay, @revision)}: DISPUTED between {@sides.size} files\n"
  spec heading = text
  for at, side in @sides {
    invariant text == heading + @sides[..at].flat_map(listed => printed_side(listed))

    text.add("  {side.path}: {side.report.outcome("  ")}")
  }

  text
}
