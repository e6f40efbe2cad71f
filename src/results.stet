// What the watcher prints for a bay.
import ./disputes { Dispute }
import ./plans { Bay, Revision }
import ./reports { Report }

pub type Result = agreed(Report) | disputed(Dispute)

pub spec fn printed_form(shown: Result) -> [u8] {
  match shown {
    :agreed(report) => reports.printed_form(report)
    :disputed(dispute) => disputes.printed_form(dispute)
  }
}

pub fn Result.text(self) -> Text {
  claim result == printed_form(self)

  match self {
    :agreed(report) => report.text()
    :disputed(dispute) => dispute.text()
  }
}

pub fn Result.bay(self) -> Bay {
  claim if self is :agreed(report) { result == report.bay }
  claim if self is :disputed(dispute) { result == dispute.bay }

  match self {
    :agreed(report) => report.bay
    :disputed(dispute) => dispute.bay
  }
}

pub fn Result.revision(self) -> Revision {
  claim if self is :agreed(report) { result == report.revision }
  claim if self is :disputed(dispute) { result == dispute.revision }

  match self {
    :agreed(report) => report.revision
    :disputed(dispute) => dispute.revision
  }
}
