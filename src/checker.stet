// Decides which of the plans that were read get checked, and prints their results.
import io
import logging
import ./lashing { Report }
import ./plans { Bay, Plan }
import ./revisions { Revisions }

pub data PlanFile { path: Text, plan: Plan }

pub type Checker { saved_at: Path, revisions: Revisions, last_checked: Map<Bay, Plan> = Map() }

// Carries on from the revisions that earlier runs saved in this file.
pub fn Checker.load(saved_at: Path) -> Checker {
  Checker { saved_at, revisions: revisions.load(saved_at) }
}

// Takes all the files that changed together, so that an outdated copy of a bay is refused even if
// it was read before the current one.
pub fn Checker.recheck(edit self, files: [PlanFile]) {
  if files.is_empty() { return }
  for file in files { @revisions.advance(file.plan.bay, file.plan.revision) }

  // This comes first, or a crash could make the next run forget a revision that was printed.
  @revisions.save(@saved_at)
  for file in files.sorted_by(file => (file.plan.bay.voyage[..], file.plan.bay.number)) {
    @recheck_file(file)
  }
}

fn Checker.recheck_file(edit self, file: PlanFile) {
  plan = file.plan
  newest = @revisions.newest.get(plan.bay) else panic("its revision has just been noted")
  if plan.revision < newest {
    return logging.warn("refused a stale revision", file.log_fields() + [("newest", "{newest}")])
  }

  if @last_checked.get(plan.bay) is some(last) and last.revision == plan.revision {
    if last == plan {
      return logging.info("this plan is already reported", file.log_fields())
    }

    logging.warn("the plan changed without a new revision", file.log_fields())
  }

  print_report(lashing.check(plan))
  @last_checked[plan.bay] = plan
}

fn print_report(report: Report) { io.write_stdout(report.text()) }

fn PlanFile.log_fields(self) -> List<(LogLine, LogLine)> {
  [("file", "{@path}"), ("bay", "{@plan.bay.number}"), ("revision", "{@plan.revision}")]
}
