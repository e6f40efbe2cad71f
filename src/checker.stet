// Decides which of the plans that were read get checked, and prints their results.
import io
import logging
import ./lashing { Report }
import ./plan_files { PlanFile }
import ./plan_format { ends_with_marker, spells }
import ./plans { Bay, Plan, Revision }
import ./revisions { Revisions, keeps_up_with }

pub type Checker {
  saved_at: Path,
  revisions: Revisions,
  last_checked: Map<Bay, Plan> = Map(),
  printed: ProofOnly<List<Printed>> = proof_only([]),
}
  // Once a revision of a bay has been printed, no earlier one is.
  claim every later in 0..@printed.size {
    every earlier in 0..later {
      @printed[earlier].bay != @printed[later].bay
        or @printed[earlier].revision <= @printed[later].revision
    }
  }
  claim every shown in @printed { @revisions.has_reached(shown.bay, shown.revision) }
  claim every method {
    keeps_up_with(@revisions, old @revisions) and @saved_at == old @saved_at
  }

data Printed { bay: Bay, revision: Revision }

// Carries on from the revisions that earlier runs saved in this file.
pub fn Checker.load(saved_at: Path) -> Checker {
  claim if succeeds {
    result.saved_at == saved_at and any revisions.load(from) returned loaded {
      from == saved_at and identical(result.revisions, loaded)
    }
  }

  Checker { saved_at, revisions: revisions.load(saved_at) }
}

// Takes all the files that changed together, so that an outdated copy of a bay is refused even if
// it was read before the current one.
pub fn Checker.recheck(edit self, files: [PlanFile]) {
  claim before Checker.print(_, report) {
    last Revisions.save(saved, _) returned _ and saved.has_reached(report.bay, report.revision)
  }

  // A save goes where the next run will look, and forgets nothing that was loaded or saved before.
  claim before Revisions.save(saved, path) {
    path == old @saved_at and keeps_up_with(saved, old @revisions)
  }

  claim if succeeds {
    every file in files { Checker.recheck_file(_, file) returned _ }
  }

  // A plan is never refused in favor of a revision that no plan had.
  claim every bay, revision in @revisions.newest {
    (old @revisions).newest.get(bay) == revision
      or any file in files { file.plan.bay == bay and file.plan.revision == revision }
  }

  // The plan that was last checked for a bay is kept until one of these takes its place.
  claim every bay: Bay {
    @last_checked.get(bay) == (old @last_checked).get(bay)
      or any file in files { file.plan.bay == bay and @last_checked.get(bay) == file.plan }
  }

  if files.is_empty() { return }
  for file in files { @revisions.advance(file.plan.bay, file.plan.revision) }

  // This comes first, or a crash could make the next run forget a revision that was printed.
  @revisions.save(@saved_at)
  in_order = files.sorted_by(file => (file.plan.bay.voyage[..], file.plan.bay.number))
  for at, file in in_order {
    // Without these, the proofs that no file is skipped or forgotten take a long search.
    invariant every done in in_order[..at] { Checker.recheck_file(_, done) returned _ }
    invariant every bay: Bay {
      @last_checked.get(bay) == (old @last_checked).get(bay)
        or any done in files { done.plan.bay == bay and @last_checked.get(bay) == done.plan }
    }

    prove files.has(file)

    @recheck_file(file)
  }
}

fn Checker.recheck_file(edit self, file: PlanFile) {
  // A plan is checked and printed exactly if it's the bay's newest, and wasn't the last one
  // checked.
  spec is_due = (old @revisions).newest.get(file.plan.bay) == file.plan.revision
    and (old @last_checked).get(file.plan.bay) != file.plan
  claim before lashing.check(checked) { is_due and checked == file.plan }
  claim if succeeds and is_due {
    Checker.print returned _ and @last_checked.get(file.plan.bay) == file.plan
  }

  // Otherwise the log says why not. No other plan is forgotten, or it would be checked again.
  claim if succeeds and not is_due { logging.warn called or logging.info called }
  claim every bay: Bay {
    (is_due and bay == file.plan.bay) or @last_checked.get(bay) == (old @last_checked).get(bay)
  }

  claim identical(@revisions, old @revisions)

  // What's checked is what a finished file says.
  claim before lashing.check(checked) {
    spells(file.contents, checked) and ends_with_marker(file.contents, checked.revision)
  }

  claim before Checker.print(_, report) {
    last lashing.check returned checked and report == checked
  }

  proved require @revisions.has_reached(file.plan.bay, file.plan.revision)

  plan = file.plan
  newest = @revisions.newest.get(plan.bay) else panic("its revision has just been noted")
  if plan.revision < newest {
    return logging.warn("refused a stale revision", log_fields(file) + [("newest", "{newest}")])
  }

  if @last_checked.get(plan.bay) is some(last) and last.revision == plan.revision {
    if last == plan {
      return logging.info("this plan is already reported", log_fields(file))
    }

    logging.warn("the plan changed without a new revision", log_fields(file))
  }

  @print(lashing.check(plan))
  @last_checked[plan.bay] = plan
}

fn Checker.print(edit self, report: Report) {
  proved require @revisions.newest.get(report.bay) == report.revision
  claim before io.write_stdout(bytes) {
    bytes == lashing.printed_form(report) and not io.write_stdout called
  }

  claim if succeeds { io.write_stdout returned _ }
  claim never uses Stdout except [io.write_stdout]

  @printed = proof_only(@printed + [Printed { bay: report.bay, revision: report.revision }])
  io.write_stdout(report.text())
}

fn log_fields(file: PlanFile) -> List<(LogLine, LogLine)> {
  [("file", "{file.path}"), ("bay", "{file.plan.bay.number}"), ("revision", "{file.plan.revision}")]
}
