// Decides which bays get checked, and prints their results.
import io
import logging
import ./disputes { Dispute, Side }
import ./holdings { BayFiles, Holder }
import ./lashing
import ./plan_files { PlanFile }
import ./plan_format { spells }
import ./plans { Bay, Plan, Revision }
import ./receipts { Receipt, Receipts }
import ./results { Result }
import ./revisions { Revisions, keeps_up_with }
import ./status { BayStatus, Question }

pub type Checker {
  saved_at: Path,
  revisions: Revisions,
  receipts: Receipts,
  last_checked: Map<Bay, Standing> = Map(),
  last_printed: Map<Bay, Result> = Map(),
  // This and `last_printed` take in the earlier runs' results that `resume` leaves out.
  printed: ProofOnly<List<Result>> = proof_only([]),
}
  // Once a revision of a bay has been printed, no earlier one is.
  claim every later in 0..@printed.size {
    every earlier in 0..later {
      @printed[earlier].bay() != @printed[later].bay()
        or @printed[earlier].revision() <= @printed[later].revision()
    }
  }
  claim every shown in @printed { @revisions.has_reached(shown.bay(), shown.revision()) }
  claim every bay, shown in @last_printed { shown.bay() == bay and @printed.has(shown) }
  claim every method {
    keeps_up_with(@revisions, old @revisions) and @saved_at == old @saved_at
  }

// What the files that hold a bay's newest revision say. Its result is printed when this changes.
type Standing = agreed(Frozen<Plan>) | disputed(List<Rival>)

data Rival { path: Text, plan: Frozen<Plan> }

// Carries on from the revisions and receipts that earlier runs saved in these files.
pub fn Checker.load(saved_at: Path, receipts_at: Path) -> Checker {
  claim if succeeds {
    result.saved_at == saved_at and any revisions.load(from) returned loaded {
      from == saved_at and identical(result.revisions, loaded)
    }
  }

  Checker { saved_at, revisions: revisions.load(saved_at), receipts: Receipts.open(receipts_at) }
}

// Takes the place of a run's first `recheck`, and leaves out what earlier runs have printed.
pub fn Checker.resume(edit self, bays: [BayFiles]) {
  // Every bay goes on to be rechecked, and none counts as checked already unless it was printed.
  claim if succeeds { Checker.recheck returned _ }
  claim before Checker.recheck(checker, due) {
    due.size == bays.size
      and (every at, files in bays { has_same_plans(due[at], files) })
      and every bay: Bay {
        checker.last_checked.get(bay) == (old @last_checked).get(bay) or any files in bays {
          files.bay == bay and was_printed(files, old @revisions, old @receipts.by_bay)
        }
      }
  }

  // Just the plans that were printed are left out.
  claim before Checker.leave_out(_, plan) {
    last Checker.compare_with_receipt(_, _) returned :printed(printed) and plan == printed
  }

  claim after Checker.compare_with_receipt(_, _) returned :printed(plan) {
    Checker.leave_out(_, plan) called
  }

  var due = copy bays, left_out = 0
  for edit files in due {
    match @compare_with_receipt(files) {
      :printed(plan) => {
        @leave_out(plan)
        mark_as_known(edit files, plan.revision)
        left_out += 1
      }
      :changed_under_its_revision(file) => warn_of_unrevised_change(file)
      :other => {}
    }
  }

  @recheck(due)
  logging.info("resumed", [("left_out", "{left_out}")])
}

spec fn has_same_plans(one: BayFiles, other: BayFiles) -> Bool {
  one.bay == other.bay
    and one.holders.size == other.holders.size
    and every at, holder in one.holders {
      holder.path == other.holders[at].path and holder.file == other.holders[at].file
    }
}

// The bay's remembered revision is held, no file has a higher one, and every file that holds it has
// the plan on the receipt.
spec fn was_printed(files: BayFiles, known: Revisions, receipts: Map<Bay, Receipt>) -> Bool {
  newest = known.newest.get(files.bay)
  has_revision(files, newest)
    and has_noted(known, files)
    and not is_disputed_at(files, newest)
    and every holder in files.holders {
      holder.file.plan.revision != newest or receipts.get(files.bay) == Receipt.of(holder.file.plan)
    }
}

// How the plan that a bay's files agree on compares with the bay's receipt.
type Comparison =
  | printed(Frozen<Plan>)
  | changed_under_its_revision(PlanFile)
  // There's no such plan or no receipt, or they're of different revisions.
  | other

fn Checker.compare_with_receipt(self, files: BayFiles) -> Comparison {
  claim (result is :printed(_)) == was_printed(files, @revisions, @receipts.by_bay)

  // A bay is never left out while one of its files has news: a higher revision, or another plan.
  claim every holder in files.holders {
    if result is :printed(_) {
      @receipts.by_bay.get(files.bay) is some(receipt)
        and (holder.file.plan.revision < receipt.revision
          or Receipt.of(holder.file.plan) == receipt)
    }
  }

  // The plan is that of every file with the bay's newest revision.
  spec newest_revision = @revisions.newest.get(files.bay)
  claim if result is :printed(plan) {
    plan.bay == files.bay
      and plan.revision == newest_revision
      and standing_of(files, newest_revision) == Standing.agreed(plan)
      and every holder in files.holders {
        holder.file.plan.revision != newest_revision or holder.file.plan == plan
      }
  }

  newest = @revisions.newest.get(files.bay) else return :other
  receipt = @receipts.by_bay.get(files.bay) else return :other
  if files.holders.any(holder => holder.file.plan.revision > newest) { return :other }
  some(:agreed(plan)) = standing_of(files, newest) else return :other
  if receipt == Receipt.of(plan) { return :printed(plan) }
  if receipt.revision != newest { return :other }
  changed = files.holders.first_where(holder => holder.file.plan == plan)
    else panic("an agreed plan comes from one of the files")
  :changed_under_its_revision(changed.file)
}

fn Checker.leave_out(edit self, plan: Frozen<Plan>) {
  proved require @revisions.newest.get(plan.bay) == plan.revision

  // It won't be printed until its files say something else, and a status gives its result.
  claim @last_checked.get(plan.bay) == Standing.agreed(plan)
  claim @last_printed.get(plan.bay) == Result.agreed(lashing.check(plan))

  claim identical(@revisions, old @revisions) and identical(@receipts.by_bay, old @receipts.by_bay)
  claim every bay: Bay {
    bay == plan.bay
      or (@last_checked.get(bay) == (old @last_checked).get(bay)
        and @last_printed.get(bay) == (old @last_printed).get(bay))
  }

  @count_as_printed(:agreed(lashing.check(plan)))
  @last_checked[plan.bay] = :agreed(plan)
}

// The files of a plan that's left out get no log line, though the bay's stale files still do.
fn mark_as_known(edit files: BayFiles, revision: Revision) {
  claim has_same_plans(files, old files)

  for edit holder in files.holders {
    if holder.file.plan.revision == revision { holder.is_new = false }
  }
}

// Takes all of a bay's files together, so that an outdated copy is refused even if it was read
// before the current one.
pub fn Checker.recheck(edit self, bays: [BayFiles]) {
  claim before Checker.print(_, shown) {
    last Revisions.save(saved, _) returned _ and saved.has_reached(shown.bay(), shown.revision())
  }

  // A save goes where the next run will look, and forgets nothing that was loaded or saved before.
  claim before Revisions.save(saved, path) {
    path == old @saved_at and keeps_up_with(saved, old @revisions)
  }

  claim if succeeds {
    every files in bays { Checker.recheck_bay(_, files) returned _ }
  }

  // A plan is never refused in favor of a revision that no plan had.
  claim every bay, revision in @revisions.newest {
    (old @revisions).newest.get(bay) == revision
      or any files in bays { files.bay == bay and has_revision(files, revision) }
  }

  // What was last checked for a bay is kept until what its files say takes its place.
  claim every bay: Bay {
    @last_checked.get(bay) == (old @last_checked).get(bay)
      or any files in bays { files.bay == bay and @has_checked(files) }
  }

  if bays.is_empty() { return }
  for files in bays { note_revisions(edit @revisions, files) }

  // This comes first, or a crash could make the next run forget a revision that was printed.
  @revisions.save(@saved_at)
  @receipts.withdraw(
    Set.of(bays.filter(files => @contradicts_receipt(files)).map(files => files.bay))
  )
  for files in bays { @recheck_bay(files) }
  @receipts.sync()
}

// Whether something else is about to be printed in place of the receipt's plan. The receipt has to
// go first, or if that plan came back, it would be left out though it wasn't the last one shown. A
// higher revision is spared that extra save, since it makes the receipt's plan stale.
fn Checker.contradicts_receipt(self, files: BayFiles) -> Bool {
  receipt = @receipts.by_bay.get(files.bay) else return false
  newest = @revisions.newest.get(files.bay) else return false
  match standing_of(files, newest) {
    none => false
    some(:agreed(plan)) => receipt.revision >= newest and Receipt.of(plan) != receipt
    some(:disputed(_)) => true
  }
}

spec fn Checker.has_checked(self, files: BayFiles) -> Bool {
  @last_checked.has(files.bay) and every holder in files.holders {
    holder.file.plan.revision != @revisions.newest.get(files.bay)
      or includes(@last_checked.get(files.bay), holder)
  }
}

fn note_revisions(edit known: Revisions, files: BayFiles) {
  claim keeps_up_with(known, old known) and has_noted(known, files)
  claim every bay: Bay {
    known.newest.get(bay) == (old known).newest.get(bay)
      or (bay == files.bay and has_revision(files, known.newest.get(bay)))
  }

  for holder in files.holders { known.advance(files.bay, holder.file.plan.revision) }
}

spec fn has_noted(known: Revisions, files: BayFiles) -> Bool {
  every holder in files.holders { known.has_reached(files.bay, holder.file.plan.revision) }
}

spec fn has_revision(files: BayFiles, revision: Int?) -> Bool {
  any holder in files.holders { holder.file.plan.revision == revision }
}

spec fn is_disputed_at(files: BayFiles, revision: Int?) -> Bool {
  any one in files.holders {
    any other in files.holders {
      one.file.plan.revision == revision
        and other.file.plan.revision == revision
        and one.file.plan != other.file.plan
    }
  }
}

fn Checker.recheck_bay(edit self, files: BayFiles) {
  // A bay is checked and printed exactly if its standing isn't the one that was last checked.
  spec newest_revision = (old @revisions).newest.get(files.bay)
  spec is_due = has_revision(files, newest_revision)
    and (old @last_checked).get(files.bay) != standing_of(files, newest_revision)
  claim before lashing.check(_) { is_due }
  claim if succeeds and is_due {
    Checker.print returned _ and @last_checked.get(files.bay) == standing_of(files, newest_revision)
  }

  // No file with the newest revision is left out of what was last checked and printed.
  claim if succeeds and has_revision(files, newest_revision) { @has_checked(files) }
  claim @last_checked.get(files.bay) == (old @last_checked).get(files.bay) or @has_checked(files)

  claim Checker.print.calls.size <= if is_due { 1 } else { 0 }

  // Otherwise the log says why not. Nothing else is forgotten, or it would be checked again.
  claim if succeeds and not is_due and files.holders.any(holder => holder.is_new) {
    logging.warn called or logging.info called
  }

  claim every bay: Bay {
    (is_due and bay == files.bay) or @last_checked.get(bay) == (old @last_checked).get(bay)
  }

  claim identical(@revisions, old @revisions)

  // What's checked is what a finished file says.
  claim before lashing.check(checked) {
    any holder in files.holders { spells(holder.file.contents, checked) }
  }

  // An ordinary result is that of every file with the newest revision, so it hides none of them.
  claim before Checker.print(_, shown) {
    if shown is :agreed(report) {
      last lashing.check(checked) returned found
        and report == found
        and every holder in files.holders {
          holder.file.plan.revision != newest_revision or holder.file.plan == checked
        }
    }
  }

  // A receipt is for the plan whose result has just been printed, and each such plan gets one.
  claim before Receipts.add(_, receipt) {
    (any Checker.print(_, shown) returned _ { shown is :agreed(_) })
      and last lashing.check(checked) returned _
      and receipt == Receipt.of(checked)
  }

  claim if succeeds {
    after Checker.print(_, shown) returned _ { shown is :disputed(_) or Receipts.add returned _ }
  }

  // A dispute is a real one, and shows each of those files with its own result.
  claim before Checker.print(_, shown) {
    if shown is :disputed(dispute) {
      dispute.bay == files.bay
        and is_disputed_at(files, newest_revision)
        and lists(
          dispute,
          files.holders.filter(holder => holder.file.plan.revision == newest_revision),
        )
    }
  }

  proved require has_noted(@revisions, files)

  newest = @revisions.newest.get(files.bay) else return
  standing = standing_of(files, newest)
  log_new_plans(files, newest, standing, @last_checked.get(files.bay))
  if standing is some(due) and @last_checked.get(files.bay) != due {
    // Without this step, the claim about what's checked needs a long search.
    prove every holder in files.holders { spells(holder.file.contents, holder.file.plan) }

    match due {
      :agreed(plan) => {
        // The receipt comes last, or a crash could make the next run leave out an unseen result.
        @print(:agreed(lashing.check(plan)))
        @receipts.add(Receipt.of(plan))
      }
      :disputed(rivals) => {
        sides = rivals.map(rival => Side { path: rival.path, report: lashing.check(rival.plan) })
        @print(:disputed(Dispute { bay: files.bay, revision: newest, sides }))
      }
    }

    @last_checked[files.bay] = due
  }
}

spec fn lists(dispute: Dispute, holders: [Holder]) -> Bool {
  dispute.sides.size == holders.size and every at, side in dispute.sides {
    side.path == holders[at].path and side.report == lashing.check(holders[at].file.plan)
  }
}

spec fn includes(standing: Standing?, holder: Holder) -> Bool {
  match standing {
    none => false
    some(:agreed(plan)) => plan == holder.file.plan
    some(:disputed(rivals)) => any rival in rivals {
      rival.path == holder.path and rival.plan == holder.file.plan
    }
  }
}

// Returns none if no file holds that revision.
fn standing_of(files: BayFiles, newest: Revision?) -> Standing? {
  claim (result is none) == not has_revision(files, newest)
  claim (result is some(:disputed(_))) == is_disputed_at(files, newest)
  claim every holder in files.holders {
    if holder.file.plan.revision == newest { includes(result, holder) }
  }

  rivals = files.holders
    .filter(holder => holder.file.plan.revision == newest)
    .map(holder => Rival { path: holder.path, plan: holder.file.plan })
  first = try rivals.first()
  if rivals.all(rival => rival.plan == first.plan) {
    :agreed(first.plan)
  } else {
    :disputed(rivals)
  }
}

fn log_new_plans(files: BayFiles, newest: Revision, standing: Standing?, last: Standing?) {
  claim every holder in files.holders {
    if holder.is_new and (standing == last or holder.file.plan.revision < newest) {
      logging.warn called or logging.info called
    }
  }

  was_printed_earlier = standing == last

  // Of the new files that agree, the first brings the plan that's about to be printed.
  first = files.holders.find_where(holder => holder.is_new and holder.file.plan.revision >= newest)
  for at, holder in files.holders {
    invariant every done in files.holders[..at] {
      if done.is_new and (standing == last or done.file.plan.revision < newest) {
        logging.warn called or logging.info called
      }
    }

    if not holder.is_new { continue }
    fields = log_fields(holder.file)
    is_copy = standing is some(:agreed(_)) and first != at
    if holder.file.plan.revision < newest {
      logging.warn("refused a stale revision", fields + [("newest", "{newest}")])
    } else if was_printed_earlier or is_copy {
      logging.info("this plan is already reported", fields)
    } else if last is some(earlier) and earlier.is_revised_by(holder) {
      warn_of_unrevised_change(holder.file)
    }
  }
}

// Whether the file's plan is a change to what was checked, under the same revision number.
fn Standing.is_revised_by(self, holder: Holder) -> Bool {
  plan = holder.file.plan
  match self {
    :agreed(last) => last.revision == plan.revision and last != plan
    :disputed(rivals) => rivals.any(rival => rival.plan.revision == plan.revision)
      and (rivals.all(rival => rival.plan != plan)
        or rivals.any(rival => rival.path == holder.path and rival.plan != plan))
  }
}

fn Checker.print(edit self, shown: Result) {
  proved require @revisions.newest.get(shown.bay()) == shown.revision()
  claim before io.write_stdout(bytes) {
    bytes == results.printed_form(shown) and not io.write_stdout called
  }

  // Even a write that fails partway shows no earlier revision.
  claim before io.write_stdout(_) {
    every earlier in old @printed {
      earlier.bay() != shown.bay() or earlier.revision() <= shown.revision()
    }
  }

  claim if succeeds { io.write_stdout returned _ }
  claim never uses Stdout except [io.write_stdout]

  claim if succeeds { @last_printed.get(shown.bay()) == shown }
  claim every bay: Bay {
    (succeeds and bay == shown.bay()) or @last_printed.get(bay) == (old @last_printed).get(bay)
  }

  io.write_stdout(shown.text())
  @count_as_printed(shown)
}

fn Checker.count_as_printed(edit self, take shown: Result) {
  proved require @revisions.newest.get(shown.bay()) == shown.revision()

  @printed = proof_only(@printed + [shown])
  @last_printed.put(shown.bay(), shown)
}

// `held` has each revision that some file holds.
pub fn Checker.bay_statuses(
  self,
  question: Question,
  held: Set<(Bay, Revision)>,
) -> List<BayStatus> {
  // Just the right bays are listed, once each and in order.
  claim every listed in result { question.lists(listed.bay, held, @revisions.newest) }
  claim every bay: Bay {
    if question.lists(bay, held, @revisions.newest) {
      any listed in result { listed.bay == bay }
    }
  }

  claim every later in 0..result.size {
    every earlier in 0..later { result[earlier].bay.number < result[later].bay.number }
  }

  claim every listed in result { listed == @bay_status(listed.bay, held) }

  question.listed_numbers(held, @revisions.newest)
    .map(number => @bay_status(Bay { voyage: question.voyage, number }, held))
}

fn Checker.bay_status(self, bay: Bay, held: Set<(Bay, Revision)>) -> BayStatus {
  claim result.bay == bay and result.newest == @revisions.newest.get(bay)

  // A result is one that was printed for this bay, and some file still holds its revision.
  claim if result.shown is some(shown) {
    shown.bay() == bay
      and @printed.has(shown)
      and @last_printed.get(bay) == shown
      and result.newest == shown.revision()
      and held.has((bay, shown.revision()))
  }

  // No revision that was printed is later than the one that's given.
  claim every earlier in @printed {
    if earlier.bay() == bay { result.newest is some(given) and earlier.revision() <= given }
  }

  // A bay isn't called MISSING while its newest revision is held and has been printed.
  claim if @last_printed.get(bay) is some(shown) and result.newest == shown.revision() {
    (result.shown is none) == not held.has((bay, shown.revision()))
  }

  newest = @revisions.newest.get(bay)
  if @last_printed.get(bay) is some(shown)
      and shown.revision() == newest
      and held.has((bay, shown.revision())) {
    BayStatus { bay, newest, shown }
  } else {
    BayStatus { bay, newest, shown: none }
  }
}

fn warn_of_unrevised_change(file: PlanFile) {
  logging.warn("the plan changed without a new revision", log_fields(file))
}

fn log_fields(file: PlanFile) -> List<(LogLine, LogLine)> {
  [("file", "{file.path}"), ("bay", "{file.plan.bay.number}"), ("revision", "{file.plan.revision}")]
}
