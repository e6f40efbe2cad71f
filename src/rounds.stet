// A round reads what has changed in all the FOLDERs together, so that an old copy in one isn't
// reported ahead of the current plan in another.
import ./findings { Finding }
import ./folders { PlanFolder }
import ./holdings { BayFiles, Holdings }
import ./leases
import ./notices { Notice }

// Files that are gone for good, or never stop changing, mustn't hold up the results.
const max_second_looks = 8
const max_looking_time = 1s

type Round {
  lease_deadline: MonotonicTime,
  // The paths with a successor that the watches have been given time to explain.
  caught_up_on: Set<Text> = Set(),
}

// Reads the marked files, and returns the bays whose files changed. `catch_up` gives the notices
// that have come since they were marked.
pub fn read_round(
  edit watched: [PlanFolder],
  edit held: Holdings,
  catch_up: fn() -> List<Notice>,
) -> List<BayFiles> {
  var round = Round { lease_deadline: Clock.monotonic() + leases.max_wait }
  held.note(round.read_folders(edit watched))
  began = Clock.monotonic()
  for _ in 0..max_second_looks {
    is_settled = round.look_again(edit watched, edit held, catch_up)
    if is_settled or Clock.monotonic() - began > max_looking_time { break }
  }

  held.end_round()
}

fn Round.read_folders(self, edit watched: [PlanFolder]) -> List<Finding> {
  leases.wait_until_free(watched.map(folder => folder.marked_and_not_busy()), @lease_deadline)
  var findings = List<Finding>()
  for edit folder in watched { findings.append(folder.read_marked_files()) }
  findings
}

// A bay's other files may have changed too, with no notice yet. Going by what they once held could
// make a file dispute its old self, or end a dispute over one that has only moved, so they get a
// second look. Returns whether that was the last one that's needed.
fn Round.look_again(
  edit self,
  edit watched: [PlanFolder],
  edit held: Holdings,
  catch_up: fn() -> List<Notice>,
) -> Bool {
  successors = @catch_up_on_successors(edit watched, held, catch_up)
  is_searching = held.is_missing_a_file() or successors.any(path => held.is_replaced(path))
  if is_searching {
    for edit folder in watched { folder.scan_now() }
  } else {
    paths = held.paths_to_confirm()
    for edit folder in watched { folder.confirm_files(paths) }
  }

  findings = @read_folders(edit watched)
  held.note(findings)

  // One scan isn't enough, since the file may move again to where the scan has already been.
  findings.is_empty() and not is_searching
}

// A read can be ahead of the watch, so a holder's leaving may have yet to be reported. Returns the
// paths of the successors that are new since the last look.
fn Round.catch_up_on_successors(
  edit self,
  edit watched: [PlanFolder],
  held: Holdings,
  catch_up: fn() -> List<Notice>,
) -> List<Text> {
  paths = held.successor_paths().filter(path => not @caught_up_on.has(path))
  if not paths.is_empty() { confirm_tops_and_mark(edit watched, catch_up()) }
  @caught_up_on.extend(paths)
  paths
}

// Marks the files that the notices are about, once it's sure that they're from the right folders.
pub fn confirm_tops_and_mark(edit watched: [PlanFolder], gathered: [Notice]) {
  claim if succeeds { folders.confirm_tops(old watched) returned _ }

  folders.confirm_tops(watched)
  for notice in gathered {
    match notice {
      :changed(at, changes) => watched[at].note_changes(changes)
      :scanned(found, _) => for at, scan in found {
        watched[at].note_scan(scan)
        watched[at].retry_unreadable_files()
      }
    }
  }
}
