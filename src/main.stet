// lashwatch --state STATE FOLDER...
import cli
import error
import io
import logging
import queue
import tasks
import ./checker { Checker }
import ./folders { PlanFolder }
import ./holdings { BayFiles, Finding, Holdings }
import ./lashing
import ./notices { FolderWatch, Notice }
import ./plan_files { PlanFile }
import ./revisions { Revisions }

// Every result goes through the functions that the checker's claims are about.
claim never uses Stdout except [Checker.print, Checker.print_dispute, cli.read, cli.report]
claim never uses Checker.print except [Checker.recheck_bay]
claim never uses Checker.print_dispute except [Checker.recheck_bay]
claim never uses Checker.recheck_bay except [Checker.recheck]

// Every plan comes from the function that's proved to parse a file's whole contents.
claim never uses PlanFile.parse except [PlanFolder.read_file]
claim never uses PlanFolder.read_file except [PlanFolder.read_marked_files]
claim never uses lashing.check except [Checker.recheck_bay]

// A run has one checker, and nothing else writes over what it has saved.
claim before Checker.load(_) { not Checker.load called }
claim never uses Revisions.save except [Checker.recheck]
claim never uses files except [files.read, io.make_folders, io.lock, Revisions.save]

// Watches the bay plans in each FOLDER, and prints the stacks that exceed their lashing limits.
data Options {
  state: cli.File,  // the folder in which to remember each bay's newest revision
  folders: Folders,
}

type Folders = List<cli.File> where it.size > 0

Options is cli.Cli { state as "--state STATE", folders as "FOLDER" }

fn run(options: Options) {
  state = options.state.path()
  io.make_folders(state)
  state_at_start = io.stat(state) else fail io.error(state, :missing)

  // Two watchers would overwrite each other's revisions. The lock is on the folder, since a lock
  // file could be removed while it's held.
  _lock = io.lock("{state}/", 0s) catch io.Error { reason: :busy, .. } {
    fail error.other("another watcher is using {state.display()}")
  }

  // The watches begin before the first scan, so that no change can fall between the two.
  tops = options.folders.map(top => top.path())
  var watches = tops.map(top => FolderWatch.start(top))
  queue.Queue<Notice>.new(tops.size + 1).with_handle(inbox => {
    _ = tasks.all(
      () => notices.keep_watching(edit watches, notice => queue.put(inbox, notice)),
      () => notices.keep_scanning(tops, notice => queue.put(inbox, notice)),
      () => {
        var checker = Checker.load("{state}/revisions.json")

        // The folders are read together, so that an old copy in one isn't reported ahead of the
        // current plan in another.
        var watched = tops.map(top => PlanFolder.open(top)), held = Holdings.new()
        logging.info("watching for changes")
        loop {
          bays = read_round(edit watched, edit held)
          confirm_state(state, state_at_start)
          checker.recheck(bays)
          note(edit watched, notices.gather(inbox) else return)
        }
      },
    )
  })
}

// The lock stays with a folder, while saves follow its path. Once the two part, a save could
// overwrite another watcher's revisions.
fn confirm_state(state: Path, locked: io.Stat) {
  found = io.stat(state) else fail io.error(state, :missing)
  if not found.is_same_file(locked) {
    fail error.other("{state.display()} is no longer the folder that was locked")
  }
}

fn note(edit watched: [PlanFolder], gathered: [Notice]) {
  claim if succeeds {
    every folder in old watched { PlanFolder.confirm_top(folder) returned _ }
  }

  for folder in watched { folder.confirm_top() }
  for notice in gathered {
    match notice {
      :changed(at, changes) => watched[at].note_changes(changes)
      :scanned(found) => for at, scan in found {
        watched[at].note_scan(scan)
        watched[at].retry_unreadable_files()
      }
    }
  }
}

// Files that are gone for good, or never stop changing, mustn't hold up the results.
const max_second_looks = 8
const max_looking_time = 1s

// Reads the marked files, and returns the bays whose files changed. A bay's other files may have
// changed too, with no notice yet. Going by what they once held could make a file dispute its old
// self, or end a dispute over one that has only moved, so they get a second look.
fn read_round(edit watched: [PlanFolder], edit held: Holdings) -> List<BayFiles> {
  held.note(read_marked_files(edit watched))
  began = Clock.monotonic()
  for _ in 0..max_second_looks {
    // One scan isn't enough, since the file may move again to where the scan has already been.
    is_searching = held.is_missing_a_file()
    if is_searching {
      for edit folder in watched { folder.scan_now() }
    } else {
      paths = held.paths_to_confirm()
      for edit folder in watched { folder.confirm_files(paths) }
    }

    findings = read_marked_files(edit watched)
    if findings.is_empty() and not is_searching { break }
    held.note(findings)
    if Clock.monotonic() - began > max_looking_time { break }
  }

  held.end_round()
}

fn read_marked_files(edit watched: [PlanFolder]) -> List<Finding> {
  var findings = List<Finding>()
  for edit folder in watched { findings.append(folder.read_marked_files()) }
  findings
}

fn main() -> u8 {
  options = cli.read<Options>("lashwatch") catch e { return cli.report(e) }
  run(options) catch e { return io.report(1, "lashwatch: {e}") }
  0
}
