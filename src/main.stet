// lashwatch --state STATE FOLDER...
import cli
import error
import io
import logging
import queue
import tasks
import ./checker { Checker }
import ./folders { PlanFolder }
import ./lashing
import ./plan_files { PlanFile }
import ./revisions { Revisions }

// Every result goes through the functions that the checker's claims are about.
claim never uses Stdout except [Checker.print, cli.read, cli.report]
claim never uses Checker.print except [Checker.recheck_file]
claim never uses Checker.recheck_file except [Checker.recheck]

// Every plan comes from the function that's proved to parse a file's whole contents.
claim never uses PlanFile.parse except [PlanFolder.read_if_changed]
claim never uses PlanFolder.read_if_changed except [PlanFolder.read_changed_plans]
claim never uses lashing.check except [Checker.recheck_file]

// A run has one checker, and nothing else writes over what it has saved.
claim before Checker.load(_) { not Checker.load called }
claim never uses Revisions.save except [Checker.recheck]
claim never uses files except [files.read, io.make_folders, io.lock, Revisions.save]

// Watches the bay plans in each FOLDER, and prints the stacks that exceed their lashing limits.
data Options {
  state: cli.File,  // the folder in which to remember each bay's newest revision
  folders: Folders,
}

type Folders = List<cli.File> where it.size > 0

Options is cli.Cli { state as "--state STATE", folders as "FOLDER" }

fn run(options: Options) {
  state = options.state.path()
  io.make_folders(state)
  state_at_start = io.stat(state) else fail io.error(state, :missing)

  // Two watchers would overwrite each other's revisions. The lock is on the folder, since a lock
  // file could be removed while it's held.
  _lock = io.lock("{state}/", 0s) catch io.Error { reason: :busy, .. } {
    fail error.other("another watcher is using {state.display()}")
  }

  // Each folder has a task that reads it, and one task checks and prints for them all.
  queue.Queue<List<PlanFile>>.new(options.folders.size).with_handle(changed => {
    _ = tasks.all(
      () => watch_folders(options.folders, files => queue.put(changed, files)),
      () => {
        var bays = Checker.load("{state}/revisions.json")
        while queue.pop(changed) is :ok(files) {
          confirm_state(state, state_at_start)
          bays.recheck(files)
        }
      },
    )
  })
}

// The lock stays with a folder, while saves follow its path. Once the two part, a save could
// overwrite another watcher's revisions.
fn confirm_state(state: Path, locked: io.Stat) {
  found = io.stat(state) else fail io.error(state, :missing)
  if not found.is_same_file(locked) {
    fail error.other("{state.display()} is no longer the folder that was locked")
  }
}

// `send` returns false once the program is stopping.
fn watch_folders(tops: [cli.File], send: concurrent fn(take List<PlanFile>) -> Bool) {
  var watched = tops.map(top => PlanFolder.open(top.path()))

  // The first plans are sent together, so that an old copy in one folder isn't reported ahead of
  // the current plan in another.
  var files = List<PlanFile>()
  for edit folder in watched { files.append(folder.read_changed_plans()) }
  if not send(files) { return }

  logging.info("watching for changes")
  tasks.each(edit watched, (_, edit folder) => {
    while folder.wait_for_changes() and send(folder.read_changed_plans()) {}
  })
}

fn main() -> u8 {
  options = cli.read<Options>("lashwatch") catch e { return cli.report(e) }
  run(options) catch e { return io.report(1, "lashwatch: {e}") }
  0
}
