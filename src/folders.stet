// Watches a planner's folder, and reads the plan files that change in it.
import error
import file_watch
import io
import logging
import system
import tasks
import unix
import ./plan_files { PlanFile }
import ./plan_format { spells }
import ./plans { Plan }

// A save is a burst of changes. Waiting this long lets one read cover them all.
const settling_time = 50ms

// No change is reported when a failing disk recovers, or when a folder above the top is moved. So
// the watcher looks for those this often.
const recheck_interval = 5s

// Files go by their names below `top`, such as aft/12.bay.
pub unique type PlanFolder {
  top: Path,
  top_at_start: io.Stat,
  watch: file_watch.TreeWatch,
  to_read: Set<Text> = Set(),
  seen: Map<Text, SeenFile> = Map(),
}

type SeenFile {
  // A partial file leaves this alone, so saving the same plan again doesn't count as a change.
  finished_contents: List<u8>? = none,
  // What's wrong with the file now. It's logged once, and not at each write.
  trouble: Trouble? = none,
}

type Trouble = unreadable(system.FsError) | refused(plans.Problem)

// Every plan file counts as changed at first.
pub fn PlanFolder.open(top: Path) -> PlanFolder {
  top_at_start = io.stat(top) else fail io.error(top, :missing)

  // The watch begins before the listing, so that no change can fall between the two.
  watch = file_watch.watch_tree_filtered(top, [], is_ignored)
  var folder = PlanFolder { top, top_at_start, watch }
  folder.note_all_files()
  folder
}

// Tools keep their drafts and backups under hidden names, or add to the extension.
fn is_hidden(path: [u8]) -> Bool { path.split('/').any(name => name.starts_with(".")) }
fn is_plan(path: [u8]) -> Bool { path.lower_ascii().ends_with(".bay") }

// A name that isn't a plan's is watched too, since it may be a link to a folder of plans.
fn is_ignored(path: [u8], _is_folder: Bool) -> Bool { is_hidden(path) }

// Whether the file with this name can be any different after the change.
spec fn may_affect(change: unix.Change, name: [u8]) -> Bool {
  changed = system.escaped_name(change.name)
  change.kind is :events_lost
    or if change.is_folder { name.starts_with(changed + "/") } else { name == changed }
}

// Whether a plan that the change names is due to be read.
spec fn has_noted(to_read: Set<Text>, change: unix.Change) -> Bool {
  change.is_folder
    or not is_plan(change.name)
    or change.kind is :events_lost | :unreadable
    or any name in to_read { name == system.escaped_name(change.name) }
}

spec fn is_unreadable(file: SeenFile?) -> Bool {
  file is some(seen) and seen.trouble is some(:unreadable(_))
}

spec fn last_finished(file: SeenFile?) -> List<u8>? { (try file).finished_contents }

spec fn has_same_contents(now: Map<Text, SeenFile>, earlier: Map<Text, SeenFile>) -> Bool {
  every name: Text {
    last_finished(now.get(name)) == last_finished(earlier.get(name))
  }
}

// Waits until there may be something to read. Returns false if the task was canceled.
pub fn PlanFolder.wait_for_changes(edit self) -> Bool {
  // No file is read again without a reason.
  claim if succeeds {
    every name in @to_read {
      (old @to_read).has(name)
        or is_unreadable((old @seen).get(name))
        or any file_watch.TreeWatch.next_skipping(_, _) returned some(changes) {
          any change in changes { may_affect(change, name) }
        }
    }
  }

  // No change is dropped, and an unreadable file is tried again.
  claim if succeeds { file_watch.TreeWatch.next_skipping returned _ }
  claim if succeeds {
    after file_watch.TreeWatch.next_skipping(_, _) returned some(changes) {
      PlanFolder.note_changes(_, changes) returned _
        and every change in changes { has_noted(@to_read, change) }
    }
  }

  claim if succeeds {
    every name, file in old @seen { not is_unreadable(file) or @to_read.has(name) }
  }

  // Nothing is forgotten, even if the watch lost events.
  claim every name in old @to_read { @to_read.has(name) }
  claim has_same_contents(@seen, old @seen)

  // It goes on only if it has seen that the path still leads to the folder that's watched.
  claim if succeeds and result {
    any io.stat(path) returned some(found) { path == @top and found.is_same_file(@top_at_start) }
  }

  claim @top == old @top and @top_at_start == old @top_at_start

  unreadable = @unreadable_files()
  changes = tasks.limit_waits(recheck_interval, () => @watch.next_skipping(is_ignored))
  @note_changes(changes else [])
  @to_read.extend(unreadable)
  if tasks.sleep(settling_time) is not :woke { return false }
  @confirm_top()
  true
}

fn PlanFolder.unreadable_files(self) -> List<Text> {
  claim every name in result { is_unreadable(@seen.get(name)) }
  claim every name, file in @seen { not is_unreadable(file) or result.has(name) }

  @seen.filter_map((name, file) => if file.trouble is some(:unreadable(_)) {
    copy name
  } else {
    none
  })
}

// The watch follows a folder, while reads follow its path. Once the two part, plans would go
// unseen. So a path that can't be looked up is a failure too, since it may lead anywhere.
fn PlanFolder.confirm_top(self) {
  top = io.stat(@top) else fail io.error(@top, :missing)
  if not top.is_same_file(@top_at_start) {
    fail error.other("{@top.display()} is no longer the folder that was being watched")
  }
}

fn PlanFolder.note_changes(edit self, changes: [unix.Change]) {
  claim has_same_contents(@seen, old @seen)
  claim every name in @to_read {
    (old @to_read).has(name) or any change in changes { may_affect(change, name) }
  }

  claim if succeeds {
    every change in changes { PlanFolder.note_change(_, change) returned _ }
  }

  claim if succeeds {
    every change in changes { has_noted(@to_read, change) }
  }

  for at, change in changes {
    invariant every earlier in changes[..at] { has_noted(@to_read, earlier) }

    @note_change(change)
  }
}

fn PlanFolder.note_change(edit self, change: unix.Change) {
  claim every name in @to_read { (old @to_read).has(name) or may_affect(change, name) }
  claim every name in old @to_read { @to_read.has(name) }
  claim if succeeds { has_noted(@to_read, change) }
  claim if change.kind is :events_lost and succeeds { PlanFolder.note_all_files returned _ }
  claim if change.kind is :unreadable { logging.error called }
  claim if change.kind is :watch_ended { fails }

  name = system.decode_file_name(change.name)
  is_other_file = not change.is_folder and not is_plan(change.name)
  match change.kind {
    :events_lost => {
      logging.warn("the watch lost events", [("folder", "{@top.display()}")])
      @note_all_files()
    }
    :watch_ended => fail io.error(@top, :missing)
    :unreadable => @log_unreadable_folder(name, :denied)
    :created | :moved_here if is_other_file => @log_if_link(name)
    _ if is_other_file => {}
    // Only the file itself can say whether it's finished, so every change leads to a read. The
    // files in a folder that arrives are reported one by one, but not those in one that leaves.
    :created | :written | :closed_after_write | :metadata_changed
      | :moved_here => if not change.is_folder { @to_read.add(name) }
    :removed | :moved_away => if change.is_folder {
      @to_read.extend(@seen.keys().filter(file => file.starts_with("{name}/")))
    } else {
      @to_read.add(name)
    }
  }
}

// This doesn't use `io.walk`, where one entry that can't be looked up hides all those beside it.
fn PlanFolder.note_all_files(edit self) {
  claim has_same_contents(@seen, old @seen)
  claim every name in old @to_read { @to_read.has(name) }

  top = io.Folder.open_to_read(@top)
  var names = top.list_names()
  while names.pop() is some(name) {
    if not is_hidden(name) { names.append(@note_entry(top, name)) }
  }

  // Some of these may be gone.
  @to_read.extend(@seen.keys())
}

// Returns the names inside it, if it's a folder. A folder may be named like a plan.
fn PlanFolder.note_entry(edit self, top: io.Folder, name: Str) -> List<Text> {
  stat = top.stat(name) catch e {
    if is_plan(name) {
      @note_trouble(name, :unreadable(e.reason))
    } else {
      @log_unreadable_folder(name, e.reason)
    }

    none
  }

  if stat?.kind != :folder {
    if is_plan(name) { @to_read.add(name) } else if stat?.kind == :link { @log_link(name) }
    return []
  }

  entries = top.list_names(name) catch e {
    @log_unreadable_folder(name, e.reason)
    return []
  }

  entries.map(entry => "{name}/{entry}")
}

// Returns the finished plans that have changed, and logs the files that it has to skip.
pub fn PlanFolder.read_changed_plans(edit self) -> List<PlanFile> {
  // Just the files that are due are read, and then they're no longer due.
  claim before PlanFolder.read_if_changed(_, name) { (old @to_read).has(name) }
  claim if succeeds { @to_read.is_empty() }
  claim every name: Text {
    (old @to_read).has(name) or @seen.get(name) == (old @seen).get(name)
  }

  claim if succeeds {
    every name in old @to_read { PlanFolder.read_if_changed(_, name) returned _ }
  }

  claim if succeeds {
    every PlanFolder.read_if_changed(_, _) returned found {
      if found is some(file) { result.has(file) }
    }
  }

  var files = List<PlanFile>()
  for name in replace(edit @to_read, Set()).keys().sorted() {
    if @read_if_changed(name) is some(file) { files.push(file) }
  }

  files
}

spec fn was_last_finished_as(file: SeenFile?, contents: [u8]) -> Bool {
  last_finished(file) is some(last) and last == contents
}

spec fn trouble_of(file: SeenFile?) -> Trouble? { (try file).trouble }

spec fn was_found_gone() -> Bool {
  io.Folder.read failed io.Error { reason: :missing | :not_folder | :is_folder, .. }
    or io.Folder.open_to_read failed io.Error { reason: :missing | :not_folder | :is_folder, .. }
}

fn PlanFolder.read_if_changed(edit self, name: Str) -> PlanFile? {
  // The file is read afresh, whatever was wrong with it before.
  claim if succeeds {
    io.Folder.read(_, name, _) called or io.Folder.open_to_read failed _
  }

  // A plan is made from all that was read, and from nothing else.
  claim if succeeds and result is some(file) {
    any io.Folder.read(_, from, _) returned contents { from == name and file.contents == contents }
  }

  // A valid plan is passed on exactly if it has changed, and it's remembered for next time.
  spec earlier = (old @seen).get(name)
  claim if succeeds {
    every io.Folder.read(_, _, _) returned contents {
      every plan: Plan {
        if spells(contents, plan) {
          (result is none) == was_last_finished_as(earlier, contents)
            and was_last_finished_as(@seen.get(name), contents)
        }
      }
    }
  }

  // A partial or unreadable file keeps its last finished contents, and so do all the others.
  claim last_finished(@seen.get(name)) == last_finished(earlier)
    or was_found_gone()
    or PlanFile.parse returned _
    or PlanFile.parse failed :invalid(_, _)
  claim every other: Text { other == name or @seen.get(other) == (old @seen).get(other) }

  // A file is skipped only if it's gone, unchanged or in trouble, and new trouble is logged.
  claim if succeeds and result is none {
    was_found_gone()
      or trouble_of(@seen.get(name)) is not none
      or any io.Folder.read(_, from, _) returned contents {
        from == name and was_last_finished_as(earlier, contents)
      }
  }

  // Its trouble is what this read found. Trouble that's over would keep the next out of the log.
  claim if PlanFile.parse returned _ { trouble_of(@seen.get(name)) is none }
  claim if PlanFile.parse failed :no_marker | :marker_of_other_revision {
    trouble_of(@seen.get(name)) is some(:refused(:no_marker | :marker_of_other_revision))
  }

  claim if succeeds and not io.Folder.read returned _ {
    was_found_gone() or is_unreadable(@seen.get(name))
  }

  claim if trouble_of(@seen.get(name)) is some(trouble) and trouble_of(earlier) != trouble {
    log_trouble(_, trouble) called
  }

  // A Folder follows no link, which matters because a change to a link's target isn't reported.
  contents = io.Folder.open_to_read(@top).read(name) catch e {
    match e.reason {
      :missing | :not_folder | :is_folder => @seen.swap_remove(name)
      :canceled => fail e
      else => @note_trouble(name, :unreadable(e.reason))
    }

    return none
  }

  file = PlanFile.parse(@path_of(name), contents) catch problem {
    // Each attempt to mend an invalid plan gets an answer, even if that's the same answer.
    if problem is :invalid(_, _) and not @note_finished(name, contents) { return none }
    @note_trouble(name, :refused(problem))
    return none
  }

  if @note_finished(name, contents) { file } else { none }
}

// Returns whether the file has changed since it was last finished.
fn PlanFolder.note_finished(edit self, name: Str, take contents: List<u8>) -> Bool {
  edit file = @seen.get_or_insert(name, SeenFile {})
  file.trouble = none
  if file.finished_contents == contents { return false }
  file.finished_contents = contents
  true
}

fn PlanFolder.note_trouble(edit self, name: Str, trouble: Trouble) {
  edit file = @seen.get_or_insert(name, SeenFile {})
  if file.trouble == trouble { return }
  file.trouble = trouble
  log_trouble(@path_of(name), trouble)
}

fn PlanFolder.path_of(self, name: Str) -> Text { "{@top.display().trim_suffix("/")}/{name}" }

fn PlanFolder.log_unreadable_folder(self, name: Str, reason: system.FsError) {
  logging.error("can't read a folder", [("folder", "{@path_of(name)}"), ("reason", "{reason}")])
}

fn PlanFolder.log_if_link(self, name: Str) {
  stat = io.Folder.open_to_read(@top).stat(name) catch e {
    return @log_unreadable_folder(name, e.reason)
  }

  if stat?.kind == :link { @log_link(name) }
}

// Its target may be outside what the program may read, so there's no telling whether it's a folder.
fn PlanFolder.log_link(self, name: Str) {
  logging.warn("skipped a link, and any plans behind it", [("link", "{@path_of(name)}")])
}

fn log_trouble(path: Str, trouble: Trouble) {
  claim logging.warn called or logging.error called

  file: (LogLine, LogLine) = ("file", "{path}")
  match trouble {
    :unreadable(reason) => logging.error("can't read a plan", [file, ("reason", "{reason}")])
    :refused(:no_marker) => logging.warn("skipped a partial file: no closing marker", [file])
    :refused(:marker_of_other_revision) =>
      logging.warn("skipped a partial file: its marker is another revision's", [file])
    :refused(:invalid(line_number, expected)) => logging.error("can't check an invalid plan", [
      file,
      ("line", "{line_number}"),
      ("expected", "{expected.form}"),
    ])
  }
}
