// Marks the plan files in a planner's folder that are due to be read, going by what the watch
// reports and what the scans find.
import io
import logging
import system
import unix
import ./findings { Exit, Finding, Reading }
import ./leases
import ./obstacles { Obstacles, log_obstacle }
import ./pinned_folders { PinnedFolder }
import ./scans { Obstacle, Scan, is_plan }
import ./seen_files { SeenFiles, agrees_with, has_current_stamp, has_same_contents, is_unreadable }

// Files go by their names below `top`, such as aft/12.bay.
pub type PlanFolder {
  pub readonly top: PinnedFolder,
  // With links resolved, unless that couldn't be done.
  full_path: Text,
  to_read: Set<Text> = Set(),
  // Those among them that the watch saw leave, and how. Any file there now is a new one.
  exits: Map<Text, Exit> = Map(),
  pub readonly seen: SeenFiles = SeenFiles.new(),
  pub readonly obstacles: Obstacles = Obstacles.new(),
  // When a file or an obstacle was last found to be gone, and may only have moved.
  last_loss: MonotonicTime? = none,
}
  claim every method { @top == old @top }

// Every plan file counts as changed at first.
pub fn PlanFolder.open(path: Path) -> PlanFolder {
  top = PinnedFolder.at(path, :watched)
  full_path = if Disk.real_path(path) is :ok(real) { copy real } else { path.display() }
  var folder = PlanFolder { top, full_path }
  folder.note_scan(scans.scan(path))
  folder
}

// Whether the file with this name can be any different after the change.
spec fn may_affect(change: unix.Change, name: [u8]) -> Bool {
  changed = system.escaped_name(change.name)
  change.kind is :events_lost
    or if change.is_folder { name.starts_with(changed + "/") } else { name == changed }
}

// Whether a plan that the change names is due to be read.
spec fn has_noted(to_read: Set<Text>, change: unix.Change) -> Bool {
  change.is_folder
    or not is_plan(change.name)
    or change.kind is :events_lost | :unreadable
    or any name in to_read { name == system.escaped_name(change.name) }
}

// Marks the files that have come, gone or changed, whatever the watch said of them.
pub fn PlanFolder.note_scan(edit self, scan: Scan) {
  // No file is read again without a reason, and no change is passed over.
  claim every name in @to_read {
    (old @to_read).has(name) or not agrees_with(scan, name, (old @seen).by_name.get(name))
  }

  claim if succeeds {
    every name: Text {
      agrees_with(scan, name, (old @seen).by_name.get(name))
        or @to_read.has(name)
        or has_current_stamp(name, (old @seen).by_name.get(name))
    }
  }

  claim every name in old @to_read { @to_read.has(name) }
  claim has_same_contents(@seen, old @seen)

  @note_if_changed(@seen.differences_from(scan))
  @seen.note_failed_lookups(@top, scan)
  @note_obstacles(scan.obstacles)
}

pub fn PlanFolder.scan_now(edit self) { @note_scan(scans.scan_again(@top.path)) }

// Marks any of these files that are in this folder, and have changed since they were read.
pub fn PlanFolder.confirm_files(edit self, paths: [Text]) {
  prefix = @top.path_of("")
  names = paths.filter_map(path => copy (try path.strip_prefix(prefix)))
  @note_if_changed(names.filter(name => @seen.by_name.has(name)))
}

// A scan isn't the last word. A file may have been read since, or its folder may not be listable.
fn PlanFolder.note_if_changed(edit self, names: [Text]) {
  claim every name in @to_read { (old @to_read).has(name) or names.has(name) }
  claim every name in @to_read {
    (old @to_read).has(name)
      or any SeenFiles.is_unchanged(_, _, asked) returned false { asked == name }
  }

  claim every name in names {
    @to_read.has(name) or has_current_stamp(name, @seen.by_name.get(name))
  }

  claim every name in old @to_read { @to_read.has(name) }
  claim identical(@seen, old @seen)

  for name in names {
    if not @seen.is_unchanged(@top, name) { @to_read.add(name) }
  }
}

fn PlanFolder.note_obstacles(edit self, found: Map<Text, Obstacle>) {
  for name, obstacle in found {
    if not @obstacles.is_logged(name, obstacle) { log_obstacle(@top.path_of(name), obstacle) }
  }

  has_lost_one = @obstacles.note_scan(found)
  if has_lost_one { @last_loss = Clock.monotonic() }
}

// Nothing changes about a file when a failing disk recovers.
pub fn PlanFolder.retry_unreadable_files(edit self) {
  claim every name in @to_read {
    (old @to_read).has(name) or is_unreadable(@seen.by_name.get(name))
  }

  claim every name, file in @seen.by_name { not is_unreadable(file) or @to_read.has(name) }
  claim every name in old @to_read { @to_read.has(name) }
  claim identical(self, PlanFolder { ..old self, to_read: @to_read })

  @to_read.extend(@seen.unreadable_files())
}

// Fails unless each FOLDER's path still leads to it, with one exception. A FOLDER's mode mustn't
// stop the watcher, so a path that's denied on its way through a FOLDER is let off. The scans then
// find it unreadable, like any other folder that can't be listed.
pub fn confirm_tops(watched: [PlanFolder]) {
  claim if succeeds {
    every folder in watched {
      PinnedFolder.confirm(folder.top) returned _
        or (PinnedFolder.confirm(folder.top) failed io.Error { reason: :denied, .. }
          and folder.is_reached_through(watched))
    }
  }

  for folder in watched {
    folder.top.confirm() catch io.Error(e) {
      if e.reason is not :denied or not folder.is_reached_through(watched) { fail e }
    }
  }
}

fn PlanFolder.is_reached_through(self, watched: [PlanFolder]) -> Bool {
  // To look up a path such as "plans/." or ".", Linux has to enter the very folder that it names.
  goes_through_itself = "/{@top.path.display().trim_suffix("/")}".ends_with("/.")
  goes_through_itself or watched.any(outer => @full_path.starts_with("{outer.full_path}/"))
}

// Marks the files that the watch names.
pub fn PlanFolder.note_changes(edit self, changes: [unix.Change]) {
  // Nothing is forgotten, even if the watch lost events.
  claim has_same_contents(@seen, old @seen)
  claim every name in old @to_read { @to_read.has(name) }

  // No file is read again without a reason, and no change is dropped.
  claim every name in @to_read {
    (old @to_read).has(name) or any change in changes { may_affect(change, name) }
  }

  claim if succeeds {
    every change in changes { PlanFolder.note_change(_, change) returned _ }
  }

  claim if succeeds {
    every change in changes { has_noted(@to_read, change) }
  }

  for change in changes { @note_change(change) }
}

fn PlanFolder.note_change(edit self, change: unix.Change) {
  claim every name in @to_read { (old @to_read).has(name) or may_affect(change, name) }
  claim every name in old @to_read { @to_read.has(name) }
  claim if succeeds { has_noted(@to_read, change) }
  claim if change.kind is :events_lost and succeeds { PlanFolder.note_all_files returned _ }
  claim if change.kind is :unreadable { logging.error called }
  claim if change.kind is :watch_ended { fails }

  name = system.decode_file_name(change.name)
  is_other_file = not change.is_folder and not is_plan(change.name)
  match change.kind {
    :events_lost => {
      logging.warn("the watch lost events", [("folder", "{@top.path.display()}")])
      @note_all_files()
    }
    :watch_ended => fail io.error(@top.path, :missing)
    :unreadable => @note_obstacle(name, :unreadable_folder(:denied))
    :created | :moved_here if is_other_file => @note_if_link(name)
    _ if is_other_file => {}
    // Only the file itself can say whether it's finished, so every change leads to a read. The
    // files in a folder that arrives are reported one by one, but not those in one that leaves.
    :created | :written | :closed_after_write | :metadata_changed
      | :moved_here => if not change.is_folder { @to_read.add(name) }
    :removed | :moved_away => if change.is_folder {
      inside = @seen.by_name.keys().filter(file => file.starts_with("{name}/"))
      @to_read.extend(inside)
      for file in inside { @note_exit(file, :maybe_moved) }
    } else {
      @to_read.add(name)
      @note_exit(name, if change.kind is :removed { :removed } else { :maybe_moved })
    }
  }
}

// A removal stands, even if a later file of that name is moved away.
fn PlanFolder.note_exit(edit self, name: Str, exit: Exit) {
  if @exits.get(name) is not some(:removed) { @exits[name] = exit }
}

// A lost write may have left the stamp as it was, so every file is read.
fn PlanFolder.note_all_files(edit self) {
  claim has_same_contents(@seen, old @seen)
  claim every name in old @to_read { @to_read.has(name) }

  @scan_now()
  @to_read.extend(@seen.by_name.keys())
}

// The files whose leases are worth waiting for. One that was found busy isn't waited for again.
pub fn PlanFolder.marked_and_not_busy(self) -> leases.Files {
  names = @to_read.keys().filter(name => @seen.trouble_at(name) is not some(:unreadable(:busy)))
  leases.Files { top: @top.path, names }
}

// Returns what each marked file holds now, and logs the files that it has to skip.
pub fn PlanFolder.read_marked_files(edit self) -> List<Finding> {
  // Just the files that are due are read, and then they're no longer due.
  claim before SeenFiles.read(_, _, name) { (old @to_read).has(name) }
  claim if succeeds { @to_read.is_empty() }
  claim every name: Text {
    (old @to_read).has(name) or @seen.by_name.get(name) == (old @seen).by_name.get(name)
  }

  claim if succeeds {
    every name in old @to_read { SeenFiles.read(_, _, name) returned _ }
  }

  // Whatever a read learns is passed on, and a file that's absent is passed on as having left.
  claim if succeeds {
    every SeenFiles.read(_, _, name) returned reading {
      reading is :out_of_reach or any finding in result {
        finding.reading == reading
          and finding.path == (old @top).path_of(name)
          and (reading is not :absent or finding.exit is not none)
      }
    }
  }

  var findings = List<Finding>()
  for name in replace(edit @to_read, Set()).keys().sorted() {
    reading = @seen.read(@top, name)
    exit = @exit_from(name, reading)
    if reading is :absent and exit is some(:maybe_moved) { @last_loss = Clock.monotonic() }
    if reading is not :out_of_reach or exit is not none {
      findings.push(Finding { path: @top.path_of(name), exit, reading })
    }
  }

  @exits.clear()
  findings
}

// How the name's last file left it. Returns none if it's still there, or if what's there now may
// have been saved over it. A valid plan takes the old one's place however it came.
fn PlanFolder.exit_from(self, name: Str, reading: Reading) -> Exit? {
  has_lost_its_file = match reading {
    :changed(_, _) | :unchanged(_, _) => false
    :no_plan(_) | :out_of_reach =>
      @exits.has(name) or @seen.trouble_at(name) is some(:unreadable(:link | :not_file))
    :absent => true
  }

  if has_lost_its_file { @exits.get(name) else Exit.maybe_moved } else { none }
}

fn PlanFolder.note_if_link(edit self, name: Str) {
  stat = io.Folder.open_to_read(@top.path).stat(name) catch e {
    return @note_obstacle(name, :unreadable_folder(e.reason))
  }

  if stat?.kind == :link { @note_obstacle(name, :link) }
}

fn PlanFolder.note_obstacle(edit self, name: Str, obstacle: Obstacle) {
  @obstacles.note_report(name, obstacle)
  log_obstacle(@top.path_of(name), obstacle)
}

// If so, the scans since then may have missed it at its new place.
pub fn PlanFolder.has_lost_something_since(self, time: MonotonicTime) -> Bool {
  @last_loss is some(loss) and loss >= time
}
