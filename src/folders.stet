// Keeps track of the plan files in a planner's folder, and reads those that change.
import io
import logging
import system
import unix
import ./findings { Exit, Finding, Reading }
import ./leases
import ./obstacles { Obstacles, log_obstacle }
import ./pinned_folders { PinnedFolder }
import ./plan_files { PlanFile }
import ./plan_format { spells }
import ./plans { Plan }
import ./scans { FileId, Identity, Obstacle, Place, Scan, Stamp, is_plan }
import ./status { Reason }
import ./suspects { Suspect }

// Files go by their names below `top`, such as aft/12.bay.
pub type PlanFolder {
  pub readonly top: PinnedFolder,
  // With links resolved, unless that couldn't be done.
  full_path: Text,
  to_read: Set<Text> = Set(),
  // Those among them that the watch saw leave, and how. Any file there now is a new one.
  exits: Map<Text, Exit> = Map(),
  seen: Map<Text, SeenFile> = Map(),
  obstacles: Obstacles = Obstacles.new(),
  // When a file or an obstacle was last found to be gone, and may only have moved.
  last_loss: MonotonicTime? = none,
}
  claim every method { @top == old @top }

type SeenFile {
  // From just before it was last read, so a write during that read shows at the next scan.
  stamp: Stamp? = none,
  // A partial file leaves this alone, so saving the same plan again doesn't count as a change.
  finished_contents: List<u8>? = none,
  // What's wrong with the file now. It's logged once, and not at each write.
  trouble: Trouble? = none,
}

type Trouble = unreadable(system.FsError) | refused(plans.Problem)

// Every plan file counts as changed at first.
pub fn PlanFolder.open(path: Path) -> PlanFolder {
  top = PinnedFolder.at(path, :watched)
  full_path = if Disk.real_path(path) is :ok(real) { copy real } else { path.display() }
  var folder = PlanFolder { top, full_path }
  folder.note_scan(scans.scan(path))
  folder
}

// Whether the file with this name can be any different after the change.
spec fn may_affect(change: unix.Change, name: [u8]) -> Bool {
  changed = system.escaped_name(change.name)
  change.kind is :events_lost
    or if change.is_folder { name.starts_with(changed + "/") } else { name == changed }
}

// Whether a plan that the change names is due to be read.
spec fn has_noted(to_read: Set<Text>, change: unix.Change) -> Bool {
  change.is_folder
    or not is_plan(change.name)
    or change.kind is :events_lost | :unreadable
    or any name in to_read { name == system.escaped_name(change.name) }
}

spec fn is_unreadable(file: SeenFile?) -> Bool {
  file is some(seen) and seen.trouble is some(:unreadable(_))
}

spec fn last_finished(file: SeenFile?) -> List<u8>? { (try file).finished_contents }

spec fn has_same_contents(now: Map<Text, SeenFile>, earlier: Map<Text, SeenFile>) -> Bool {
  every name: Text {
    last_finished(now.get(name)) == last_finished(earlier.get(name))
  }
}

spec fn last_stamp(file: SeenFile?) -> Stamp? { (try file).stamp }

spec fn has_current_stamp(name: Str, file: SeenFile?) -> Bool {
  any scans.stamp_of(_, looked_up) returned stamp {
    looked_up == name and last_stamp(file) == stamp
  }
}

// Whether the scan found the file just as it was when it was last read, or agrees that there's
// none.
spec fn agrees_with(scan: Scan, name: Str, file: SeenFile?) -> Bool {
  match scan.plans.get(name) {
    some(:found(stamp)) => last_stamp(file) == stamp
    some(:failed(_)) => false
    none => file is none
  }
}

// Marks the files that have come, gone or changed, whatever the watch said of them.
pub fn PlanFolder.note_scan(edit self, scan: Scan) {
  // No file is read again without a reason, and no change is passed over.
  claim every name in @to_read {
    (old @to_read).has(name) or not agrees_with(scan, name, (old @seen).get(name))
  }

  claim if succeeds {
    every name: Text {
      agrees_with(scan, name, (old @seen).get(name))
        or @to_read.has(name)
        or has_current_stamp(name, (old @seen).get(name))
    }
  }

  claim every name in old @to_read { @to_read.has(name) }
  claim has_same_contents(@seen, old @seen)

  @note_if_changed(@differences_from(scan))
  @note_failed_lookups(scan)
  @note_obstacles(scan.obstacles)
}

fn PlanFolder.differences_from(self, scan: Scan) -> List<Text> {
  claim every name: Text {
    result.has(name) == not agrees_with(scan, name, @seen.get(name))
  }

  var names = @seen.keys().filter(name => not scan.plans.has(name))
  for name, lookup in scan.plans {
    if not (lookup is :found(stamp) and @seen.get(name)?.stamp == stamp) { names.push(name) }
  }

  names
}

pub fn PlanFolder.scan_now(edit self) { @note_scan(scans.scan_again(@top.path)) }

// Marks any of these files that are in this folder, and have changed since they were read.
pub fn PlanFolder.confirm_files(edit self, paths: [Text]) {
  prefix = @top.path_of("")
  names = paths.filter_map(path => copy (try path.strip_prefix(prefix)))
  @note_if_changed(names.filter(name => @seen.has(name)))
}

// A scan isn't the last word. A file may have been read since, or its folder may not be listable.
fn PlanFolder.note_if_changed(edit self, names: [Text]) {
  claim every name in @to_read { (old @to_read).has(name) or names.has(name) }
  claim every name in @to_read {
    (old @to_read).has(name)
      or any PlanFolder.is_unchanged(_, asked) returned false { asked == name }
  }

  claim every name in names {
    @to_read.has(name) or has_current_stamp(name, @seen.get(name))
  }

  claim every name in old @to_read { @to_read.has(name) }
  claim identical(@seen, old @seen)

  for name in names {
    if not @is_unchanged(name) { @to_read.add(name) }
  }
}

fn PlanFolder.is_unchanged(self, name: Str) -> Bool {
  claim result == has_current_stamp(name, @seen.get(name))

  last = @seen.get(name)?.stamp else return false
  now = scans.stamp_of(io.Folder.open_to_read(@top.path), name) catch _ { return false }
  now == last
}

// This doesn't leave the logging to the read, which would pass over a folder with a plan's name.
fn PlanFolder.note_failed_lookups(edit self, scan: Scan) {
  claim has_same_contents(@seen, old @seen) and identical(@to_read, old @to_read)

  for name, lookup in scan.plans {
    :failed(reason) = lookup else continue
    if reason is not :missing and @seen.get(name)?.trouble is not some(:unreadable(_)) {
      @note_trouble(name, :unreadable(reason))
    }
  }
}

fn PlanFolder.note_obstacles(edit self, found: Map<Text, Obstacle>) {
  for name, obstacle in found {
    if not @obstacles.is_logged(name, obstacle) { log_obstacle(@top.path_of(name), obstacle) }
  }

  has_lost_one = @obstacles.note_scan(found)
  if has_lost_one { @last_loss = Clock.monotonic() }
}

// Nothing changes about a file when a failing disk recovers.
pub fn PlanFolder.retry_unreadable_files(edit self) {
  claim every name in @to_read { (old @to_read).has(name) or is_unreadable(@seen.get(name)) }
  claim every name, file in @seen { not is_unreadable(file) or @to_read.has(name) }
  claim every name in old @to_read { @to_read.has(name) }
  claim identical(self, PlanFolder { ..old self, to_read: @to_read })

  @to_read.extend(@unreadable_files())
}

fn PlanFolder.unreadable_files(self) -> List<Text> {
  claim every name in result { is_unreadable(@seen.get(name)) }
  claim every name, file in @seen { not is_unreadable(file) or result.has(name) }

  @seen.filter_map((name, file) => if file.trouble is some(:unreadable(_)) {
    copy name
  } else {
    none
  })
}

// Fails unless each FOLDER's path still leads to it, with one exception. A FOLDER's mode mustn't
// stop the watcher, so a path that's denied on its way through a FOLDER is let off. The scans then
// find it unreadable, like any other folder that can't be listed.
pub fn confirm_tops(watched: [PlanFolder]) {
  claim if succeeds {
    every folder in watched {
      PinnedFolder.confirm(folder.top) returned _
        or (PinnedFolder.confirm(folder.top) failed io.Error { reason: :denied, .. }
          and folder.is_reached_through(watched))
    }
  }

  for folder in watched {
    folder.top.confirm() catch io.Error(e) {
      if e.reason is not :denied or not folder.is_reached_through(watched) { fail e }
    }
  }
}

fn PlanFolder.is_reached_through(self, watched: [PlanFolder]) -> Bool {
  // To look up a path such as "plans/." or ".", Linux has to enter the very folder that it names.
  goes_through_itself = "/{@top.path.display().trim_suffix("/")}".ends_with("/.")
  goes_through_itself or watched.any(outer => @full_path.starts_with("{outer.full_path}/"))
}

// Marks the files that the watch names.
pub fn PlanFolder.note_changes(edit self, changes: [unix.Change]) {
  // Nothing is forgotten, even if the watch lost events.
  claim has_same_contents(@seen, old @seen)
  claim every name in old @to_read { @to_read.has(name) }

  // No file is read again without a reason, and no change is dropped.
  claim every name in @to_read {
    (old @to_read).has(name) or any change in changes { may_affect(change, name) }
  }

  claim if succeeds {
    every change in changes { PlanFolder.note_change(_, change) returned _ }
  }

  claim if succeeds {
    every change in changes { has_noted(@to_read, change) }
  }

  for change in changes { @note_change(change) }
}

fn PlanFolder.note_change(edit self, change: unix.Change) {
  claim every name in @to_read { (old @to_read).has(name) or may_affect(change, name) }
  claim every name in old @to_read { @to_read.has(name) }
  claim if succeeds { has_noted(@to_read, change) }
  claim if change.kind is :events_lost and succeeds { PlanFolder.note_all_files returned _ }
  claim if change.kind is :unreadable { logging.error called }
  claim if change.kind is :watch_ended { fails }

  name = system.decode_file_name(change.name)
  is_other_file = not change.is_folder and not is_plan(change.name)
  match change.kind {
    :events_lost => {
      logging.warn("the watch lost events", [("folder", "{@top.path.display()}")])
      @note_all_files()
    }
    :watch_ended => fail io.error(@top.path, :missing)
    :unreadable => @note_obstacle(name, :unreadable_folder(:denied))
    :created | :moved_here if is_other_file => @note_if_link(name)
    _ if is_other_file => {}
    // Only the file itself can say whether it's finished, so every change leads to a read. The
    // files in a folder that arrives are reported one by one, but not those in one that leaves.
    :created | :written | :closed_after_write | :metadata_changed
      | :moved_here => if not change.is_folder { @to_read.add(name) }
    :removed | :moved_away => if change.is_folder {
      inside = @seen.keys().filter(file => file.starts_with("{name}/"))
      @to_read.extend(inside)
      for file in inside { @note_exit(file, :maybe_moved) }
    } else {
      @to_read.add(name)
      @note_exit(name, if change.kind is :removed { :removed } else { :maybe_moved })
    }
  }
}

// A removal stands, even if a later file of that name is moved away.
fn PlanFolder.note_exit(edit self, name: Str, exit: Exit) {
  if @exits.get(name) is not some(:removed) { @exits[name] = exit }
}

// A lost write may have left the stamp as it was, so every file is read.
fn PlanFolder.note_all_files(edit self) {
  claim has_same_contents(@seen, old @seen)
  claim every name in old @to_read { @to_read.has(name) }

  @scan_now()
  @to_read.extend(@seen.keys())
}

// The files whose leases are worth waiting for. One that was found busy isn't waited for again.
pub fn PlanFolder.marked_and_not_busy(self) -> leases.Files {
  names = @to_read.keys().filter(name => @seen.get(name)?.trouble is not some(:unreadable(:busy)))
  leases.Files { top: @top.path, names }
}

// Only the opening is hurried, so a large file or a slow disk takes as long as it needs.
fn read_at_once(top: io.Folder, name: Str, edit identity: Identity) -> List<u8> {
  claim io.Folder.open(_, name) called and io.Folder.open.calls.size == 1
  claim if succeeds {
    any io.File.read_all(_, _) returned contents { result == contents }
  }

  file = leases.open_at_once(top, name)
  identity.update_from(file)
  file.read_all()
}

// Returns what each marked file holds now, and logs the files that it has to skip.
pub fn PlanFolder.read_marked_files(edit self) -> List<Finding> {
  // Just the files that are due are read, and then they're no longer due.
  claim before PlanFolder.read_file(_, name) { (old @to_read).has(name) }
  claim if succeeds { @to_read.is_empty() }
  claim every name: Text {
    (old @to_read).has(name) or @seen.get(name) == (old @seen).get(name)
  }

  claim if succeeds {
    every name in old @to_read { PlanFolder.read_file(_, name) returned _ }
  }

  // Whatever a read learns is passed on, and a file that's absent is passed on as having left.
  claim if succeeds {
    every PlanFolder.read_file(_, name) returned reading {
      reading is :out_of_reach or any finding in result {
        finding.reading == reading
          and finding.path == (old @top).path_of(name)
          and (reading is not :absent or finding.exit is not none)
      }
    }
  }

  var findings = List<Finding>()
  for name in replace(edit @to_read, Set()).keys().sorted() {
    reading = @read_file(name)
    exit = @exit_from(name, reading)
    if reading is :absent and exit is some(:maybe_moved) { @last_loss = Clock.monotonic() }
    if reading is not :out_of_reach or exit is not none {
      findings.push(Finding { path: @top.path_of(name), exit, reading })
    }
  }

  @exits.clear()
  findings
}

// How the name's last file left it. Returns none if it's still there, or if what's there now may
// have been saved over it. A valid plan takes the old one's place however it came.
fn PlanFolder.exit_from(self, name: Str, reading: Reading) -> Exit? {
  has_lost_its_file = match reading {
    :changed(_, _) | :unchanged(_, _) => false
    :no_plan(_) | :out_of_reach =>
      @exits.has(name) or @seen.get(name)?.trouble is some(:unreadable(:link | :not_file))
    :absent => true
  }

  if has_lost_its_file { @exits.get(name) else Exit.maybe_moved } else { none }
}

spec fn was_last_finished_as(file: SeenFile?, contents: [u8]) -> Bool {
  last_finished(file) is some(last) and last == contents
}

spec fn trouble_of(file: SeenFile?) -> Trouble? { (try file).trouble }

spec fn was_found_gone() -> Bool {
  read_at_once failed io.Error { reason: :missing | :not_folder | :is_folder, .. }
    or scans.identify failed io.Error { reason: :missing | :not_folder | :is_folder, .. }
    or io.Folder.open_to_read failed io.Error { reason: :missing | :not_folder | :is_folder, .. }
}

fn PlanFolder.read_file(edit self, name: Str) -> Reading {
  // The file is read afresh, whatever was wrong with it before.
  claim if succeeds {
    read_at_once(_, name, _) called or io.Folder.open_to_read failed _ or scans.identify failed _
  }

  // A plan is made from all that was read, and from nothing else.
  claim if succeeds and result is :changed(file, _) | :unchanged(file, _) {
    any read_at_once(_, from, _) returned contents { from == name and file.contents == contents }
  }

  // A valid plan is passed on, as changed exactly if it has, and it's remembered for next time.
  spec earlier = (old @seen).get(name)
  claim if succeeds {
    every read_at_once(_, _, _) returned contents {
      every plan: Plan {
        if spells(contents, plan) {
          result is :changed(_, _) | :unchanged(_, _)
            and (result is :unchanged(_, _)) == was_last_finished_as(earlier, contents)
            and was_last_finished_as(@seen.get(name), contents)
        }
      }
    }
  }

  // A partial or unreadable file keeps its last finished contents, and so do all the others.
  claim last_finished(@seen.get(name)) == last_finished(earlier)
    or was_found_gone()
    or PlanFile.parse returned _
    or PlanFile.parse failed :invalid(_, _)
  claim every other: Text { other == name or @seen.get(other) == (old @seen).get(other) }

  // A file is skipped only if it's gone, unchanged or in trouble, and new trouble is logged.
  claim if succeeds and result is not :changed(_, _) {
    was_found_gone()
      or trouble_of(@seen.get(name)) is not none
      or any read_at_once(_, from, _) returned contents {
        from == name and was_last_finished_as(earlier, contents)
      }
  }

  // A file is said to be absent exactly if it is, so being partial, invalid or unreadable ends no
  // dispute.
  claim if succeeds { (result is :absent) == was_found_gone() }

  // Its trouble is what this read found. Trouble that's over would keep the next out of the log.
  claim if PlanFile.parse returned _ { trouble_of(@seen.get(name)) is none }
  claim if PlanFile.parse failed :no_marker | :marker_of_other_revision {
    trouble_of(@seen.get(name)) is some(:refused(:no_marker | :marker_of_other_revision))
  }

  claim if PlanFile.parse failed :invalid(_, _) {
    trouble_of(@seen.get(name)) is some(:refused(:invalid(_, _)))
  }

  claim if succeeds and not read_at_once returned _ {
    was_found_gone() or is_unreadable(@seen.get(name))
  }

  // An invalid plan that's saved unchanged has been logged already.
  claim if trouble_of(@seen.get(name)) is some(trouble) and trouble_of(earlier) != trouble {
    log_trouble(_, trouble) called
      or (trouble is :refused(:invalid(_, _))
        and any read_at_once(_, _, _) returned contents { was_last_finished_as(earlier, contents) })
  }

  // The stamp that's kept is never newer than the contents, or a scan could miss a change.
  claim before scans.stamp_of(_, _) { not read_at_once called }
  claim not read_at_once returned _ or has_current_stamp(name, @seen.get(name))

  // A Folder follows no link, which matters because a change to a link's target isn't reported.
  folder = io.Folder.open_to_read(@top.path) catch e { return @note_failure(name, e, none) }
  var identity = scans.identify(folder, name) catch e { return @note_failure(name, e, none) }
  @seen.get_or_insert(name, SeenFile {}).stamp = identity.stamp
  contents = read_at_once(folder, name, edit identity) catch e {
    return @note_failure(name, e, identity)
  }

  file = PlanFile.parse(@top.path_of(name), contents) catch problem {
    trouble = Trouble.refused(problem)
    if problem is :invalid(_, _) {
      // Each attempt to mend an invalid plan gets an answer, even if that's the same answer.
      is_changed = @note_finished(name, contents, trouble)
      if is_changed { log_trouble(@top.path_of(name), trouble) }
    } else {
      @note_trouble(name, trouble)
    }

    return :no_plan(identity)
  }

  is_changed = @note_finished(name, contents, trouble: none)
  if is_changed { :changed(file, identity) } else { :unchanged(file, identity) }
}

// There's an identity if the file was looked up before the failure.
fn PlanFolder.note_failure(
  edit self,
  name: Str,
  failure: io.Error,
  identity: Identity?,
) -> Reading {
  match failure.reason {
    :missing | :not_folder | :is_folder => {
      @seen.swap_remove(name)
      :absent
    }
    :canceled => fail failure
    else => {
      @note_trouble(name, :unreadable(failure.reason))
      if identity is some(known) { :no_plan(known) } else { :out_of_reach }
    }
  }
}

// Returns whether the file has changed since it was last finished.
fn PlanFolder.note_finished(
  edit self,
  name: Str,
  take contents: List<u8>,
  trouble: Trouble?,
) -> Bool {
  edit file = @seen.get_or_insert(name, SeenFile {})
  file.trouble = trouble
  if file.finished_contents == contents { return false }
  file.finished_contents = contents
  true
}

fn PlanFolder.note_trouble(edit self, name: Str, trouble: Trouble) {
  edit file = @seen.get_or_insert(name, SeenFile {})
  if file.trouble == trouble { return }
  file.trouble = trouble
  log_trouble(@top.path_of(name), trouble)
}

fn PlanFolder.note_if_link(edit self, name: Str) {
  stat = io.Folder.open_to_read(@top.path).stat(name) catch e {
    return @note_obstacle(name, :unreadable_folder(e.reason))
  }

  if stat?.kind == :link { @note_obstacle(name, :link) }
}

fn PlanFolder.note_obstacle(edit self, name: Str, obstacle: Obstacle) {
  @obstacles.note_report(name, obstacle)
  log_obstacle(@top.path_of(name), obstacle)
}

// If so, the scans since then may have missed it at its new place.
pub fn PlanFolder.has_lost_something_since(self, time: MonotonicTime) -> Bool {
  @last_loss is some(loss) and loss >= time
}

// Returns everything here that may hide a plan.
pub fn PlanFolder.suspects(self) -> List<Suspect> {
  claim result.is_empty() == @hides_nothing()

  var found = List<Suspect>()
  for name, file in @seen {
    if file.trouble is some(trouble) { found.push(@suspect(name, reason_for(trouble))) }
  }

  for (name, obstacle) in @obstacles.list() {
    found.push(@suspect(name, if obstacle is :link { :link } else { :unreadable }))
  }

  found
}

pub spec fn PlanFolder.hides_nothing(self) -> Bool {
  @obstacles.is_empty() and every _, file in @seen { file.trouble is none }
}

table reason_for(trouble: Trouble) -> Reason {
  :refused(:no_marker) or :refused(:marker_of_other_revision) => :partial
  :refused(:invalid(_, _)) => :invalid
  :unreadable(:link)       => :link
  :unreadable(_)           => :unreadable
}

fn PlanFolder.suspect(self, name: Str, reason: Reason) -> Suspect {
  top = FileId { device: @top.at_start.device, inode: @top.at_start.inode }
  place = scans.nearest_place(@top.path, name) else Place { folder: top, name }
  Suspect { path: @top.path_of(name), reason, place }
}

fn log_trouble(path: Str, trouble: Trouble) {
  claim logging.warn called or logging.error called

  file: (LogLine, LogLine) = ("file", "{path}")
  match trouble {
    :unreadable(reason) => logging.error("can't read a plan", [file, ("reason", "{reason}")])
    :refused(:no_marker) => logging.warn("skipped a partial file: no closing marker", [file])
    :refused(:marker_of_other_revision) =>
      logging.warn("skipped a partial file: its marker is another revision's", [file])
    :refused(:invalid(line_number, expected)) => logging.error("can't check an invalid plan", [
      file,
      ("line", "{line_number}"),
      ("expected", "{expected.form}"),
    ])
  }
}
