// Looks at every name below a folder, without reading any file. This finds the plans at the start,
// and the changes that the watch doesn't report.
import file_details
import io
import system
import tasks
import unix
import ./identities { FileId, Identity, Place, Stamp }

// Tools keep their drafts and backups under hidden names, or add to the extension.
pub fn is_hidden(path: [u8]) -> Bool { path.split('/').any(name => name.starts_with(".")) }
pub fn is_plan(path: [u8]) -> Bool { path.lower_ascii().ends_with(".bay") }

pub fn stamp_of(top: io.Folder, name: Str) -> Stamp { Stamp.of(look_up(top, name)) }

pub fn identify(top: io.Folder, path: Str) -> Identity {
  stamp = stamp_of(top, path)
  (parent, name) = if path.cut_last('/') is (above, some(last)) {
    (above, last)
  } else {
    ("", path)
  }

  folder = top.stat(parent) else fail top.error(path, :missing)
  Identity { stamp, place: Place { folder: FileId.of(folder), name } }
}

// Links aren't followed, so whatever is behind one is missing.
fn look_up(top: io.Folder, name: Str) -> unix.Metadata {
  found = file_details.metadata_in(top, name) catch io.Error { reason: :link, .. } { none }
  found else fail top.error(name, :missing)
}

// Both go by names below the top, such as aft/12.bay. The top's own name is empty.
pub data Scan { plans: Map<Text, Lookup> = Map(), obstacles: Map<Text, Obstacle> = Map() }

pub type Lookup = found(Stamp) | failed(system.FsError)

// Something that there may be plans behind.
pub type Obstacle = link | unreadable_folder(system.FsError)

// Fails if the top itself can't be listed. This doesn't use `io.walk`, where one entry that can't
// be looked up hides all those beside it.
pub fn scan(top: Path) -> Scan {
  folder = io.Folder.open_to_read(top)
  var found = Scan {}, names = folder.list_names()
  while names.pop() is some(name) {
    // A long scan mustn't hold up the changes that the watch reports.
    if not tasks.yield_now() { fail io.error(top, :canceled) }
    if not is_hidden(name) { names.append(found.add_entry(folder, name)) }
  }

  found
}

// Once the watcher is running, a top that can't be listed is like any other such folder.
pub fn scan_again(top: Path) -> Scan {
  scan(top) catch e {
    if e.reason is :canceled { fail e }
    Scan { obstacles: Map.of_pairs([("", Obstacle.unreadable_folder(e.reason))]) }
  }
}

// Returns the names inside it, if it's a folder. A folder may be named like a plan.
fn Scan.add_entry(edit self, top: io.Folder, name: Str) -> List<Text> {
  metadata = look_up(top, name) catch e {
    if is_plan(name) { @plans[name] = :failed(e.reason) } else { @add_unreadable(name, e.reason) }
    return []
  }

  if metadata.kind != :folder {
    if is_plan(name) {
      @plans[name] = :found(Stamp.of(metadata))
    } else if metadata.kind == :link {
      @obstacles[name] = :link
    }

    return []
  }

  entries = top.list_names(name) catch e {
    @add_unreadable(name, e.reason)
    return []
  }

  entries.map(entry => "{name}/{entry}")
}

// Planners carry on during a scan, so a name may have gone since it was listed.
fn Scan.add_unreadable(edit self, name: Str, reason: system.FsError) {
  if reason is not :missing | :not_folder { @obstacles[name] = :unreadable_folder(reason) }
}
