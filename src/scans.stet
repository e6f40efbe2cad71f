// Looks at every name below a folder, without reading any file. This finds the plans at the start,
// and the changes that the watch doesn't report.
import file_details
import io
import system
import tasks
import unix

// Tools keep their drafts and backups under hidden names, or add to the extension.
pub fn is_hidden(path: [u8]) -> Bool { path.split('/').any(name => name.starts_with(".")) }
pub fn is_plan(path: [u8]) -> Bool { path.lower_ascii().ends_with(".bay") }

pub data FileId { device: Int, inode: Int }

// A file whose stamp is the same is taken to be unchanged. `changed` is the time that Linux sets at
// every change, even one that puts `modified` back.
pub data Stamp { file: FileId, size: Int, modified: system.FileTime, changed: system.FileTime }

fn Stamp.of(metadata: unix.Metadata) -> Stamp {
  Stamp {
    file: FileId { device: metadata.device, inode: metadata.inode },
    size: metadata.size,
    modified: metadata.modified,
    changed: metadata.changed,
  }
}

pub fn stamp_of(top: io.Folder, name: Str) -> Stamp { Stamp.of(look_up(top, name)) }

// In nanoseconds. Returns none if the disk doesn't record it.
pub fn creation_time(file: system.OpenFile) -> Int? {
  :ok(details) = FileInfo.id_of(file) else return none
  details.created
}

// A name in a folder. It's the same however the path to that folder is spelled.
pub data Place { folder: FileId, name: Text }

// Two paths lead to one file if they share a FileId, as hard links do, or else a Place: a save by a
// rename may have changed the FileId between the looks at the two.
pub data Identity { stamp: Stamp, place: Place, created: Int? = none }

// A new file is often given the inode number of one that has just been removed.
pub fn Identity.may_be(self, other: Identity) -> Bool {
  @stamp.file == other.stamp.file
    and (@created is none or other.created is none or @created == other.created)
}

// Without both creation times, this goes by the size and the time, which a rename leaves alone.
pub fn Identity.is_surely(self, other: Identity) -> Bool {
  @may_be(other)
    and ((@created is not none and other.created is not none)
      or (@stamp.size == other.stamp.size and @stamp.modified == other.stamp.modified))
}

// Only an open file tells when it was created. It may not be the file that was looked up.
pub fn Identity.update_from(edit self, file: io.File) {
  @stamp = Stamp.of(file_details.metadata_of(file))
  @created = creation_time(file.handle)
}

pub fn identify(top: io.Folder, path: Str) -> Identity {
  stamp = stamp_of(top, path)
  (parent, name) = if path.cut_last('/') is (above, some(last)) {
    (above, last)
  } else {
    ("", path)
  }

  folder = top.stat(parent) else fail top.error(path, :missing)
  Identity {
    stamp,
    place: Place { folder: FileId { device: folder.device, inode: folder.inode }, name },
  }
}

// Links aren't followed, so whatever is behind one is missing.
fn look_up(top: io.Folder, name: Str) -> unix.Metadata {
  found = file_details.metadata_in(top, name) catch io.Error { reason: :link, .. } { none }
  found else fail top.error(name, :missing)
}

// Both go by names below the top, such as aft/12.bay. The top's own name is empty.
pub data Scan { plans: Map<Text, Lookup> = Map(), obstacles: Map<Text, Obstacle> = Map() }

pub type Lookup = found(Stamp) | failed(system.FsError)

// Something that there may be plans behind.
pub type Obstacle = link | unreadable_folder(system.FsError)

// Fails if the top itself can't be listed. This doesn't use `io.walk`, where one entry that can't
// be looked up hides all those beside it.
pub fn scan(top: Path) -> Scan {
  folder = io.Folder.open_to_read(top)
  var found = Scan {}, names = folder.list_names()
  while names.pop() is some(name) {
    // A long scan mustn't hold up the changes that the watch reports.
    if not tasks.yield_now() { fail io.error(top, :canceled) }
    if not is_hidden(name) { names.append(found.add_entry(folder, name)) }
  }

  found
}

// Once the watcher is running, a top that can't be listed is like any other such folder.
pub fn scan_again(top: Path) -> Scan {
  scan(top) catch e {
    if e.reason is :canceled { fail e }
    Scan { obstacles: Map.of_pairs([("", Obstacle.unreadable_folder(e.reason))]) }
  }
}

// Returns the names inside it, if it's a folder. A folder may be named like a plan.
fn Scan.add_entry(edit self, top: io.Folder, name: Str) -> List<Text> {
  metadata = look_up(top, name) catch e {
    if is_plan(name) { @plans[name] = :failed(e.reason) } else { @add_unreadable(name, e.reason) }
    return []
  }

  if metadata.kind != :folder {
    if is_plan(name) {
      @plans[name] = :found(Stamp.of(metadata))
    } else if metadata.kind == :link {
      @obstacles[name] = :link
    }

    return []
  }

  entries = top.list_names(name) catch e {
    @add_unreadable(name, e.reason)
    return []
  }

  entries.map(entry => "{name}/{entry}")
}

// Planners carry on during a scan, so a name may have gone since it was listed.
fn Scan.add_unreadable(edit self, name: Str, reason: system.FsError) {
  if reason is not :missing | :not_folder { @obstacles[name] = :unreadable_folder(reason) }
}
