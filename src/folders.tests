// These tests drive one PlanFolder on a fake disk, to see which files it reads.
import file_details
import system { Disks, FakeDisk, FakeLog }
import tasks
import unix { FakeWatch }
import ./notices { FolderWatch }
import ./suspects

with Log = FakeLog.new(),
  Fs, Disk, FileInfo, FileControl, Disks = FakeDisk.new(),
  Watch = FakeWatch.new()

fn save(path: Path, bay: Int, revision: Int = 1) {
  io.save(path, "voyage V\nbay {bay}\nrevision {revision}\nlimits 1kg 1mm\nend {revision}\n")
}

fn changed_paths(edit folder: PlanFolder) -> List<Text> {
  folder.read_marked_files()
    .filter_map(finding => if finding.reading is :changed(file, _) { copy file.path } else { none })
}

fn note_next_changes(edit watch: FolderWatch, edit folder: PlanFolder) {
  folder.note_changes(tasks.limit_waits(1s, () => watch.next()) else [])
}

fn next_paths(edit watch: FolderWatch, edit folder: PlanFolder) -> List<Text> {
  note_next_changes(edit watch, edit folder)
  changed_paths(edit folder)
}

fn denied_folder(path: Str) -> Text {
  "error: can't read a folder folder=\"{path}\" reason=access is denied"
}

test "a folder that's unreadable at the start is logged, and doesn't hide the others" {
  name = each("aft", "aft.bay")
  io.make_folders("ann/{name}")
  save("ann/{name}/1.bay", 1)
  save("ann/2.bay", 2)
  file_details.chmod("ann/{name}", 0)
  var folder = PlanFolder.open("ann"), watch = FolderWatch.start("ann")
  expect changed_paths(edit folder) == ["ann/2.bay"]
  expect Log.lines == [denied_folder("ann/{name}")]

  file_details.chmod("ann/{name}", 0o755)
  expect next_paths(edit watch, edit folder) == ["ann/{name}/1.bay"]
}

test "a folder that arrives unreadable is logged, and its plans are read once it's mended" {
  name = each("aft", "aft.bay")
  io.make_folders("ann")
  io.make_folders("draft")
  save("draft/1.bay", 1)
  var folder = PlanFolder.open("ann"), watch = FolderWatch.start("ann")
  file_details.chmod("draft", 0o300)
  io.rename("draft", "ann/{name}", durable: false)
  expect next_paths(edit watch, edit folder) == []
  expect Log.lines == [denied_folder("ann/{name}")]

  file_details.chmod("ann/{name}", 0o755)
  expect next_paths(edit watch, edit folder) == ["ann/{name}/1.bay"]
}

test "whichever call fails at the start, a plan is read or the log says why not" {
  name = each("aft", "aft.bay")
  io.make_folders("ann/{name}")
  save("ann/{name}/1.bay", 1)
  Fs.failing_calls = [each(0..30)]
  var folder = PlanFolder.open("ann") catch _ { return }  // The watcher stops, and says why.
  expect changed_paths(edit folder) == ["ann/{name}/1.bay"]
    or Log.lines.any(line => line.starts_with("error: can't read") and line.contains("ann/{name}"))
}

// Ann's folder, once its three plans have been read.
fn folder_with_plans() -> PlanFolder {
  io.make_folders("ann/aft")
  save("ann/1.bay", 0)
  save("ann/aft.bay", 1)
  save("ann/aft/1.bay", 2)
  var folder = PlanFolder.open("ann")
  expect changed_paths(edit folder).size == 3
  folder
}

fn next_to_read(edit watch: FolderWatch, edit folder: PlanFolder) -> List<Text> {
  note_next_changes(edit watch, edit folder)
  folder.to_read.keys()
}

test "a change leads to a read of that file alone, and a quiet spell to none" {
  var folder = folder_with_plans(), watch = FolderWatch.start("ann")
  save("ann/1.bay", 0, revision: 2)
  expect next_to_read(edit watch, edit folder) == ["1.bay"]
  expect changed_paths(edit folder) == ["ann/1.bay"]
  expect next_to_read(edit watch, edit folder) == []

  io.rename("ann/aft", "elsewhere")
  expect next_to_read(edit watch, edit folder) == ["aft/1.bay"]
  expect changed_paths(edit folder) == []
  expect folder.seen.by_name.keys().sorted() == ["1.bay", "aft.bay"]
}

test "a file that isn't a plan is neither read nor logged" {
  var folder = folder_with_plans(), watch = FolderWatch.start("ann")
  save("ann/1.bay~", 3)
  save("ann/aft/notes.txt", 3)
  io.rename("ann/1.bay~", "ann/1.old")
  file_details.make_symlink("aft", "ann/.hidden")
  expect next_to_read(edit watch, edit folder) == []
  io.remove("ann/1.old")
  expect next_to_read(edit watch, edit folder) == [] and Log.lines == []
}

test "after the watch loses events, just the plans that changed are passed on" {
  var folder = folder_with_plans()
  save("ann/aft/1.bay", 2, revision: 2)
  save("ann/aft/new.bay", 3)
  io.remove("ann/1.bay")
  folder.note_change(unix.Change { id: -1, kind: :events_lost })
  expect changed_paths(edit folder) == ["ann/aft/1.bay", "ann/aft/new.bay"]
  expect not folder.seen.by_name.has("1.bay")
  expect Log.lines == [`warn: the watch lost events folder="ann"`]
}

test "lost events aren't fatal while the top can't be listed" {
  var folder = folder_with_plans()
  file_details.chmod("ann", each(0o000, 0o100, 0o300))
  folder.note_change(unix.Change { id: -1, kind: :events_lost })
  expect folder.read_marked_files().all(finding => finding.exit is none)
  expect Log.lines.has(denied_folder("ann/"))
}

fn scanned_to_read(edit folder: PlanFolder) -> List<Text> {
  folder.note_scan(scans.scan_again("ann"))
  folder.to_read.keys()
}

type Edit = append | same_size | same_size_and_time | replace | remove

test "a scan leads to a read of just the file that changed" {
  var folder = folder_with_plans()
  _ = tasks.sleep(1s)
  before = io.stat("ann/1.bay") else panic("it was just saved")
  kind = each(Edit.all)
  match kind {
    :append => io.append_lines("ann/1.bay", "\n")
    :same_size | :same_size_and_time => io.open_to_write("ann/1.bay").write_at(7, "W")
    :replace => save("ann/1.bay", 3)
    :remove => io.remove("ann/1.bay")
  }

  if kind is :append | :same_size_and_time | :replace {
    file_details.set_times("ann/1.bay", before.modified, before.modified)
  }

  expect scanned_to_read(edit folder) == ["1.bay"]
  _ = changed_paths(edit folder)
  expect scanned_to_read(edit folder) == []
}

test "a scan that was overtaken by the watch reads and logs nothing again" {
  var folder = folder_with_plans(), watch = FolderWatch.start("ann")
  outdated = scans.scan("ann")
  save("ann/1.bay", 0, revision: 2)
  save("ann/new.bay", 3)
  file_details.make_symlink("aft", "ann/link")
  expect next_paths(edit watch, edit folder) == ["ann/1.bay", "ann/new.bay"]
  folder.note_scan(outdated)
  for _ in 0..3 { expect scanned_to_read(edit folder) == [] }
  expect Log.lines == [`warn: skipped a link, and any plans behind it link="ann/link"`]
}

test "a folder that can't be listed is logged once each time, and its plans aren't read again" {
  var folder = folder_with_plans()
  for _ in 0..2 {
    file_details.chmod("ann/aft", 0o300)
    for _ in 0..3 { expect scanned_to_read(edit folder) == [] }
    file_details.chmod("ann/aft", 0o755)
    expect scanned_to_read(edit folder) == []
  }

  expect Log.lines == [denied_folder("ann/aft"), denied_folder("ann/aft")]
}

// The ways for a plan to be found at or below a name.
table Entry              | entry_name: Str {
  file                   | "1.bay"
  folder                 | "aft"
  folder_named_like_plan | "aft.bay"
  link_to_file           | "1.bay"
  link_to_folder         | "aft"
  link_named_like_plan   | "aft.bay"
}

fn make_entry(entry: Entry, at: Path) {
  match entry {
    :file => save(at, 1)
    :folder | :folder_named_like_plan => {
      io.make_folders(at)
      save("{at}/1.bay", 1)
    }
    :link_to_file => file_details.make_symlink("/here/elsewhere/1.bay", at)
    :link_to_folder | :link_named_like_plan => file_details.make_symlink("/here/elsewhere", at)
  }
}

type Arrival =
  | before_start
  | made_in_place
  | moved_in
  | inside_new_folder
  | while_events_are_lost
  | unreported

test "however a plan is reached and however it arrives, it's read or the log names it" {
  entry = each(Entry.all)
  arrival = each(Arrival.all)
  io.make_folders("ann/deck")
  io.make_folders("draft")
  io.make_folders("elsewhere")
  save("elsewhere/1.bay", 1)
  path: Path = "ann/deck/{entry.entry_name}"
  draft: Path = "draft/{entry.entry_name}"
  make_entry(entry, if arrival is :before_start { path } else { draft })
  var folder = PlanFolder.open("ann"), watch = FolderWatch.start("ann")
  match arrival {
    :before_start => {}
    :made_in_place | :while_events_are_lost | :unreported => make_entry(entry, path)
    :moved_in => io.rename(draft, path)
    :inside_new_folder => io.rename("draft", "ann/deck")
  }

  if arrival is :while_events_are_lost {
    folder.note_change(unix.Change { id: -1, kind: :events_lost })
  } else if arrival is :unreported {
    folder.note_scan(scans.scan_again("ann"))
  } else {
    note_next_changes(edit watch, edit folder)
  }

  is_read = changed_paths(edit folder).any(found => found.starts_with(path.display()))
  is_logged = Log.lines.any(line => line.contains("\"{path.display()}\""))
  expect is_read == (entry is :file | :folder | :folder_named_like_plan)
  expect is_read != is_logged
}

test "an invalid plan that's saved unchanged is still in trouble, and isn't logged again" {
  var folder = folder_with_plans(), watch = FolderWatch.start("ann")
  invalid = "voyage V\nend 1\n"
  for contents in [invalid, each(invalid, ""), invalid] {
    io.save("ann/1.bay", contents)
    expect next_paths(edit watch, edit folder) == []
  }

  expect folder.seen.trouble_at("1.bay") is some(:refused(:invalid(_, _)))
  expect Log.lines.count(line => line.contains("invalid plan")) == 1
}

fn unchecked_in(edit watched: [PlanFolder]) -> List<Text> {
  for edit folder in watched {
    folder.scan_now()
    _ = folder.read_marked_files()
  }

  suspects.unchecked_in(watched).map(entry => "{entry.path}: {entry.reason.name}")
}

test "whatever may hide a plan is unchecked, once, however many paths lead to it" {
  _ = folder_with_plans()
  io.make_folders("ann/aft/locked")
  save("ann/aft/locked/3.bay", 3)
  var watched: List<PlanFolder> = [PlanFolder.open("ann")]
  watched.push(PlanFolder.open(each<Path>("ann", "ann/aft", "ann/aft/locked")))
  expect unchecked_in(edit watched) == []

  io.save("ann/aft/1.bay", "voyage V")
  file_details.make_hard_link("ann/aft/1.bay", "ann/copy.bay")
  io.save("ann/aft/\n.bay", "voyage V\nend 1")
  io.save("ann/aft/2.bay", "voyage V\nbay 2\nrevision 2\nend 1")
  io.save("ann/aft/.draft.bay", "")
  file_details.make_symlink("nowhere", "ann/aft/link")
  file_details.make_symlink("../1.bay", "ann/aft/link.bay")
  file_details.chmod("ann/aft.bay", 0)
  file_details.chmod("ann/aft/locked", 0)
  expect unchecked_in(edit watched) == [
    "ann/aft.bay: unreadable",
    "ann/aft/1.bay: partial",
    "ann/aft/2.bay: partial",
    "ann/aft/\\x0a.bay: invalid",
    "ann/aft/link: link",
    "ann/aft/link.bay: link",
    "ann/aft/locked: unreadable",
    "ann/aft/locked/3.bay: unreadable",
  ]
}

test "a link that the watch reported is no longer unchecked once a scan has missed it" {
  var watched = [folder_with_plans()], watch = FolderWatch.start("ann")
  file_details.make_symlink("aft", "ann/link")
  note_next_changes(edit watch, edit watched[0])
  expect suspects.unchecked_in(watched).size == 1
  asked_at = Clock.monotonic()
  expect not watched[0].has_lost_something_since(asked_at)
  io.remove("ann/link")
  expect unchecked_in(edit watched) == [] and watched[0].has_lost_something_since(asked_at)
}
