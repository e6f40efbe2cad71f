// These tests drive one PlanFolder on a fake disk, to see which files it reads.
import file_details
import system { Disks, FakeDisk, FakeLog }
import unix { FakeWatch }

with Log = FakeLog.new(),
  Fs, Disk, FileInfo, FileControl, Disks = FakeDisk.new(),
  Watch = FakeWatch.new()

fn save(path: Path, bay: Int, revision: Int = 1) {
  io.save(path, "voyage V\nbay {bay}\nrevision {revision}\nlimits 1kg 1mm\nend {revision}\n")
}

fn changed_paths(edit folder: PlanFolder) -> List<Text> {
  folder.read_changed_plans().map(file => copy file.path)
}

fn next_paths(edit folder: PlanFolder) -> List<Text> {
  _ = tasks.limit_waits(1s, () => folder.wait_for_changes())
  changed_paths(edit folder)
}

fn denied_folder(path: Str) -> Text {
  "error: can't read a folder folder=\"{path}\" reason=access is denied"
}

test "a folder that's unreadable at the start is logged, and doesn't hide the others" {
  name = each("aft", "aft.bay")
  io.make_folders("ann/{name}")
  save("ann/{name}/1.bay", 1)
  save("ann/2.bay", 2)
  file_details.chmod("ann/{name}", 0)
  var folder = PlanFolder.open("ann")
  expect changed_paths(edit folder) == ["ann/2.bay"]
  expect Log.lines == [denied_folder("ann/{name}")]

  file_details.chmod("ann/{name}", 0o755)
  expect next_paths(edit folder) == ["ann/{name}/1.bay"]
}

test "a folder that arrives unreadable is logged, and its plans are read once it's mended" {
  name = each("aft", "aft.bay")
  io.make_folders("ann")
  io.make_folders("draft")
  save("draft/1.bay", 1)
  var folder = PlanFolder.open("ann")
  file_details.chmod("draft", 0o300)
  io.rename("draft", "ann/{name}", durable: false)
  expect next_paths(edit folder) == []
  expect Log.lines == [denied_folder("ann/{name}")]

  file_details.chmod("ann/{name}", 0o755)
  expect next_paths(edit folder) == ["ann/{name}/1.bay"]
}

test "whichever call fails at the start, a plan is read or the log says why not" {
  name = each("aft", "aft.bay")
  io.make_folders("ann/{name}")
  save("ann/{name}/1.bay", 1)
  Fs.failing_calls = [each(0..30)]
  var folder = PlanFolder.open("ann") catch _ { return }  // The watcher stops, and says why.
  expect changed_paths(edit folder) == ["ann/{name}/1.bay"]
    or Log.lines.any(line => line.starts_with("error: can't read") and line.contains("ann/{name}"))
}

// Ann's folder, once its three plans have been read.
fn folder_with_plans() -> PlanFolder {
  io.make_folders("ann/aft")
  save("ann/1.bay", 0)
  save("ann/aft.bay", 1)
  save("ann/aft/1.bay", 2)
  var folder = PlanFolder.open("ann")
  expect changed_paths(edit folder).size == 3
  folder
}

fn next_to_read(edit folder: PlanFolder) -> List<Text> {
  expect folder.wait_for_changes()
  folder.to_read.keys()
}

test "a change leads to a read of that file alone, and a quiet spell to none" {
  var folder = folder_with_plans()
  save("ann/1.bay", 0, revision: 2)
  expect next_to_read(edit folder) == ["1.bay"]
  expect changed_paths(edit folder) == ["ann/1.bay"]
  expect next_to_read(edit folder) == []

  io.rename("ann/aft", "elsewhere")
  expect next_to_read(edit folder) == ["aft/1.bay"]
  expect changed_paths(edit folder) == []
  expect folder.seen.keys().sorted() == ["1.bay", "aft.bay"]
}

test "after the watch loses events, just the plans that changed are passed on" {
  var folder = folder_with_plans()
  save("ann/aft/1.bay", 2, revision: 2)
  save("ann/aft/new.bay", 3)
  io.remove("ann/1.bay")
  folder.note_change(unix.Change { id: -1, kind: :events_lost })
  expect changed_paths(edit folder) == ["ann/aft/1.bay", "ann/aft/new.bay"]
  expect not folder.seen.has("1.bay")
  expect Log.lines == [`warn: the watch lost events folder="ann"`]
}
