// These tests drive one PlanFolder on a fake disk, to see which files it reads.
import file_details
import system { Disks, FakeDisk, FakeLog }
import unix { FakeWatch }

with Log = FakeLog.new(),
  Fs, Disk, FileInfo, FileControl, Disks = FakeDisk.new(),
  Watch = FakeWatch.new()

fn save(path: Path, bay: Int, revision: Int = 1) {
  io.save(path, "voyage V\nbay {bay}\nrevision {revision}\nlimits 1kg 1mm\nend {revision}\n")
}

fn changed_paths(edit folder: PlanFolder) -> List<Text> {
  folder.read_changed_plans().map(file => copy file.path)
}

fn next_paths(edit folder: PlanFolder) -> List<Text> {
  _ = tasks.limit_waits(1s, () => folder.wait_for_changes())
  changed_paths(edit folder)
}

fn denied_folder(path: Str) -> Text {
  "error: can't read a folder folder=\"{path}\" reason=access is denied"
}

test "a folder that's unreadable at the start is logged, and doesn't hide the others" {
  name = each("aft", "aft.bay")
  io.make_folders("ann/{name}")
  save("ann/{name}/1.bay", 1)
  save("ann/2.bay", 2)
  file_details.chmod("ann/{name}", 0)
  var folder = PlanFolder.open("ann")
  expect changed_paths(edit folder) == ["ann/2.bay"]
  expect Log.lines == [denied_folder("ann/{name}")]

  file_details.chmod("ann/{name}", 0o755)
  expect next_paths(edit folder) == ["ann/{name}/1.bay"]
}

test "a folder that arrives unreadable is logged, and its plans are read once it's mended" {
  name = each("aft", "aft.bay")
  io.make_folders("ann")
  io.make_folders("draft")
  save("draft/1.bay", 1)
  var folder = PlanFolder.open("ann")
  file_details.chmod("draft", 0o300)
  io.rename("draft", "ann/{name}", durable: false)
  expect next_paths(edit folder) == []
  expect Log.lines == [denied_folder("ann/{name}")]

  file_details.chmod("ann/{name}", 0o755)
  expect next_paths(edit folder) == ["ann/{name}/1.bay"]
}

test "whichever call fails at the start, a plan is read or the log says why not" {
  name = each("aft", "aft.bay")
  io.make_folders("ann/{name}")
  save("ann/{name}/1.bay", 1)
  Fs.failing_calls = [each(0..30)]
  var folder = PlanFolder.open("ann") catch _ { return }  // The watcher stops, and says why.
  expect changed_paths(edit folder) == ["ann/{name}/1.bay"]
    or Log.lines.any(line => line.starts_with("error: can't read") and line.contains("ann/{name}"))
}
