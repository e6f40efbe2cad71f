// A file server may hold a Linux lease on a plan. Opening that file in the usual way would wait
// until it lets go, and hold up every other bay.
import io
import tasks

// This is for all of a round's leased files together. A change that only a scan finds can take 5
// seconds and then two rounds, and has to be dealt with in 10.
pub const max_wait = 2s

const check_interval = 20ms

// Some of the files in one FOLDER, by their names below it.
pub data Files { top: Path, names: List<Text> }

// Gives whoever has leased any of these files until the deadline to let go, as a file server
// usually does. They're all asked at once, so the waits don't add up.
pub fn wait_until_free(wanted: [Files], deadline: MonotonicTime) {
  var leased = wanted.map(files => Files { top: files.top, names: files.leased_names() })
  while leased.any(files => not files.names.is_empty()) and Clock.monotonic() < deadline {
    if tasks.sleep(check_interval) is not :woke { return }
    for edit files in leased { files.names = files.leased_names() }
  }
}

// Any other failure is left for the read to find.
fn Files.leased_names(self) -> List<Text> {
  if @names.is_empty() { return [] }
  top = io.Folder.open_to_read(@top) catch _ { return [] }
  @names.filter(name => {
    _ = open_at_once(top, name) catch e { return e.reason is :busy }
    false
  })
}

// Fails with :busy if the file is leased, and Linux then asks the holder to let go.
pub fn open_at_once(top: io.Folder, name: Str) -> io.File {
  tasks.limit_waits(0s, () => top.open(name))
}
