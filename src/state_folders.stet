// The folder in which a watcher keeps what it has to remember.
import error
import io
import ./pinned_folders { PinnedFolder }

// Makes the folder if it's missing, and keeps other watchers out of it until `work` ends.
pub fn with_lock<E>(path: Path, work: fn(PinnedFolder) fails E) {
  io.make_folders(path)
  state = PinnedFolder.at(path, :locked)

  // Two watchers would overwrite each other's revisions. The lock is on the folder, since a lock
  // file could be removed while it's held.
  _lock = io.lock("{path}/", 0s) catch io.Error { reason: :busy, .. } {
    fail error.other("another watcher is using {path.display()}")
  }

  work(state)
}
