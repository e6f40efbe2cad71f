// A watch or a lock stays with a folder, while reads and saves follow its path. Once the two part,
// plans would go unseen, or a save could overwrite another watcher's revisions. So the watcher
// remembers which folder each path led to at the start.
import error
import io

pub type PinnedFolder { pub readonly path: Path, pub readonly at_start: io.Stat, role: Role }

pub table Role | words: LogLine {
  watched      | "being watched"
  locked       | "locked"
}

pub fn PinnedFolder.at(path: Path, role: Role) -> PinnedFolder {
  PinnedFolder { path, at_start: look_up(path), role }
}

// Fails unless the path still leads to the folder. One that can't be looked up may lead anywhere.
pub fn PinnedFolder.confirm(self) {
  claim if succeeds {
    any io.stat(path) returned some(found) { path == @path and found.is_same_file(@at_start) }
  }

  if not look_up(@path).is_same_file(@at_start) {
    fail error.other("{@path.display()} is no longer the folder that was {@role.words}")
  }
}

fn look_up(path: Path) -> io.Stat { io.stat(path) else fail io.error(path, :missing) }

// The path that's shown for a name below this folder.
pub fn PinnedFolder.path_of(self, name: Str) -> Text { "{@path.display().trim_suffix("/")}/{name}" }
