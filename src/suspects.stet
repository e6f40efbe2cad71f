// Lists what may hide a plan, in all the FOLDERs.
import io
import ./escaping { printable }
import ./folders { PlanFolder }
import ./identities { FileId }
import ./pinned_folders { PinnedFolder }
import ./scans
import ./seen_files { Trouble }
import ./status { Reason, Unchecked }

data Suspect { path: Text, reason: Reason, location: Location }

// Two paths to one thing have the same location, even if it can't be looked up. `nearest` is the
// thing itself, or else the last folder on the way there that can be, and `rest` leads on from it.
data Location { nearest: FileId, rest: Text }

pub spec fn hides_nothing(folder: PlanFolder) -> Bool {
  folder.obstacles.is_empty() and every _, file in folder.seen.by_name { file.trouble is none }
}

pub fn unchecked_in(watched: [PlanFolder]) -> List<Unchecked> {
  claim result.is_empty() == every folder in watched { hides_nothing(folder) }

  var found = List<Suspect>()
  for at, folder in watched {
    invariant found.is_empty() == every done in watched[..at] { hides_nothing(done) }

    found.append(suspects_in(folder))
  }

  list_once(found)
}

fn suspects_in(folder: PlanFolder) -> List<Suspect> {
  claim result.is_empty() == hides_nothing(folder)

  var found = List<Suspect>()
  for name, file in folder.seen.by_name {
    if file.trouble is some(trouble) {
      found.push(Suspect.at(folder.top, name, reason_for(trouble)))
    }
  }

  for (name, obstacle) in folder.obstacles.list() {
    found.push(Suspect.at(folder.top, name, if obstacle is :link { :link } else { :unreadable }))
  }

  found
}

table reason_for(trouble: Trouble) -> Reason {
  :refused(:no_marker) or :refused(:marker_of_other_revision) => :partial
  :refused(:invalid(_, _)) => :invalid
  :unreadable(:link)       => :link
  :unreadable(_)           => :unreadable
}

fn Suspect.at(top: PinnedFolder, name: Str, reason: Reason) -> Suspect {
  Suspect { path: top.path_of(name), reason, location: locate(top, name) }
}

fn locate(top: PinnedFolder, name: Str) -> Location {
  from_top = Location { nearest: FileId.of(top.at_start), rest: name }
  folder = io.Folder.open_to_read(top.path) catch _ { return from_top }
  var reached = name
  loop {
    if (scans.stamp_of(folder, reached) catch _ { none }) is some(stamp) {
      return Location { nearest: stamp.file, rest: name[reached.size..].trim_prefix("/") }
    }

    (above, some(_)) = reached.cut_last('/') else return from_top
    reached = above
  }
}

// Each comes once, by the first of its paths, and they're in byte order.
fn list_once(suspects: [Suspect]) -> List<Unchecked> {
  claim result.is_empty() == suspects.is_empty()

  var listed = List<Unchecked>(), locations = Set<Location>()
  for suspect in suspects.sorted_by(suspect => printable(suspect.path)) {
    if locations.has(suspect.location) { continue }
    locations.add(suspect.location)
    listed.push(Unchecked { path: printable(suspect.path), reason: suspect.reason })
  }

  listed
}
