// Keeps track of the links and unreadable folders in one FOLDER, and which have been logged.
import logging
import ./scans { Obstacle }

// They go by their names below the FOLDER.
pub type Obstacles { by_name: Map<Text, Sighting> = Map() }

// A scan may have begun before the watch's latest report. So what the watch found is remembered for
// one scan more, or the scan after that would log it again.
type Sighting =
  | scanned(Obstacle)
  // The watch has found it since the last scan. The next may still find what was there before.
  | reported(Obstacle, before: Obstacle?)
  // The watch found it, but the last scan didn't, so it's taken to be gone.
  | missed(Obstacle)

// Returns none if it's gone.
fn Sighting.current(self) -> Obstacle? {
  match self {
    :scanned(obstacle) | :reported(obstacle, _) => obstacle
    :missed(_) => none
  }
}

// What was known at this name once the last scan had been noted.
fn Sighting.at_last_scan(self) -> Obstacle? {
  match self {
    :scanned(obstacle) | :missed(obstacle) => obstacle
    :reported(_, before) => before
  }
}

pub fn Obstacles.new() -> Obstacles { Obstacles {} }

pub fn Obstacles.is_logged(self, name: Str, obstacle: Obstacle) -> Bool {
  sighting = @by_name.get(name) else return false
  sighting.current() == obstacle or sighting.at_last_scan() == obstacle
}

pub fn Obstacles.note_report(edit self, name: Str, obstacle: Obstacle) {
  before = @by_name.get(name)?.at_last_scan()
  @by_name[name] = :reported(obstacle, before)
}

// Returns whether any has gone.
pub fn Obstacles.note_scan(edit self, found: Map<Text, Obstacle>) -> Bool {
  var has_lost_one = false
  for name, sighting in replace(edit @by_name, Map()) {
    if found.has(name) { continue }
    if sighting.current() is not none { has_lost_one = true }
    if sighting is :reported(obstacle, _) { @by_name[name] = :missed(obstacle) }
  }

  for name, obstacle in found { @by_name[name] = :scanned(obstacle) }
  has_lost_one
}

pub spec fn Obstacles.is_empty(self) -> Bool {
  every _, sighting in @by_name { sighting is :missed(_) }
}

// Those that are still there, with their names.
pub fn Obstacles.list(self) -> List<(Text, Obstacle)> {
  claim result.is_empty() == @is_empty()

  @by_name.filter_map((name, sighting) => (copy name, try sighting.current()))
}

pub fn log_obstacle(path: Str, obstacle: Obstacle) {
  match obstacle {
    // Its target may be outside what the program may read, so there's no telling if it's a folder.
    :link => logging.warn("skipped a link, and any plans behind it", [("link", "{path}")])
    :unreadable_folder(reason) =>
      logging.error("can't read a folder", [("folder", "{path}"), ("reason", "{reason}")])
  }
}
