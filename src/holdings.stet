// Knows which plan each file holds, in all the FOLDERs: the last valid one that was read from it,
// until it's gone.
import ./escaping { printable }
import ./findings { Exit, Finding }
import ./identities { FileId, Identity, Place }
import ./plan_files { PlanFile }
import ./plans { Bay, Revision }

// Every file that holds a plan for one bay, of any revision. Each is there once, however many paths
// lead to it, and they're in byte order of their paths.
pub data BayFiles { bay: Bay, holders: List<Holder> }
  where holders.all(holder => holder.file.plan.bay == bay)

// `path` is safe to print. `is_new` says that the checker has yet to hear of this version.
pub data Holder { path: Text, file: PlanFile, is_new: Bool }

// A round is all the findings from one call of `end_round` to the next.
pub type Holdings {
  by_path: Map<Text, Holding> = Map(),
  read_count: Int = 0,
  // These last for a round.
  departures: List<Departure> = [],
  changed_bays: Set<Bay> = Set(),
  // The path at which each file has turned up, if it wasn't there before.
  arrivals: Map<FileId, Text> = Map(),
  // Files with no valid plan, each at the path of a holder that it isn't sure to be. Whether a save
  // put it there is decided when the round ends.
  successors: Map<Text, Identity> = Map(),
}

data Holding {
  file: PlanFile,
  identity: Identity,
  read_number: Int,
  is_new: Bool,
  is_outdated: Bool = false,  // The file has since turned partial, invalid or unreadable.
}

// A file that's no longer at its path, and may turn up at another.
data Departure { holding: Holding, exit: Exit }

pub fn Holdings.new() -> Holdings { Holdings {} }

pub fn Holdings.note(edit self, findings: [Finding]) {
  // A path goes on holding a plan until it's found to be gone.
  claim every path, _ in old @by_path {
    @by_path.has(path)
      or any finding in findings { finding.path == path and finding.exit is not none }
  }

  // These come first, so that a renamed file is known by the time that its new path is noted.
  for finding in findings {
    exit = finding.exit else continue
    @successors.swap_remove(finding.path)
    if @by_path.swap_remove(finding.path) is some(holding) { @note_departure(holding, exit) }
  }

  for finding in findings {
    match finding.reading {
      :changed(file, identity) => @note_plan(file, identity, is_changed: true)
      :unchanged(file, identity) => @note_plan(file, identity, is_changed: false)
      :no_plan(identity) => @note_no_plan(finding.path, identity)
      :out_of_reach | :absent => {}
    }
  }
}

fn Holdings.note_departure(edit self, take holding: Holding, exit: Exit) {
  @changed_bays.add(holding.file.plan.bay)
  @departures.push(Departure { holding, exit })
}

fn Holdings.note_plan(edit self, file: PlanFile, identity: Identity, is_changed: Bool) {
  is_known = @by_path.get(file.path) is some(earlier)
    and earlier.file.plan == file.plan
    and not earlier.is_new
  @read_count += 1
  is_new = is_changed or not is_known
  @hold(file.path, Holding { file, identity, read_number: @read_count, is_new })
}

fn Holdings.note_no_plan(edit self, path: Str, identity: Identity) {
  if @earlier_holding(path, identity) is some(earlier) {
    @hold(path, Holding { ..earlier, identity, is_outdated: true })
  } else if edit @by_path.get(path) is some(here) {
    here.is_outdated = true
    @successors[path] = identity
  }
}

fn Holdings.hold(edit self, path: Str, take holding: Holding) {
  earlier = @by_path.swap_remove(path)

  // The inode number is enough here, since the plan is already decided. If a new file has both the
  // old one's path and its number, then nothing has moved, and the bay has the files that it had.
  has_stayed = earlier is some(last) and last.identity.has_inode_of(holding.identity)
  if holding.is_new or not has_stayed {
    @changed_bays.add(holding.file.plan.bay)
    if earlier is some(replaced) { @note_departure(replaced, :removed) }
  }

  if not has_stayed { @arrivals[holding.identity.stamp.file] = path }
  @successors.swap_remove(path)
  @by_path[path] = holding
}

// What this very file held, here or under another name.
fn Holdings.earlier_holding(self, path: Str, identity: Identity) -> Holding? {
  here = @by_path.get(path)
  if here is some(holding) and holding.identity.is_surely(identity) { return here }
  for _, holding in @by_path {
    if holding.identity.is_surely(identity) { return holding }
  }

  @departures.last_where(departure => departure.holding.identity.is_surely(identity))?.holding
}

pub fn Holdings.successor_paths(self) -> List<Text> { @successors.keys() }

// Whether the path's successor is plainly another file, so that its holder may have been renamed.
pub fn Holdings.is_replaced(self, path: Str) -> Bool {
  not @by_path[path].identity.may_be(@successors[path])
}

// A successor takes over the plan, unless the holder has turned up under a new name.
fn Holdings.settle_successors(edit self) {
  settled = @successors.map((path, identity) => (copy path, copy identity, @was_renamed(path)))
  for (path, identity, was_renamed) in settled {
    if was_renamed {
      @changed_bays.add(@by_path[path].file.plan.bay)
      @by_path.swap_remove(path)
    } else {
      @hold(path, Holding { ..@by_path[path], identity })
    }
  }
}

// Whether the path's holder has turned up under a new name. With no creation times, a plan for the
// same bay is what tells an edited file from a new one that has its inode number.
fn Holdings.was_renamed(self, path: Str) -> Bool {
  Holding { file, identity, .. } = @by_path[path]
  if not @is_replaced(path) { return false }
  new_path = @arrivals.get(identity.stamp.file) else return false
  arrival = @by_path.get(new_path) else return false
  new_path != path
    and (arrival.identity.is_surely(identity)
      or (arrival.identity.may_be(identity) and arrival.file.plan.bay == file.plan.bay))
}

// Whether a file may have moved in this round, and has to be found before the round ends. That's so
// if it disagrees with another, or if its plan couldn't be read from it again.
pub fn Holdings.is_missing_a_file(self) -> Bool {
  paths = @paths_of_changed_bays()
  @departures.any(departure => {
    Holding { file, identity, is_outdated, .. } = departure.holding
    if departure.exit is :removed { return false }
    others = paths.get(file.plan.bay) else return is_outdated
    is_rival = others.any(path => {
      other = @by_path[path].file.plan
      other.revision == file.plan.revision and other != file.plan
    })

    // The inode number is enough here. If a new file has it, this one has been removed, so either
    // way there's nothing left to search for.
    is_accounted_for = others.any(path => @by_path[path].identity.has_inode_of(identity))
    (is_rival or is_outdated) and not is_accounted_for
  })
}

// The paths that this round's results rest on, apart from a bay's only file if it was just read.
pub fn Holdings.paths_to_confirm(self) -> List<Text> {
  @paths_of_changed_bays()
    .values()
    .filter(paths => paths.size > 1 or not @by_path[paths[0]].is_new)
    .flat_map(paths => paths)
}

// Returns the bays whose files changed in this round, in order, unless they have none left.
pub fn Holdings.end_round(edit self) -> List<BayFiles> {
  // A path loses its plan here only if another file is there now.
  claim every path, _ in old @by_path {
    @by_path.has(path) or ((old @successors).has(path) and (old self).is_replaced(path))
  }

  @settle_successors()
  var bays = List<BayFiles>()
  for bay, paths in @paths_of_changed_bays() {
    bays.push(BayFiles { bay, holders: @holders_at(paths) })
    for path in paths { @by_path[path].is_new = false }
  }

  @departures.clear()
  @changed_bays.clear()
  @arrivals.clear()
  @successors.clear()
  bays.sort_by(files => (files.bay.voyage[..], files.bay.number))
  bays
}

pub fn Holdings.held_revisions(self) -> Set<(Bay, Revision)> {
  claim every _, holding in @by_path {
    result.has((holding.file.plan.bay, holding.file.plan.revision))
  }

  claim every version in result {
    any _, holding in @by_path {
      version == (holding.file.plan.bay, holding.file.plan.revision)
    }
  }

  Set.of(@by_path.map((_, holding) => (holding.file.plan.bay, holding.file.plan.revision)))
}

fn Holdings.paths_of_changed_bays(self) -> Map<Bay, List<Text>> {
  var paths = Map<Bay, List<Text>>()
  for path, holding in @by_path {
    bay = holding.file.plan.bay
    if @changed_bays.has(bay) { paths.get_or_insert(bay, []).push(path) }
  }

  paths
}

// A file that has several paths goes by the first of them, and holds what was last read by any.
fn Holdings.holders_at(self, paths: [Text]) -> List<Holder> {
  var holders = List<Holder>(), read_numbers = List<Int>(), identities = List<Identity>()
  var by_file = Map<FileId, Int>(), by_place = Map<Place, Int>()
  for (shown, path) in paths.map(path => (printable(path), path[..])).sorted() {
    Holding { file, identity, read_number, is_new, .. } = @by_path[path]
    at = if by_file.get(identity.stamp.file) is some(same) and identities[same].may_be(identity) {
      same
    } else {
      by_place.get(identity.place) else holders.size
    }

    by_file[identity.stamp.file] = at
    by_place[identity.place] = at
    if at == holders.size {
      holders.push(Holder { path: shown, file, is_new })
      read_numbers.push(read_number)
      identities.push(identity)
    } else if read_number > read_numbers[at] {
      holders[at].file = file
      read_numbers[at] = read_number
    }

    if is_new { holders[at].is_new = true }
  }

  holders
}
