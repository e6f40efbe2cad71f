// Knows which plan each file holds, in all the FOLDERs: the last valid one that was read from it,
// until it's gone. moves.stet has the rule for a file that's renamed or replaced meanwhile.
import ./escaping { printable }
import ./findings { Exit, Finding }
import ./identities { FileId, Identity, Place }
import ./moves { Moves }
import ./plan_files { PlanFile }
import ./plans { Bay, Revision }

// Every file that holds a plan for one bay, of any revision. Each is there once, however many paths
// lead to it, and they're in byte order of their paths.
pub data BayFiles { bay: Bay, holders: List<Holder> }
  where holders.all(holder => holder.file.plan.bay == bay)

// `path` is safe to print. `is_new` says that the checker has yet to hear of this version.
pub data Holder { path: Text, file: PlanFile, is_new: Bool }

// A round is all the findings from one call of `end_round` to the next.
pub type Holdings {
  by_path: Map<Text, Holding> = Map(),
  read_count: Int = 0,
  // These last for a round.
  changed_bays: Set<Bay> = Set(),
  moves: Moves = Moves.new(),
}

pub data Holding {
  file: PlanFile,
  identity: Identity,
  read_number: Int,
  is_new: Bool,
  is_outdated: Bool = false,  // The file has since turned partial, invalid or unreadable.
}

pub fn Holdings.new() -> Holdings { Holdings {} }

pub fn Holdings.note(edit self, findings: [Finding]) {
  // A path goes on holding a plan until it's found to be gone.
  claim every path, _ in old @by_path {
    @by_path.has(path)
      or any finding in findings { finding.path == path and finding.exit is not none }
  }

  // These come first, so that a renamed file is known by the time that its new path is noted.
  for finding in findings {
    exit = finding.exit else continue
    @moves.forget_successor(finding.path)
    if @by_path.swap_remove(finding.path) is some(holding) { @note_departure(holding, exit) }
  }

  for finding in findings {
    match finding.reading {
      :changed(file, identity) => @note_plan(file, identity, is_changed: true)
      :unchanged(file, identity) => @note_plan(file, identity, is_changed: false)
      :no_plan(identity) => @note_no_plan(finding.path, identity)
      :out_of_reach | :absent => {}
    }
  }
}

fn Holdings.note_departure(edit self, take holding: Holding, exit: Exit) {
  @changed_bays.add(holding.file.plan.bay)
  @moves.note_departure(holding, exit)
}

fn Holdings.note_plan(edit self, file: PlanFile, identity: Identity, is_changed: Bool) {
  is_known = @by_path.get(file.path) is some(earlier)
    and earlier.file.plan == file.plan
    and not earlier.is_new
  @read_count += 1
  is_new = is_changed or not is_known
  @hold(file.path, Holding { file, identity, read_number: @read_count, is_new })
}

fn Holdings.note_no_plan(edit self, path: Str, identity: Identity) {
  match @moves.inheritance(@by_path, path, identity) {
    :own_plan(earlier) => @hold(path, Holding { ..earlier, identity, is_outdated: true })
    :successor => {
      @by_path[path].is_outdated = true
      @moves.note_successor(path, identity)
    }
    :nothing => {}
  }
}

fn Holdings.hold(edit self, path: Str, take holding: Holding) {
  earlier = @by_path.swap_remove(path)

  // The inode number is enough here, since the plan is already decided. If a new file has both the
  // old one's path and its number, then nothing has moved, and the bay has the files that it had.
  has_stayed = earlier is some(last) and last.identity.has_inode_of(holding.identity)
  if holding.is_new or not has_stayed {
    @changed_bays.add(holding.file.plan.bay)
    if earlier is some(replaced) { @note_departure(replaced, :removed) }
  }

  if not has_stayed { @moves.note_arrival(path, holding.identity) }
  @moves.forget_successor(path)
  @by_path[path] = holding
}

pub fn Holdings.successor_paths(self) -> List<Text> { @moves.successors.keys() }

pub fn Holdings.is_replaced(self, path: Str) -> Bool { @moves.is_replaced(@by_path, path) }

pub fn Holdings.is_missing_a_file(self) -> Bool {
  @moves.is_missing_a_file(@by_path, @paths_of_changed_bays())
}

// The paths that this round's results rest on, apart from a bay's only file if it was just read.
pub fn Holdings.paths_to_confirm(self) -> List<Text> {
  @paths_of_changed_bays()
    .values()
    .filter(paths => paths.size > 1 or not @by_path[paths[0]].is_new)
    .flat_map(paths => paths)
}

// Returns the bays whose files changed in this round, in order, unless they have none left.
pub fn Holdings.end_round(edit self) -> List<BayFiles> {
  // A path loses its plan here only if another file is there now.
  claim every path, _ in old @by_path {
    @by_path.has(path) or ((old @moves).successors.has(path) and (old self).is_replaced(path))
  }

  @settle_successors()
  var bays = List<BayFiles>()
  for bay, paths in @paths_of_changed_bays() {
    bays.push(BayFiles { bay, holders: @holders_at(paths) })
    for path in paths { @by_path[path].is_new = false }
  }

  @changed_bays.clear()
  @moves = Moves.new()
  bays.sort_by(files => (files.bay.voyage[..], files.bay.number))
  bays
}

fn Holdings.settle_successors(edit self) {
  for (path, succession) in @moves.settled_successors(@by_path) {
    match succession {
      :takes_over(identity) => @hold(path, Holding { ..@by_path[path], identity })
      :holder_was_renamed => {
        @changed_bays.add(@by_path[path].file.plan.bay)
        @by_path.swap_remove(path)
      }
    }
  }
}

pub fn Holdings.held_revisions(self) -> Set<(Bay, Revision)> {
  claim every _, holding in @by_path {
    result.has((holding.file.plan.bay, holding.file.plan.revision))
  }

  claim every version in result {
    any _, holding in @by_path {
      version == (holding.file.plan.bay, holding.file.plan.revision)
    }
  }

  Set.of(@by_path.map((_, holding) => (holding.file.plan.bay, holding.file.plan.revision)))
}

fn Holdings.paths_of_changed_bays(self) -> Map<Bay, List<Text>> {
  var paths = Map<Bay, List<Text>>()
  for path, holding in @by_path {
    bay = holding.file.plan.bay
    if @changed_bays.has(bay) { paths.get_or_insert(bay, []).push(path) }
  }

  paths
}

// One file, as its paths are gathered. `identity` is from the first of them.
data Gathered { holder: Holder, identity: Identity, read_number: Int }

// A file that has several paths goes by the first of them, and holds what was last read by any.
fn Holdings.holders_at(self, paths: [Text]) -> List<Holder> {
  var files = List<Gathered>(), by_file = Map<FileId, Int>(), by_place = Map<Place, Int>()
  for (shown, path) in paths.map(path => (printable(path), path[..])).sorted() {
    Holding { file, identity, read_number, is_new, .. } = @by_path[path]
    at = if by_file.get(identity.stamp.file) is some(same)
        and files[same].identity.may_be(identity) {
      same
    } else {
      by_place.get(identity.place) else files.size
    }

    by_file[identity.stamp.file] = at
    by_place[identity.place] = at
    if at == files.size {
      files.push(Gathered { holder: Holder { path: shown, file, is_new }, identity, read_number })
    } else {
      files[at].add_path(@by_path[path])
    }
  }

  var holders = List<Holder>()
  for gathered in take files { holders.push(take gathered.holder) }
  holders
}

fn Gathered.add_path(edit self, holding: Holding) {
  if holding.is_new { @holder.is_new = true }
  if holding.read_number > @read_number {
    @holder.file = holding.file
    @read_number = holding.read_number
  }
}
