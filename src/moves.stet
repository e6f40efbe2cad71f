// Tells files apart as they come and go in one round. That decides which plan a file holds when
// it's partial, invalid or unreadable:
//
// 1. If it's surely a file that held a plan, at this path or another, it keeps that plan.
// 2. Otherwise, if its path has a holder that wasn't seen to leave, it's that holder's successor.
//    When the round ends it takes over the plan, as a file that's saved over another does, unless
//    the holder has turned up under a new name.
// 3. Otherwise it holds none.
//
// `inheritance` and `settled_successors` apply this rule. `is_replaced` and `is_missing_a_file` say
// when a file has to be searched for first. Each is given the holdings by path, as `held`.
import ./findings { Exit }
import ./holdings { Holding }
import ./identities { FileId, Identity }
import ./plans { Bay }

pub type Moves {
  departures: List<Departure> = [],
  // The path at which each file has turned up, if it wasn't there before.
  arrivals: Map<FileId, Text> = Map(),
  pub readonly successors: Map<Text, Identity> = Map(),
}

// A file that's no longer at its path, and may turn up at another.
data Departure { holding: Holding, exit: Exit }

pub fn Moves.new() -> Moves { Moves {} }

pub fn Moves.note_departure(edit self, take holding: Holding, exit: Exit) {
  @departures.push(Departure { holding, exit })
}

pub fn Moves.note_arrival(edit self, path: Str, identity: Identity) {
  @arrivals[identity.stamp.file] = path
}

pub fn Moves.note_successor(edit self, path: Str, identity: Identity) {
  @successors[path] = identity
}

pub fn Moves.forget_successor(edit self, path: Str) { @successors.swap_remove(path) }

// The rule's three cases, in order.
pub type Inheritance = own_plan(Holding) | successor | nothing

pub fn Moves.inheritance(
  self,
  held: Map<Text, Holding>,
  path: Str,
  identity: Identity,
) -> Inheritance {
  if held.get(path) is some(here) and here.identity.is_surely(identity) { return :own_plan(here) }
  for _, elsewhere in held {
    if elsewhere.identity.is_surely(identity) { return :own_plan(elsewhere) }
  }

  if @departures.last_where(left => left.holding.identity.is_surely(identity)) is some(left) {
    return :own_plan(left.holding)
  }

  if held.has(path) { :successor } else { :nothing }
}

pub type Succession = takes_over(Identity) | holder_was_renamed

// What becomes of the successor at each path.
pub fn Moves.settled_successors(self, held: Map<Text, Holding>) -> List<(Text, Succession)> {
  claim every (path, succession) in result {
    @successors.has(path) and (succession is :takes_over(_) or @is_replaced(held, path))
  }

  @successors.map((path, identity) => if @was_renamed(held, path) {
    (copy path, Succession.holder_was_renamed)
  } else {
    (copy path, Succession.takes_over(identity))
  })
}

// Whether the path's holder has turned up under a new name. With no creation times, a plan for the
// same bay is what tells an edited file from a new one that has its inode number.
fn Moves.was_renamed(self, held: Map<Text, Holding>, path: Str) -> Bool {
  Holding { file, identity, .. } = held[path]
  if not @is_replaced(held, path) { return false }
  new_path = @arrivals.get(identity.stamp.file) else return false
  arrival = held.get(new_path) else return false
  new_path != path
    and (arrival.identity.is_surely(identity)
      or (arrival.identity.may_be(identity) and arrival.file.plan.bay == file.plan.bay))
}

// Whether the path's successor is plainly another file, so that its holder may have been renamed.
pub fn Moves.is_replaced(self, held: Map<Text, Holding>, path: Str) -> Bool {
  not held[path].identity.may_be(@successors[path])
}

// Whether a file may have moved, and has to be found before the round ends. That's so if it
// disagrees with another, or if its plan couldn't be read from it again. `paths` has those of each
// bay that a file has left.
pub fn Moves.is_missing_a_file(
  self,
  held: Map<Text, Holding>,
  paths: Map<Bay, List<Text>>,
) -> Bool {
  @departures.any(departure => {
    Holding { file, identity, is_outdated, .. } = departure.holding
    if departure.exit is :removed { return false }
    others = paths.get(file.plan.bay) else return is_outdated
    is_rival = others.any(path => {
      other = held[path].file.plan
      other.revision == file.plan.revision and other != file.plan
    })

    // The inode number is enough here. If a new file has it, this one has been removed, so either
    // way there's nothing left to search for.
    (is_rival or is_outdated) and not others.any(path => held[path].identity.has_inode_of(identity))
  })
}
