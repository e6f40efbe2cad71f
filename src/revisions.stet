// The newest revision of each bay. Nothing older may be reported.
import io
import json { Json }
import ./plans { Bay, Revision }

pub type Revisions { pub readonly newest: Map<Bay, Revision> }
  claim every method { keeps_up_with(self, old self) }

Revisions is Json { is_saved = true }

pub fn Revisions.new() -> Revisions { Revisions { newest: Map() } }

// No bay is forgotten, and none goes back.
pub spec fn keeps_up_with(now: Revisions, before: Revisions) -> Bool {
  every bay, revision in before.newest { now.has_reached(bay, revision) }
}

pub fn Revisions.has_reached(self, bay: Bay, revision: Revision) -> Bool {
  claim result == (@newest.has(bay) and revision <= @newest[bay])

  @newest.get(bay) is some(newest) and newest >= revision
}

pub fn Revisions.advance(edit self, bay: Bay, revision: Revision) {
  claim @newest.get(bay) == max(revision, (old @newest).get(bay) else 0)
  claim every other: Bay {
    other == bay or @newest.get(other) == (old @newest).get(other)
  }

  if not @has_reached(bay, revision) { @newest[bay] = revision }
}

pub data Damaged { path: Text, cause: json.Error }

Damaged is Shown {
  fn text(self) -> LogLine { "{@path} is damaged: {@cause}" }
}

// Only a missing file means that nothing has been reported. Starting afresh after any other failure
// would let stale revisions through.
pub fn load(path: Path) -> Revisions {
  claim if succeeds {
    (io.read(path) failed io.Error { reason: :missing, .. } and result.newest.is_empty())
      or any io.read(from, _) returned saved {
        from == path and json.means_as_saved(json.unmarked(saved), result)
      }
  }

  // Whatever `save` wrote is read back.
  claim every io.read(_, _) returned saved {
    every written: Revisions {
      if json.spells(saved, written) { succeeds and result.newest == written.newest }
    }
  }

  saved = io.read(path) catch io.Error { reason: :missing, .. } { return Revisions.new() }
  json.decode_saved<Revisions>(saved) catch cause { fail Damaged { path: path.display(), cause } }
}

pub fn Revisions.save(self, path: Path) {
  claim if succeeds {
    any io.save(to, bytes, durable) returned _ {
      to == path and durable and json.spells(bytes, self)
    }
  }

  io.save(path, json.encode(self))
}
