import system { FileTime }
import ./findings { Reading }
import ./identities { Stamp }

// Each path is its own place, unless `place` says otherwise. `time` stands for its contents.
fn identity(place: Str, inode: Int, time: Int = 0, created: Int? = 0) -> Identity {
  modified = FileTime.from_seconds(time)
  Identity {
    stamp: Stamp { file: FileId { device: 1, inode }, size: 1, modified, changed: modified },
    place: Place { folder: FileId { device: 1, inode: 0 }, name: place },
    created,
  }
}

// Plans are told apart by their weight limits.
fn plan_at(path: Str, limit: Int, bay: Int = 1) -> PlanFile {
  PlanFile.parse(path, "voyage V\nbay {bay}\nrevision 1\nlimits {limit}kg 1mm\nend 1")
}

fn found(path: Str, reading: Reading) -> Finding { Finding { path, exit: none, reading } }
fn gone(path: Str, exit: Exit) -> Finding { Finding { path, exit, reading: :absent } }

fn read(path: Str, inode: Int, limit: Int, bay: Int = 1, place: Str? = none) -> Finding {
  found(path, :changed(plan_at(path, limit, bay), identity(place else path, inode)))
}

fn partial(path: Str, inode: Int, time: Int, created: Int? = 0) -> Finding {
  found(path, :no_plan(identity(path, inode, time, created)))
}

// Returns a line for each bay that changed, with each file's path and weight limit.
fn Holdings.round(edit self, findings: [Finding]) -> List<Text> {
  @note(findings)
  @end_round().map(files => {
    files.holders.map(holder => "{holder.path}={holder.file.plan.limits.weight}").join(" ")
  })
}

fn rivals() -> Holdings {
  var holdings = Holdings.new()
  expect holdings.round([read("z", 3, 30, bay: 2), read("b", 2, 20), read("a", 1, 10)])
    == ["a=10 b=20", "z=30"]
  holdings
}

test "just the bays that a file joins or leaves have changed" {
  var holdings = rivals()
  touched = found("a", :unchanged(plan_at("a", 10), identity("a", 1, time: 5)))
  expect holdings.round([touched, partial("b", 2, 5)]) == []
  expect holdings.round([read("a", 1, 11)]) == ["a=11 b=20"]
  expect holdings.round([read("a", 1, 11, bay: 2)]) == ["b=20", "a=11 z=30"]
  expect holdings.round([gone("b", :removed), gone("z", :removed)]) == ["a=11"]
}

test "a file with no valid plan keeps its last one, even if it's replaced or renamed" {
  var holdings = rivals()
  expect holdings.round([partial("a", 9, 1)]) == ["a=10 b=20"]
  expect holdings.round([partial("c", 9, 2), gone("a", :maybe_moved)]) == ["b=20 c=10"]

  // It's renamed over its rival, and a new file takes its name.
  expect holdings.round([read("c", 8, 40), partial("b", 9, 2)]) == ["b=10 c=40"]
}

test "a partial file keeps its plan if its new name is read before its old one is missed" {
  var holdings = rivals()
  expect holdings.round([partial("c", 1, 1)]) == ["a=10 b=20"]
  expect holdings.round([gone("a", :maybe_moved)]) == ["b=20 c=10"]
}

test "a new file doesn't take a plan from the file that had its inode number" {
  var holdings = rivals()
  created = each<Int?>(none, 1)
  expect holdings.round([read("z", 4, 31, bay: 2), partial("a", 3, 1, created)])
    == ["a=10 b=20", "z=31"]
  expect holdings.round([gone("b", each(Exit.all)), partial("c", 2, 1, created)]) == ["a=10"]
}

test "a creation time tells files apart, and without one a rename has to leave the time alone" {
  var holdings = rivals()
  (time, created, is_sure) =
    each<(Int, Int?, Bool)>((1, 0, true), (0, 1, false), (0, none, true), (1, none, false))
  expect holdings.round([gone("b", :maybe_moved), partial("c", 2, time, created)])
    == [if is_sure { "a=10 c=20" } else { "a=10" }]
}

test "a save's successor takes the plan, unless the holder has turned up under a new name" {
  var holdings = rivals()
  (bay, created, is_renamed) = each<(Int, Int?, Bool)>(
    (1, 0, true),
    (3, 0, true),
    (1, 1, false),
    (1, none, true),
    (3, none, false),
  )
  arrival = found("c", :changed(plan_at("c", 11, bay), identity("c", 1, 1, created)))
  bays = holdings.round([partial("a", 9, 1), arrival])
  expect bays[0].starts_with(if is_renamed { "b=20" } else { "a=10 b=20" })
}

test "a file that's out of reach isn't merged with a later one that has its inode number" {
  var holdings = rivals()
  later = found("c", :changed(plan_at("c", 11), identity("c", 1, created: 1)))
  expect holdings.round([later]) == ["a=10 b=20 c=11"]
}

test "a file with two paths is listed once, with the plan that was last read" {
  var holdings = rivals()
  other_path = each(read("c", 1, 11), read("c", 9, 11, place: "a"))
  expect holdings.round([other_path]) == ["a=11 b=20"]
}
