import system { FakeDisk, FakeLog, FakeStdout }
import ./plans { Number }

with Log = FakeLog.new(),
  Stdout = FakeStdout.new(),
  Fs, Disk, FileInfo, FileControl = FakeDisk.new()

fn file(bay: u8, revision: u8, voyage: Str = "V", max_weight: u8 = 1) -> PlanFile {
  header = "voyage {voyage}\nbay {bay}\nrevision {revision}\nlimits {max_weight}kg 1mm"
  PlanFile.parse("f", "{header}\nend {revision}")
}

fn new_checker() -> Checker { Checker.load("revisions.json", "reported.jsonl") }

// Each file is new, and the bay has no others.
fn Checker.receive(edit self, files: [PlanFile]) {
  holders = files.map(file => Holder { path: file.path, file, is_new: true })
  @recheck([BayFiles { bay: files[0].plan.bay, holders }])
}

fn titles() -> List<Text> {
  Stdout.out.utf8_lossy().lines().map(line => copy line.cut(':').0)
}

test "an earlier revision is refused and logged" {
  var checker = new_checker()
  for revision in [u8(9), 10, 9, 11] { checker.receive([file(1, revision)]) }
  expect titles() == ["V bay 1 revision 9", "V bay 1 revision 10", "V bay 1 revision 11"]
  expect Log.lines == [`warn: refused a stale revision file="f" bay=1 revision=9 newest=10`]
}

test "each bay of each voyage has its own revisions" {
  var checker = new_checker()
  for next in [file(1, 9), file(2, 0), file(1, 1, "W")] { checker.receive([next]) }
  expect titles() == ["V bay 1 revision 9", "V bay 2 revision 0", "W bay 1 revision 1"]
}

test "a copy of the reported plan isn't checked, but an edit with the same revision is" {
  var checker = new_checker()
  checker.receive([file(1, 1), file(1, 1)])
  expect titles().size == 1
  checker.receive([file(1, 1, max_weight: 2)])
  expect titles().size == 2
  expect Log.lines == [
    `info: this plan is already reported file="f" bay=1 revision=1`,
    `warn: the plan changed without a new revision file="f" bay=1 revision=1`,
  ]
}

// What the next run would find.
fn saved_receipts() -> List<Receipt> { Receipts.open("reported.jsonl").by_bay.values() }

test "a result gets a receipt only once it has been printed" {
  var checker = new_checker()
  checker.receive([file(1, 1)])
  Stdout.write_unbuffered.answer_next(:failed(:other))
  expect checker.receive([file(1, 2)]) fails io.Error { .. }
  expect saved_receipts() == [Receipt.of(file(1, 1).plan)]
}

test "a receipt is withdrawn before another plan or a dispute is printed under its revision" {
  var checker = new_checker()
  for bay in [u8(1), 2] { checker.receive([file(bay, 1)]) }
  other = file(1, 1, max_weight: 2)
  files: List<PlanFile> = if each(false, true) { [other] } else { [other, file(1, 1)] }
  Stdout.write_unbuffered.answer_next(:failed(:other))
  expect checker.receive(files) fails io.Error { .. }
  Disk.restart(each(0..9))
  expect saved_receipts() == [Receipt.of(file(2, 1).plan)]
}

test "a receipt outlasts a stale revision, and a run that fails to print its result again" {
  var first = new_checker()
  first.receive([file(1, 2)])
  var second = new_checker()
  second.receive([file(1, 1)])
  Stdout.write_unbuffered.answer_next(:failed(:other))
  expect second.receive([file(1, 2)]) fails io.Error { .. }
  expect saved_receipts() == [Receipt.of(file(1, 2).plan)]
}

// Returns each listed bay's number, and whether it has a result.
fn Checker.listed(self, held: [PlanFile], bays: List<Number>? = none) -> List<(Int, Bool)> {
  revisions = Set.of(held.map(file => (file.plan.bay, file.plan.revision)))
  @bay_statuses(Question { voyage: "V", bays }, revisions)
    .map(listed => (Int(listed.bay.number), listed.shown is not none))
}

test "a status lists the bays that are held, and those that are named or else remembered" {
  var checker = new_checker()
  held = [file(10, 1), file(2, 1), file(3, 1, "W")]
  for next in held[..] + [file(5, 1), file(4, 1, "W")] { checker.receive([next]) }
  expect checker.listed(held) == [(2, true), (5, false), (10, true)]
  expect checker.listed(held, [10, 7, 7]) == [(2, true), (7, false), (10, true)]
}

test "an older revision never stands in, even if it was the last to be printed" {
  var checker = new_checker()
  checker.receive([file(1, 6)])
  if each(false, true) {
    checker.receive([file(1, 7)])
  } else {
    checker.revisions.advance(file(1, 7).plan.bay, 7)
  }

  expect checker.listed([file(1, 6)], [2]) == [(1, false), (2, false)]
}
