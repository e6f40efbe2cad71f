import system { FakeDisk, FakeLog, FakeStdout }

with Log = FakeLog.new(),
  Stdout = FakeStdout.new(),
  Fs, Disk, FileInfo, FileControl = FakeDisk.new()

fn file(bay: u8, revision: u8, voyage: Str = "V", max_weight: u8 = 1) -> PlanFile {
  header = "voyage {voyage}\nbay {bay}\nrevision {revision}\nlimits {max_weight}kg 1mm"
  PlanFile.parse("f", "{header}\nend {revision}")
}

fn new_checker() -> Checker { Checker.load("revisions.json") }

// Each file is new, and the bay has no others.
fn Checker.receive(edit self, files: [PlanFile]) {
  holders = files.map(file => Holder { path: file.path, file, is_new: true })
  @recheck([BayFiles { bay: files[0].plan.bay, holders }])
}

fn titles() -> List<Text> {
  Stdout.out.utf8_lossy().lines().map(line => copy line.cut(':').0)
}

test "an earlier revision is refused and logged" {
  var checker = new_checker()
  for revision in [u8(9), 10, 9, 11] { checker.receive([file(1, revision)]) }
  expect titles() == ["V bay 1 revision 9", "V bay 1 revision 10", "V bay 1 revision 11"]
  expect Log.lines == [`warn: refused a stale revision file="f" bay=1 revision=9 newest=10`]
}

test "each bay of each voyage has its own revisions" {
  var checker = new_checker()
  for next in [file(1, 9), file(2, 0), file(1, 1, "W")] { checker.receive([next]) }
  expect titles() == ["V bay 1 revision 9", "V bay 2 revision 0", "W bay 1 revision 1"]
}

test "a copy of the reported plan isn't checked, but an edit with the same revision is" {
  var checker = new_checker()
  checker.receive([file(1, 1), file(1, 1)])
  expect titles().size == 1
  checker.receive([file(1, 1, max_weight: 2)])
  expect titles().size == 2
  expect Log.lines == [
    `info: this plan is already reported file="f" bay=1 revision=1`,
    `warn: the plan changed without a new revision file="f" bay=1 revision=1`,
  ]
}
