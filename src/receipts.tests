import system { FakeDisk }

with Fs, Disk, FileInfo, FileControl = FakeDisk.new()

const plan_text = """
  voyage V
  bay 12
  revision 7
  limits 60000kg 7800mm
  container A stack 1 30000kg 2591mm
  container B stack 2 31000kg 2896mm
  end 7
  """

fn receipt_for(text: Str) -> Receipt { Receipt.of(plans.parse(text)) }

fn receipt(bay: u8, revision: u8) -> Receipt {
  receipt_for(
    plan_text
      .replace("bay 12", "bay {bay}")
      .replace(" 7\n", " {revision}\n")
      .replace("end 7", "end {revision}")
  )
}

fn add_all(added: [Receipt]) {
  var receipts = Receipts.open("reported.jsonl")
  for next in added { receipts.add(next) }
  receipts.sync()
}

fn reopened() -> List<Receipt> { Receipts.open("reported.jsonl").by_bay.values() }

test "a fingerprint covers every number in a plan, but not its comments or container IDs" {
  known = receipt_for(plan_text)
  expect receipt_for("# Again\n" + plan_text.replace(" A ", " C ")) == known
  part = each("60000", "7800", "stack 2", "30000", "31000", "2591", "2896")
  expect receipt_for(plan_text.replace(part, "{part}0")) != known
}

test "each bay's last receipt survives a power failure, and the file doesn't keep the others" {
  add_all([receipt(1, 1), receipt(2, 1), receipt(1, 2)])
  Disk.restart(each(0..9))
  expect reopened() == [receipt(1, 2), receipt(2, 1)]
  expect io.read_text("reported.jsonl").lines().size == 2
}

test "a line that's cut short anywhere costs only its own receipt" {
  torn = receipt(2, 1).line()
  io.save("reported.jsonl", receipt(1, 1).line() + torn.first_bytes(each(0..torn.size - 1)))
  add_all([receipt(3, 1)])
  expect reopened() == [receipt(1, 1), receipt(3, 1)]
}

test "a file that's there but can't be read isn't written over" {
  add_all([receipt(1, 1)])
  Fs.read.answer_next(:failed(:other))
  expect reopened() fails io.Error { .. }
  expect reopened() == [receipt(1, 1)]
}
