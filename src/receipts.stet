// Remembers, across restarts, which plan's result was last printed for each bay. The saved
// revisions can't tell: each is saved before it's printed, and a plan can change under one.
import bytes
import codec
import io
import json { Json }
import sha256
import ./plans { Bay, Plan, Revision }

// One line of the file. A later line for the same bay takes its place.
pub data Receipt { bay: Bay, revision: Revision, fingerprint: Text }

Receipt is Json { is_saved = true }

pub fn Receipt.of(plan: Plan) -> Receipt {
  fingerprint = codec.hex(sha256.sha256(bytes.encode(plan)))
  Receipt { bay: plan.bay, revision: plan.revision, fingerprint }
}

fn Receipt.line(self) -> Text { json.encode(self) + "\n" }

pub type Receipts {
  path: Path,
  pub readonly by_bay: Map<Bay, Receipt> = Map(),
  unsynced: io.File? = none,
}

// A crash can leave a damaged line. Skipping it only means that a result is printed again.
pub fn Receipts.open(path: Path) -> Receipts {
  saved = io.read(path) catch io.Error { reason: :missing, .. } { [] }
  var receipts = Receipts { path }
  for line in saved.split('\n') {
    receipt = json.decode_saved<Receipt>(line) catch _ { continue }
    receipts.by_bay[receipt.bay] = receipt
  }

  // This keeps the file to a line for each bay, and leaves no torn line for `add` to run on from.
  receipts.rewrite()
  receipts
}

fn Receipts.rewrite(edit self) {
  @unsynced = none
  io.save(@path, @by_bay.map((_, receipt) => receipt.line()).join(""))
}

// The receipt survives a kill at once, and a power failure after `sync`.
pub fn Receipts.add(edit self, receipt: Receipt) {
  if @by_bay.get(receipt.bay) == receipt { return }
  file = @unsynced.take() else io.open_to_write(@path, durable: false)
  file.add(receipt.line())
  @unsynced = file
  @by_bay[receipt.bay] = receipt
}

// They're gone from the disk when this returns.
pub fn Receipts.withdraw(edit self, bays: Set<Bay>) {
  if bays.is_empty() { return }
  @by_bay.retain((bay, _) => not bays.has(bay))
  @rewrite()
}

pub fn Receipts.sync(edit self) {
  if @unsynced.take() is some(file) { file.sync() }
}
