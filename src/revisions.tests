import system { FakeDisk }

with Fs, Disk, FileInfo, FileControl = FakeDisk.new()

const bay = Bay { voyage: "V", number: 12 }

fn save_revision(revision: Revision) {
  var saved = Revisions.new()
  saved.advance(bay, revision)
  saved.save("revisions.json")
}

test "a missing file means that nothing has been reported" {
  expect load("revisions.json").newest.is_empty()
}

test "a file that's there but can't be read isn't taken for a missing one" {
  save_revision(7)
  reason: system.FsError = each(:denied, :other, :too_many, :is_folder)
  Fs.read.answer_next(:failed(reason))
  expect load("revisions.json") fails io.Error { .. }
  expect load("revisions.json").newest.get(bay) == 7
}

test "a file that's cut short anywhere is damaged" {
  save_revision(17)
  whole = io.read("revisions.json")
  Fs.files["revisions.json"] = whole[..each(0..whole.size)]
  expect load("revisions.json") fails Damaged { .. }
}
