import io
import system { FakeDisk }
import ./scenes/samples { heavy, light }

test "a disputing file that moves again during a scan isn't taken for gone"
    with Fs, Disk, FileInfo, FileControl = FakeDisk.new() {
  Fs.write_file("plans/12.bay", heavy(7))
  Fs.write_file("plans/old.bay", light(7))
  var watched = [PlanFolder.open("plans")], held = Holdings.new()
  _ = read_round(edit watched, edit held, () => [])
  io.rename("plans/12.bay", "plans/new.bay")
  watched[0].confirm_files(["plans/12.bay"])

  // A scan that it dodges finds it nowhere.
  for _ in 0..each(1..4) { Fs.list.answer_next(:ok(["old.bay"])) }
  [files] = read_round(edit watched, edit held, () => []) else panic("there's one bay")
  expect files.holders.map(holder => holder.path[..]) == ["plans/new.bay", "plans/old.bay"]
}
