// The tests in this folder run the real main on a simulated machine. These helpers set that machine
// up, and play the planners and the officer.
import file_details
import io
import system
import server/scenarios {
  CommandResult, HostProcess, main_host, remove_file, run_command, start_command, wait, write_file,
}
import /src/main
import ./samples { first_dispute, heavy, light }

// Ann and Bob are planners, and each has a folder.
pub fn with_folders(scene: fn()) {
  scenarios.run(
    main.main,
    autostart: false,
    files: [("ann/notes.txt", ""), ("bob/notes.txt", "")],
    scene,
  )
}

// Runs the scene with a watcher on plans/, which starts with these files.
pub fn with_plans(files: [(Str, Text)], scene: fn(HostProcess)) {
  with_folders(() => {
    for (name, contents) in files { write_file("plans/{name}", contents) }
    scene(watch("plans"))
  })
}

// Runs the scene once plans/12.bay, which is heavy, and plans/old/12.bay dispute revision 7.
pub fn with_dispute(scene: fn(HostProcess)) {
  with_plans([("12.bay", heavy(7)), ("old/12.bay", light(7))], watcher => {
    expect watcher.stdout() == first_dispute
    scene(watcher)
  })
}

// Starts a watcher, and gives it time to report.
pub fn watch(arguments: Str = "ann bob") -> HostProcess {
  watcher = start_command("--state state {arguments}")
  wait(1s)
  watcher
}

pub fn ask(arguments: Str = "V") -> CommandResult {
  run_command("--state state --status {arguments}")
}

pub fn log_of(watcher: HostProcess) -> List<Text> {
  watcher.stderr()
    .lines()
    .filter(line => line != "info: watching for changes")
    .map(line => copy line)
}

// What the officer last saw for this bay of voyage V.
pub fn last_result(stdout: Str, bay: Int) -> Text? {
  results = stdout.split_text("V bay ").filter(result => result.starts_with("{bay} "))
  "V bay {try results.last()}"
}

pub fn revision_of(result: Str) -> Int {
  result.cut(':').0.cut_last(' ').1?.to_int() else panic("no revision")
}

// Writes a file, and gives the watcher time to notice.
pub fn save(path: Str, contents: Str) {
  write_file(path, contents)
  wait(1s)
}

// Makes calls on the machine's disk, and gives the watcher time to notice.
pub fn act<E: Shown>(action: fn() fails E) {
  act_at_once(action)
  wait(1s)
}

pub fn act_at_once<E: Shown>(action: fn() fails E) {
  main_host().run_function(() => action() catch e { panic("{e}") })
}

// Makes any folder that's missing, and doesn't wait.
pub fn rename(from: Str, to: Str) {
  act_at_once(() => {
    here = io.Folder.open_to_edit(".")
    here.make_folders(to.cut_last('/').0)
    here.rename(from, to)
  })
}

pub fn touch(path: Path) {
  now = system.FileTime.of(Clock.now())
  file_details.set_times(path, now, now)
}

// An unreported change is how another machine's change to a network mount looks.
pub type Change = reported | unreported

// Writes the file, or removes it if there are no contents.
pub fn Change.make(self, path: Str, contents: Text?) {
  match (self, contents) {
    (:reported, some(text)) => write_file(path, text)
    (:reported, none) => remove_file(path)
    (:unreported, some(text)) => main_host().edit_disk(disk => disk.write_file(path, text))
    (:unreported, none) => _ = main_host().edit_disk(disk => disk.files.swap_remove(path))
  }
}
