// lashwatch --state STATE [--resume] FOLDER...
// lashwatch --state STATE --status VOYAGE [--bays NUMBERS]
import cli
import io
import ./asking
import ./checker { Checker }
import ./folders { PlanFolder }
import ./lashing
import ./leases
import ./plan_files { PlanFile }
import ./plans { Number }
import ./receipts { Receipts }
import ./revisions { Revisions }
import ./seen_files { SeenFiles }
import ./status { Question }
import ./watcher

// Every result goes through the functions that the checker's claims are about.
claim never uses Stdout except [Checker.print, print_status, cli.read, cli.report]

claim never uses Checker.print except [Checker.recheck_bay]
claim never uses Checker.recheck_bay except [Checker.recheck]
claim never uses Checker.count_as_printed except [Checker.print, Checker.leave_out]
claim never uses Receipts.add except [Checker.recheck_bay]
claim never uses Checker.leave_out except [Checker.resume]

// Every plan comes from the function that's proved to parse a file's whole contents.
claim never uses PlanFile.parse except [SeenFiles.read]
claim never uses SeenFiles.read except [PlanFolder.read_marked_files]
claim never uses lashing.check except [Checker.recheck_bay, Checker.leave_out]

// These calls would wait for as long as a file is leased.
claim never uses io.Folder.read
claim never uses io.Folder.open except [leases.open_at_once]

// A run has one checker, and nothing else writes over what it has saved.
claim before Checker.load(_, _) { not Checker.load called }
claim never uses Revisions.save except [Checker.recheck]
claim never uses Receipts.open except [Checker.load]
claim never uses Receipts.withdraw except [Checker.recheck]

claim never uses files except [
  files.read,
  io.make_folders,
  io.lock,
  Revisions.save,
  Receipts.open,
  Receipts.add,
  Receipts.withdraw,
  Receipts.sync,
]

// Watches the bay plans in each FOLDER, and prints the stacks that exceed their lashing limits.
// With --status, asks the watcher that's running on STATE whether a vessel is clear to sail.
data Options {
  state: cli.File,       // the folder in which to remember each bay's newest revision
  resume: Bool,          // at the start, leave out the results that were already printed
  status: cli.AnyText?,  // the voyage to ask about
  bays: List<Text>,      // the bays that it must have, such as 12,14,16
  folders: List<cli.File>,
}
  where status is not none or folders.size > 0, "a FOLDER or --status is needed",
    status is none or folders.is_empty(), "--status doesn't take a FOLDER",
    status is none or not resume, "--status doesn't take --resume",
    status is not none or bays.is_empty(), "--bays needs --status"

Options is cli.Cli {
  state as "--state STATE",
  status as "--status VOYAGE",
  bays as "--bays NUMBERS",
  folders as "FOLDER"
}

// Returns none if there's no --status.
fn Options.question(self) -> Question? {
  name = try @status
  voyage = plans.parse_voyage_name(name.text())
    else fail cli.invalid("lashwatch", "--status has to be one word of ASCII")
  if voyage.is_empty() { fail cli.invalid("lashwatch", "--status can't be empty") }
  if @bays.is_empty() { return Question { voyage } }

  var numbers = List<Number>()
  for digits in @bays.join(",").split(',') {
    number = plans.parse_number(digits)
      else fail cli.invalid("lashwatch", "--bays has to be numbers with commas between them")
    numbers.push(number)
  }

  Question { voyage, bays: numbers }
}

// Returns the exit code.
fn print_status(state: Path, question: Question) -> u8 {
  claim before io.write_stdout(bytes) {
    last asking.ask(_, _) returned given and bytes == given.text and not io.write_stdout called
  }

  claim if succeeds {
    io.write_stdout returned _ and any asking.ask(_, _) returned given {
      result == if given.is_clear { 0 } else { 3 }
    }
  }

  claim never uses Stdout except [io.write_stdout]
  claim never uses files except [files.read]

  answer = asking.ask(state, question)
  io.write_stdout(answer.text)
  if answer.is_clear { 0 } else { 3 }
}

fn run(options: Options) {
  claim never uses print_status

  watcher.run(options.folders.map(top => top.path()), options.state.path(), options.resume)
}

fn main() -> u8 {
  options = cli.read<Options>("lashwatch", reject_repeats: true) catch e { return cli.report(e) }
  if (options.question() catch e { return cli.report(e) }) is some(question) {
    return print_status(options.state.path(), question) catch e { io.report(1, "lashwatch: {e}") }
  }

  run(options) catch e { return io.report(1, "lashwatch: {e}") }
  0
}
