// lashwatch --state STATE [--resume] FOLDER...
// lashwatch --state STATE --status VOYAGE [--bays NUMBERS]
import cli
import error
import io
import logging
import queue
import tasks
import server/mailbox
import ./asking { Answer, Asked, Attempt, Questions }
import ./checker { Checker }
import ./folders { PlanFolder }
import ./holdings { Holdings }
import ./lashing
import ./leases
import ./notices { FolderWatch, Notice }
import ./pinned_folders { PinnedFolder }
import ./plan_files { PlanFile }
import ./plans { Number }
import ./receipts { Receipts }
import ./revisions { Revisions }
import ./rounds
import ./seen_files { SeenFiles }
import ./status { Question, Status }
import ./suspects

// Every result goes through the functions that the checker's claims are about.
claim never uses Stdout except [
  Checker.print,
  Checker.print_dispute,
  print_status,
  cli.read,
  cli.report,
]

claim never uses Checker.print except [Checker.recheck_bay]
claim never uses Checker.print_dispute except [Checker.recheck_bay]
claim never uses Checker.recheck_bay except [Checker.recheck]
claim never uses Receipts.add except [Checker.recheck_bay]
claim never uses Checker.leave_out_if_printed except [Checker.resume]

// Every plan comes from the function that's proved to parse a file's whole contents.
claim never uses PlanFile.parse except [SeenFiles.read]
claim never uses SeenFiles.read except [PlanFolder.read_marked_files]
claim never uses lashing.check except [Checker.recheck_bay, Checker.leave_out_if_printed]

// These calls would wait for as long as a file is leased.
claim never uses io.Folder.read
claim never uses io.Folder.open except [leases.open_at_once]

// A run has one checker, and nothing else writes over what it has saved.
claim before Checker.load(_, _) { not Checker.load called }
claim never uses Revisions.save except [Checker.recheck]
claim never uses Receipts.open except [Checker.load]
claim never uses Receipts.withdraw except [Checker.recheck]

claim never uses files except [
  files.read,
  io.make_folders,
  io.lock,
  Revisions.save,
  Receipts.open,
  Receipts.add,
  Receipts.withdraw,
  Receipts.sync,
]

// Watches the bay plans in each FOLDER, and prints the stacks that exceed their lashing limits.
// With --status, asks the watcher that's running on STATE whether a vessel is clear to sail.
data Options {
  state: cli.File,       // the folder in which to remember each bay's newest revision
  resume: Bool,          // at the start, leave out the results that were already printed
  status: cli.AnyText?,  // the voyage to ask about
  bays: List<Text>,      // the bays that it must have, such as 12,14,16
  folders: List<cli.File>,
}
  where status is not none or folders.size > 0, "a FOLDER or --status is needed",
    status is none or folders.is_empty(), "--status doesn't take a FOLDER",
    status is none or not resume, "--status doesn't take --resume",
    status is not none or bays.is_empty(), "--bays needs --status"

Options is cli.Cli {
  state as "--state STATE",
  status as "--status VOYAGE",
  bays as "--bays NUMBERS",
  folders as "FOLDER"
}

// Returns none if there's no --status.
fn Options.question(self) -> Question? {
  name = try @status
  voyage = plans.parse_voyage(["voyage", name.text()])
    else fail cli.invalid("lashwatch", "--status has to be one word of ASCII")
  if voyage.is_empty() { fail cli.invalid("lashwatch", "--status can't be empty") }
  if @bays.is_empty() { return Question { voyage } }

  var numbers = List<Number>()
  for digits in @bays.join(",").split(',') {
    number = plans.parse_number(digits)
      else fail cli.invalid("lashwatch", "--bays has to be numbers with commas between them")
    numbers.push(number)
  }

  Question { voyage, bays: numbers }
}

// Returns the exit code.
fn print_status(state: Path, question: Question) -> u8 {
  claim before io.write_stdout(bytes) {
    last asking.ask(_, _) returned given and bytes == given.text and not io.write_stdout called
  }

  claim if succeeds {
    io.write_stdout returned _ and any asking.ask(_, _) returned given {
      result == if given.is_clear { 0 } else { 3 }
    }
  }

  claim never uses Stdout except [io.write_stdout]
  claim never uses files except [files.read]

  answer = asking.ask(state, question)
  io.write_stdout(answer.text)
  if answer.is_clear { 0 } else { 3 }
}

fn run(options: Options) {
  claim never uses print_status

  io.make_folders(options.state.path())
  state = PinnedFolder.at(options.state.path(), :locked)

  // Two watchers would overwrite each other's revisions. The lock is on the folder, since a lock
  // file could be removed while it's held.
  _lock = io.lock("{state.path}/", 0s) catch io.Error { reason: :busy, .. } {
    fail error.other("another watcher is using {state.path.display()}")
  }

  // The socket is made first, so that a question waits for a watcher that's starting.
  with Questions = mailbox.new() {
    tasks.cancel_when(
      () => watch_folders(options.folders.map(top => top.path()), state, options.resume),
      () => asking.keep_listening(state.path, () => {
        state.confirm() catch _ { return false }
        true
      }),
    )
  }
}

fn watch_folders(tops: [Path], state: PinnedFolder, resume: Bool) {
  claim if not resume { Checker.resume never called }

  // The watches begin before the first scan, so that no change can fall between the two.
  var watches = tops.map(top => FolderWatch.start(top))
  queue.Queue<Notice>.new(tops.size + 1).with_handle(inbox => {
    _ = tasks.all(
      () => notices.keep_watching(edit watches, notice => queue.put(inbox, notice)),
      () => notices.keep_scanning(tops, notice => queue.put(inbox, notice)),
      () => {
        var checker = Checker.load("{state.path}/revisions.json", "{state.path}/reported.jsonl")
        var watched = tops.map(top => PlanFolder.open(top)), held = Holdings.new()
        var questions = List<Asked>(), is_resuming = resume
        logging.info("watching for changes")
        loop {
          bays = rounds.read_round(edit watched, edit held, () => {
            late = notices.catch_up(inbox)
            questions.append(notices.questions_in(late))
            late
          })

          state.confirm()
          if is_resuming { checker.resume(bays) } else { checker.recheck(bays) }
          is_resuming = false
          answer_all(questions, checker, held, watched)
          gathered = notices.gather(inbox) else return
          rounds.confirm_tops_and_mark(edit watched, gathered)
          questions = notices.questions_in(gathered)
        }
      },
    )
  })
}

fn answer_all(questions: [Asked], checker: Checker, held: Holdings, watched: [PlanFolder]) {
  claim never uses Stdout
  claim before Answer.of(given) {
    given.unchecked.is_empty() == every folder in watched { suspects.hides_nothing(folder) }
  }

  claim before Answer.of(given) {
    any asked in questions {
      given.voyage == asked.question.voyage
        and given.bays == checker.bay_statuses(asked.question, held.held_revisions())
    }
  }

  if questions.is_empty() { return }
  held_revisions = held.held_revisions()
  unchecked = suspects.unchecked_in(watched)
  for asked in questions {
    bays = checker.bay_statuses(asked.question, held_revisions)
    status = Status { voyage: asked.question.voyage, bays, unchecked: copy unchecked }
    is_settled = not watched.any(folder => folder.has_lost_something_since(asked.time))
    Questions.reply(asked.ticket, Attempt { answer: Answer.of(status), is_settled })
  }
}

fn main() -> u8 {
  options = cli.read<Options>("lashwatch", reject_repeats: true) catch e { return cli.report(e) }
  if (options.question() catch e { return cli.report(e) }) is some(question) {
    return print_status(options.state.path(), question) catch e { io.report(1, "lashwatch: {e}") }
  }

  run(options) catch e { return io.report(1, "lashwatch: {e}") }
  0
}
