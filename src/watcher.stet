// Joins the watcher's parts. Notices say which files to read, a round reads them, the checker
// prints the bays that changed, and then any questions are answered.
import logging
import queue
import tasks
import server/mailbox
import ./answers
import ./asking { Asked, Questions }
import ./checker { Checker }
import ./folders { PlanFolder }
import ./holdings { Holdings }
import ./notices { FolderWatch, Notice }
import ./pinned_folders { PinnedFolder }
import ./rounds
import ./state_folders

// Runs until something fails. `tops` are the FOLDERs.
pub fn run(tops: [Path], state_path: Path, resume: Bool) {
  state_folders.with_lock(state_path, state => {
    // The socket is made first, so that a question waits for a watcher that's starting.
    with Questions = mailbox.new() {
      tasks.cancel_when(
        () => watch_folders(tops, state, resume),
        () => asking.keep_listening(state.path, () => {
          state.confirm() catch _ { return false }
          true
        }),
      )
    }
  })
}

fn watch_folders(tops: [Path], state: PinnedFolder, resume: Bool) {
  claim if not resume { Checker.resume never called }

  // The watches begin before the first scan, so that no change can fall between the two.
  var watches = tops.map(top => FolderWatch.start(top))
  queue.Queue<Notice>.new(tops.size + 1).with_handle(inbox => {
    _ = tasks.all(
      () => notices.keep_watching(edit watches, notice => queue.put(inbox, notice)),
      () => notices.keep_scanning(tops, notice => queue.put(inbox, notice)),
      () => keep_checking(tops, state, resume, inbox),
    )
  })
}

fn keep_checking(
  tops: [Path],
  state: PinnedFolder,
  resume: Bool,
  inbox: fn(take queue.Request<Notice>) -> queue.Response<Notice>,
) {
  var checker = Checker.load("{state.path}/revisions.json", "{state.path}/reported.jsonl")
  var watched = tops.map(top => PlanFolder.open(top)), held = Holdings.new()
  var questions = List<Asked>(), is_resuming = resume
  logging.info("watching for changes")
  loop {
    bays = rounds.read_round(edit watched, edit held, () => {
      late = notices.catch_up(inbox)
      questions.append(notices.questions_in(late))
      late
    })

    state.confirm()
    if is_resuming { checker.resume(bays) } else { checker.recheck(bays) }
    is_resuming = false
    answers.answer_all(questions, checker, held, watched)
    gathered = notices.gather(inbox) else return
    rounds.confirm_tops_and_mark(edit watched, gathered)
    questions = notices.questions_in(gathered)
  }
}
