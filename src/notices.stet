// Tells the task that reads the plans where to look. Each folder has a watch, which is prompt, and
// a regular scan finds what the watches miss.
import file_watch
import io
import queue
import tasks
import unix
import ./asking { Asked }
import ./identities
import ./scans { Scan }

// Linux reports nothing for a network mount, a hard link from outside or a very long path, nor when
// a failing disk recovers or a folder above the top is moved. All must be noticed in 10 seconds,
// which leaves a scan as long again to finish.
const scan_interval = 5s

// How often a watch that has been shut out of its folder tries to get back in.
const retry_interval = 1s

// A move between two FOLDERs is reported by both watches. Waiting this long gets both halves.
const gathering_time = 5ms

// A save is a burst of changes. Waiting this much longer lets one read cover them all.
const settling_time = 45ms

// Ample for all that Linux can have queued. Planners who never pause mustn't hold up an answer.
const max_catching_up_time = 200ms

// `folder` is a position among the FOLDERs, and there's a Scan for each of them. The questions
// were asked before those scans began.
pub type Notice = changed(folder: Int, List<unix.Change>) | scanned(List<Scan>, List<Asked>)

pub unique type FolderWatch { top: Path, top_created: Int?, watch: file_watch.TreeWatch }

pub fn FolderWatch.start(top: Path) -> FolderWatch {
  watch = file_watch.watch_tree_filtered(top, [], is_ignored)
  FolderWatch { top, top_created: creation_time_at(top), watch }
}

fn creation_time_at(top: Path) -> Int? {
  identities.creation_time(io.Folder.open_to_read(top).handle) catch _ { none }
}

// A name that isn't a plan's is watched too, since it may be a link to a folder of plans.
fn is_ignored(path: [u8], _is_folder: Bool) -> Bool { scans.is_hidden(path) }

// Returns none if the task was canceled.
pub fn FolderWatch.next(edit self) -> List<unix.Change>? {
  // Being shut out of a folder never stops the watcher.
  claim never fails io.Error { reason: :denied, .. }

  // No change is dropped or made up, and a watch that has ended is a failure.
  claim if succeeds {
    (result is none or file_watch.TreeWatch.next_skipping returned _)
      and every file_watch.TreeWatch.next_skipping(_, _) returned changes { result == changes }
  }

  claim if succeeds and result is some(changes) {
    every change in changes { change.kind is not :watch_ended }
  }

  var was_shut_out = false
  loop {
    // While the top can't be listed, that's for the scans to log. Once it can be, the watch starts
    // again by reporting that it lost events.
    changes = try (@watch.next_skipping(is_ignored) catch io.Error { reason: :denied, .. } {
      if tasks.sleep(retry_interval) is not :woke { return none }
      was_shut_out = true
      continue
    })

    has_ended = changes.any(change => change.kind is :watch_ended)
    if has_ended or (was_shut_out and @is_top_replaced()) { fail io.error(@top, :missing) }
    return changes
  }
}

// A watch that's shut out doesn't see its folder removed, and a new one may get its inode number.
fn FolderWatch.is_top_replaced(self) -> Bool {
  @top_created is some(then) and creation_time_at(@top) is some(now) and now != then
}

// `send` returns false once the program is stopping.
pub fn keep_watching(edit watches: [FolderWatch], send: concurrent fn(take Notice) -> Bool) {
  tasks.each(edit watches, (folder, edit watch) => {
    while watch.next() is some(changes) and send(:changed(folder, changes)) {}
  })
}

// A question brings the next scan forward.
pub fn keep_scanning(tops: [Path], send: fn(take Notice) -> Bool) {
  var began = Clock.monotonic()
  loop {
    questions = asking.wait_for_questions(began + scan_interval - Clock.monotonic())
    if tasks.is_canceled() { return }
    began = Clock.monotonic()
    if not send(:scanned(tops.map(top => scans.scan_again(top)), questions)) { return }
  }
}

pub fn questions_in(notices: [Notice]) -> List<Asked> {
  notices.flat_map(notice => if notice is :scanned(_, questions) { copy questions } else { [] })
}

// Waits for the next few notices, and for their files to settle. Returns none if the task was
// canceled.
pub fn gather(from: fn(take queue.Request<Notice>) -> queue.Response<Notice>) -> List<Notice>? {
  :ok(first) = queue.pop(from) else return none
  var notices: List<Notice> = [first]
  tasks.limit_waits(gathering_time, () => {
    while queue.pop(from) is :ok(notice) { notices.push(notice) }
  })

  if tasks.sleep(settling_time) is not :woke { return none }

  // A scan can't see a second save within one tick of the disk's clock, so a question also waits
  // for the watches to fall quiet.
  if not questions_in(notices).is_empty() { notices.append(catch_up(from)) }
  notices
}

// Returns the notices that come before the watches fall quiet.
pub fn catch_up(from: fn(take queue.Request<Notice>) -> queue.Response<Notice>) -> List<Notice> {
  var notices = List<Notice>()
  tasks.limit_waits(max_catching_up_time, () => {
    while tasks.limit_waits(gathering_time, () => queue.pop(from)) is :ok(notice) {
      notices.push(notice)
    }
  })

  notices
}
