// Carries a question to the watcher and its answer back, over a Unix socket in the state folder.
// Each is one line of JSON, so a part of one can't pass for the whole.
import error
import io
import json { Json }
import logging
import net
import streams
import system
import tasks
import server/mailbox
import ./status { Question, Status, printed_form }

const patience = 10s
const socket_check_interval = 5s

// For this long, an answer is made again if files were moving. After that, only CLEAR is.
const max_settling_time = 1s

pub data Answer { text: Text, is_clear: Bool }

Answer is Json

pub fn Answer.of(status: Status) -> Answer {
  claim result.text == printed_form(status) and result.is_clear == status.is_clear()

  Answer { text: status.text(), is_clear: status.is_clear() }
}

// An answer isn't settled if it may have missed something that was being moved.
pub data Attempt { answer: Answer, is_settled: Bool }

// The questions that are waiting for the task that reads the plans.
pub shared port Questions = mailbox.Mailbox<Question, Attempt>

pub data Asked { ticket: mailbox.Ticket, question: Question, time: MonotonicTime }

// Only an absolute path to a socket can be longer than this.
const max_relative_socket_bytes = 103

fn socket_in(state: Path) -> Path { "{state}/status.sock" }

fn address_of(socket: Path) -> Path {
  spelled = socket.display()

  // A path that begins with @ would be taken for a socket that has no file.
  is_usable = spelled.starts_with("/")
    or (spelled.size <= max_relative_socket_bytes and not spelled.starts_with("@"))
  if is_usable { socket } else { system.any_path("/proc/self/cwd/{spelled}") }
}

pub fn ask(state: Path, question: Question) -> Answer {
  tasks.limit_waits(patience, () => {
    watcher = net.connect_at(address_of(socket_in(state))) catch e {
      fail error.other("found no watcher running on {state.display()}: {e}")
    }

    exchange(watcher, question) catch e {
      fail error.other("no whole answer came from the watcher on {state.display()}: {e}")
    }
  })
}

fn exchange(watcher: net.Conn, question: Question) -> Answer {
  send(watcher, question)
  receive<Answer>(watcher)
}

// The bays still have to be watched if the socket can't be made, as on some kinds of disk.
pub fn keep_listening(state: Path, is_state_ours: fn() -> Bool) {
  socket = socket_in(state)
  var is_logged = false
  while not tasks.is_canceled() {
    if not is_state_ours() {
      _ = tasks.sleep(socket_check_interval)
      continue
    }

    listener = net.listen_at(address_of(socket)) catch e {
      if not is_logged {
        logging.error("can't be asked for a status", [("reason", "{e}")])
      }

      is_logged = true
      _ = tasks.sleep(socket_check_interval)
      continue
    }

    is_logged = false

    // Each asker has a task, so one that stalls holds up nobody else.
    tasks.cancel_when(
      () => tasks.workers(() => listener.next_client(), asker => serve(asker)),
      () => wait_until_removed(socket),
    )
  }
}

fn wait_until_removed(socket: Path) {
  while tasks.sleep(socket_check_interval) is :woke {
    if not (io.exists(socket) catch _ { true }) { return }
  }
}

// An asker that goes away or makes no sense is no news to the officer, so it isn't logged.
fn serve(asker: net.Conn) {
  tasks.limit_waits(patience, () => {
    send(asker, settled_answer(receive<Question>(asker)))
  }) catch _ {}
}

fn settled_answer(question: Question) -> Answer {
  claim if succeeds {
    any mailbox.call<Question, Attempt>(_, _, _) returned attempt {
      result == attempt.answer and (attempt.is_settled or not result.is_clear)
    }
  }

  began = Clock.monotonic()
  loop {
    Attempt { answer, is_settled } = mailbox.call(Questions, copy question)
    is_late = Clock.monotonic() - began > max_settling_time
    if is_settled or (is_late and not answer.is_clear) { return answer }
  }
}

// Returns all the questions that are waiting, once there's one, or none of them after `limit`.
pub fn wait_for_questions(limit: Duration) -> List<Asked> {
  var waiting = List<Asked>()
  var next = tasks.limit_waits(limit, () => mailbox.receive(Questions)) else Questions.try_receive()
  while next is some((ticket, question)) {
    waiting.push(Asked { ticket, question, time: Clock.monotonic() })
    next = Questions.try_receive()
  }

  waiting
}

fn send<T: Json>(to: net.Conn, message: T) { to.add(json.encode(message) + "\n") }

fn receive<T: Json + Owned>(from: net.Conn) -> T {
  var lines = streams.LineReader.new(system.no_limit)
  if not from.next_line(edit lines) { fail error.other("the connection was closed") }
  json.decode<T>(lines.line())
}
