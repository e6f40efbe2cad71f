// Carries a question to the watcher and its answer back, over a Unix socket in the state folder.
// Each is one line of JSON, so a part of one can't pass for the whole.
import error
import json { Json }
import logging
import net
import streams
import system
import tasks
import server/mailbox
import ./status { Question, Status }

const patience = 10s

pub data Answer { text: Text, is_clear: Bool }

Answer is Json

pub fn Answer.of(status: Status) -> Answer {
  Answer { text: status.text(), is_clear: status.is_clear() }
}

// The questions that are waiting for the task that reads the plans.
pub shared port Questions = mailbox.Mailbox<Question, Answer>

pub data Asked { ticket: mailbox.Ticket, question: Question }

fn socket_in(state: Path) -> Path { "{state}/status.sock" }

pub fn ask(state: Path, question: Question) -> Answer {
  tasks.limit_waits(patience, () => {
    watcher = net.connect_at(socket_in(state))
    send(watcher, question)
    receive<Answer>(watcher)
  }) catch e {
    fail error.other("no answer from a watcher on {state.display()}: {e}")
  }
}

// Each asker has a task, so one that stalls holds up nobody else.
pub fn keep_listening(state: Path) {
  listener = net.listen_at(socket_in(state)) catch e {
    logging.error("can't be asked for a status", [("reason", "{e}")])
    _ = tasks.sleep(forever)
    return
  }

  tasks.workers(() => listener.next_client(), asker => serve(asker))
}

// An asker that goes away or makes no sense is no news to the officer, so it isn't logged.
fn serve(asker: net.Conn) {
  tasks.limit_waits(patience, () => {
    question = receive<Question>(asker)
    send(asker, mailbox.call(Questions, question))
  }) catch _ {}
}

// Returns all the questions that are waiting, once there's one, or none of them after `limit`.
pub fn wait_for_questions(limit: Duration) -> List<Asked> {
  var waiting = List<Asked>()
  var next = tasks.limit_waits(limit, () => mailbox.receive(Questions)) else Questions.try_receive()
  while next is some((ticket, question)) {
    waiting.push(Asked { ticket, question })
    next = Questions.try_receive()
  }

  waiting
}

fn send<T: Json>(to: net.Conn, message: T) { to.add(json.encode(message) + "\n") }

fn receive<T: Json + Owned>(from: net.Conn) -> T {
  var lines = streams.LineReader.new(system.no_limit)
  if not from.next_line(edit lines) { fail error.other("the connection was closed") }
  json.decode<T>(lines.line())
}
