import sim
import server/mailbox
import ./asking { Questions }
import ./status { Question }

// Returns how many reports are gathered with a question that got ahead of them. Each takes 1 ms.
fn reports_gathered_with_question(backlog: Int) -> Int {
  sim.set_max_delay(0ms)
  with Questions = mailbox.new() {
    queue.Queue<Notice>.new(2).with_handle(inbox => {
      (gathered, _, _) = tasks.race(
        () => gather(inbox) else [],
        () => {
          _ = mailbox.call(Questions, Question { voyage: "V" }) catch _ { return }
        },
        () => {
          _ = queue.put(inbox, :scanned([], asking.wait_for_questions(1s)))
          for _ in 0..backlog {
            if tasks.sleep(1ms) is not :woke or not queue.put(inbox, :changed(0, [])) { return }
          }

          _ = tasks.sleep(forever)
        },
      )

      expect questions_in(gathered).size == 1
      gathered.size - 1
    })
  }
}

test "a question waits for the reports that were behind it, but not for endless ones" {
  expect reports_gathered_with_question(0) == 0
  expect reports_gathered_with_question(100) == 100
  expect reports_gathered_with_question(10_000) < 500
}
