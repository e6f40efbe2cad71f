// Answers the questions that were asked before a round, from what's known after it.
import ./asking { Answer, Asked, Attempt, Questions }
import ./checker { Checker }
import ./folders { PlanFolder }
import ./holdings { Holdings }
import ./status { Status }
import ./suspects

pub fn answer_all(questions: [Asked], checker: Checker, held: Holdings, watched: [PlanFolder]) {
  claim never uses Stdout
  claim before Answer.of(given) {
    given.unchecked.is_empty() == every folder in watched { suspects.hides_nothing(folder) }
  }

  claim before Answer.of(given) {
    any asked in questions {
      given.voyage == asked.question.voyage
        and given.bays == checker.bay_statuses(asked.question, held.held_revisions())
    }
  }

  if questions.is_empty() { return }
  held_revisions = held.held_revisions()
  unchecked = suspects.unchecked_in(watched)
  for asked in questions {
    bays = checker.bay_statuses(asked.question, held_revisions)
    status = Status { voyage: asked.question.voyage, bays, unchecked: copy unchecked }
    is_settled = not watched.any(folder => folder.has_lost_something_since(asked.time))
    Questions.reply(asked.ticket, Attempt { answer: Answer.of(status), is_settled })
  }
}
