// Runs generated steps on both the watcher and the model, and compares them after each one.
import server/scenarios { read_file, wait, write_file }
import ./model { Draft, Model, NamedBay, PlanPath, Step }
import ./samples { plan, resumed, without_marker }
import ./stage { Change, ask, last_result, log_of, rename, revision_of, watch, with_folders }

type Steps = List<Step> where it.size <= 16

// The harm, without the model: a file on the disk is unfinished, or it's overweight and no file has
// a later revision of its bay.
fn is_unsafe_to_sail() -> Bool {
  files = PlanPath.all.filter_map(path => read_file(path.text))
  files.any(text => not text.contains("end")) or [0, 1].any(bay => {
    newest = [2, 1, 0].first_where(
      revision => files.any(text => text.contains("bay {bay}\nrevision {revision}\n"))
    ) else return false
    files.has(plan(newest, :just_over, bay))
  })
}

// The harm, without the model: a file on the disk is overweight at the revision that the officer
// last saw for its bay, and what they last saw doesn't say so.
fn hides_overweight_plan(stdout: Str) -> Bool {
  [0, 1].any(bay => {
    last = last_result(stdout, bay) else return false
    revision = revision_of(last)
    not last.contains("weight 60001 kg")
      and PlanPath.all.any(path => read_file(path.text) == plan(revision, :just_over, bay))
  })
}

// `is_missed` says which steps' writes and removals to hide from the watch. `questions` has the
// `--bays` to ask with after each step, or is empty if nobody asks.
fn compare_with_model(
  steps: [Step],
  is_missed: [Bool; 16],
  patience: Duration,
  questions: [NamedBay?] = [],
) {
  with_folders(() => {
    var watcher = watch(), model = Model {}, earlier_stdout = ""
    for at, step in steps {
      change = if is_missed[at] { Change.unreported } else { Change.reported }
      match step {
        :finish(path, draft) => change.make(path.text, draft.text())
        :begin(path, draft) => change.make(path.text, without_marker(draft.text()))
        :save_again(path) => if read_file(path.text) is some(text) { change.make(path.text, text) }
        :remove(path) => if read_file(path.text) is not none { change.make(path.text, none) }
        :rename(from, to) => if read_file(from.text) is not none { rename(from.text, to.text) }
        :restart => {
          watcher.signal(:kill)
          (watcher, earlier_stdout) = (watch(), "")
        }
        :resume | :resume_after(_, _) => {
          watcher.signal(:kill)
          earlier_stdout += watcher.stdout()
          if step is :resume_after(path, draft) { write_file(path.text, draft.text()) }
          watcher = watch("--resume ann bob")
        }
      }

      wait(patience)
      model.follow(step)
      if questions.get(at) is some(named) {
        answer = ask(if named is some(bay) { "V --bays {bay}" } else { "V" })
        expect answer.exit_code == 3 or not is_unsafe_to_sail()
        expect answer == model.status(named.map(bay => Int(bay)))
      }

      expect not hides_overweight_plan(earlier_stdout + watcher.stdout())
      expect watcher.stdout() == model.stdout
      log = log_of(watcher)
      expect log.count(line => line.contains("stale revision")) == model.stale_count
      expect log.count(line => line.contains("partial file")) == model.partial_count
      expect log.filter(line => line.contains("resumed"))
        == if model.left_out is some(count) { [resumed(count)] } else { [] }
    }
  })
}

test "whatever the planners do, the output matches a simple model" (steps: Steps) with scenarios {
  compare_with_model(steps, [false; 16], 1s)
}

test "whichever changes the watch misses, the output matches the model within 10 seconds" (
  steps: Steps,
  is_missed: [Bool; 16],
) with scenarios {
  compare_with_model(steps, is_missed, 10s)
}

test "whichever changes the watch misses, a status matches the model at once" (
  steps: Steps,
  is_missed: [Bool; 16],
  questions: [NamedBay?; 16],
) with scenarios {
  compare_with_model(steps, is_missed, 0s, questions)
}

test "a partial file takes its plan along to a folder that the watch misses" with scenarios {
  other_bay = Draft { bay: 0, revision: 0, is_overweight: false }
  steps: List<Step> = [
    :finish(:anns_aft, Draft { bay: 1, revision: 0, is_overweight: false }),
    :finish(:bobs, Draft { bay: 1, revision: 0, is_overweight: true }),
    :finish(:anns, other_bay),
    :begin(:anns, other_bay),
    :rename(:anns, :anns_aft),
  ]

  compare_with_model(steps, [true; 16], 10s)
}
