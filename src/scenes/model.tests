// A simple model of the watcher, which follows README.md and NOTES.md and shares no code with it.
// comparison.tests runs the two side by side.
import server/scenarios { CommandResult }
import ./samples { Load, clear, dispute, light_result, missing, not_clear, plan, result_for }

// Where the planners keep their files, in byte order.
pub table PlanPath | text: Str {
  anns             | "ann/1.bay"
  anns_aft         | "ann/aft/1.bay"
  bobs             | "bob/1.bay"
}

// There are few of each, so that steps often meet. `--bays` can also name a bay that has no plan.
type PlannedBay = Int where 0 <= it < 2
pub type NamedBay = Int where 0 <= it < 3
type Revision = Int where 0 <= it < 3

pub data Draft { bay: PlannedBay, revision: Revision, is_overweight: Bool }

pub fn Draft.text(self) -> Text { plan(@revision, @load(), @bay) }

fn Draft.load(self) -> Load {
  if @is_overweight { :just_over } else { :at_limit }
}

pub type Step =
  | finish(PlanPath, Draft)
  | begin(PlanPath, Draft)
  | save_again(PlanPath)
  | remove(PlanPath)
  | rename(PlanPath, PlanPath)
  | restart
  | resume
  // The plan is saved while the watcher is off.
  | resume_after(PlanPath, Draft)

// What the officer should see.
pub data Model {
  // A rename takes `held` along, while `finished` is what was last read under each name.
  held: Map<PlanPath, Draft> = Map(),
  finished: Map<PlanPath, Draft> = Map(),
  partial: Set<PlanPath> = Set(),
  // These three go by bay.
  newest: Map<Int, Int> = Map(),
  shown: Map<Int, Text> = Map(),
  shown_in_any_run: Map<Int, Text> = Map(),
  left_out: Int? = none,
  stdout: Text = "",
  stale_count: Int = 0,
  partial_count: Int = 0,
}

fn Model.finish(edit self, path: PlanPath, draft: Draft) {
  newest = max(draft.revision, @newest.get(draft.bay) else 0)
  is_changed = @finished.get(path) != draft or @held.get(path) != draft
  if draft.revision < newest and is_changed { @stale_count += 1 }
  @newest[draft.bay] = newest
  @held[path] = draft
  @finished[path] = draft
  @partial.swap_remove(path)
}

fn Model.begin(edit self, path: PlanPath) {
  if not @partial.has(path) { @partial_count += 1 }
  @partial.add(path)
}

fn Model.remove(edit self, path: PlanPath) {
  @held.swap_remove(path)
  @finished.swap_remove(path)
  @partial.swap_remove(path)
}

fn Model.show(edit self, bay: Int, is_resuming: Bool) {
  revision = @newest.get(bay) else return
  files = PlanPath.all.filter_map(path => {
    draft = try @held.get(path)
    if draft.bay == bay and draft.revision == revision { (path, draft) } else { none }
  })

  (_, first) = files.first() else return
  text = if files.all(((_, draft)) => draft == first) {
    result_for(revision, first.load(), bay)
  } else {
    dispute(revision, files.map(((path, draft)) => (path.text, draft.load())), bay)
  }

  if is_resuming and @shown_in_any_run.get(bay) == text and not text.contains("DISPUTED") {
    @left_out = (@left_out else 0) + 1
  } else if @shown.get(bay) != text {
    @stdout += text
  }

  @shown[bay] = text
  @shown_in_any_run[bay] = text
}

fn Model.restart(edit self, left_out: Int?) {
  earlier =
    replace(edit self, Model { newest: @newest, shown_in_any_run: @shown_in_any_run, left_out })
  for path in earlier.partial { @begin(path) }
  for path, draft in earlier.held {
    if not earlier.partial.has(path) { @finish(path, draft) }
  }
}

pub fn Model.follow(edit self, step: Step) {
  match step {
    :finish(path, draft) => @finish(path, draft)
    :begin(path, _) => @begin(path)
    :save_again(_) => {}
    :remove(path) => @remove(path)
    :rename(from, to) => if from != to {
      held = @held.get(from)
      if @partial.has(from) {
        @begin(to)
        if held is some(draft) { @held[to] = draft }
      } else if held is some(draft) {
        @finish(to, draft)
      }

      @remove(from)
    }
    :restart => @restart(left_out: none)
    :resume => @restart(left_out: 0)
    :resume_after(path, draft) => {
      @finish(path, draft)
      @restart(left_out: 0)
    }
  }

  for bay in 0..2 { @show(bay, step is :resume | :resume_after(_, _)) }
}

// `named` is the bay in `--bays`, if there is one.
pub fn Model.status(self, named: Int?) -> CommandResult {
  var lines = "", count = 0, ok_count = 0
  for bay in 0..3 {
    newest = @newest.get(bay)
    drafts = @held.values().filter(draft => draft.bay == bay)
    if drafts.is_empty() and named != bay and (named is not none or newest is none) { continue }
    count += 1
    if newest is some(revision) {
      is_held = drafts.any(draft => draft.revision == revision)
      lines += if is_held { @shown[bay] } else { missing(revision, bay) }

      if is_held and @shown[bay] == light_result(revision, bay) { ok_count += 1 }
    } else {
      lines += "V bay {bay}: MISSING\n"
    }
  }

  for path in PlanPath.all {
    if @partial.has(path) { lines += "unchecked {path.text}: partial\n" }
  }

  if count > 0 and ok_count == count and @partial.is_empty() { return clear(lines, count) }
  not_clear(lines, "{ok_count} of {count}", @partial.size)
}
