// Finds and reads the plan files in a planner's folder.
import io
import logging
import ./checker { PlanFile }
import ./plans { Plan }

pub type PlanFolder { top: Path }

pub fn PlanFolder.open(top: Path) -> PlanFolder { PlanFolder { top } }

// Returns the finished plans, and logs each plan file that it leaves out.
pub fn PlanFolder.read_plans(self) -> List<PlanFile> {
  var files = List<PlanFile>()
  for name in @list_plan_names() {
    if @read_plan(name) is some(plan) { files.push(PlanFile { path: @path_of(name), plan }) }
  }

  files
}

// Tools keep their drafts and backups under hidden names, or add to the extension.
fn is_ignored(path: [u8], is_folder: Bool) -> Bool {
  path.split('/').any(name => name.starts_with("."))
    or not (is_folder or path.lower_ascii().ends_with(".bay"))
}

fn PlanFolder.path_of(self, name: Str) -> Text { "{@top.display().trim_suffix("/")}/{name}" }

fn PlanFolder.list_plan_names(self) -> List<Text> {
  entries = io.walk(
    @top,
    enter: name => not is_ignored(name, true),
    on_failure: (name, e) => logging.error("can't read a folder", [
      ("folder", "{@path_of(name)}"),
      ("reason", "{e.reason}"),
    ]),
  )
  entries
    .filter(entry => entry.stat.kind != :folder and not is_ignored(entry.name, false))
    .map(entry => entry.name)
}

fn PlanFolder.read_plan(self, name: Str) -> Plan? {
  path = @path_of(name)

  // A Folder follows no link, which matters because a change to a link's target isn't reported.
  contents = io.Folder.open_to_read(@top).read(name) catch e {
    logging.error("can't read a plan", [("file", "{path}"), ("reason", "{e.reason}")])
    return none
  }

  plans.parse(contents) catch problem {
    log_problem(path, problem)
    none
  }
}

fn log_problem(path: Str, problem: plans.Problem) {
  match problem {
    :no_marker => logging.warn("skipped a partial file: no closing marker", [("file", "{path}")])
    :marker_of_other_revision =>
      logging.warn("skipped a partial file: its marker is another revision's", [("file", "{path}")])
    :invalid(line_number, expected) => logging.error("can't check an invalid plan", [
      ("file", "{path}"),
      ("line", "{line_number}"),
      ("expected", "{expected.form}"),
    ])
  }
}
