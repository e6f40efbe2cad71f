// lashwatch FOLDER...
import cli
import io
import ./checker { Checker, PlanFile }
import ./folders { PlanFolder }
import ./revisions { Revisions }

// Checks the bay plans in each FOLDER, and prints the stacks that exceed their lashing limits.
data Options { folders: Folders }

type Folders = List<cli.File> where it.size > 0

Options is cli.Cli { folders as "FOLDER" }

fn run(options: Options) {
  var files = List<PlanFile>()
  for top in options.folders { files.append(PlanFolder.open(top.path()).read_plans()) }
  var bays = Checker.new(Revisions.new())
  bays.recheck(files)
}

fn main() -> u8 {
  options = cli.read<Options>("lashwatch") catch e { return cli.report(e) }
  run(options) catch e { return io.report(1, "lashwatch: {e}") }
  0
}
