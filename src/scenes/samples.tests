// The plans that the scenes save, and what the watcher should print for them. Each plan has one
// stack of two containers, and is for voyage V's bay 12 unless a scene says otherwise.
import server/scenarios { CommandResult }

// The weight is container B's. Container A weighs 30000 kg, and the limit is 60000 kg.
pub table Load | weight: Int | is_over: Bool {
  lighter      | 28000       | false
  light        | 29000       | false
  at_limit     | 30000       | false
  just_over    | 30001       | true
  heavy        | 31000       | true
}

// Container B's weight is written as it's given, so one such as "31t" makes an invalid plan.
pub fn plan_with_weight(revision: Int, weight: Str, bay: Int = 12, voyage: Str = "V") -> Text {
  """
    voyage {voyage}
    bay {bay}
    revision {revision}
    limits 60000kg 7800mm
    container A stack 1 30000kg 2591mm
    container B stack 1 {weight} 2591mm
    end {revision}

    """
}

pub fn plan(revision: Int, load: Load, bay: Int = 12, voyage: Str = "V") -> Text {
  plan_with_weight(revision, "{load.weight}kg", bay, voyage)
}

pub fn light(revision: Int, bay: Int = 12, voyage: Str = "V") -> Text {
  plan(revision, :light, bay, voyage)
}

pub fn heavy(revision: Int, bay: Int = 12, voyage: Str = "V") -> Text {
  plan(revision, :heavy, bay, voyage)
}

pub fn without_marker(contents: Str) -> Text { contents.cut_text("end ").0 }

fn outcome(load: Load, indent: Str) -> Text {
  if not load.is_over { return "OK, 1 stack within limits\n" }
  "EXCEEDED in 1 of 1 stack\n"
    + "{indent}  stack 1: weight {30000 + load.weight} kg (over 60000 kg), height 5182 mm\n"
}

pub fn result_for(revision: Int, load: Load, bay: Int = 12, voyage: Str = "V") -> Text {
  "{voyage} bay {bay} revision {revision}: {outcome(load, "")}"
}

pub fn light_result(revision: Int, bay: Int = 12, voyage: Str = "V") -> Text {
  result_for(revision, :light, bay, voyage)
}

pub fn heavy_result(revision: Int, bay: Int = 12, voyage: Str = "V") -> Text {
  result_for(revision, :heavy, bay, voyage)
}

// Each file is given as its path and its load.
pub fn dispute(revision: Int, files: [(Str, Load)], bay: Int = 12) -> Text {
  "V bay {bay} revision {revision}: DISPUTED between {files.size} files\n"
    + files.map(((path, load)) => "  {path}: {outcome(load, "  ")}").join("")
}

pub const first_dispute = """
  V bay 12 revision 7: DISPUTED between 2 files
    plans/12.bay: EXCEEDED in 1 of 1 stack
      stack 1: weight 61000 kg (over 60000 kg), height 5182 mm
    plans/old/12.bay: OK, 1 stack within limits

  """

pub fn missing(revision: Int, bay: Int = 12) -> Text {
  "V bay {bay} revision {revision}: MISSING\n"
}

pub fn clear(bays: Str, count: Int = 1) -> CommandResult {
  CommandResult { stdout: "{bays}V: CLEAR (bays OK: {count} of {count}, unchecked: 0)\n" }
}

pub fn not_clear(
  lines: Str,
  ok_count: Str,
  unchecked: Int = 0,
  voyage: Str = "V",
) -> CommandResult {
  verdict = "{voyage}: NOT CLEAR (bays OK: {ok_count}, unchecked: {unchecked})\n"
  CommandResult { exit_code: 3, stdout: "{lines}{verdict}" }
}

// The log's line.
pub fn resumed(left_out: Int) -> Text { "info: resumed left_out={left_out}" }
