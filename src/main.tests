// The command line. The other tests that run the whole program are in scenes/, with a file for each
// group of rules. scenes/stage.tests and scenes/samples.tests have the helpers that they share.
import server/scenarios { CommandResult, run_command, start_command }
import ./scenes/samples { heavy, heavy_result, light, not_clear, resumed }
import ./scenes/stage { ask, log_of, watch, with_folders, with_plans }

test "it won't start without its folders" with scenarios {
  with_folders(() => {
    expect run_command(each("ann", "--state state")).exit_code == 2
    expect run_command("--state state ann cy")
      == CommandResult { exit_code: 1, stderr: "lashwatch: \"cy\": no such file or folder\n" }
  })
}

test "a malformed question is a wrong command line" with scenarios {
  with_folders(() => {
    result = run_command(
      "--state state " + each(
        "--status V ann",
        "--bays 12 ann",
        "--bays 12",
        "--resume",
        "--resume --status V",
        `--status "V 1"`,
        `--status ""`,
        "--status É",
        "--status V --bays 12,,14",
        `--status V --bays ""`,
        "--status V --bays 12,",
        "--status V --bays +12",
        "--status V --bays 9223372036854775808",
      )
    )

    expect result.exit_code == 2 and result.stdout == "" and result.stderr != ""
  })
}

test "--status and --state can each be given only once" with scenarios {
  with_plans([("12.bay", heavy(7)), ("w.bay", light(1, voyage: "W"))], _ => {
    (arguments, repeated) = each(
      ("--state state --status V --status W", "--status"),
      ("--state state --status V --status V", "--status"),
      ("--status=V --state state --status=W", "--status"),
      ("--state other --state state --status W", "--state"),
      ("--state state --status W --state state", "--state"),
      ("--state other --state another plans", "--state"),
    )

    command = start_command(arguments)
    expect command.wait_for_exit(1s) == 2 and command.stdout() == ""
    expect command.stderr().contains("{repeated} was given twice")
  })
}

test "--bays and --resume may be repeated" with scenarios {
  with_plans([("12.bay", heavy(7))], first => {
    expect ask("V --bays 12 --bays 14")
      == not_clear(heavy_result(7) + "V bay 14: MISSING\n", "0 of 2")
    first.signal(:kill)
    expect log_of(watch("--resume --resume plans")) == [resumed(1)]
  })
}
