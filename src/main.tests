// These tests run the real main on a simulated machine.
import server/scenarios { CommandResult, run_command, write_file }

fn plan(bay: Int, revision: Int, weight: Int = 1000) -> Text {
  """
    voyage V
    bay {bay}
    revision {revision}
    limits 30000kg 5000mm
    container A stack 1 {weight}kg 2591mm
    end {revision}

    """
}

fn ok(bay: Int, revision: Int) -> Text {
  "V bay {bay} revision {revision}: OK, 1 stack within limits\n"
}

fn overweight(bay: Int, revision: Int, weight: Int) -> Text {
  "V bay {bay} revision {revision}: EXCEEDED in 1 of 1 stack\n"
    + "  stack 1: weight {weight} kg (over 30000 kg), height 2591 mm\n"
}

// Ann and Bob are planners, and each has a folder.
fn with_folders(scene: fn()) {
  scenarios.run(
    main,
    autostart: false,
    files: [("ann/notes.txt", ""), ("bob/notes.txt", "")],
    scene,
  )
}

test "the plans in every folder are reported at the start" with scenarios {
  with_folders(() => {
    write_file("ann/1.bay", plan(1, 1))
    write_file("bob/1.bay", plan(1, 2, 30001))
    write_file("bob/aft/2.BAY", plan(2, 1))
    for name in [".3.bay", "3.bay~", ".trash/3.bay"] { write_file("ann/{name}", plan(3, 1)) }
    expect run_command("ann bob") == CommandResult {
      stdout: overweight(1, 2, 30001) + ok(2, 1),
      stderr: "warn: refused a stale revision file=\"ann/1.bay\" bay=1 revision=1 newest=2\n",
    }
  })
}

test "partial and invalid files are logged, and don't hold up the others" with scenarios {
  with_folders(() => {
    write_file("ann/1.bay", plan(1, 9).replace("end 9\n", ""))
    write_file("ann/2.bay", plan(1, 9).replace("end 9", "end 8"))
    write_file("ann/3.bay", plan(1, 9, -1))
    write_file("ann/4.bay", plan(1, 1))
    result = run_command("ann")
    expect result.stdout == ok(1, 1)
    expect result.stderr.lines() == [
      `warn: skipped a partial file: no closing marker file="ann/1.bay"`,
      `warn: skipped a partial file: its marker is another revision's file="ann/2.bay"`,
      `error: can't check an invalid plan file="ann/3.bay" line=5 expected="container ID stack NUMBER WEIGHTkg HEIGHTmm"`,
    ]
  })
}

test "it won't start without its folders" with scenarios {
  with_folders(() => {
    expect run_command("").exit_code == 2
    expect run_command("ann cy")
      == CommandResult { exit_code: 1, stderr: "lashwatch: \"cy\": no such file or folder\n" }
  })
}
