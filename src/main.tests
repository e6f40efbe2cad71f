// These tests run the real main on a simulated machine.
import file_details
import io
import json
import net
import system { FakeDisk }
import unix
import server/scenarios {
  CommandResult, HostProcess, main_host, power_loss, remove_file, run_command, start_command, wait,
  write_file,
}
import ./scenes/samples {
  clear, first_dispute, heavy, heavy_result, light, light_result, missing, not_clear,
  plan_with_weight, resumed,
}
import ./scenes/stage {
  Change, act, act_at_once, ask, last_result, log_of, rename, save, touch, watch, with_folders,
  with_plans,
}

test "it won't start without its folders" with scenarios {
  with_folders(() => {
    expect run_command(each("ann", "--state state")).exit_code == 2
    expect run_command("--state state ann cy")
      == CommandResult { exit_code: 1, stderr: "lashwatch: \"cy\": no such file or folder\n" }
  })
}

test "a disputing file that moves again during a scan isn't taken for gone"
    with Fs, Disk, FileInfo, FileControl = FakeDisk.new() {
  Fs.write_file("plans/12.bay", heavy(7))
  Fs.write_file("plans/old.bay", light(7))
  var watched = [PlanFolder.open("plans")], held = Holdings.new()
  _ = read_round(edit watched, edit held, () => [])
  io.rename("plans/12.bay", "plans/new.bay")
  watched[0].confirm_files(["plans/12.bay"])

  // A scan that it dodges finds it nowhere.
  for _ in 0..each(1..4) { Fs.list.answer_next(:ok(["old.bay"])) }
  [files] = read_round(edit watched, edit held, () => []) else panic("there's one bay")
  expect files.holders.map(holder => holder.path[..]) == ["plans/new.bay", "plans/old.bay"]
}

test "each voyage has its own status, and asking prints and logs nothing" with scenarios {
  files: List<(Str, Text)> = [
    ("12.bay", light(7)),
    ("2.bay", light(3, bay: 2)),
    ("w.bay", heavy(1, voyage: "W")),
  ]

  with_plans(files, watcher => {
    before = (watcher.stdout(), watcher.stderr())
    expect ask("v") == clear(light_result(3, bay: 2) + light_result(7), 2)
    expect ask("W") == not_clear(heavy_result(1, voyage: "W"), "0 of 1", voyage: "W")
    expect ask("X") == not_clear("", "0 of 0", voyage: "X")
    wait(10s)
    expect (watcher.stdout(), watcher.stderr()) == before
  })
}

test "a malformed question is a wrong command line" with scenarios {
  with_folders(() => {
    result = run_command(
      "--state state " + each(
        "--status V ann",
        "--bays 12 ann",
        "--bays 12",
        "--resume",
        "--resume --status V",
        `--status "V 1"`,
        `--status ""`,
        "--status É",
        "--status V --bays 12,,14",
        `--status V --bays ""`,
        "--status V --bays 12,",
        "--status V --bays +12",
        "--status V --bays 9223372036854775808",
      )
    )

    expect result.exit_code == 2 and result.stdout == "" and result.stderr != ""
  })
}

test "with no watcher, nothing is printed, and the state folder isn't made" with scenarios {
  with_plans([("12.bay", light(7))], watcher => {
    expect ask() == clear(light_result(7))
    watcher.signal(:kill)
    asker = start_command("--state {each("state", "nowhere")} --status V")
    expect asker.wait_for_exit(1s) == 1 and asker.stdout() == ""
    expect asker.stderr().starts_with("lashwatch: found no watcher running on ")
    act(() => expect not io.exists("nowhere"))
  })
}

test "a bay is listed if it's held, named, or remembered and --bays isn't given" with scenarios {
  files: List<(Str, Text)> = [
    ("12.bay", heavy(7)),
    ("14.bay", light(3, bay: 14)),
    ("16.bay", light(2, bay: 16)),
    ("20.bay", ""),
  ]

  with_plans(files, _ => {
    remove_file("plans/16.bay")
    held = heavy_result(7) + light_result(3, bay: 14)
    gone = missing(2, bay: 16)
    partial = "unchecked plans/20.bay: partial\n"
    expect ask("V --bays " + each("18,012,16,14,18", "18 --bays 16"))
      == not_clear(held + gone + "V bay 18: MISSING\n" + partial, "1 of 4", 1)
    expect ask() == not_clear(held + gone + partial, "1 of 3", 1)
    expect ask("V --bays 14") == not_clear(held + partial, "1 of 2", 1)
  })
}

test "a bay is MISSING while only an older revision is held, after a restart too" with scenarios {
  with_plans([("12.bay", heavy(7)), ("old/12.bay", light(6))], watcher => {
    remove_file("plans/12.bay")
    expect ask() == not_clear(missing(7), "0 of 1")
    watcher.signal(:kill)
    _ = watch("plans")
    expect ask() == not_clear(missing(7), "0 of 1")
    expect ask("V --bays 14") == not_clear(missing(7) + "V bay 14: MISSING\n", "0 of 2")
    write_file("plans/12.bay", light(8))
    expect ask() == clear(light_result(8))
  })
}

test "what's unchecked counts against a vessel, until the moment that it's mended" with scenarios {
  with_plans([("12.bay", light(7))], _ => {
    write_file("plans/12.bay", plan_with_weight(8, "31t"))
    write_file("plans/.draft.bay", "")
    act_at_once(() => {
      file_details.make_symlink("../ann", "plans/aft")
      file_details.make_folder("plans/fore", 0)
    })

    unchecked = "unchecked plans/12.bay: invalid\n"
      + "unchecked plans/aft: link\n"
      + "unchecked plans/fore: unreadable\n"
    expect ask() == not_clear(light_result(7) + unchecked, "1 of 1", 3)
    write_file("plans/12.bay", plan_with_weight(8, "31t"))
    expect ask("W") == not_clear(unchecked, "0 of 0", 3, "W")

    write_file("plans/12.bay", light(8))
    act_at_once(() => {
      io.remove("plans/aft")
      io.remove("plans/fore")
    })

    expect ask() == clear(light_result(8))
  })
}

test "a FOLDER that can't be listed is unchecked" with scenarios {
  with_folders(() => {
    write_file("bob/12.bay", light(7))
    _ = watch()
    act_at_once(() => file_details.chmod("ann", 0o300))
    expect ask() == not_clear(light_result(7) + "unchecked ann/: unreadable\n", "1 of 1", 1)
  })
}

test "an answer takes in a save that the watch didn't report" with scenarios {
  with_folders(() => {
    write_file("outside.bay", light(7))
    write_file("plans/notes.txt", "")
    act(() => file_details.make_hard_link("outside.bay", "plans/12.bay"))
    watcher = watch("plans")
    expect ask() == clear(light_result(7))
    act_at_once(() => io.open_to_write("outside.bay").write_at(0, heavy(8)))
    expect ask() == not_clear(heavy_result(8), "0 of 1")
    expect watcher.stdout() == light_result(7) + heavy_result(8)
    wait(10s)
    expect watcher.stdout() == light_result(7) + heavy_result(8)
  })
}

test "an asker gives up on a stopped watcher after 10 seconds" with scenarios {
  with_plans([("12.bay", light(7))], watcher => {
    watcher.signal(:stop)
    asker = start_command("--state state --status V")
    expect asker.wait_for_exit(9s) is none
    expect asker.wait_for_exit(2s) == 1 and asker.stdout() == ""
    expect asker.stderr().starts_with("lashwatch: no whole answer came from the watcher on state")
  })
}

test "several ask at once, beside some that stall, are killed or make no sense" with scenarios {
  with_plans([("12.bay", light(7))], watcher => {
    act(() => {
      stalled = ["", "\{\"voyage\":", "nonsense\n"].map(text => {
        connection = net.connect_at("state/status.sock")
        connection.add(text)
        connection
      })

      askers = ["V", "V", "V --bays 14", "V"].map(
        arguments => start_command("--state state --status {arguments}")
      )

      wait(each(0ms, 20ms))
      askers[0].signal(each(:stop, :kill))
      expect askers[1..].map(asker => asker.wait_for_exit(1s) else -1) == [0, 3, 0]
      expect askers[1].stdout() == clear(light_result(7)).stdout
      save("plans/12.bay", heavy(8))
      expect watcher.stdout() == light_result(7) + heavy_result(8) and log_of(watcher) == []
      wait(10s)
      expect stalled.all(connection => connection.next() is none)
    })
  })
}

test "an answer that's cut short isn't printed" with scenarios {
  with_folders(() => {
    whole = json.encode(Answer { text: clear(light_result(7)).stdout, is_clear: true }) + "\n"
    write_file("state/revisions.json", "")
    size = each(0, 20, whole.size - 2, whole.size - 1, whole.size)
    act(() => {
      listener = net.listen_at("state/status.sock")
      asker = start_command("--state state --status V")
      :ok(connection) = listener.next_client() else panic("nobody asked")
      _ = connection.next()
      _ = Net.write(connection, whole.first_bytes(size))
      Net.close(connection)
      expect (asker.wait_for_exit(1s), asker.stdout())
        == if size == whole.size { (0, clear(light_result(7)).stdout) } else { (1, "") }
    })
  })
}

test "an answer takes in a save that only the watch shows, however far behind the watch is"
    with scenarios {
  with_plans([("12.bay", light(7))], watcher => {
    watcher.signal(:stop)
    for at in 0..each(0, 10, 2000) { write_file("plans/{"x".repeat(200)}{at}.txt", "") }

    // This is how a second save within one tick of the disk's clock looks.
    main_host().edit_disk(disk => disk.files["plans/12.bay"] = heavy(8).into_bytes())
    act_at_once(() => _ = io.open_to_write("plans/12.bay"))
    asker = start_command("--state state --status V")
    wait(1s)
    watcher.signal(:cont)
    expect asker.wait_for_exit(5s) == 3
    expect asker.stdout() == not_clear(heavy_result(8), "0 of 1").stdout
  })
}

// Asks about bay 14 while another file is renamed, over and over, where the watch can't see it.
fn ask_while_moving(contents: Text, moves: Int, pause: Duration) -> CommandResult {
  var result = CommandResult {}
  with_plans([("0.bay", contents), ("14.bay", light(3, bay: 14))], _ => {
    Change.unreported.make("plans/remote/notes.txt", "")
    rename("plans/0.bay", "plans/remote/0.bay")
    asker = start_command("--state state --status V --bays 14")
    for at in 0..moves {
      wait(pause)
      rename("plans/remote/{at}.bay", "plans/remote/{at + 1}.bay")
    }

    exit_code = asker.wait_for_exit(11s) else panic("it never gave up")
    result = CommandResult { exit_code, stdout: asker.stdout() }
  })

  result
}

test "a file that moves while I ask is still in the answer" with scenarios {
  (moves, pause) = (each(1, 10), each(0ms, 10ms, 30ms, 50ms, 70ms))
  if each(false, true) {
    expect ask_while_moving(heavy(7), moves, pause)
      == not_clear(heavy_result(7) + light_result(3, bay: 14), "1 of 2")
  } else {
    expect ask_while_moving("", moves, pause).stdout.ends_with("OK: 1 of 1, unchecked: 1)\n")
  }
}

test "an overweight file that never stops moving doesn't make a vessel clear" with scenarios {
  expect ask_while_moving(heavy(7), 350, 30ms) == CommandResult { exit_code: 1 }
}

test "a socket that's removed is made again" with scenarios {
  with_plans([("12.bay", light(7))], watcher => {
    act(() => io.remove("state/status.sock"))
    expect ask().exit_code == 1
    wait(5s)
    expect ask() == clear(light_result(7)) and log_of(watcher) == []
  })
}

test "a watcher that can't make its socket says so once, and carries on" with scenarios {
  with_folders(() => {
    write_file("state/status.sock", "")
    watcher = watch()
    save("ann/12.bay", light(7))
    wait(20s)
    expect watcher.stdout() == light_result(7) and ask().exit_code == 1
    expect log_of(watcher).size == 1 and log_of(watcher)[0].contains("can't be asked for a status")
    remove_file("state/status.sock")
    wait(5s)
    expect ask() == clear(light_result(7))
  })
}

test "a second watcher doesn't take the first one's socket" with scenarios {
  with_plans([("12.bay", light(7))], _ => {
    expect run_command("--state state ann").exit_code == 1
    expect ask() == clear(light_result(7))
  })
}

fn resume() -> HostProcess { watch("--resume plans") }

// Runs the scene once a watcher has reported bays 12 and 14, and been stopped.
fn after_first_run(scene: fn()) {
  with_plans([("12.bay", heavy(7)), ("14.bay", light(3, bay: 14))], first => {
    expect first.stdout() == heavy_result(7) + light_result(3, bay: 14)
    first.signal(:term)
    wait(1s)
    scene()
  })
}

test "resuming leaves out what any earlier run printed, and a plain start doesn't" with scenarios {
  after_first_run(() => {
    for signal in [unix.SignalKind.kill, :term] {
      watcher = resume()
      wait(10s)
      expect watcher.stdout() == "" and log_of(watcher) == [resumed(2)]
      watcher.signal(signal)
    }

    watcher = watch("plans")
    expect watcher.stdout() == heavy_result(7) + light_result(3, bay: 14) and log_of(watcher) == []
  })
}

test "resuming prints new bays and higher revisions, in order, and just once" with scenarios {
  after_first_run(() => {
    write_file("plans/12.bay", light(8))
    write_file("plans/2.bay", heavy(1, bay: 2))
    write_file("plans/w.bay", light(3, bay: 14, voyage: "W"))
    second = resume()
    expect second.stdout()
      == heavy_result(1, bay: 2) + light_result(8) + light_result(3, bay: 14, voyage: "W")
    expect log_of(second) == [resumed(1)]

    second.signal(:kill)
    third = resume()
    expect third.stdout() == "" and log_of(third) == [resumed(4)]
  })
}

test "a bay that was left out counts as printed, and is in a status" with scenarios {
  after_first_run(() => {
    watcher = resume()
    expect ask() == not_clear(heavy_result(7) + light_result(3, bay: 14), "1 of 2")
    act(() => {
      touch("plans/12.bay")
      io.copy_file("plans/14.bay", "plans/spare.bay")
    })

    expect watcher.stdout() == ""
    revision = each(8, 7)
    save("plans/12.bay", light(revision))
    expect watcher.stdout() == light_result(revision)
    expect ask() == clear(light_result(revision) + light_result(3, bay: 14), 2)
  })
}

test "a plan that was renamed while the watcher was off is left out" with scenarios {
  after_first_run(() => {
    rename("plans/14.bay", "plans/fourteen.bay")
    watcher = resume()
    expect watcher.stdout() == "" and log_of(watcher) == [resumed(2)]
    save("plans/fourteen.bay", heavy(4, bay: 14))
    expect watcher.stdout() == heavy_result(4, bay: 14)
  })
}

test "resuming logs stale and partial files, and doesn't count a bay that's MISSING"
    with scenarios {
  after_first_run(() => {
    write_file("plans/12.bay", light(6))
    write_file("plans/20.bay", "")
    watcher = resume()
    expect watcher.stdout() == ""
    expect log_of(watcher) == [
      `warn: skipped a partial file: no closing marker file="plans/20.bay"`,
      `warn: refused a stale revision file="plans/12.bay" bay=12 revision=6 newest=7`,
      resumed(1),
    ]

    lines = missing(7) + light_result(3, bay: 14) + "unchecked plans/20.bay: partial\n"
    expect ask() == not_clear(lines, "1 of 2", 1)

    // Only the start leaves bays out.
    save("plans/12.bay", heavy(7))
    expect watcher.stdout() == heavy_result(7)
  })
}

test "resuming with no state folder leaves nothing out, and says so" with scenarios {
  with_folders(() => {
    has_plan = each(true, false)
    write_file(if has_plan { "plans/12.bay" } else { "plans/notes.txt" }, heavy(7))
    watcher = resume()
    expect watcher.stdout() == if has_plan { heavy_result(7) } else { "" }
    expect log_of(watcher) == [resumed(0)]
  })
}

test "a state folder with no receipts keeps its revisions, and counts none as printed"
    with scenarios {
  with_folders(() => {
    write_file("state/revisions.json", `{"newest":[[{"voyage":"V","number":12},7]]}`)
    write_file("plans/12.bay", light(6))
    is_held = each(false, true)
    if is_held { write_file("plans/spare.bay", heavy(7)) }
    watcher = resume()
    expect log_of(watcher) == [
      `warn: refused a stale revision file="plans/12.bay" bay=12 revision=6 newest=7`,
      resumed(0),
    ]

    save("plans/12.bay", light(8))
    expect watcher.stdout() == (if is_held { heavy_result(7) } else { "" }) + light_result(8)
  })
}

test "resuming prints a plan that changed without a new revision" with scenarios {
  after_first_run(() => {
    write_file("plans/12.bay", "# Only a comment\n" + heavy(7))
    write_file("plans/14.bay", heavy(3, bay: 14))
    watcher = resume()
    expect watcher.stdout() == heavy_result(3, bay: 14)
    expect log_of(watcher) == [
      `warn: the plan changed without a new revision file="plans/14.bay" bay=14 revision=3`,
      resumed(1),
    ]
  })
}

test "resuming prints a dispute every time, and its end once" with scenarios {
  after_first_run(() => {
    write_file("plans/old/12.bay", light(7))
    for round, expected in [first_dispute, first_dispute, heavy_result(7), ""] {
      if round == 2 { remove_file("plans/old/12.bay") }
      watcher = resume()
      expect watcher.stdout() == expected
      expect log_of(watcher) == [resumed(if expected == "" { 2 } else { 1 })]
      watcher.signal(:kill)
    }
  })
}

test "a stale file is logged beside a plan that's left out, and a copy isn't" with scenarios {
  after_first_run(() => {
    write_file("ann/12.bay", light(6))
    write_file("bob/12.bay", heavy(7))
    watcher = watch("--resume plans ann bob")
    expect watcher.stdout() == ""
    expect log_of(watcher)
      == [`warn: refused a stale revision file="ann/12.bay" bay=12 revision=6 newest=7`, resumed(2)]
  })
}

test "resuming prints what a run saved but couldn't print" with scenarios {
  with_plans([("12.bay", light(7)), ("14.bay", light(3, bay: 14))], first => {
    first.close_output()
    revision = each(8, 7)
    save("plans/12.bay", heavy(revision))
    expect first.exit_code() == 1
    watcher = resume()
    expect watcher.stdout() == heavy_result(revision) and log_of(watcher) == [resumed(1)]
  })
}

test "what was printed a second before the power failed is left out" with scenarios {
  with_plans([("12.bay", light(7))], _ => {
    save("plans/14.bay", light(3, bay: 14))
    power_loss()
    watcher = resume()
    expect watcher.stdout() == "" and log_of(watcher) == [resumed(2)]
  })
}

test "whatever fails in one run, resuming leaves each bay's current result as the last one seen"
    with scenarios {
  set_time_limit(120s)
  after_first_run(() => {
    changed: List<(Str, Text)> = [
      ("12", light(7)),
      ("14", heavy(4, bay: 14)),
      ("16", light(1, bay: 16)),
    ]
    for (name, contents) in changed { act_at_once(() => io.save("plans/{name}.bay", contents)) }
    second = simulate(() => resume())
    if each(false, true) { power_loss() } else { second.signal(:kill) }

    is_undone = each(false, true)
    write_file("plans/12.bay", if is_undone { heavy(7) } else { light(7) })
    seen = heavy_result(7) + light_result(3, bay: 14) + second.stdout() + resume().stdout()
    expect last_result(seen, 12) == if is_undone { heavy_result(7) } else { light_result(7) }
    expect last_result(seen, 14) == heavy_result(4, bay: 14)
    expect last_result(seen, 16) == light_result(1, bay: 16)
  })
}

test "a mistyped revision that's mended by hand is printed on resuming" with scenarios {
  with_plans([("12.bay", light(7))], first => {
    write_file("plans/12.bay", heavy(700))
    if each(false, true) { write_file("plans/spare.bay", light(700)) }
    wait(1s)
    first.signal(:kill)
    write_file("state/revisions.json", `{"newest":[[{"voyage":"V","number":12},7]]}`)
    for name in ["12", "spare"] { write_file("plans/{name}.bay", light(7)) }
    expect resume().stdout() == light_result(7)
  })
}

test "--status and --state can each be given only once" with scenarios {
  with_plans([("12.bay", heavy(7)), ("w.bay", light(1, voyage: "W"))], _ => {
    (arguments, repeated) = each(
      ("--state state --status V --status W", "--status"),
      ("--state state --status V --status V", "--status"),
      ("--status=V --state state --status=W", "--status"),
      ("--state other --state state --status W", "--state"),
      ("--state state --status W --state state", "--state"),
      ("--state other --state another plans", "--state"),
    )

    command = start_command(arguments)
    expect command.wait_for_exit(1s) == 2 and command.stdout() == ""
    expect command.stderr().contains("{repeated} was given twice")
  })
}

test "--bays and --resume may be repeated" with scenarios {
  with_plans([("12.bay", heavy(7))], first => {
    expect ask("V --bays 12 --bays 14")
      == not_clear(heavy_result(7) + "V bay 14: MISSING\n", "0 of 2")
    first.signal(:kill)
    expect log_of(watch("--resume --resume plans")) == [resumed(1)]
  })
}
