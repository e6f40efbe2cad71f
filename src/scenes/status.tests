// What a status says, and that it takes in every change made before it was asked for.
import file_details
import io
import server/scenarios { CommandResult, main_host, remove_file, start_command, wait, write_file }
import ./samples {
  clear, heavy, heavy_result, light, light_result, missing, not_clear, plan_with_weight,
}
import ./stage { Change, act, act_at_once, ask, rename, watch, with_folders, with_plans }

test "each voyage has its own status, and asking prints and logs nothing" with scenarios {
  files: List<(Str, Text)> = [
    ("12.bay", light(7)),
    ("2.bay", light(3, bay: 2)),
    ("w.bay", heavy(1, voyage: "W")),
  ]

  with_plans(files, watcher => {
    before = (watcher.stdout(), watcher.stderr())
    expect ask("v") == clear(light_result(3, bay: 2) + light_result(7), 2)
    expect ask("W") == not_clear(heavy_result(1, voyage: "W"), "0 of 1", voyage: "W")
    expect ask("X") == not_clear("", "0 of 0", voyage: "X")
    wait(10s)
    expect (watcher.stdout(), watcher.stderr()) == before
  })
}

test "a bay is listed if it's held, named, or remembered and --bays isn't given" with scenarios {
  files: List<(Str, Text)> = [
    ("12.bay", heavy(7)),
    ("14.bay", light(3, bay: 14)),
    ("16.bay", light(2, bay: 16)),
    ("20.bay", ""),
  ]

  with_plans(files, _ => {
    remove_file("plans/16.bay")
    held = heavy_result(7) + light_result(3, bay: 14)
    gone = missing(2, bay: 16)
    partial = "unchecked plans/20.bay: partial\n"
    expect ask("V --bays " + each("18,012,16,14,18", "18 --bays 16"))
      == not_clear(held + gone + "V bay 18: MISSING\n" + partial, "1 of 4", 1)
    expect ask() == not_clear(held + gone + partial, "1 of 3", 1)
    expect ask("V --bays 14") == not_clear(held + partial, "1 of 2", 1)
  })
}

test "a bay is MISSING while only an older revision is held, after a restart too" with scenarios {
  with_plans([("12.bay", heavy(7)), ("old/12.bay", light(6))], watcher => {
    remove_file("plans/12.bay")
    expect ask() == not_clear(missing(7), "0 of 1")
    watcher.signal(:kill)
    _ = watch("plans")
    expect ask() == not_clear(missing(7), "0 of 1")
    expect ask("V --bays 14") == not_clear(missing(7) + "V bay 14: MISSING\n", "0 of 2")
    write_file("plans/12.bay", light(8))
    expect ask() == clear(light_result(8))
  })
}

test "what's unchecked counts against a vessel, until the moment that it's mended" with scenarios {
  with_plans([("12.bay", light(7))], _ => {
    write_file("plans/12.bay", plan_with_weight(8, "31t"))
    write_file("plans/.draft.bay", "")
    act_at_once(() => {
      file_details.make_symlink("../ann", "plans/aft")
      file_details.make_folder("plans/fore", 0)
    })

    unchecked = "unchecked plans/12.bay: invalid\n"
      + "unchecked plans/aft: link\n"
      + "unchecked plans/fore: unreadable\n"
    expect ask() == not_clear(light_result(7) + unchecked, "1 of 1", 3)
    write_file("plans/12.bay", plan_with_weight(8, "31t"))
    expect ask("W") == not_clear(unchecked, "0 of 0", 3, "W")

    write_file("plans/12.bay", light(8))
    act_at_once(() => {
      io.remove("plans/aft")
      io.remove("plans/fore")
    })

    expect ask() == clear(light_result(8))
  })
}

test "a FOLDER that can't be listed is unchecked" with scenarios {
  with_folders(() => {
    write_file("bob/12.bay", light(7))
    _ = watch()
    act_at_once(() => file_details.chmod("ann", 0o300))
    expect ask() == not_clear(light_result(7) + "unchecked ann/: unreadable\n", "1 of 1", 1)
  })
}

test "an answer takes in a save that the watch didn't report" with scenarios {
  with_folders(() => {
    write_file("outside.bay", light(7))
    write_file("plans/notes.txt", "")
    act(() => file_details.make_hard_link("outside.bay", "plans/12.bay"))
    watcher = watch("plans")
    expect ask() == clear(light_result(7))
    act_at_once(() => io.open_to_write("outside.bay").write_at(0, heavy(8)))
    expect ask() == not_clear(heavy_result(8), "0 of 1")
    expect watcher.stdout() == light_result(7) + heavy_result(8)
    wait(10s)
    expect watcher.stdout() == light_result(7) + heavy_result(8)
  })
}

test "an answer takes in a save that only the watch shows, however far behind the watch is"
    with scenarios {
  with_plans([("12.bay", light(7))], watcher => {
    watcher.signal(:stop)
    for at in 0..each(0, 10, 2000) { write_file("plans/{"x".repeat(200)}{at}.txt", "") }

    // This is how a second save within one tick of the disk's clock looks.
    main_host().edit_disk(disk => disk.files["plans/12.bay"] = heavy(8).into_bytes())
    act_at_once(() => _ = io.open_to_write("plans/12.bay"))
    asker = start_command("--state state --status V")
    wait(1s)
    watcher.signal(:cont)
    expect asker.wait_for_exit(5s) == 3
    expect asker.stdout() == not_clear(heavy_result(8), "0 of 1").stdout
  })
}

// Asks about bay 14 while another file is renamed, over and over, where the watch can't see it.
fn ask_while_moving(contents: Text, moves: Int, pause: Duration) -> CommandResult {
  var result = CommandResult {}
  with_plans([("0.bay", contents), ("14.bay", light(3, bay: 14))], _ => {
    Change.unreported.make("plans/remote/notes.txt", "")
    rename("plans/0.bay", "plans/remote/0.bay")
    asker = start_command("--state state --status V --bays 14")
    for at in 0..moves {
      wait(pause)
      rename("plans/remote/{at}.bay", "plans/remote/{at + 1}.bay")
    }

    exit_code = asker.wait_for_exit(11s) else panic("it never gave up")
    result = CommandResult { exit_code, stdout: asker.stdout() }
  })

  result
}

test "a file that moves while I ask is still in the answer" with scenarios {
  (moves, pause) = (each(1, 10), each(0ms, 10ms, 30ms, 50ms, 70ms))
  if each(false, true) {
    expect ask_while_moving(heavy(7), moves, pause)
      == not_clear(heavy_result(7) + light_result(3, bay: 14), "1 of 2")
  } else {
    expect ask_while_moving("", moves, pause).stdout.ends_with("OK: 1 of 1, unchecked: 1)\n")
  }
}

test "an overweight file that never stops moving doesn't make a vessel clear" with scenarios {
  expect ask_while_moving(heavy(7), 350, 30ms) == CommandResult { exit_code: 1 }
}
