// Which bays `--resume` leaves out.
import io
import unix
import server/scenarios { HostProcess, power_loss, remove_file, wait, write_file }
import ./samples {
  clear, first_dispute, heavy, heavy_result, light, light_result, missing, not_clear, resumed,
}
import ./stage {
  act, act_at_once, ask, last_result, log_of, rename, save, touch, watch, with_folders, with_plans,
}

fn resume() -> HostProcess { watch("--resume plans") }

// Runs the scene once a watcher has reported bays 12 and 14, and been stopped.
fn after_first_run(scene: fn()) {
  with_plans([("12.bay", heavy(7)), ("14.bay", light(3, bay: 14))], first => {
    expect first.stdout() == heavy_result(7) + light_result(3, bay: 14)
    first.signal(:term)
    wait(1s)
    scene()
  })
}

test "resuming leaves out what any earlier run printed, and a plain start doesn't" with scenarios {
  after_first_run(() => {
    for signal in [unix.SignalKind.kill, :term] {
      watcher = resume()
      wait(10s)
      expect watcher.stdout() == "" and log_of(watcher) == [resumed(2)]
      watcher.signal(signal)
    }

    watcher = watch("plans")
    expect watcher.stdout() == heavy_result(7) + light_result(3, bay: 14) and log_of(watcher) == []
  })
}

test "resuming prints new bays and higher revisions, in order, and just once" with scenarios {
  after_first_run(() => {
    write_file("plans/12.bay", light(8))
    write_file("plans/2.bay", heavy(1, bay: 2))
    write_file("plans/w.bay", light(3, bay: 14, voyage: "W"))
    second = resume()
    expect second.stdout()
      == heavy_result(1, bay: 2) + light_result(8) + light_result(3, bay: 14, voyage: "W")
    expect log_of(second) == [resumed(1)]

    second.signal(:kill)
    third = resume()
    expect third.stdout() == "" and log_of(third) == [resumed(4)]
  })
}

test "a bay that was left out counts as printed, and is in a status" with scenarios {
  after_first_run(() => {
    watcher = resume()
    expect ask() == not_clear(heavy_result(7) + light_result(3, bay: 14), "1 of 2")
    act(() => {
      touch("plans/12.bay")
      io.copy_file("plans/14.bay", "plans/spare.bay")
    })

    expect watcher.stdout() == ""
    revision = each(8, 7)
    save("plans/12.bay", light(revision))
    expect watcher.stdout() == light_result(revision)
    expect ask() == clear(light_result(revision) + light_result(3, bay: 14), 2)
  })
}

test "a plan that was renamed while the watcher was off is left out" with scenarios {
  after_first_run(() => {
    rename("plans/14.bay", "plans/fourteen.bay")
    watcher = resume()
    expect watcher.stdout() == "" and log_of(watcher) == [resumed(2)]
    save("plans/fourteen.bay", heavy(4, bay: 14))
    expect watcher.stdout() == heavy_result(4, bay: 14)
  })
}

test "resuming logs stale and partial files, and doesn't count a bay that's MISSING"
    with scenarios {
  after_first_run(() => {
    write_file("plans/12.bay", light(6))
    write_file("plans/20.bay", "")
    watcher = resume()
    expect watcher.stdout() == ""
    expect log_of(watcher) == [
      `warn: skipped a partial file: no closing marker file="plans/20.bay"`,
      `warn: refused a stale revision file="plans/12.bay" bay=12 revision=6 newest=7`,
      resumed(1),
    ]

    lines = missing(7) + light_result(3, bay: 14) + "unchecked plans/20.bay: partial\n"
    expect ask() == not_clear(lines, "1 of 2", 1)

    // Only the start leaves bays out.
    save("plans/12.bay", heavy(7))
    expect watcher.stdout() == heavy_result(7)
  })
}

test "resuming with no state folder leaves nothing out, and says so" with scenarios {
  with_folders(() => {
    has_plan = each(true, false)
    write_file(if has_plan { "plans/12.bay" } else { "plans/notes.txt" }, heavy(7))
    watcher = resume()
    expect watcher.stdout() == if has_plan { heavy_result(7) } else { "" }
    expect log_of(watcher) == [resumed(0)]
  })
}

test "a state folder with no receipts keeps its revisions, and counts none as printed"
    with scenarios {
  with_folders(() => {
    write_file("state/revisions.json", `{"newest":[[{"voyage":"V","number":12},7]]}`)
    write_file("plans/12.bay", light(6))
    is_held = each(false, true)
    if is_held { write_file("plans/spare.bay", heavy(7)) }
    watcher = resume()
    expect log_of(watcher) == [
      `warn: refused a stale revision file="plans/12.bay" bay=12 revision=6 newest=7`,
      resumed(0),
    ]

    save("plans/12.bay", light(8))
    expect watcher.stdout() == (if is_held { heavy_result(7) } else { "" }) + light_result(8)
  })
}

// If this fails, a change to the fingerprint would have every bay printed again.
test "the state that an earlier version saved still resumes" with scenarios {
  with_folders(() => {
    write_file("plans/12.bay", heavy(7))
    write_file("state/revisions.json", `{"newest":[[{"voyage":"V","number":12},7]]}`)
    write_file(
      "state/reported.jsonl",
      `{"bay":{"voyage":"V","number":12},"revision":7,"fingerprint":"15c597ee9f95d63e6758334f2dde7740d0bc3b6478c1d5cbcd05ae6fc0c60bb9"}`
        + "\n",
    )

    watcher = resume()
    expect watcher.stdout() == "" and log_of(watcher) == [resumed(1)]
    expect ask() == not_clear(heavy_result(7), "0 of 1")
  })
}

test "resuming prints a plan that changed without a new revision" with scenarios {
  after_first_run(() => {
    write_file("plans/12.bay", "# Only a comment\n" + heavy(7))
    write_file("plans/14.bay", heavy(3, bay: 14))
    watcher = resume()
    expect watcher.stdout() == heavy_result(3, bay: 14)
    expect log_of(watcher) == [
      `warn: the plan changed without a new revision file="plans/14.bay" bay=14 revision=3`,
      resumed(1),
    ]
  })
}

test "resuming prints a dispute every time, and its end once" with scenarios {
  after_first_run(() => {
    write_file("plans/old/12.bay", light(7))
    for round, expected in [first_dispute, first_dispute, heavy_result(7), ""] {
      if round == 2 { remove_file("plans/old/12.bay") }
      watcher = resume()
      expect watcher.stdout() == expected
      expect log_of(watcher) == [resumed(if expected == "" { 2 } else { 1 })]
      watcher.signal(:kill)
    }
  })
}

test "a stale file is logged beside a plan that's left out, and a copy isn't" with scenarios {
  after_first_run(() => {
    write_file("ann/12.bay", light(6))
    write_file("bob/12.bay", heavy(7))
    watcher = watch("--resume plans ann bob")
    expect watcher.stdout() == ""
    expect log_of(watcher)
      == [`warn: refused a stale revision file="ann/12.bay" bay=12 revision=6 newest=7`, resumed(2)]
  })
}

test "resuming prints what a run saved but couldn't print" with scenarios {
  with_plans([("12.bay", light(7)), ("14.bay", light(3, bay: 14))], first => {
    first.close_output()
    revision = each(8, 7)
    save("plans/12.bay", heavy(revision))
    expect first.exit_code() == 1
    watcher = resume()
    expect watcher.stdout() == heavy_result(revision) and log_of(watcher) == [resumed(1)]
  })
}

test "what was printed a second before the power failed is left out" with scenarios {
  with_plans([("12.bay", light(7))], _ => {
    save("plans/14.bay", light(3, bay: 14))
    power_loss()
    watcher = resume()
    expect watcher.stdout() == "" and log_of(watcher) == [resumed(2)]
  })
}

test "whatever fails in one run, resuming leaves each bay's current result as the last one seen"
    with scenarios {
  set_time_limit(120s)
  after_first_run(() => {
    changed: List<(Str, Text)> = [
      ("12", light(7)),
      ("14", heavy(4, bay: 14)),
      ("16", light(1, bay: 16)),
    ]
    for (name, contents) in changed { act_at_once(() => io.save("plans/{name}.bay", contents)) }
    second = simulate(() => resume())
    if each(false, true) { power_loss() } else { second.signal(:kill) }

    is_undone = each(false, true)
    write_file("plans/12.bay", if is_undone { heavy(7) } else { light(7) })
    seen = heavy_result(7) + light_result(3, bay: 14) + second.stdout() + resume().stdout()
    expect last_result(seen, 12) == if is_undone { heavy_result(7) } else { light_result(7) }
    expect last_result(seen, 14) == heavy_result(4, bay: 14)
    expect last_result(seen, 16) == light_result(1, bay: 16)
  })
}

test "a mistyped revision that's mended by hand is printed on resuming" with scenarios {
  with_plans([("12.bay", light(7))], first => {
    write_file("plans/12.bay", heavy(700))
    if each(false, true) { write_file("plans/spare.bay", light(700)) }
    wait(1s)
    first.signal(:kill)
    write_file("state/revisions.json", `{"newest":[[{"voyage":"V","number":12},7]]}`)
    for name in ["12", "spare"] { write_file("plans/{name}.bay", light(7)) }
    expect resume().stdout() == light_result(7)
  })
}
