// No earlier revision is ever printed, in one run or the next.
import io
import tasks
import server/scenarios { power_loss, set_disk_fault, wait, write_file }
import ./samples { light, light_result }
import ./stage { act, log_of, revision_of, save, watch, with_folders }

test "moving a plan checks nothing, and removing it doesn't let an older one in" with scenarios {
  with_folders(() => {
    watcher = watch()
    save("ann/fore/12.bay", light(2))
    act(() => io.rename("ann/fore", "bob/aft"))
    act(() => io.remove_tree("bob/aft"))
    save("ann/12.bay", light(1))
    expect watcher.stdout() == light_result(2)
    expect log_of(watcher) == [
      `info: this plan is already reported file="bob/aft/12.bay" bay=12 revision=2`,
      `warn: refused a stale revision file="ann/12.bay" bay=12 revision=1 newest=2`,
    ]
  })
}

test "planners who save at the same time never take a bay back" (saves: List<(Bool, u8, u8)>)
    with scenarios {
  with_folders(() => {
    watcher = watch()
    _ = tasks.map_index(
      2,
      planner => for (is_anns, revision, delay) in saves {
        if is_anns != (planner == 0) { continue }
        _ = tasks.sleep(1ms * delay)
        write_file("{["ann", "bob"][planner]}/{revision}.bay", light(revision))
      },
    )
    wait(1s)

    shown = watcher.stdout().lines().map(line => revision_of(line))
    expect (every i in 1..shown.size { shown[i - 1] < shown[i] })
    expect shown.last() == saves.map(save => Int(save.1)).max()
  })
}

test "a restart reports every bay again, but never an earlier revision" with scenarios {
  with_folders(() => {
    for bay in [12, 14] { write_file("ann/{bay}.bay", light(5, bay)) }
    watch().signal(each(:term, :kill))
    save("ann/12.bay", light(4))
    save("bob/12.bay", light(1, voyage: "W"))
    watcher = watch()
    expect watcher.stdout() == light_result(5, bay: 14) + light_result(1, voyage: "W")
    expect log_of(watcher)
      == [`warn: refused a stale revision file="ann/12.bay" bay=12 revision=4 newest=5`]
  })
}

test "whatever fails, a printed revision is never forgotten, and no plan is lost" with scenarios {
  with_folders(() => {
    write_file("ann/12.bay", light(5))
    first = simulate(() => watch())
    power_loss()

    write_file("ann/12.bay", light(4))
    second = watch()
    if first.stdout() != "" { expect second.stdout() == "" }
    save("ann/12.bay", light(5))
    expect second.stdout().ends_with(light_result(5))
  })
}

test "a revision that can't be saved isn't printed" with scenarios {
  with_folders(() => {
    write_file("ann/12.bay", light(1))
    watcher = watch()
    set_disk_fault(:full)
    save("ann/12.bay", light(2))
    expect watcher.exit_code() == 1 and watcher.stdout() == light_result(1)
    expect log_of(watcher) == [`lashwatch: "state/revisions.json": the disk is full`]
  })
}
