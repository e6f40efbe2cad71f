// Which bays are reported, at the start and after a change that the watch reports.
import file_details
import server/scenarios { main_host, wait, write_file }
import ./samples { dispute, heavy, heavy_result, light, light_result, plan_with_weight }
import ./stage { act, log_of, save, watch, with_folders }

test "the plans in every folder are reported at the start" with scenarios {
  with_folders(() => {
    write_file("ann/12.bay", light(1))
    write_file("bob/12.bay", heavy(2))
    write_file("bob/aft/14.BAY", light(1, bay: 14))
    for name in [".16.bay", "16.bay~", ".trash/16.bay"] {
      write_file("ann/{name}", light(1, bay: 16))
    }

    watcher = watch()
    expect watcher.stdout() == heavy_result(2) + light_result(1, bay: 14)
    expect log_of(watcher)
      == [`warn: refused a stale revision file="ann/12.bay" bay=12 revision=1 newest=2`]
  })
}

test "of plans that come together, each bay's newest is reported, in order of bay" with scenarios {
  with_folders(() => {
    for at, (bay, revision) in [(10, 1), (2, 1), (10, 3), (10, 2)] {
      write_file("ann/{at}.bay", light(revision, bay))
    }

    expect watch().stdout() == light_result(1, bay: 2) + light_result(3, bay: 10)
  })
}

test "only the bay that changed is checked again" with scenarios {
  with_folders(() => {
    for bay in [12, 14] { write_file("ann/{bay}.bay", light(1, bay)) }
    watcher = watch()
    save("ann/14.bay", heavy(2, bay: 14))
    save("bob/16.bay", light(1, bay: 16))
    save("bob/.18.bay", light(1, bay: 18))
    expect watcher.stdout()
      == light_result(1)
        + light_result(1, bay: 14)
        + heavy_result(2, bay: 14)
        + light_result(1, bay: 16)
    expect log_of(watcher) == []
  })
}

test "saving a file unchanged checks nothing, even if another file disagrees" with scenarios {
  with_folders(() => {
    watcher = watch()
    save("ann/12.bay", light(1))
    save("bob/12.bay", heavy(1))
    for contents in [light(1), "", light(1)] { save("ann/12.bay", contents) }
    expect watcher.stdout()
      == light_result(1) + dispute(1, [("ann/12.bay", :light), ("bob/12.bay", :heavy)])
  })
}

test "an edit that's undone without a new revision is reported both times" with scenarios {
  with_folders(() => {
    watcher = watch()
    for contents in [heavy(1), light(1), heavy(1)] { save("ann/12.bay", contents) }
    expect watcher.stdout() == heavy_result(1) + light_result(1) + heavy_result(1)
  })
}

test "whichever disk call fails after a change, it's reported or the watcher stops" with scenarios {
  with_folders(() => {
    write_file("ann/12.bay", light(1))
    watcher = watch()
    write_file("ann/12.bay", light(2))
    failing_call = each(0..20)
    main_host().edit_disk(disk => disk.failing_calls = [failing_call])
    wait(11s)
    if watcher.exit_code() is some(code) {
      expect code == 1 and log_of(watcher).any(line => line.starts_with("lashwatch: "))
    } else {
      expect watcher.stdout() == light_result(1) + light_result(2)
    }
  })
}

test "while nothing changes, nothing is printed, logged or read again" with scenarios {
  with_folders(() => {
    for bay in 0..20 { write_file("plans/{bay}.bay", light(1, bay)) }
    write_file("plans/partial.bay", "voyage V")
    write_file("plans/invalid.bay", plan_with_weight(1, "-1kg", bay: 20))
    write_file("plans/locked/21.bay", light(1, bay: 21))
    act(() => {
      file_details.make_symlink("../ann", "plans/link")
      file_details.chmod("plans/locked", 0)
    })

    watcher = watch("plans")
    (stdout, log) = (watcher.stdout(), log_of(watcher))
    expect stdout.lines().size == 20 and log.size == 4

    // Setting `files` leaves the stamp alone, so only a needless read would find this.
    main_host().edit_disk(
      disk => for name in ["1", "partial", "invalid"] {
        size = disk.files["plans/{name}.bay"].size
        disk.files["plans/{name}.bay"] =
          light(2, bay: 1).first_bytes(size).pad_end(size).into_bytes()
      }
    )

    wait(30s)
    expect watcher.stdout() == stdout and log_of(watcher) == log
  })
}
