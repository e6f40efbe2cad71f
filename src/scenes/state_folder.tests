// One watcher keeps a state folder, and stops if it can't rely on it.
import file_details
import io
import server/scenarios { CommandResult, main_host, run_command, wait, write_file }
import ./samples { light, light_result }
import ./stage { act, log_of, save, watch, with_folders }

test "it won't start on damaged state, or beside another watcher" with scenarios {
  with_folders(() => {
    write_file("ann/12.bay", light(1))
    _ = watch()
    expect run_command("--state state ann")
      == CommandResult { exit_code: 1, stderr: "lashwatch: another watcher is using state\n" }

    write_file("other/revisions.json", each("", "\{}", "\{\"newest\":["))
    result = run_command("--state other ann")
    expect result.exit_code == 1 and result.stdout == "" and result.stderr.contains("is damaged")
  })
}

test "it won't start on state that it can't read" with scenarios {
  with_folders(() => {
    write_file("ann/12.bay", light(5))
    watch().signal(:kill)
    save("ann/12.bay", light(4))
    main_host().edit_disk(disk => disk.denied.push("state/revisions.json"))
    expect run_command("--state state ann") == CommandResult {
      exit_code: 1,
      stderr: "lashwatch: \"state/revisions.json\": access is denied\n",
    }
  })
}

test "removing a file named lock doesn't let a second watcher in" with scenarios {
  with_folders(() => {
    _ = watch()
    act(() => io.remove("state/lock"))
    second = watch()
    expect second.exit_code() == 1
    expect log_of(second) == ["lashwatch: another watcher is using state"]
  })
}

type Meddling = empty_it | remove_it | move_it | repoint_it

// In each case the path "state" is left leading to a folder without the files that it had, or to
// nothing.
fn meddle_with_state(meddling: Meddling) {
  match meddling {
    :empty_it => for name in io.list_names("kept") { io.remove("kept/{name}") }
    :remove_it => {
      io.remove_tree("kept")
      io.make_folders("kept")
    }
    :move_it => io.rename("state", "earlier")
    :repoint_it => {
      io.make_folders("fresh")
      io.remove("state")
      file_details.make_symlink("fresh", "state")
    }
  }
}

test "whatever is done to the state folder, one watcher keeps it, and forgets nothing since"
    with scenarios {
  with_folders(() => {
    act(() => {
      io.make_folders("kept")
      file_details.make_symlink("kept", "state")
    })

    first = watch("ann")
    meddling = each(Meddling.all)
    act(() => meddle_with_state(meddling))
    second = watch("bob")
    save("bob/14.bay", light(9, bay: 14))
    save("ann/12.bay", light(9))

    // Whichever has stopped says why, and the other carries on.
    (stopped, running) = if first.exit_code() is none { (second, first) } else { (first, second) }
    expect stopped.exit_code() == 1 and stopped.stdout() == ""
    expect log_of(stopped).any(line => line.starts_with("lashwatch: ") and line.contains("state"))
    bay = if running == first { 12 } else { 14 }
    expect running.exit_code() is none and running.stdout() == light_result(9, bay)

    running.signal(:kill)
    save("ann/12.bay", light(8, bay))
    save("bob/14.bay", light(8, bay))
    expect watch().stdout() == ""
  })
}

test "it stops, and says so, if its state folder is replaced while no plan changes" with scenarios {
  with_folders(() => {
    watcher = watch()
    act(() => {
      io.rename("state", "earlier")
      io.make_folders("state")
    })

    wait(5s)
    expect watcher.exit_code() == 1
    expect log_of(watcher) == [`lashwatch: "state" is no longer the folder that was locked`]
  })
}
