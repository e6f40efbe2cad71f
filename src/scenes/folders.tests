// FOLDERs that go away, are replaced or can't be listed, and changes that their watches miss.
import file_details
import io
import server/scenarios { wait, write_file }
import ./samples { clear, heavy, heavy_result, light, light_result }
import ./stage { Change, act, act_at_once, ask, log_of, save, watch, with_folders }

test "it stops, and says so, if a folder or its output goes away" with scenarios {
  with_folders(() => {
    unread = watch()
    unread.close_output()
    save("ann/12.bay", light(1))
    expect unread.exit_code() == 1

    watcher = watch()
    act(() => io.rename("bob", "robert"))
    expect watcher.exit_code() == 1
    expect log_of(watcher) == [`lashwatch: "bob": no such file or folder`]
  })
}

test "it stops, and says so, if a folder's path stops leading to it" with scenarios {
  with_folders(() => {
    write_file("ship/ann/12.bay", light(1))
    watcher = watch("ship/ann")
    act(() => io.rename("ship", "sailed"))
    is_replaced = each(false, true)
    if is_replaced { write_file("ship/ann/12.bay", light(2)) }
    wait(5s)
    expect watcher.exit_code() == 1 and watcher.stdout() == light_result(1)
    expect log_of(watcher)
      == if is_replaced {
        [`lashwatch: "ship/ann" is no longer the folder that was being watched`]
      } else {
        [`lashwatch: "ship/ann": no such file or folder`]
      }
  })
}

test "it stops, and says so, if its folder is replaced by one that it may not enter"
    with scenarios {
  with_folders(() => {
    write_file("ship/ann/12.bay", light(1))
    write_file("next/ann/12.bay", heavy(2))
    watcher = watch("ship/ann")
    act(() => {
      file_details.chmod("next", 0o600)
      io.rename("ship", "sailed")
      io.rename("next", "ship")
    })

    wait(5s)
    expect watcher.exit_code() == 1 and watcher.stdout() == light_result(1)
    expect log_of(watcher) == [`lashwatch: "ship/ann": access is denied`]
  })
}

test "a FOLDER that can't be listed for a while is logged once, and then caught up with"
    with scenarios {
  with_folders(() => {
    watcher = watch()
    act(() => file_details.chmod("ann", 0o300))
    Change.unreported.make("ann/12.bay", light(1))
    wait(30s)
    expect log_of(watcher) == [`error: can't read a folder folder="ann/" reason=access is denied`]
    act(() => file_details.chmod("ann", 0o755))
    wait(9s)
    expect watcher.stdout() == light_result(1)
  })
}

test "whatever a FOLDER's mode, and whatever goes on in it, the others are watched" with scenarios {
  with_folders(() => {
    write_file("ann/12.bay", light(7))
    watcher = watch()
    mode = each(0o000, 0o100, 0o200, 0o300, 0o400, 0o600)
    act(() => {
      if each(false, true) { io.make_folders("ann/aft") }
      file_details.chmod("ann", mode)
    })

    wait(30s)
    save("bob/14.bay", light(3, bay: 14))
    expect watcher.stdout() == light_result(7) + light_result(3, bay: 14)
    expect ask().stdout.contains("unchecked ann/: unreadable\n")

    act(() => file_details.chmod("ann", 0o755))
    write_file("ann/12.bay", light(8))
    wait(9s)
    expect ask() == clear(light_result(8) + light_result(3, bay: 14), 2)
    expect log_of(watcher).count(line => line.contains(`folder="ann/"`)) == 1
  })
}

test "a FOLDER that can't be entered doesn't stop the watcher by cutting off another"
    with scenarios {
  with_folders(() => {
    write_file("ann/aft/12.bay", light(7))
    watcher = watch(each("ann ann/aft bob", "/here/ann/aft bob ann", "ann/. bob"))
    act(() => file_details.chmod("ann", each(0o000, 0o600)))
    wait(30s)
    save("bob/14.bay", light(3, bay: 14))
    expect watcher.stdout() == light_result(7) + light_result(3, bay: 14) and ask().exit_code == 3

    is_replaced = each(false, true)
    act_at_once(() => {
      file_details.chmod("ann", 0o755)
      if is_replaced { io.rename("ann", "earlier") }
    })

    write_file("ann/aft/12.bay", light(8))
    wait(9s)
    if is_replaced {
      expect watcher.exit_code() == 1
    } else {
      expect ask() == clear(light_result(8) + light_result(3, bay: 14), 2)
    }
  })
}

test "a save through a hard link from outside is seen, while another plan keeps changing"
    with scenarios {
  with_folders(() => {
    write_file("outside.bay", light(7))
    write_file("plans/14.bay", light(0, bay: 14))
    act(() => file_details.make_hard_link("outside.bay", "plans/12.bay"))
    watcher = watch("plans")
    for first, contents in [heavy(8), light(6)] {
      act(() => io.open_to_write("outside.bay").write_at(0, contents))
      for second in 1..=9 { save("plans/14.bay", light(10 * first + second, bay: 14)) }
      expect watcher.stdout().lines().filter(line => not line.contains("bay 14"))
        == (light_result(7) + heavy_result(8)).lines()
    }

    expect log_of(watcher)
      == [`warn: refused a stale revision file="plans/12.bay" bay=12 revision=6 newest=8`]
  })
}
