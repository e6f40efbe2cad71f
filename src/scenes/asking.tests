// How a question reaches the watcher, and its answer comes back.
import io
import json
import net
import server/scenarios { remove_file, run_command, start_command, wait, write_file }
import /src/asking { Answer }
import ./samples { clear, heavy, heavy_result, light, light_result }
import ./stage { act, ask, log_of, save, watch, with_folders, with_plans }

test "with no watcher, nothing is printed, and the state folder isn't made" with scenarios {
  with_plans([("12.bay", light(7))], watcher => {
    expect ask() == clear(light_result(7))
    watcher.signal(:kill)
    asker = start_command("--state {each("state", "nowhere")} --status V")
    expect asker.wait_for_exit(1s) == 1 and asker.stdout() == ""
    expect asker.stderr().starts_with("lashwatch: found no watcher running on ")
    act(() => expect not io.exists("nowhere"))
  })
}

test "an asker gives up on a stopped watcher after 10 seconds" with scenarios {
  with_plans([("12.bay", light(7))], watcher => {
    watcher.signal(:stop)
    asker = start_command("--state state --status V")
    expect asker.wait_for_exit(9s) is none
    expect asker.wait_for_exit(2s) == 1 and asker.stdout() == ""
    expect asker.stderr().starts_with("lashwatch: no whole answer came from the watcher on state")
  })
}

test "several ask at once, beside some that stall, are killed or make no sense" with scenarios {
  with_plans([("12.bay", light(7))], watcher => {
    act(() => {
      stalled = ["", "\{\"voyage\":", "nonsense\n"].map(text => {
        connection = net.connect_at("state/status.sock")
        connection.add(text)
        connection
      })

      askers = ["V", "V", "V --bays 14", "V"].map(
        arguments => start_command("--state state --status {arguments}")
      )

      wait(each(0ms, 20ms))
      askers[0].signal(each(:stop, :kill))
      expect askers[1..].map(asker => asker.wait_for_exit(1s) else -1) == [0, 3, 0]
      expect askers[1].stdout() == clear(light_result(7)).stdout
      save("plans/12.bay", heavy(8))
      expect watcher.stdout() == light_result(7) + heavy_result(8) and log_of(watcher) == []
      wait(10s)
      expect stalled.all(connection => connection.next() is none)
    })
  })
}

test "an answer that's cut short isn't printed" with scenarios {
  with_folders(() => {
    whole = json.encode(Answer { text: clear(light_result(7)).stdout, is_clear: true }) + "\n"
    write_file("state/revisions.json", "")
    size = each(0, 20, whole.size - 2, whole.size - 1, whole.size)
    act(() => {
      listener = net.listen_at("state/status.sock")
      asker = start_command("--state state --status V")
      :ok(connection) = listener.next_client() else panic("nobody asked")
      _ = connection.next()
      _ = Net.write(connection, whole.first_bytes(size))
      Net.close(connection)
      expect (asker.wait_for_exit(1s), asker.stdout())
        == if size == whole.size { (0, clear(light_result(7)).stdout) } else { (1, "") }
    })
  })
}

test "a socket that's removed is made again" with scenarios {
  with_plans([("12.bay", light(7))], watcher => {
    act(() => io.remove("state/status.sock"))
    expect ask().exit_code == 1
    wait(5s)
    expect ask() == clear(light_result(7)) and log_of(watcher) == []
  })
}

test "a watcher that can't make its socket says so once, and carries on" with scenarios {
  with_folders(() => {
    write_file("state/status.sock", "")
    watcher = watch()
    save("ann/12.bay", light(7))
    wait(20s)
    expect watcher.stdout() == light_result(7) and ask().exit_code == 1
    expect log_of(watcher).size == 1 and log_of(watcher)[0].contains("can't be asked for a status")
    remove_file("state/status.sock")
    wait(5s)
    expect ask() == clear(light_result(7))
  })
}

test "a second watcher doesn't take the first one's socket" with scenarios {
  with_plans([("12.bay", light(7))], _ => {
    expect run_command("--state state ann").exit_code == 1
    expect ask() == clear(light_result(7))
  })
}
