// When files dispute a bay, and what ends that.
import file_details
import io
import server/scenarios { remove_file, wait, write_file }
import ./samples {
  clear, dispute, first_dispute, heavy, heavy_result, light, light_result, not_clear, plan,
  plan_with_weight, without_marker,
}
import ./stage { act, ask, log_of, save, touch, watch, with_dispute, with_folders, with_plans }

test "a backup disputes the real plan, after a restart too, until it's removed" with scenarios {
  with_dispute(first => {
    first.signal(:kill)
    watcher = watch("plans")
    expect watcher.stdout() == first_dispute
    act(() => io.remove("plans/old/12.bay"))
    wait(10s)
    expect watcher.stdout() == first_dispute + heavy_result(7)
  })
}

test "two planners dispute a revision, until there's a higher one" with scenarios {
  with_folders(() => {
    write_file("a/12.bay", light(7))
    write_file("b/notes.txt", "")
    watcher = watch(each("a b", "b a"))
    save("a/12.bay", heavy(8))
    save("b/12.bay", light(8))
    save("a/12.bay", light(9))
    act(() => io.remove("a/12.bay"))
    wait(10s)
    expect watcher.stdout()
      == light_result(7)
        + heavy_result(8)
        + dispute(8, [("a/12.bay", :heavy), ("b/12.bay", :light)])
        + light_result(9)
  })
}

test "a dispute lists every file, and isn't printed again when they're touched" with scenarios {
  with_dispute(watcher => {
    save("plans/spare.bay", "# A spare\n" + light(7))
    three = dispute(7, [
      ("plans/12.bay", :heavy),
      ("plans/old/12.bay", :light),
      ("plans/spare.bay", :light),
    ])

    expect watcher.stdout() == first_dispute + three
    paths: List<Path> = ["plans/12.bay", "plans/old/12.bay", "plans/spare.bay"]
    act(() => for path in paths { touch(path) })
    expect watcher.stdout() == first_dispute + three
    act(() => io.remove("plans/12.bay"))
    wait(10s)
    expect watcher.stdout() == first_dispute + three + light_result(7)
  })
}

test "a dispute is printed again if a plan changes, even in the same words, but not for a new ID"
    with scenarios {
  with_dispute(watcher => {
    about_file = `file="plans/old/12.bay" bay=12 revision=7`
    warning = "warn: the plan changed without a new revision {about_file}"
    save("plans/old/12.bay", plan(7, :lighter))
    expect watcher.stdout() == first_dispute + first_dispute and log_of(watcher) == [warning]

    save("plans/old/12.bay", plan(7, :lighter).replace("container B", "container C"))
    expect watcher.stdout() == first_dispute + first_dispute
    expect log_of(watcher) == [warning, "info: this plan is already reported {about_file}"]

    act(() => io.remove("plans/12.bay"))
    expect watcher.stdout() == first_dispute + first_dispute + light_result(7)
  })
}

test "the order of the containers counts, and their IDs don't" with scenarios {
  same_ids = light(7).replace("container B", "container A")
  with_plans([("12.bay", light(7)), ("old/12.bay", same_ids)], watcher => {
    expect watcher.stdout() == light_result(7) and ask() == clear(light_result(7))

    var lines = light(7).lines().map(line => "{line}\n")
    lines.swap(4, 5)
    save("plans/old/12.bay", lines.join(""))
    disputed = dispute(7, [("plans/12.bay", :light), ("plans/old/12.bay", :light)])
    expect watcher.stdout() == light_result(7) + disputed
    expect ask() == not_clear(disputed, "0 of 1")
  })
}

test "a name can't break a line of a dispute" with scenarios {
  with_dispute(watcher => {
    save("plans/z\n\u{1b}.bay", light(7))
    expect watcher.stdout().ends_with("\n  plans/z\\x0a\\x1b.bay: OK, 1 stack within limits\n")
  })
}

test "turning partial or invalid ends no dispute, but coming to agree does" with scenarios {
  with_dispute(watcher => {
    save("plans/12.bay", without_marker(heavy(7)))
    save("plans/12.bay", plan_with_weight(7, "31t"))
    save("plans/12.bay", heavy(7))
    expect watcher.stdout() == first_dispute
    expect log_of(watcher).count(line => line.contains("partial file")) == 1
    expect log_of(watcher).count(line => line.contains("invalid plan")) == 1
    save("plans/12.bay", light(7))
    expect watcher.stdout() == first_dispute + light_result(7)
    expect log_of(watcher).last()
      == `warn: the plan changed without a new revision file="plans/12.bay" bay=12 revision=7`
  })
}

test "being unreadable ends no dispute, and nothing is printed if both files go" with scenarios {
  with_dispute(watcher => {
    path: Path = if each(false, true) { "plans/old" } else { "plans/old/12.bay" }
    act(() => file_details.chmod(path, 0))
    wait(20s)
    act(() => file_details.chmod(path, 0o755))
    wait(10s)
    remove_file("plans/12.bay")
    wait(each(0ms, 20ms))
    remove_file("plans/old/12.bay")
    wait(10s)
    expect watcher.stdout() == first_dispute
  })
}

test "a disputed bay isn't OK, even if each of its files is" with scenarios {
  with_plans([("12.bay", light(7)), ("old/12.bay", plan(7, :lighter))], _ => {
    write_file("plans/old/12.bay", without_marker(plan(7, :lighter)))
    disputed = dispute(7, [("plans/12.bay", :light), ("plans/old/12.bay", :lighter)])
    expect ask() == not_clear(disputed + "unchecked plans/old/12.bay: partial\n", "0 of 1", 1)
    remove_file("plans/old/12.bay")
    expect ask() == clear(light_result(7))
  })
}
