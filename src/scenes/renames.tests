// Which plan each file holds, as files are renamed, replaced and reached by several paths.
import file_details
import io
import server/scenarios { remove_file, wait, write_file }
import ./samples {
  dispute, first_dispute, heavy, heavy_result, light, light_result, missing, not_clear,
  plan_with_weight,
}
import ./stage {
  Change, act, act_at_once, ask, log_of, rename, save, watch, with_dispute, with_folders,
  with_plans,
}

test "a file doesn't dispute itself when two FOLDERs reach it, or it's renamed" with scenarios {
  with_folders(() => {
    write_file("plans/aft/12.bay", light(7))
    act(() => file_details.make_symlink("plans/aft", "link"))
    watcher = watch(each("plans plans/aft", "plans ./plans", "link plans", "plans plans"))
    if each(false, true) {
      act(() => io.save("plans/aft/12.bay", heavy(7)))
    } else {
      save("plans/aft/12.bay", heavy(7))
    }

    act(() => io.rename("plans/aft/12.bay", "plans/aft/twelve.bay"))
    wait(10s)
    expect watcher.stdout() == light_result(7) + heavy_result(7)
  })
}

test "a file with two names doesn't dispute itself, or go back when one is removed" with scenarios {
  with_folders(() => {
    write_file("plans/a.bay", light(7))
    act(() => file_details.make_hard_link("plans/a.bay", "plans/b.bay"))
    watcher = watch("plans")
    save("plans/a.bay", heavy(7))
    name = each("a.bay", "b.bay")
    act(() => io.remove("plans/{name}"))
    wait(10s)
    expect watcher.stdout() == light_result(7) + heavy_result(7)
  })
}

test "a file that's renamed and replaced doesn't dispute its old self" with scenarios {
  with_folders(() => {
    Change.unreported.make("ann/remote/12.bay", light(7))
    watcher = watch()
    Change.unreported.make("ann/far/12.bay", light(7))
    Change.unreported.make("ann/remote/12.bay", none)
    wait(10s)
    rename("ann/far/12.bay", "bob/12.bay")
    act(() => io.save("bob/12.bay", heavy(7)))
    wait(10s)
    expect watcher.stdout() == light_result(7) + heavy_result(7)
  })
}

test "a disputing file that's renamed is listed by its new name, if it's surely that file"
    with scenarios {
  with_folders(() => {
    write_file("a/12.bay", heavy(7))
    write_file("b/12.bay", light(7))
    watcher = watch(each("a b", "b a"))

    // Nothing that arrives in this folder is reported.
    Change.unreported.make("b/remote/notes.txt", "")
    (is_partial, pause) = (each(false, true), each(0ms, 20ms, 1s))
    if is_partial { write_file("a/12.bay", "voyage V") }
    wait(pause)
    to = each("b/new.bay", "b/remote/new.bay")
    rename("a/12.bay", to)
    wait(10s)

    // This disk has no creation times, so a partial file that's renamed before it's read can't be
    // told from a new one. test/new_files.py tries that on a disk that has them.
    is_sure = not is_partial or pause == 1s
    expect watcher.stdout()
      == dispute(7, [("a/12.bay", :heavy), ("b/12.bay", :light)])
        + if is_sure { dispute(7, [("b/12.bay", :light), (to, :heavy)]) } else { light_result(7) }
    expect ask().stdout.contains("unchecked {to}: partial\n") == is_partial
  })
}

test "an emptied file keeps its plan when it's renamed, and when a save replaces it"
    with scenarios {
  with_dispute(watcher => {
    save("plans/12.bay", "")
    expect watcher.stdout() == first_dispute
    act(() => io.rename("plans/12.bay", "plans/13.bay"))
    renamed = dispute(7, [("plans/13.bay", :heavy), ("plans/old/12.bay", :light)])
    expect watcher.stdout() == first_dispute + renamed

    write_file("plans/.new", "")
    act(() => io.rename("plans/.new", "plans/13.bay"))
    expect ask() == not_clear(renamed + "unchecked plans/13.bay: partial\n", "0 of 1", 1)
    expect watcher.stdout() == first_dispute + renamed
  })
}

test "a file is gone once a link has taken its folder's place" with scenarios {
  with_dispute(watcher => {
    act(() => {
      io.rename("plans/old", "archive")
      file_details.make_symlink("../archive", "plans/old")
    })

    expect watcher.stdout() == first_dispute + heavy_result(7)
  })
}

test "a link that takes a plan file's place holds no plan" with scenarios {
  with_dispute(watcher => {
    act(() => {
      file_details.make_symlink("../12.bay", "plans/old/.link")
      io.rename("plans/old/.link", "plans/old/12.bay")
    })

    expect watcher.stdout() == first_dispute + heavy_result(7)
    remove_file("plans/12.bay")
    expect ask() == not_clear(missing(7) + "unchecked plans/old/12.bay: link\n", "0 of 1", 1)
  })
}

test "a renamed file leaves no plan behind for a new one at its old name" with scenarios {
  with_plans([("12.bay", light(7))], watcher => {
    rename("plans/12.bay", "plans/draft.bay")
    save("plans/12.bay", "")
    expect watcher.stdout() == light_result(7)
    expect log_of(watcher)
      .has(`warn: skipped a partial file: no closing marker file="plans/12.bay"`)

    save("plans/draft.bay", heavy(7))
    expect watcher.stdout() == light_result(7) + heavy_result(7)
    expect log_of(watcher).last()
      == `warn: the plan changed without a new revision file="plans/draft.bay" bay=12 revision=7`

    remove_file("plans/draft.bay")
    expect ask() == not_clear(missing(7) + "unchecked plans/12.bay: partial\n", "0 of 1", 1)
    expect watcher.stdout() == light_result(7) + heavy_result(7)
  })
}

test "a slow save by way of a backup ends a dispute, until it's finished" with scenarios {
  with_folders(() => {
    write_file("plans/12.bay", heavy(7))
    write_file("plans/old/12.bay", light(7))
    watcher = watch("plans/")
    expect watcher.stdout() == first_dispute

    rename("plans/12.bay", "plans/12.bay~")
    save("plans/12.bay", "")
    expect watcher.stdout() == first_dispute + light_result(7)
    expect log_of(watcher)
      == [`warn: skipped a partial file: no closing marker file="plans/12.bay"`]
    expect ask() == not_clear(light_result(7) + "unchecked plans/12.bay: partial\n", "1 of 1", 1)

    save("plans/12.bay", heavy(7))
    expect watcher.stdout() == first_dispute + light_result(7) + first_dispute
  })
}

// The ways for ann/old/12.bay to leave its name free.
table Exit          | to: Str {
  renamed           | "ann/old/draft.bay"
  to_another_folder | "bob/12.bay"
  to_unwatched      | "bob/remote/12.bay"
  to_backup_name    | "ann/old/12.bay~"
  hidden            | "ann/old/.12.bay"
  moved_out         | "elsewhere/12.bay"
  with_its_folder   | "elsewhere/old"
  removed           | ""
}

type Newcomer = empty | invalid | unreadable | saved_by_rename

test "however and whenever a file leaves its name, a new file there is never shown with its plan"
    with scenarios {
  set_time_limit(120s)
  with_folders(() => {
    path = "ann/old/12.bay"
    write_file("ann/12.bay", heavy(7))
    write_file(path, light(7))
    watcher = watch()
    Change.unreported.make("bob/remote/notes.txt", "")
    first = watcher.stdout()

    // The watcher may already be about to read, and so find the new file before it hears why.
    if each(false, true) {
      write_file("ann/12.bay", "# Saved again\n" + heavy(7))
      wait(20ms)
    }

    exit = each(Exit.all)
    match exit {
      :removed => remove_file(path)
      :with_its_folder => rename("ann/old", exit.to)
      else => rename(path, exit.to)
    }

    wait(each(0ms, 20ms))
    match each(Newcomer.all) {
      :empty => write_file(path, "")
      :invalid => write_file(path, plan_with_weight(7, "31t"))
      :unreadable => {
        write_file(path, light(7))
        act_at_once(() => file_details.chmod("ann/old/12.bay", 0))
      }
      :saved_by_rename => {
        write_file("ann/old/.new", "")
        rename("ann/old/.new", path)
      }
    }

    wait(1s)
    now = if exit is :renamed | :to_another_folder | :to_unwatched {
      dispute(7, [("ann/12.bay", :heavy), (exit.to, :light)])
    } else {
      heavy_result(7)
    }

    expect watcher.stdout() == first + now
    expect ask().stdout.starts_with("{now}unchecked {path}: ")
  })
}

test "a rename that the watch misses leaves no plan behind either" with scenarios {
  with_folders(() => {
    write_file("ann/12.bay", heavy(7))
    watcher = watch()
    Change.unreported.make("ann/remote/12.bay", light(7))
    wait(10s)
    first = watcher.stdout()
    rename("ann/remote/12.bay", "ann/remote/draft.bay")
    Change.unreported.make("ann/remote/12.bay", "")

    // Then the new file is found by a second look, and not by a scan.
    if each(false, true) { write_file("ann/12.bay", "# Saved again\n" + heavy(7)) }
    wait(10s)
    expect watcher.stdout()
      == first + dispute(7, [("ann/12.bay", :heavy), ("ann/remote/draft.bay", :light)])
  })
}
