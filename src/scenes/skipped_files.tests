// Files that give no result: those that are partial, invalid or unreadable, and links.
import file_details
import io
import server/scenarios { main_host, wait, write_file }
import ./samples {
  clear, heavy, heavy_result, light, light_result, not_clear, plan_with_weight, without_marker,
}
import ./stage { act, act_at_once, ask, log_of, save, watch, with_folders, with_plans }

test "partial and invalid files are logged, and don't hold up the others" with scenarios {
  with_folders(() => {
    write_file("ann/1.bay", without_marker(light(9)))
    write_file("ann/2.bay", light(9).replace("end 9", "end 8"))
    write_file("ann/3.bay", plan_with_weight(9, "-1kg"))
    write_file("ann/4.bay", light(1))
    watcher = watch()
    expect watcher.stdout() == light_result(1)
    expect log_of(watcher) == [
      `warn: skipped a partial file: no closing marker file="ann/1.bay"`,
      `warn: skipped a partial file: its marker is another revision's file="ann/2.bay"`,
      `error: can't check an invalid plan file="ann/3.bay" line=6 expected="container ID stack NUMBER WEIGHTkg HEIGHTmm"`,
    ]
  })
}

test "a file that's being written is logged once, and checked when its marker comes"
    with scenarios {
  with_folders(() => {
    watcher = watch()
    for size in [0, 10, 40, 70] { save("ann/12.bay", light(1).first_bytes(size)) }
    expect watcher.stdout() == ""
    save("ann/12.bay", light(1))
    expect watcher.stdout() == light_result(1)
    expect log_of(watcher) == [`warn: skipped a partial file: no closing marker file="ann/12.bay"`]
  })
}

test "each new version of an invalid plan is logged" with scenarios {
  with_folders(() => {
    watcher = watch()
    for weight in ["-1kg", "-1kg", "-2kg", "29000kg"] {
      save("ann/12.bay", plan_with_weight(1, weight))
    }

    expect log_of(watcher).count(line => line.contains("invalid plan")) == 2
    expect watcher.stdout() == light_result(1)
  })
}

fn with_comment(contents: Str, comment: Str) -> Text {
  contents.replace("container B", "{comment}container B")
}

test "a comment that ends in a lone CR makes its plan invalid" with scenarios {
  with_plans([("12.bay", with_comment(heavy(7), "# deck\r"))], watcher => {
    expect watcher.stdout() == ""
    expect log_of(watcher) == [
      `error: can't check an invalid plan file="plans/12.bay" line=6 expected="container ID stack NUMBER WEIGHTkg HEIGHTmm"`,
    ]

    expect ask() == not_clear("unchecked plans/12.bay: invalid\n", "0 of 0", 1)
    save("plans/12.bay", with_comment(heavy(7), "# deck\r\n"))
    save("plans/12.bay", with_comment(heavy(8), "# deck\r \r\n"))
    expect watcher.stdout() == heavy_result(7) + heavy_result(8)
  })
}

test "a plan that can't be read is logged once, and tried until it can be" with scenarios {
  with_folders(() => {
    write_file("ann/12.bay", light(1))
    main_host().edit_disk(disk => disk.denied.push("ann/12.bay"))
    watcher = watch()
    wait(1m)
    expect watcher.stdout() == ""
    main_host().edit_disk(disk => disk.denied.clear())
    wait(6s)
    expect watcher.stdout() == light_result(1)
    expect log_of(watcher) == [`error: can't read a plan file="ann/12.bay" reason=access is denied`]
  })
}

test "a folder that takes a plan's name isn't an unreadable plan" with scenarios {
  with_folders(() => {
    write_file("ann/12.bay", light(1))
    watcher = watch()
    act(() => {
      io.remove("ann/12.bay")
      io.make_folders("ann/12.bay")
    })

    save("ann/12.bay/new.bay", light(2))
    expect watcher.stdout() == light_result(1) + light_result(2) and log_of(watcher) == []
  })
}

test "a link to a folder of plans is logged" with scenarios {
  with_folders(() => {
    write_file("elsewhere/12.bay", heavy(1))
    act(() => file_details.make_symlink("../elsewhere", "ann/aft"))
    watcher = watch()
    expect watcher.stdout() == ""
    expect log_of(watcher) == [`warn: skipped a link, and any plans behind it link="ann/aft"`]
  })
}

test "a link is logged once each time that it's made" with scenarios {
  with_plans([("12.bay", light(7))], watcher => {
    line = `warn: skipped a link, and any plans behind it link="plans/aft"`
    act_at_once(() => file_details.make_symlink("..", "plans/aft"))
    wait(11s)
    expect log_of(watcher) == [line]
    expect ask() == not_clear(light_result(7) + "unchecked plans/aft: link\n", "1 of 1", 1)

    act(() => io.remove("plans/aft"))
    expect ask() == clear(light_result(7))

    act_at_once(() => file_details.make_symlink("..", "plans/aft"))
    wait(11s)
    expect log_of(watcher) == [line, line]
  })
}
