#!/usr/bin/env python3
"""Runs the built program, $PROGRAM, on new files that get an old one's name or inode number."""
import itertools
import os
import time

from helpers import ask, heavy_result, not_clear, plan, read, run_cases, watching
from helpers import within_10_seconds, write


def backup_is_moved_out_and_deleted():
    """On ext4, the new file gets the backup's inode number on most tries."""
    for at in range(5):
        write("plans/12.bay", plan(7, 31000))
        write("plans/old.bay", plan(7, 29000))
        with watching(state=f"state{at}"):
            within_10_seconds(lambda: "DISPUTED" in read("out"))
            expected = read("out") + heavy_result(7)
            time.sleep(0.1)
            os.rename("plans/old.bay", "trash")
            os.remove("trash")
            write("plans/20.bay", "")
            within_10_seconds(lambda: read("out") == expected)
            assert 'partial file: no closing marker file="plans/20.bay"' in read("log")

            os.remove("plans/12.bay")
            lines = "V bay 12 revision 7: MISSING\nunchecked plans/20.bay: partial\n"
            assert ask(f"state{at}") == not_clear(lines, "0 of 1", 1)
            assert read("out") == expected
        os.remove("plans/20.bay")


def move_out_and_delete(path):
    os.rename(path, "trash")
    os.remove("trash")


def make_lookalike(path, old):
    write(path, "#" * old.st_size)
    os.utime(path, ns=(old.st_atime_ns, old.st_mtime_ns))


def save_empty_by_rename(path, _):
    write("plans/.new", "")
    os.rename("plans/.new", path)


def whatever_follows_a_deleted_file():
    """Each bay's light backup is deleted in its own way, and a new file is made at once."""
    ways = list(
        itertools.product(
            [os.remove, move_out_and_delete],
            [
                lambda path, _: write(path, ""),
                lambda path, _: write(path, plan(1, -1)),
                lambda path, _: os.close(os.open(path, os.O_CREAT, 0)),
                save_empty_by_rename,
                make_lookalike,
            ],
            ["old", "new"],  # the new file's name
            [False, True],  # whether the watcher is already about to read
        )
    )
    for bay in range(len(ways)):
        write(f"plans/{bay}.bay", plan(7, 31000, bay))
        write(f"plans/old{bay}.bay", plan(7, 29000, bay))
    with watching():
        within_10_seconds(lambda: read("out").count("DISPUTED") == len(ways))
        expected = read("out")
        for bay, (delete, make, name, is_busy) in enumerate(ways):
            old = os.stat(f"plans/old{bay}.bay")
            if is_busy:
                with open(f"plans/{bay}.bay", "a") as file:
                    file.write("\n")
                time.sleep(0.02)
            delete(f"plans/old{bay}.bay")
            make(f"plans/{name}{bay}.bay", old)
            assert ask()[1].endswith(f"unchecked: {bay + 1})\n")
            expected += heavy_result(7, bay)
            assert read("out") == expected, (ways[bay], read("out")[-300:])


def emptied_and_renamed_at_once():
    """It's still the same file, even in a folder that's too new for the watch to see it arrive."""
    path = "plans/12.bay"
    write(path, plan(7, 31000))
    write("plans/light.bay", plan(7, 29000))
    with watching():
        within_10_seconds(lambda: "DISPUTED" in read("out"))
        for at, (pause, folder) in enumerate(itertools.product([0, 0.02], ["plans", "plans/new"])):
            write(path, "#" * at)
            time.sleep(pause)
            os.renames(path, f"{folder}/{at}.bay")
            path = f"{folder}/{at}.bay"
            assert f"  {path}: EXCEEDED" in ask()[1]
        assert "revision 7: OK" not in read("out"), read("out")


def a_pipe_holds_no_plan():
    os.mkdir("plans/old")
    write("plans/12.bay", plan(7, 31000))
    write("plans/old/12.bay", plan(7, 29000))
    with watching():
        within_10_seconds(lambda: "DISPUTED" in read("out"))
        expected = read("out") + heavy_result(7)
        os.mkfifo("plans/old/.pipe")
        os.rename("plans/old/.pipe", "plans/old/12.bay")
        within_10_seconds(lambda: read("out") == expected)
        assert 'can\'t read a plan file="plans/old/12.bay"' in read("log"), read("log")

        os.remove("plans/12.bay")
        lines = "V bay 12 revision 7: MISSING\nunchecked plans/old/12.bay: unreadable\n"
        assert ask() == not_clear(lines, "0 of 1", 1)
        assert read("out") == expected


run_cases(
    backup_is_moved_out_and_deleted,
    whatever_follows_a_deleted_file,
    emptied_and_renamed_at_once,
    a_pipe_holds_no_plan,
)
