#!/usr/bin/env python3
"""Runs the built program, $PROGRAM, on new files that get an old one's name or inode number."""
import os
import time

from helpers import ask, heavy_result, not_clear, plan, read, run_cases, watching
from helpers import within_10_seconds, write


def backup_is_moved_out_and_deleted():
    """On ext4, the new file gets the backup's inode number on most tries."""
    for at in range(5):
        write("plans/12.bay", plan(7, 31000))
        write("plans/old.bay", plan(7, 29000))
        with watching(state=f"state{at}"):
            within_10_seconds(lambda: "DISPUTED" in read("out"))
            expected = read("out") + heavy_result(7)
            time.sleep(0.1)
            os.rename("plans/old.bay", "trash")
            os.remove("trash")
            write("plans/20.bay", "")
            within_10_seconds(lambda: read("out") == expected)
            assert 'partial file: no closing marker file="plans/20.bay"' in read("log")

            os.remove("plans/12.bay")
            lines = "V bay 12 revision 7: MISSING\nunchecked plans/20.bay: partial\n"
            assert ask(f"state{at}") == not_clear(lines, "0 of 1", 1)
            assert read("out") == expected
        os.remove("plans/20.bay")


run_cases(backup_is_moved_out_and_deleted)
