#!/usr/bin/env python3
"""Runs the built program, $PROGRAM, on real FOLDERs that can't be listed for a while."""
import os
import subprocess
import time

from helpers import ask, heavy_result, light_result, not_clear, plan, read, run_cases, watching
from helpers import start_watching, within_10_seconds, write

DENIED = 'error: can\'t read a folder folder="plans/" reason=access is denied\n'


def outlasts_mode(mode, unchecked):
    os.mkdir("b")
    write("plans/12.bay", plan(7, 29000))
    with watching(["plans", "b"]):
        within_10_seconds(lambda: read("out") == light_result(7))
        os.chmod("plans", mode)
        within_10_seconds(lambda: DENIED in read("log"))
        write("b/14.bay", plan(2, 31000, bay=14))
        results = light_result(7) + heavy_result(2, bay=14)
        within_10_seconds(lambda: read("out") == results)
        lines = "".join(f"unchecked {path}: unreadable\n" for path in unchecked)
        assert ask() == not_clear(results + lines, "1 of 2", len(unchecked)), ask()

        os.chmod("plans", 0o755)
        write("plans/12.bay", plan(8, 31000))
        within_10_seconds(lambda: read("out") == results + heavy_result(8))
        assert ask() == not_clear(heavy_result(8) + heavy_result(2, bay=14), "0 of 2", 0)
        assert read("log").count(DENIED) == 1, read("log")


def mode_311():
    outlasts_mode(0o311, ["plans/"])


def mode_000():
    outlasts_mode(0o000, ["plans/", "plans/12.bay"])


def mode_644():
    outlasts_mode(0o644, ["plans/", "plans/12.bay"])


def removed_or_replaced_meanwhile():
    """The new folder usually gets the old one's inode number."""
    for commands in ["mv plans gone", "rmdir plans", "rmdir plans && mkdir plans"]:
        os.makedirs("plans", exist_ok=True)
        with start_watching() as watcher:
            try:
                within_10_seconds(lambda: "watching for changes" in read("log"))
                os.chmod("plans", 0o311)
                assert "unchecked plans/: unreadable" in ask()[1]
                time.sleep(2)
                subprocess.run(commands, shell=True, check=True)
                assert watcher.wait(10) == 1, commands
            finally:
                watcher.kill()


def unlistable_at_the_start():
    os.chmod("plans", 0o311)
    assert start_watching().wait(10) == 1
    assert read("log") == 'lashwatch: "plans": access is denied\n', read("log")


run_cases(mode_311, mode_000, mode_644, removed_or_replaced_meanwhile, unlistable_at_the_start)
