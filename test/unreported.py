#!/usr/bin/env python3
"""Runs the built program, $PROGRAM, on changes that Linux's watch doesn't report."""
import os
import time

from helpers import bytes_read, heavy_result, light_result, plan, read, run_cases, watching
from helpers import within_10_seconds, write


def bay_12_output():
    return "".join(line for line in read("out").splitlines(True) if "bay 14" not in line)


def make_deep_folder():
    """Returns a handle, since the path is too long for one call."""
    folder = os.open("plans", os.O_RDONLY)
    for _ in range(24):
        os.mkdir("d" * 250, dir_fd=folder)
        folder = os.open("d" * 250, os.O_RDONLY, dir_fd=folder)
        time.sleep(0.02)
    time.sleep(0.5)
    return folder


def hard_link_from_outside():
    write("outside.bay", plan(7, 29000))
    os.link("outside.bay", "plans/12.bay")
    revisions = iter(range(100))

    def edit_bay_14():
        write("plans/14.bay", plan(next(revisions), 1, bay=14))

    with watching():
        write("outside.bay", plan(8, 31000))
        within_10_seconds(lambda: heavy_result(8) in read("out"), edit_bay_14)
        write("outside.bay", plan(6, 29000))
        within_10_seconds(lambda: 'stale revision file="plans/12.bay"' in read("log"), edit_bay_14)
        assert bay_12_output() == light_result(7) + heavy_result(8), read("out")


def very_long_path():
    with watching():
        write("12.bay", plan(7, 31000), make_deep_folder())
        within_10_seconds(lambda: read("out") == heavy_result(7))


def nothing_changes():
    for bay in range(5000):
        write(f"plans/{bay}.bay", plan(1, 1, bay))
    write("plans/partial.bay", plan(1, 1)[:-6] + "#" * 10_000)
    write("plans/invalid.bay", "#" * 10_000 + "\n" + plan(1, -1))
    os.symlink("..", "plans/link")
    os.mkdir("plans/locked", 0)
    with watching() as watcher:
        within_10_seconds(lambda: read("out").count("\n") == 5000)
        out, log, before = read("out"), read("log"), bytes_read(watcher)
        time.sleep(11)  # That's two scans. src/scenes/results.tests waits longer.
        assert (read("out"), read("log")) == (out, log)
        # The runtime reads a few bytes whenever one of its threads wakes another.
        assert bytes_read(watcher) - before < 5000
    os.rmdir("plans/locked")


run_cases(hard_link_from_outside, very_long_path, nothing_changes)
