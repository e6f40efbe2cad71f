#!/usr/bin/env python3
"""Runs the built program, $PROGRAM, on disputes among real files, while they're moved and saved."""
import itertools
import os
import random
import time

from helpers import plan, read, run_cases, watching, within_10_seconds, write

rng = random.Random(1)


def pause():
    time.sleep(rng.random() / 50)


def one_file_never_disputes_itself():
    os.makedirs("plans/aft")
    os.mkdir("other")
    path = "plans/aft/12.bay"
    write(path, plan(7, 0))
    with watching(["plans", os.path.abspath("plans/aft"), "other"]):
        for weight in range(31000, 31300):
            if rng.random() < 0.5:
                write(path, plan(7, weight))
            else:
                write("draft", plan(7, weight))
                os.rename("draft", path)
            if rng.random() < 0.5:
                moved = f"{rng.choice(['plans', 'plans/aft', 'other'])}/{weight}.bay"
                os.rename(path, moved)
                path = moved
            pause()
        within_10_seconds(lambda: "weight 61299 kg" in read("out"))
        assert "DISPUTED" not in read("out"), read("out")


def moving_the_heavy_file_ends_no_dispute():
    os.mkdir("other")
    path = "plans/12.bay"
    write(path, plan(7, 31000))
    write("plans/light.bay", plan(7, 29000))
    with watching(["plans", "other"]):
        for at, folder in zip(range(300), itertools.cycle(["other", "plans"])):
            if rng.random() < 0.5:
                write(path, plan(7, 31000)[: rng.choice([20, None])])
                pause()
            os.rename(path, f"{folder}/{at}.bay")
            path = f"{folder}/{at}.bay"
            pause()
        within_10_seconds(lambda: path in read("out"))
        for result in read("out").split("V bay 12 revision 7: ")[1:]:
            assert result.startswith("DISPUTED between 2 files") and "61000" in result, result


def thousands_of_rivals():
    for weight in range(5000):
        write(f"plans/{weight}.bay", plan(7, weight))
    with watching():
        within_10_seconds(lambda: read("out").count("\n") == 5001)
        assert read("out").startswith("V bay 12 revision 7: DISPUTED between 5000 files\n")


run_cases(
    one_file_never_disputes_itself, moving_the_heavy_file_ends_no_dispute, thousands_of_rivals
)
