#!/usr/bin/env python3
"""Runs the built program, $PROGRAM, on far more than a vessel holds, and beside busy planners."""
import os
import random
import re
import threading
import time

from helpers import ask, read, run_cases, wait_until, watching, write

HEAVIEST = 2**63 - 1


def plan_of(bay, revision, containers):
    """Each container is given as its stack and its weight."""
    lines = ["voyage V", f"bay {bay}", f"revision {revision}", "limits 1kg 5000mm"]
    lines += [f"container A stack {stack} {weight}kg 0mm" for stack, weight in containers]
    return "\n".join(lines + [f"end {revision}\n"])


def output_once_it_has(text):
    wait_until(lambda: text in read("out"), seconds=60)
    return read("out")


def edit_bay_zero(folder, revisions):
    """Writes each revision in pieces, by truncating the file or by overwriting it in place."""
    rng = random.Random(folder)
    write(f"{folder}/0.bay", "")
    for revision in revisions:
        text = plan_of(0, revision, [(1, revision)] * 100).encode()
        with open(f"{folder}/0.bay", rng.choice(["wb", "r+b"]), buffering=0) as file:
            for at in range(0, len(text), 1000):
                file.write(text[at : at + 1000])
                time.sleep(rng.random() / 200)
        time.sleep(rng.random() / 30)


def large_bays_and_busy_planners():
    os.mkdir("ann")
    os.mkdir("bob")
    for bay in range(1, 5001):
        write(f"ann/{bay}.bay", plan_of(bay, 1, [(1, 1)]))

    with watching(["ann", "bob"]):
        output_once_it_has("bay 5000 revision 1: OK")

        write("ann/1.bay", plan_of(1, 2, [(7, HEAVIEST)] * 1_000_000))
        output_once_it_has(f"stack 7: weight {HEAVIEST * 1_000_000} kg")
        write("ann/2.bay", plan_of(2, 2, [(stack, 2) for stack in range(200_000)]))
        output_once_it_has("stack 199999: weight 2 kg")

        planners = [
            threading.Thread(target=edit_bay_zero, args=("ann", range(100, 300, 2))),
            threading.Thread(target=edit_bay_zero, args=("bob", range(101, 300, 2))),
        ]
        for planner in planners:
            planner.start()
        for planner in planners:
            planner.join()
        output = output_once_it_has("stack 1: weight 29900 kg")

        results = re.findall(r"bay 0 revision (\d+):.*\n  stack 1: weight (\d+) kg", output)
        revisions = [int(revision) for revision, _ in results]
        assert revisions == sorted(set(revisions)), revisions
        assert all(int(weight) == 100 * int(revision) for revision, weight in results), results
        assert output.count("V bay ") == 5000 + 2 + len(results)

        code, status = ask()
        assert code == 3
        assert status.endswith("V: NOT CLEAR (bays OK: 4998 of 5001, unchecked: 0)\n")
        assert status.count("\n") == 5001 + 200_002 + 1


run_cases(large_bays_and_busy_planners)
