#!/usr/bin/env python3
"""Runs the built program, $PROGRAM, and asks it for a status over a real socket."""
import os
import signal
import time

from helpers import ask, plan, read, run_cases, watching, within_10_seconds, write

CLEAR = "V bay 12 revision 7: OK, 1 stack within limits\nV: CLEAR (bays OK: 1 of 1, unchecked: 0)\n"


def any_state_folder():
    write("plans/12.bay", plan(7, 29000))
    for state in ["s" * 91, "s" * 92, "s" * 250, os.path.abspath("a" * 250), "@state", "plans/s"]:
        with watching(state=state):
            assert ask(state=state) == (0, CLEAR), state
            assert read("log") == "info: watching for changes\n", read("log")


def removed_socket():
    write("plans/12.bay", plan(7, 29000))
    state = "s" * 250
    with watching(state=state):
        os.remove(f"{state}/status.sock")
        within_10_seconds(lambda: ask(state) == (0, CLEAR))
        assert read("log") == "info: watching for changes\n", read("log")


def stopped_or_killed_watcher():
    write("plans/12.bay", plan(7, 29000))
    with watching() as watcher:
        assert ask() == (0, CLEAR)
        watcher.send_signal(signal.SIGSTOP)
        began = time.monotonic()
        assert ask() == (1, "") and 10 <= time.monotonic() - began < 15
    began = time.monotonic()
    assert ask() == ask(state="nowhere") == (1, "") and time.monotonic() - began < 5
    assert not os.path.exists("nowhere")
    with watching():
        assert ask() == (0, CLEAR)


run_cases(any_state_folder, removed_socket, stopped_or_killed_watcher)
