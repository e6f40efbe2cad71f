#!/usr/bin/env python3
"""Runs the built program, $PROGRAM, and asks it for a status over a real socket."""
import json
import os
import signal
import socket
import time

from helpers import answer_of, ask, bytes_read, clear, heavy_result, light_result, not_clear, plan
from helpers import read, run_cases, start_asking, watching, within_10_seconds, write

CLEAR = clear(light_result(7))


def any_state_folder():
    write("plans/12.bay", plan(7, 29000))
    for state in ["s" * 91, "s" * 92, "s" * 250, os.path.abspath("a" * 250), "@state", "plans/s"]:
        with watching(state=state):
            assert ask(state=state) == CLEAR, state
            assert read("log") == "info: watching for changes\n", read("log")


def removed_socket():
    write("plans/12.bay", plan(7, 29000))
    state = "s" * 250
    with watching(state=state):
        os.remove(f"{state}/status.sock")
        within_10_seconds(lambda: ask(state) == CLEAR)
        assert read("log") == "info: watching for changes\n", read("log")


def stopped_or_killed_watcher():
    write("plans/12.bay", plan(7, 29000))
    with watching() as watcher:
        assert ask() == CLEAR
        watcher.send_signal(signal.SIGSTOP)
        began = time.monotonic()
        assert ask() == (1, "") and 10 <= time.monotonic() - began < 15
    began = time.monotonic()
    assert ask() == ask(state="nowhere") == (1, "") and time.monotonic() - began < 5
    assert not os.path.exists("nowhere")
    with watching():
        assert ask() == CLEAR


def save_and_ask_at_once():
    write("outside.bay", plan(0, 29000))
    os.link("outside.bay", "plans/12.bay")
    with watching():
        for revision in range(1, 41):
            is_heavy = revision % 2 == 1
            path = "outside.bay" if revision % 4 < 2 else "plans/12.bay"
            write(path, plan(revision, 31000 if is_heavy else 29000))
            result = heavy_result(revision) if is_heavy else light_result(revision)
            assert ask() == (not_clear(result, "0 of 1", 0) if is_heavy else clear(result))
            assert read("out").endswith(result)


def many_askers_and_many_bays():
    for bay in range(1, 5001):
        write(f"plans/{bay}.bay", plan(1, 29000, bay))
    with watching() as watcher:
        within_10_seconds(lambda: read("out").count("\n") == 5000)
        out, log, before = read("out"), read("log"), bytes_read(watcher)
        all_clear = clear(out, 5000)
        for asker in [start_asking() for _ in range(10)]:
            assert answer_of(asker) == all_clear
        assert (read("out"), read("log")) == (out, log)
        # The plans come to 650,000 bytes.
        assert bytes_read(watcher) - before < 5000

        # One's output isn't read, and the other doesn't read an answer that overfills its socket.
        with start_asking() as unread, socket.socket(socket.AF_UNIX) as stalled:
            stalled.connect("state/status.sock")
            stalled.sendall(json.dumps({"voyage": "V", "bays": list(range(50_000))}).encode() + b"\n")
            time.sleep(1)
            write("plans/12.bay", plan(2, 31000))
            time.sleep(1)
            assert read("out") == out + heavy_result(2)
            results = out.replace(light_result(1), heavy_result(2))
            assert ask() == not_clear(results, "4999 of 5000", 0)
            assert answer_of(unread) == all_clear


run_cases(
    any_state_folder,
    removed_socket,
    stopped_or_killed_watcher,
    save_and_ask_at_once,
    many_askers_and_many_bays,
)
