#!/usr/bin/env python3
"""Runs the built program, $PROGRAM, on real files that are leased, as by a file server."""
import contextlib
import fcntl
import os
import signal
import threading
import time

from helpers import ask, heavy_result, light_result, not_clear, plan, read, run_cases, watching
from helpers import answer_of, start_asking, within_10_seconds, write

# This is how Linux asks for a lease back.
signal.signal(signal.SIGIO, signal.SIG_IGN)


@contextlib.contextmanager
def leased(path):
    with open(path, "r+b", buffering=0) as file:
        # It's refused for the moment that the watcher has the file open.
        for _ in range(100):
            with contextlib.suppress(BlockingIOError):
                fcntl.fcntl(file, fcntl.F_SETLEASE, fcntl.F_WRLCK)
                break
            time.sleep(0.01)
        assert fcntl.fcntl(file, fcntl.F_GETLEASE) == fcntl.F_WRLCK
        yield file


def never_given_back():
    os.mkdir("b")
    write("plans/12.bay", plan(7, 29000))
    write("b/14.bay", plan(1, 29000, bay=14))
    with watching(["plans", "b"]):
        within_10_seconds(lambda: read("out") == light_result(7) + light_result(1, bay=14))
        with leased("plans/12.bay") as file:
            file.write(plan(8, 31000).encode())
            time.sleep(1)
            write("b/14.bay", plan(2, 31000, bay=14))
            within_10_seconds(lambda: read("out").endswith(heavy_result(2, bay=14)))
            assert 'can\'t read a plan file="plans/12.bay"' in read("log"), read("log")
            lines = light_result(7) + heavy_result(2, bay=14)
            assert ask() == not_clear(lines + "unchecked plans/12.bay: unreadable\n", "1 of 2", 1)
            time.sleep(6)

        within_10_seconds(lambda: read("out").endswith(heavy_result(8)))
        assert ask() == not_clear(heavy_result(8) + heavy_result(2, bay=14), "0 of 2", 0)
        assert read("log").count("can't read") == 1, read("log")


def waited_for_only_once():
    write("plans/12.bay", plan(7, 29000))
    with watching():
        within_10_seconds(lambda: read("out") == light_result(7))
        with leased("plans/12.bay") as file:
            file.write(plan(8, 31000).encode())
            within_10_seconds(lambda: 'can\'t read a plan file="plans/12.bay"' in read("log"))
            lines = light_result(7) + "unchecked plans/12.bay: unreadable\n"
            for _ in range(3):
                began = time.monotonic()
                assert ask() == not_clear(lines, "1 of 1", 1)
                assert time.monotonic() - began < 2

        within_10_seconds(lambda: read("out") == light_result(7) + heavy_result(8))


def many_at_the_start_and_later():
    """However many there are, and in however many FOLDERs, the waits don't add up."""
    folders = ["plans"] + [f"ship{at}" for at in range(19)]
    paths = [f"{folders[bay % 20]}/{bay}.bay" for bay in range(400)]
    for bay, path in enumerate(paths):
        os.makedirs(os.path.dirname(path), exist_ok=True)
        write(path, plan(1, 29000, bay))
    write("plans/notes.txt", "")
    write("plans/z.bay", plan(1, 31000, bay=400))
    with contextlib.ExitStack() as leases:
        for path in paths[:200] + ["plans/notes.txt"]:
            leases.enter_context(leased(path))
        with watching(folders):
            assert ask()[1].endswith("(bays OK: 200 of 201, unchecked: 200)\n")
            assert read("out").endswith(heavy_result(1, bay=400))

            write("plans/z.bay", plan(2, 31000, bay=400))
            asker = start_asking()
            for path in paths[200:]:
                os.utime(leases.enter_context(leased(path)).fileno())
                time.sleep(0.02)
            assert answer_of(asker)[0] == 3
            assert ask()[1].endswith("(bays OK: 200 of 201, unchecked: 400)\n")
            assert read("out").endswith(heavy_result(2, bay=400))

            leases.close()
            within_10_seconds(lambda: read("out").count(": OK") == 400)
            assert read("log").count("can't read") == 400


def given_back_when_asked():
    """They're read with the rest, even behind one that's kept, so no older copy is printed."""
    names = ["0-kept"] + [str(bay) for bay in range(1, 21)]
    for bay, name in enumerate(names):
        write(f"plans/{name}.bay", plan(2, 31000, bay))
    write("plans/old.bay", plan(1, 29000, bay=20))
    with contextlib.ExitStack() as leases:
        _, *files = [leases.enter_context(leased(f"plans/{name}.bay")) for name in names]

        def give_back():
            while any(fcntl.fcntl(file, fcntl.F_GETLEASE) == fcntl.F_WRLCK for file in files):
                time.sleep(0.01)
            time.sleep(0.3)
            for file in files:
                file.close()

        threading.Thread(target=give_back, daemon=True).start()
        with watching():
            results = "".join(heavy_result(2, bay) for bay in range(1, 21))
            within_10_seconds(lambda: read("out") == results)
            assert read("log").count("can't read") == 1, read("log")


run_cases(
    never_given_back, waited_for_only_once, many_at_the_start_and_later, given_back_when_asked
)
