#!/usr/bin/env python3
"""Runs the built program, $PROGRAM, on real files that are leased, as by a file server."""
import contextlib
import fcntl
import os
import signal
import time

from helpers import ask, heavy_result, light_result, not_clear, plan, read, run_cases, watching
from helpers import within_10_seconds, write

# This is how Linux asks for a lease back.
signal.signal(signal.SIGIO, signal.SIG_IGN)


@contextlib.contextmanager
def leased(path):
    with open(path, "r+b", buffering=0) as file:
        # It's refused for the moment that the watcher has the file open.
        for _ in range(100):
            with contextlib.suppress(BlockingIOError):
                fcntl.fcntl(file, fcntl.F_SETLEASE, fcntl.F_WRLCK)
                break
            time.sleep(0.01)
        assert fcntl.fcntl(file, fcntl.F_GETLEASE) == fcntl.F_WRLCK
        yield file


def never_given_back():
    os.mkdir("b")
    write("plans/12.bay", plan(7, 29000))
    write("b/14.bay", plan(1, 29000, bay=14))
    with watching(["plans", "b"]):
        within_10_seconds(lambda: read("out") == light_result(7) + light_result(1, bay=14))
        with leased("plans/12.bay") as file:
            file.write(plan(8, 31000).encode())
            time.sleep(1)
            write("b/14.bay", plan(2, 31000, bay=14))
            within_10_seconds(lambda: read("out").endswith(heavy_result(2, bay=14)))
            assert 'can\'t read a plan file="plans/12.bay"' in read("log"), read("log")
            lines = light_result(7) + heavy_result(2, bay=14)
            assert ask() == not_clear(lines + "unchecked plans/12.bay: unreadable\n", "1 of 2", 1)
            time.sleep(6)

        within_10_seconds(lambda: read("out").endswith(heavy_result(8)))
        assert ask() == not_clear(heavy_result(8) + heavy_result(2, bay=14), "0 of 2", 0)
        assert read("log").count("can't read") == 1, read("log")


run_cases(never_given_back)
