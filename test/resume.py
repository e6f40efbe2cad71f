#!/usr/bin/env python3
"""Runs the built program, $PROGRAM, on 5,000 bays, stops it and resumes."""
import os
import signal
import subprocess
import time

from helpers import ask, heavy_result, light_result, not_clear, plan, read, run_cases, watching
from helpers import within_10_seconds, write

RESUME = ("--resume", "plans")
ALL_OK = "".join(light_result(1, bay) for bay in range(1, 5001))


def write_plans():
    for bay in range(1, 5001):
        write(f"plans/{bay}.bay", plan(1, 29000, bay))


def expect_resumed(out, left_out):
    within_10_seconds(lambda: "resumed" in read("log"))
    assert read("out") == out, read("out")[:1000]
    assert read("log") == f"info: watching for changes\ninfo: resumed left_out={left_out}\n"


def one_revised_bay():
    write_plans()
    with watching():
        within_10_seconds(lambda: read("out") == ALL_OK)
        time.sleep(1)
    write("plans/12.bay", plan(2, 31000))
    with watching(RESUME):
        expect_resumed(heavy_result(2), left_out=4999)
        status = not_clear(ALL_OK.replace(light_result(1), heavy_result(2)), "4999 of 5000", 0)
        assert ask() == status
    with watching():
        assert ask() == status


def stopped_while_its_output_is_full():
    write_plans()
    for stop in [signal.SIGTERM, signal.SIGKILL]:
        command = [os.environ["PROGRAM"], "--state", stop.name, "plans"]
        with subprocess.Popen(command, stdout=subprocess.PIPE, stderr=subprocess.DEVNULL) as first:
            first.stdout.peek()
            time.sleep(3)
            first.send_signal(stop)
            first.wait()
            printed = first.stdout.read().decode()
        assert ALL_OK.startswith(printed) and printed != ALL_OK
        with watching(RESUME, state=stop.name):
            expect_resumed(ALL_OK[len(printed) :], left_out=printed.count("\n"))


run_cases(one_revised_bay, stopped_while_its_output_is_full)
