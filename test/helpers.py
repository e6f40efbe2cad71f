"""Runs the built program, $PROGRAM, for the scripts beside this."""
import contextlib
import os
import subprocess
import time


def plan(revision, weight, bay=12):
    return (
        f"voyage V\nbay {bay}\nrevision {revision}\nlimits 60000kg 7800mm\n"
        "container A stack 1 30000kg 2591mm\n"
        f"container B stack 1 {weight}kg 2591mm\nend {revision}\n"
    )


def light_result(revision, bay=12):
    return f"V bay {bay} revision {revision}: OK, 1 stack within limits\n"


def heavy_result(revision, bay=12):
    return (
        f"V bay {bay} revision {revision}: EXCEEDED in 1 of 1 stack\n"
        "  stack 1: weight 61000 kg (over 60000 kg), height 5182 mm\n"
    )


def clear(lines, count=1):
    return 0, f"{lines}V: CLEAR (bays OK: {count} of {count}, unchecked: 0)\n"


def not_clear(lines, ok_count, unchecked):
    return 3, f"{lines}V: NOT CLEAR (bays OK: {ok_count}, unchecked: {unchecked})\n"


def write(path, text, folder=None):
    with open(os.open(path, os.O_WRONLY | os.O_CREAT | os.O_TRUNC, dir_fd=folder), "w") as file:
        file.write(text)


def read(path):
    with open(path) as file:
        return file.read()


def wait_until(is_done, seconds, pause=lambda: time.sleep(0.05)):
    deadline = time.monotonic() + seconds
    while not is_done():
        assert time.monotonic() < deadline, (read("out")[-1000:], read("log")[-1000:])
        pause()


def within_10_seconds(is_done, each_second=lambda: None):
    def pause():
        each_second()
        time.sleep(1)

    wait_until(is_done, 10, pause)


def start_watching(folders=("plans",), state="state"):
    """Permissions apply to the watcher, even if this is run as root."""
    command = [os.environ["PROGRAM"], "--state", state, *folders]
    if os.geteuid() == 0:
        command = ["setpriv", "--bounding-set=-dac_override,-dac_read_search", *command]
    return subprocess.Popen(command, stdout=open("out", "w"), stderr=open("log", "w"))


@contextlib.contextmanager
def watching(folders=("plans",), state="state"):
    watcher = start_watching(folders, state)
    try:
        within_10_seconds(lambda: "watching for changes" in read("log"))
        yield watcher
        assert watcher.poll() is None, read("log")
    finally:
        watcher.kill()
        watcher.wait()


def bytes_read(watcher):
    return int(read(f"/proc/{watcher.pid}/io").split()[1])


def start_asking(state="state"):
    command = [os.environ["PROGRAM"], "--state", state, "--status", "V"]
    return subprocess.Popen(command, stdout=subprocess.PIPE, stderr=subprocess.DEVNULL, text=True)


def answer_of(asker):
    text = asker.communicate(timeout=30)[0]
    return asker.returncode, text


def ask(state="state"):
    """Returns the exit code and what was printed."""
    return answer_of(start_asking(state))


def run_cases(*cases):
    """Gives each case a folder of its own, with plans/ in it."""
    for case in cases:
        os.makedirs(f"{case.__name__}/plans")
        os.chdir(case.__name__)
        case()
        os.chdir("..")
