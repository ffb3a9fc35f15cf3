#!/usr/bin/env python3
"""Checks that a signal ends $PROGRAM promptly, and that it leaves nothing unfinished behind."""
import contextlib
import itertools
import os
import pathlib
import signal
import subprocess
import tempfile
import time

SIGNALS = [signal.SIGINT, signal.SIGTERM, signal.SIGHUP]
PATIENCE = 10  # seconds
OLD = b"RIFF1234WAVE"  # a sound for a save to replace
PRINT_OLD = f"printf {OLD.decode()}"

# If this script's caller ignores a signal, the program would too.
for number in SIGNALS:
    signal.signal(number, signal.SIG_DFL)


@contextlib.contextmanager
def sound(options, before="", **streams):
    """Runs the command in a new folder, after a line of shell. Gives its process and the folder."""
    with tempfile.TemporaryDirectory(dir=".") as name:
        command = ["sh", "-c", f'{before}\nexec "$PROGRAM" sound {options}']
        with subprocess.Popen(command, cwd=name, stderr=subprocess.PIPE, **streams) as process:
            try:
                yield process, pathlib.Path(name)
            finally:
                process.kill()


def unfinished_size(folder):
    """Returns the size of the hidden file that's being written, or -1 if there's none."""
    with contextlib.suppress(FileNotFoundError):
        for path in folder.rglob(".*"):
            return path.stat().st_size
    return -1


def wait_for_size(process, folder, size):
    while unfinished_size(folder) < size and process.poll() is None:
        time.sleep(0.001)


def check_ctrl_c_during_a_long_save():
    with sound("--seed 1 -o big.wav --length 2h") as (process, folder):
        wait_for_size(process, folder, 1_000_000)
        process.send_signal(signal.SIGINT)
        assert process.wait(PATIENCE) == -signal.SIGINT
        assert os.listdir(folder) == [], f"Ctrl-C left {os.listdir(folder)}"


def contents(folder):
    """Returns where each link leads, and the bytes of each file."""
    return {
        str(path.relative_to(folder)): os.readlink(path) if path.is_symlink() else path.read_bytes()
        for path in folder.rglob("*")
        if not path.is_dir()
    }


# What may be in the folder before a save: the shell that puts it there, and the file that's saved.
FOLDERS = [
    ("", {}, "a.wav"),
    (f"{PRINT_OLD} > a.wav", {"a.wav": OLD}, "a.wav"),
    ("mkdir b; ln -s b/c a.wav", {"a.wav": "b/c"}, "b/c"),
    (f"mkdir b; {PRINT_OLD} > b/c; ln -s b/c a.wav", {"a.wav": "b/c", "b/c": OLD}, "b/c"),
]

# Each makes 40 MB: in many loops, or in one.
SOUNDS = ["--rate 100000 --length 100s", "--rate 10000000 --refresh 1 --length 1s"]


def check_stopped_save_is_all_or_nothing(timing):
    with sound(f"--seed 1 -o a.wav {timing}") as (process, folder):
        assert process.wait(PATIENCE) == 0
        whole = contents(folder)["a.wav"]

    stages = [0, len(whole) // 4, len(whole)]
    for number, stage, (before, old, name) in itertools.product(SIGNALS, stages, FOLDERS):
        case = f"{number.name} at {stage} bytes of {timing}, after {before!r}"
        with sound(f"--seed 1 -o a.wav {timing}", before) as (process, folder):
            wait_for_size(process, folder, stage)
            process.send_signal(number)
            code = process.wait(PATIENCE)
            left = contents(folder)

            # The save may have got to its end first, and so may the command.
            is_saved = left == {**old, name: whole}
            assert is_saved or left == old, f"{case} left {sorted(left)}"
            assert code == -number or (is_saved and code == 0), f"{case} ended with {code}"
            assert is_saved or process.stderr.read() == b"", f"{case} printed something"


def check_impatient_signals():
    """The first signal stops a long save, and more of them don't cut its cleanup short."""
    timings = ["--length 2h", "--rate 150000000 --refresh 1 --length 1s"]
    for number, timing in itertools.product(SIGNALS, timings):
        with sound(f"--seed 1 -o a.wav {timing}", f"{PRINT_OLD} > a.wav") as (process, folder):
            wait_for_size(process, folder, 0)
            deadline = time.monotonic() + PATIENCE
            while process.poll() is None and time.monotonic() < deadline:
                process.send_signal(number)
                time.sleep(0.01)

            assert process.returncode == -number, f"{number.name} ended with {process.returncode}"
            assert os.listdir(folder) == ["a.wav"] and contents(folder) == {"a.wav": OLD}


def check_ignored_signal_stays_ignored():
    """This is how nohup keeps a save going, and how a script shields one in the background."""
    for number in SIGNALS:
        ignore = f"trap '' {number.value}"
        with sound(f"--seed 1 -o a.wav {SOUNDS[0]}", ignore) as (process, folder):
            wait_for_size(process, folder, 0)
            process.send_signal(number)
            assert process.wait(PATIENCE) == 0 and os.listdir(folder) == ["a.wav"]


def check_waits_are_stopped():
    waits = [
        ("- -o a.wav", ""),  # for a drawing
        ("pipe -o a.wav", "mkfifo pipe"),  # for a pipe's writer
        ("--seed 1 -o pipe", "mkfifo pipe"),  # for a pipe's reader
        ("--seed 1 -o pipe", "mkfifo pipe; exec 3<> pipe"),  # for a reader that doesn't read
        ("--seed 1 -o -", ""),
        ("--seed 1 -o /dev/stdout", ""),
    ]
    pipes = {"stdin": subprocess.PIPE, "stdout": subprocess.PIPE}
    for number, (options, before) in itertools.product(SIGNALS, waits):
        with sound(options, before, **pipes) as (process, folder):
            time.sleep(0.2)
            process.send_signal(number)
            assert process.wait(PATIENCE) == -number, f"{number.name} didn't stop {options}"
            assert set(os.listdir(folder)) <= {"pipe"}


for timing in SOUNDS:
    check_stopped_save_is_all_or_nothing(timing)
check_ctrl_c_during_a_long_save()
check_impatient_signals()
check_ignored_signal_stays_ignored()
check_waits_are_stopped()
