#!/usr/bin/env python3
"""Checks that a signal ends $PROGRAM promptly, and that it leaves nothing unfinished behind."""
import contextlib
import os
import pathlib
import signal
import subprocess
import tempfile
import time

PROGRAM = os.environ["PROGRAM"]
SIGNALS = [signal.SIGINT, signal.SIGTERM, signal.SIGHUP]
PATIENCE = 10  # seconds

# If this script's caller ignores a signal, the program would too.
for number in SIGNALS:
    signal.signal(number, signal.SIG_DFL)


@contextlib.contextmanager
def sound(options, **streams):
    """Runs the command in a new folder, and gives its process and that folder."""
    with tempfile.TemporaryDirectory(dir=".") as name:
        command = [PROGRAM, "sound", *options.split()]
        with subprocess.Popen(command, cwd=name, stderr=subprocess.PIPE, **streams) as process:
            try:
                yield process, pathlib.Path(name)
            finally:
                process.kill()


def unfinished_size(folder):
    """Returns the size of the hidden file that's being written, or -1 if there's none."""
    with contextlib.suppress(FileNotFoundError):
        for path in folder.glob(".*"):
            return path.stat().st_size
    return -1


def wait_for_size(process, folder, size):
    while unfinished_size(folder) < size and process.poll() is None:
        time.sleep(0.001)


def check_ctrl_c_during_a_long_save():
    with sound("--seed 1 -o big.wav --length 2h") as (process, folder):
        wait_for_size(process, folder, 1_000_000)
        process.send_signal(signal.SIGINT)
        assert process.wait(PATIENCE) == -signal.SIGINT
        assert os.listdir(folder) == [], f"Ctrl-C left {os.listdir(folder)}"


check_ctrl_c_during_a_long_save()
