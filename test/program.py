"""Runs the built program, $PROGRAM, for the scripts in this folder."""
import os
import subprocess


def run(*arguments, input=b"", seconds=60):
    """Returns the finished process, whatever its exit code. Fails if it takes too long."""
    command = [os.environ["PROGRAM"], *arguments]
    return subprocess.run(command, input=input, capture_output=True, timeout=seconds)


def output_of(*arguments, input=b"", seconds=60):
    """Returns what the program prints. Fails unless it succeeds in time."""
    done = run(*arguments, input=input, seconds=seconds)
    assert done.returncode == 0, (arguments, done.stderr, input[:2000])
    return done.stdout
