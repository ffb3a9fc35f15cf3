#!/usr/bin/env python3
"""Compares $PROGRAM's flipped sounds with its plain ones, sample for sample."""
import pathlib
import random
import struct

from program import run

HEADER_SIZE = 44


def sound(arguments, text):
    """Returns the report, the header and the channels, which a file and a pipe have to agree on."""
    command = ["sound", *arguments, "--length", "0.1s", "-o"]
    saved, piped = (run(*command, out, input=text.encode()) for out in ["sound.wav", "-"])
    assert saved.returncode == piped.returncode == 0, (saved.stderr, piped.stderr)

    file = pathlib.Path("sound.wav").read_bytes()
    assert (piped.stdout, piped.stderr) == (file, saved.stderr)

    left, right = zip(*struct.iter_unpack("<hh", file[HEADER_SIZE:]))
    return saved.stderr, file[:HEADER_SIZE], {"x": left, "y": right}


def check_flips(arguments, text="", full=""):
    """`full` names the channels in which the plain sound has -32768."""
    report, header, plain = sound(arguments, text)
    assert "".join(axis for axis in "xy" if -32768 in plain[axis]) == full

    for flip, axes in [("x", "x"), ("y", "y"), ("both", "xy")]:
        expected = dict(plain)
        for axis in axes:
            expected[axis] = tuple(-1 - at if axis in full else -at for at in plain[axis])

        flipped = sound([*arguments, "--flip", flip], text)
        assert flipped == (report, header, expected), f"--flip {flip} of {arguments} {text[:40]}"


def anywhere():
    return f"{random.randint(-32000, 32000)},{random.randint(-32000, 32000)}"


random.seed(14)
check_flips(["--message", "Ada ♥ Bo", "--seed", "13"])
check_flips(["-"], '<svg><path d="M0 0v30q40 0 40-9z"/><circle r="4"/></svg>')
check_flips(["-"], "0,0 0,4 0,8 6,6 0,4")
check_flips(["-"], "".join(f"{anywhere()} {anywhere()}\n" for _ in range(5000)))

# These are magnified to the screen's very edges.
check_flips(["-"], "0,0 1,0 1,1 0,1 0,0", full="xy")
check_flips(["-"], "0,0 5,0 2,3 0,0", full="x")
check_flips(["-"], "0,0 2,0 1,5 0,0", full="y")

# So is this, but no sample falls on its lowest corner.
check_flips(["-"], "0,5 1,0 2,3")
