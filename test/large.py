#!/usr/bin/env python3
"""Runs $PROGRAM on 5,000 strokes and a minute of sound, and checks the file with Python's reader."""
import itertools
import math
import os
import random
import struct
import subprocess
import time
import wave

PROGRAM = os.environ["PROGRAM"]
CELL = 900  # Each stroke has a square of its own, so a sample's place says which stroke it's on.
ROUNDING = math.sqrt(0.5)


def run(*arguments):
    start = time.monotonic()
    output = subprocess.run([PROGRAM, *arguments], check=True, stdout=subprocess.PIPE).stdout
    assert time.monotonic() - start < 10, f"{arguments} took too long"
    return output.decode()


def one_loop(strokes):
    """Makes a minute of sound, checks that it's one loop over and over, and returns that loop."""
    with open("drawing.txt", "w") as drawing:
        drawing.writelines(f"{a[0]},{a[1]} {b[0]},{b[1]}\n" for a, b in strokes)

    run("sound", "drawing.txt", "-o", "sound.wav", "--length", "60s")
    assert len(run("show", "sound.wav").splitlines()) == 34
    with wave.open("sound.wav") as sound:
        assert (sound.getnchannels(), sound.getsampwidth(), sound.getframerate()) == (2, 2, 96000)
        assert sound.getnframes() >= 60 * 96000
        data = sound.readframes(sound.getnframes())

    period = (data + data).find(data, 1)
    assert period % 4 == 0 and period < len(data) and data == data[:period] * (len(data) // period)
    return list(struct.iter_unpack("<hh", data[:period]))


def distance(point, stroke):
    (x0, y0), (x1, y1) = stroke
    dx, dy = x1 - x0, y1 - y0
    part = min(max(((point[0] - x0) * dx + (point[1] - y0) * dy) / (dx * dx + dy * dy), 0), 1)
    return math.dist(point, (x0 + part * dx, y0 + part * dy))


def cell_of(point):
    return point[0] // CELL, point[1] // CELL


def check_separate_strokes():
    # These two reach the screen's corners, so the drawing isn't moved or magnified.
    strokes = [((-32768, -32768), (-32450, -32450)), ((32767, 32767), (32450, 32450))]
    for column, row in itertools.product(range(-35, 36), repeat=2):
        x, y = column * CELL, row * CELL
        ends = [(x + 10, y + random.randrange(CELL)), (x + CELL - 10, y + random.randrange(CELL))]
        strokes.append(ends)

    by_cell = {cell_of(stroke[0]): stroke for stroke in strokes}
    samples = one_loop(strokes)
    visits = [(cell, list(points)) for cell, points in itertools.groupby(samples, cell_of)]
    assert sorted(cell for cell, _ in visits) == sorted(by_cell), "each stroke is traced once"

    step = sum(math.dist(*stroke) for stroke in strokes) / len(samples)
    for cell, points in visits:
        assert all(distance(point, by_cell[cell]) <= ROUNDING for point in points)
        for a, b in zip(points, points[1:]):
            assert abs(math.dist(a, b) / step - 1) <= 0.01 + 2 * ROUNDING / step, "even spacing"


def check_long_strokes():
    def anywhere():
        return random.randint(-32768, 32767), random.randint(-32768, 32767)

    one_loop([(anywhere(), anywhere()) for _ in range(5000)])


random.seed(14)
check_separate_strokes()
check_long_strokes()
