#!/usr/bin/env python3
"""Has $PROGRAM make a minute of sound from thousands of strokes, and judges the file in Python."""
import collections
import itertools
import math
import random
import struct
import time
import wave

from program import output_of

CELL = 900  # Each stroke has a square of its own, so a sample's place says which stroke it's on.
ROUNDING = math.sqrt(0.5)
TICK = 1 / 256  # The program measures lengths and distances along strokes to this precision.


def one_loop(strokes):
    """Makes a minute of sound, checks that it's one loop over and over, and returns that loop."""
    with open("drawing.txt", "w") as drawing:
        drawing.writelines(f"{a[0]},{a[1]} {b[0]},{b[1]}\n" for a, b in strokes)

    output_of("sound", "drawing.txt", "-o", "sound.wav", "--length", "60s", seconds=10)
    assert len(output_of("show", "sound.wav", seconds=10).decode().splitlines()) == 34
    with wave.open("sound.wav") as sound:
        assert (sound.getnchannels(), sound.getsampwidth(), sound.getframerate()) == (2, 2, 96000)
        assert sound.getnframes() >= 60 * 96000
        data = sound.readframes(sound.getnframes())

    period = (data + data).find(data, 1)
    assert period % 4 == 0 and period < len(data) and data == data[:period] * (len(data) // period)
    return list(struct.iter_unpack("<hh", data[:period]))


def distance(point, stroke):
    (x0, y0), (x1, y1) = stroke
    dx, dy = x1 - x0, y1 - y0
    part = min(max(((point[0] - x0) * dx + (point[1] - y0) * dy) / (dx * dx + dy * dy), 0), 1)
    return math.dist(point, (x0 + part * dx, y0 + part * dy))


def cell_of(point):
    return point[0] // CELL, point[1] // CELL


def check_separate_strokes():
    # These two reach the screen's corners, so the drawing isn't moved or magnified.
    strokes = [((-32768, -32768), (-32450, -32450)), ((32767, 32767), (32450, 32450))]
    for column, row in itertools.product(range(-35, 36), repeat=2):
        x, y = column * CELL, row * CELL
        ends = [(x + 10, y + random.randrange(CELL)), (x + CELL - 10, y + random.randrange(CELL))]
        strokes.append(ends)

    by_cell = {cell_of(stroke[0]): stroke for stroke in strokes}
    samples = one_loop(strokes)
    visits = [(cell, list(points)) for cell, points in itertools.groupby(samples, cell_of)]
    assert sorted(cell for cell, _ in visits) == sorted(by_cell), "each stroke is traced once"

    step = sum(math.dist(*stroke) for stroke in strokes) / len(samples)
    for cell, points in visits:
        assert all(distance(point, by_cell[cell]) <= ROUNDING for point in points)
        for a, b in zip(points, points[1:]):
            assert abs(math.dist(a, b) / step - 1) <= 0.01 + 2 * ROUNDING / step, "even spacing"


def on_screen(strokes):
    """Returns the strokes centered, and magnified by the largest whole number that fits."""
    axes = list(zip(*itertools.chain(*strokes)))
    factor = 65535 // max(max(axis) - min(axis) for axis in axes)
    twice_middle = [min(axis) + max(axis) for axis in axes]

    def moved(point):
        return tuple((2 * at - twice) * factor // 2 for at, twice in zip(point, twice_middle))

    return [(moved(a), moved(b)) for a, b in strokes]


def strokes_under(samples, strokes):
    """Returns the indexes of the strokes that each sample is on: one, or more at a junction."""
    nearby = collections.defaultdict(list)
    for index, stroke in enumerate(strokes):
        columns, rows = (range(min(axis) // CELL, max(axis) // CELL + 1) for axis in zip(*stroke))
        for cell in itertools.product(columns, rows):
            nearby[cell].append(index)

    found = [
        [index for index in nearby[cell_of(sample)] if distance(sample, strokes[index]) <= ROUNDING]
        for sample in samples
    ]
    assert all(found), "every sample is on a stroke"
    return found


def retrace(drawn):
    """Works out the tour from the samples alone, checks its pace, and returns it.

    Each stroke has to be long enough for two samples that aren't at a junction.
    """
    samples, strokes = one_loop(drawn), on_screen(drawn)
    under = strokes_under(samples, strokes)
    clear = [k for k in range(len(samples)) if len(under[k]) == 1]
    visits = [(index, list(ks)) for index, ks in itertools.groupby(clear, lambda k: under[k][0])]
    assert sorted(index for index, _ in visits) == list(range(len(strokes))), "each is traced once"

    tour, marks, passed = [], [], 0
    for index, ks in visits:
        start, end = strokes[index]
        if math.dist(start, samples[ks[0]]) > math.dist(start, samples[ks[-1]]):
            start, end = end, start
        tour.append((start, end))
        marks += [(k, passed + math.dist(start, samples[k])) for k in ks]
        passed += math.dist(start, end)

    # The pace is the same around corners, across jumps, and from the last sample to the next loop.
    step = passed / len(samples)
    assert step <= 512
    marks.append((marks[0][0] + len(samples), marks[0][1] + passed))
    for (k, at), (next_k, next_at) in zip(marks, marks[1:]):
        assert abs(next_at - at - (next_k - k) * step) <= 2 * ROUNDING + 2 * TICK, "even spacing"

    return tour


def jump_count(tour):
    return sum(before[1] != after[0] for before, after in zip(tour, tour[1:] + tour[:1]))


def check_shared_junctions():
    # These are small numbers, away from the origin, so the drawing is moved and magnified.
    cells = list(itertools.product(range(36), repeat=2))
    corner = {
        (x, y): (1000 + 60 * x + random.randint(-4, 4), 60 * y + random.randint(-4, 4))
        for x, y in itertools.product(range(37), repeat=2)
    }

    # A chessboard's black squares are one piece with no odd junction, so the beam never lifts.
    board = []
    for x, y in cells:
        if (x + y) % 2 == 0:
            square = [corner[x, y], corner[x + 1, y], corner[x + 1, y + 1], corner[x, y + 1]]
            board += zip(square, square[1:] + square[:1])

    random.shuffle(board)
    assert jump_count(retrace(board)) == 0, "the loop closes"

    # A torn net of triangles has from one to six strokes at a junction.
    net = [
        (corner[x, y], corner[x + dx, y + dy])
        for x, y in cells
        for dx, dy in [(1, 0), (0, 1), (1, 1)]
        if random.random() < 0.55
    ]
    degrees = collections.Counter(itertools.chain(*net))
    assert set(degrees.values()) == {1, 2, 3, 4, 5, 6}
    assert jump_count(retrace(net)) >= sum(degree % 2 for degree in degrees.values()) // 2


def check_curve():
    # A flower of 4,000 strokes, which is more than the 1,920 samples that a loop has by default.
    # The angles are uneven, so some strokes are a tenth as long as others.
    turns = list(itertools.accumulate(random.choice([1] + [10] * 19) for _ in range(4000)))
    corners = []
    for turn in turns:
        angle = math.tau * turn / turns[-1]
        radius = 25000 + 7000 * math.cos(5 * angle)
        corners.append((round(radius * math.cos(angle)), round(radius * math.sin(angle))))

    drawn = list(zip(corners, corners[1:] + corners[:1]))
    samples, strokes = one_loop(random.sample(drawn, len(drawn))), on_screen(drawn)
    under = strokes_under(samples, strokes)
    starts = list(itertools.accumulate((math.dist(*stroke) for stroke in strokes), initial=0))
    total = starts[-1]
    step = total / len(samples)

    # The beam may go round either way, but never turns back, and goes round just once.
    marks = [starts[on[0]] + math.dist(strokes[on[0]][0], at) for at, on in zip(samples, under)]
    moves = [(b - a + total / 2) % total - total / 2 for a, b in zip(marks, marks[1:] + marks[:1])]
    way = math.copysign(1, sum(moves))
    assert round(way * sum(moves) / total) == 1 and min(way * move for move in moves) >= 0

    # The pace is even, and short strokes don't slow it. A stroke's length is off by up to a tick.
    assert len(samples) == 1920
    for run_size in [1, 10, 100]:
        for k in range(len(moves)):
            moved = way * sum((moves + moves)[k : k + run_size])
            assert abs(moved / step - run_size) <= run_size * 0.0002 + 2 * ROUNDING / step

    # A sample at a junction may belong to either stroke.
    at_most = collections.Counter(itertools.chain(*under))
    at_least = collections.Counter(on[0] for on in under if len(on) == 1)
    shares = [math.dist(*stroke) / step for stroke in strokes]
    assert sum(share < 1 for share in shares) >= 100, "the flower has strokes shorter than a step"
    for index, share in enumerate(shares):
        assert at_most[index] >= math.floor(share), "no stroke is dim"
        assert at_least[index] <= math.ceil(share), "no stroke is bright"


def check_long_strokes():
    def anywhere():
        return random.randint(-32768, 32767), random.randint(-32768, 32767)

    one_loop([(anywhere(), anywhere()) for _ in range(5000)])


random.seed(14)
check_separate_strokes()
check_long_strokes()
check_shared_junctions()
check_curve()
