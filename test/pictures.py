#!/usr/bin/env python3
"""Has $PROGRAM trace random pictures, and judges them by the formulas in SVG's specification.

Points are complex numbers. A piece of an outline is a function from 0..1 to its points.
"""
import cmath
import collections
import itertools
import math
import os
import random
import re

from program import output_of

CELL = 64


def number(low=-50, high=50):
    return round(random.uniform(low, high), random.choice([0, 1, 3]))


def spelled(words):
    """Joins numbers, and flags that are strings, by any separator that SVG allows."""
    text, needs_gap, has_point = "", False, False
    for word in words:
        is_flag = isinstance(word, str)
        if not is_flag:
            short = re.sub(r"^(-?)0\.", r"\1.", f"{word:g}")
            word = random.choice([short, short, f"{word:+}", f"{word:.6e}"])
        can_touch = not needs_gap or word[0] in "+-" or (word[0] == "." and has_point)
        text += random.choice([" ", ",", " ,\n"] + [""] * 5 * can_touch) if text else ""
        text, needs_gap, has_point = text + word, not is_flag, "." in word
    return text


def bezier(*points):
    n = len(points) - 1
    weighted = list(enumerate(math.comb(n, k) * point for k, point in enumerate(points)))
    return lambda t: sum(point * t**k * (1 - t) ** (n - k) for k, point in weighted)


def oval(center, rx, ry, start, angle, tilt=1):
    def at(t):
        turned = start + angle * t
        return center + tilt * complex(rx * math.cos(turned), ry * math.sin(turned))

    return at


def arc(a, b, rx, ry, degrees, is_large, sweep):
    """SVG 1.1, F.6.5 and F.6.6."""
    if rx == 0 or ry == 0:
        return bezier(a, b)
    tilt = cmath.rect(1, math.radians(degrees))
    p = (a - b) / 2 / tilt
    growth = max(1, math.hypot(p.real / rx, p.imag / ry))
    rx, ry = abs(rx) * growth, abs(ry) * growth
    squares = (rx * p.imag) ** 2 + (ry * p.real) ** 2
    factor = math.sqrt(max(0, (rx * ry) ** 2 / squares - 1)) * (1 if is_large != sweep else -1)
    c = factor * complex(rx * p.imag / ry, -ry * p.real / rx)
    start, end = (math.atan2((q - c).imag / ry, (q - c).real / rx) for q in (p, -p))
    angle = (end - start) % math.tau - (0 if sweep else math.tau)
    return oval(tilt * c + (a + b) / 2, rx, ry, start, angle, tilt)


def path():
    text, outlines, at, start, control, last = "", [], 0, 0, 0, ""
    for command in "m" + "".join(random.choices("mzlhvccssqqttaaa", k=7)) + "l":
        if command == "z" and last in "mz":
            continue
        origin, letter = random.choice([(at, command), (0, command.upper())])
        count = {"z": 0, "c": 3, "s": 2, "q": 2}.get(command, 1)
        given = [complex(number(), number()) for _ in range(count)]
        words = [part for point in given for part in (point.real, point.imag)]
        points = [at] + [origin + point for point in given]
        if command == "z":
            points.append(start)
        elif command == "h":
            words, points[1] = words[:1], complex(points[1].real, at.imag)
        elif command == "v":
            words, points[1] = words[1:], complex(at.real, points[1].imag)
        elif command in "st":
            points.insert(1, 2 * at - control if last in {"s": "cs", "t": "qt"}[command] else at)

        piece = bezier(*points)
        if command == "a":
            radii, degrees = [number(-5, 60), number(-5, 60)], number(-400, 400)
            flags = random.choices([0, 1], k=2)
            words = radii + [degrees] + [str(flag) for flag in flags] + words
            piece = arc(*points, *radii, degrees, *flags)

        text += letter + spelled(words)
        at, control = points[-1], points[-2]
        if command == "m":
            start = at
        elif last in "mz":
            outlines.append([piece])
        else:
            outlines[-1].append(piece)
        last = command
    return f'path d="{text}"', outlines


def ellipse():
    x, y, rx, ry = number(), number(), number(1), number(1)
    if random.random() < 0.5:
        return f'circle cx="{x}" cy="{y}" r="{rx}"', [[oval(x + y * 1j, rx, rx, 0, math.tau)]]
    tag = f'ellipse cx="{x}" cy="{y}" rx="{rx}" ry="{ry}"'
    return tag, [[oval(x + y * 1j, rx, ry, 0, math.tau)]]


def rounded_rectangle():
    x, y, w, h, rx, ry = number(), number(), number(1), number(1), number(1, 20), number(1, 20)
    tag = f'rect x="{x}" y="{y}" width="{w}" height="{h}" rx="{rx}" ry="{ry}"'
    rx, ry = min(rx, w / 2), min(ry, h / 2)
    stops = [(rx, 0), (w - rx, 0), (w, ry), (w, h - ry), (w - rx, h), (rx, h), (0, h - ry), (0, ry)]
    stops = [complex(x + dx, y + dy) for dx, dy in stops]
    pairs = enumerate(zip(stops, stops[1:] + stops[:1]))
    return tag, [[arc(a, b, rx, ry, 0, 0, 1) if i % 2 else bezier(a, b) for i, (a, b) in pairs]]


def transform():
    a, b, c, d, x, y, degrees = *(number(1, 3) for _ in range(4)), number(), number(), number()
    pivot, angle = complex(x, y), math.radians(degrees)
    across, down = complex(a, b), complex(-c, d)
    name, words, move = random.choice([
        ("matrix", [a, b, -c, d, x, y], lambda p: p.real * across + p.imag * down + pivot),
        ("translate", [x, y], lambda p: p + pivot),
        ("scale", [a, -b], lambda p: complex(a * p.real, -b * p.imag)),
        ("rotate", [degrees, x, y], lambda p: pivot + (p - pivot) * cmath.rect(1, angle)),
        ("skewX", [degrees], lambda p: p + p.imag * math.tan(angle)),
        ("skewY", [degrees], lambda p: p + p.real * math.tan(angle) * 1j),
    ])
    return f"{name}({spelled(words)})", move


def picture():
    """Returns its text, and for each piece of each outline, points that are close together."""
    text, outlines = "", []
    for _ in range(random.randint(1, 3)):
        tag, shape = random.choice([path, path, path, ellipse, rounded_rectangle])()
        (outer, f), (middle, g), (inner, h) = transform(), transform(), transform()
        text += f'<g transform="{outer}"><{tag} transform="{middle} {inner}"/></g>'
        for pieces in shape:
            outlines.append([[f(g(h(piece(i / 800)))) for i in range(801)] for piece in pieces])
    return f"<svg>{text}</svg>", outlines


def scaled(outlines):
    points = [point for pieces in outlines for piece in pieces for point in piece]
    xs, ys = [point.real for point in points], [point.imag for point in points]
    low, high = complex(min(xs), min(ys)), complex(max(xs), max(ys))
    factor = 64000 / max((high - low).real, (high - low).imag)
    return [
        [[((point - (low + high) / 2) * factor).conjugate() for point in piece] for piece in pieces]
        for pieces in outlines
    ]


def cut_up(line):
    """Returns the same line, in steps of less than half a cell."""
    points = line[:1]
    for a, b in zip(line, line[1:]):
        count = int(abs(b - a) * 2 / CELL) + 1
        points += [a + (b - a) * (i + 1) / count for i in range(count)]
    return points


def stays_near(line, other):
    nearby = collections.defaultdict(list)
    for a, b in itertools.pairwise(other):
        for dx, dy in itertools.product([-1, 0, 1], repeat=2):
            nearby[a.real // CELL + dx, a.imag // CELL + dy].append((a, b))

    def distance(point, a, b):
        part = min(max(((point - a) / (b - a)).real, 0), 1) if a != b else 0
        return abs(point - a - (b - a) * part)

    return all(
        any(distance(point, a, b) <= 8 for a, b in nearby[point.real // CELL, point.imag // CELL])
        for point in line
    )


def check_random_picture():
    text, outlines = picture()
    drawing = output_of("trace", "-", input=text.encode())
    paths = [
        [complex(*map(int, word.split(","))) for word in line.split(" ")]
        for line in drawing.decode().splitlines()
    ]
    assert len(paths) == len(outlines), text
    assert max(max(abs(p.real), abs(p.imag)) for points in paths for p in points) == 32000, text

    for points, pieces in zip(paths, scaled(outlines)):
        true_line, strokes = cut_up(sum(pieces, [])), cut_up(points)
        assert stays_near(true_line, strokes), f"something is lost from {text}"
        assert stays_near(strokes, true_line), f"something is added to {text}"
        assert all(a != b for a, b in itertools.pairwise(points)), text
        if abs(true_line[0] - true_line[-1]) < 0.01:
            assert points[0] == points[-1], f"an outline is left open in {text}"

        # The corners come in order. The box here is from samples, so it's a little too small.
        assert abs(points[0] - true_line[0]) <= 1.5 and abs(points[-1] - true_line[-1]) <= 1.5, text
        at = 0
        for piece in pieces:
            at = next(i for i in range(at, len(points)) if abs(points[i] - piece[-1]) <= 1.5)

    sound = ["sound", "-", "-o", "-", "--length", "1ms"]
    assert output_of(*sound, input=text.encode()) == output_of(*sound, input=drawing), text


random.seed(os.environ.get("SEED", "14"))
for _ in range(40):
    check_random_picture()
