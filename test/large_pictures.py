#!/usr/bin/env python3
"""Gives $PROGRAM pictures that are large or deeply nested, which mustn't crash or hang it."""
import random

from program import run

DASH, DASH_DRAWING = '<line x2="1"/>', b"-32000,0 32000,0\n"
DEPTH = 1_000_000
PATIENCE = 20  # seconds


def picture(contents):
    return f"<svg>{contents}</svg>".encode()


def trace(contents):
    return run("trace", "-", input=picture(contents), seconds=PATIENCE)


def numbers(count):
    return " ".join(f"{random.uniform(1, 1000):.2f}" for _ in range(count))


def check_thousands_of_curves():
    curves = "".join(
        f'<path d="M{numbers(2)}C{numbers(6)}A{numbers(3)} 0 1 {numbers(2)}"/>' for _ in range(2000)
    )
    assert len(trace(curves).stdout.splitlines()) == 2000
    sound = ["sound", "-", "-o", "/dev/null", "--length", "60s"]
    assert run(*sound, input=picture(curves), seconds=PATIENCE).returncode == 0


def check_long_numbers_before_many_arcs():
    """Each arc starts from a sum that has all of those numbers in it."""
    moves = f"m{'0' * DEPTH}.{'3' * DEPTH} 1e-300m1e-{'9' * DEPTH} 0"
    path = f'<path d="{moves}{"m.1 .1A1 1 0 0 1 9 9z" * 5000}"/>'
    assert len(trace(path).stdout.splitlines()) == 5000


def check_deep_nesting():
    for contents in [
        '<g transform="translate(1)">' * DEPTH + DASH + "</g>" * DEPTH,
        '<g transform="?">\n' * DEPTH + "</g>" * DEPTH + DASH,
        "<defs>" * DEPTH + "</defs>" * DEPTH + DASH,
        f'<g style="a:{"(" * DEPTH}">{DASH}</g>',
    ]:
        assert trace(contents).stdout == DASH_DRAWING, contents[:40]

    for contents in ["<g>" * DEPTH, '<g transform="scale(2)">' * DEPTH + DASH + "</g>" * DEPTH]:
        refused = trace(contents)
        assert refused.returncode == 1 and refused.stdout == b"", contents[:40]


random.seed(14)
check_thousands_of_curves()
check_long_numbers_before_many_arcs()
check_deep_nesting()
