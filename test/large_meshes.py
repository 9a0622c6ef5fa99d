#!/usr/bin/env python3
"""Runs the built program, $PROGRAM, on meshes of 400,000 sensors, which each take about a second.

One that took time in proportion to the square of its size would take a minute or more.
"""
import os
import random
import subprocess
from pathlib import Path

SENSORS, SIDE, SECONDS = 400_000, 1_000_000, 25


def lattice(columns, rows):
    """A square, whose triangles are listed from left to right."""
    places = [
        (SIDE * column // (columns - 1), SIDE * row // (rows - 1))
        for row in range(rows)
        for column in range(columns)
    ]
    triangles = [
        corners
        for n in range(columns * (rows - 1))
        if n % columns < columns - 1
        for corners in [(n, n + 1, n + columns), (n + 1, n + columns, n + columns + 1)]
    ]
    return places, triangles


def fan(count):
    """A square, whose triangles all share its bottom left corner."""
    places = [(0, 0), (SIDE, 0)] + [(SIDE - SIDE * n // count, SIDE) for n in range(count + 1)]
    return places, [(0, n, n + 1) for n in range(1, count + 2)]


def check_square(places, triangles):
    Path("mesh.csv").write_text(
        "".join(f"sensor,{n},{x},{y}\n" for n, (x, y) in enumerate(places))
        + "".join("triangle,%d,%d,%d\n" % corners for corners in triangles)
    )
    names = ",".join(map(str, range(len(places))))
    Path("readings.csv").write_text(f"time,{names}\n0{',70' * len(places)}\n")
    options = ["-o", "out", "--size", "8", "--replace"]
    command = [os.environ["PROGRAM"], "mesh.csv", "readings.csv", *options]
    summary = subprocess.check_output(command, text=True, timeout=SECONDS)
    assert summary.splitlines()[1] == f"1,0,64,0,{len(places)},0,0,70", summary


def test_any_shape_in_any_order():
    places, triangles = lattice(SENSORS // 2, 2)
    for order in (triangles, triangles[::-1], random.Random(1).sample(triangles, len(triangles))):
        check_square(places, order)
    check_square(*lattice(2, SENSORS // 2))
    check_square(*lattice(800, SENSORS // 800))
    check_square(*fan(SENSORS))


test_any_shape_in_any_order()
