#!/usr/bin/env python3
"""Runs the built program, $PROGRAM, on meshes of 400,000 sensors, which each take about a second.

One that took time in proportion to the square of its size would take a minute or more.
"""
import os
import subprocess
from pathlib import Path

SENSORS, SIDE, SECONDS = 400_000, 1_000_000, 25


def lattice(columns, rows):
    """A square, whose triangles are listed from left to right."""
    places = [
        (SIDE * column // (columns - 1), SIDE * row // (rows - 1))
        for row in range(rows)
        for column in range(columns)
    ]
    triangles = [
        corners
        for n in range(columns * (rows - 1))
        if n % columns < columns - 1
        for corners in [(n, n + 1, n + columns), (n + 1, n + columns, n + columns + 1)]
    ]
    return places, triangles


def check_square(places, triangles):
    Path("mesh.csv").write_text(
        "".join(f"sensor,{n},{x},{y}\n" for n, (x, y) in enumerate(places))
        + "".join("triangle,%d,%d,%d\n" % corners for corners in triangles)
    )
    names = ",".join(map(str, range(len(places))))
    Path("readings.csv").write_text(f"time,{names}\n0{',70' * len(places)}\n")
    options = ["-o", "out", "--size", "8", "--replace"]
    command = [os.environ["PROGRAM"], "mesh.csv", "readings.csv", *options]
    summary = subprocess.check_output(command, text=True, timeout=SECONDS)
    assert summary.splitlines()[1] == f"1,0,64,0,{len(places)},0,0,70", summary


check_square(*lattice(SENSORS // 2, 2))
