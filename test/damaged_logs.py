#!/usr/bin/env python3
"""Runs the built program, $PROGRAM, on damaged logs of 1,000 sensors, from a file and from a pipe."""
import random
import subprocess
from pathlib import Path

from support import FILE, PIPE, generate, pictures_in, run

ROWS, SIZE = 60, 100
LEFT_OUT = "the last line has no line break, so it's left out; add one if it's whole"


def test_cut_anywhere(log, name):
    summary, pictures, _ = run(log=log, name=FILE, size=SIZE)
    rng = random.Random(1)
    for size in [len(log) - 1, len(log) - 2] + rng.sample(range(len(log) // 2, len(log)), 20):
        lines = log[:size].count(b"\n")
        named = "" if log[:size].endswith(b"\n") else f"bandmap: {name}:{lines + 1}: {LEFT_OUT}\n"
        expected = summary[:lines], dict(list(pictures.items())[: lines - 1]), named
        assert run(log=log[:size], name=name, size=SIZE) == expected, size


def test_a_garbled_byte_in_every_row(log, name):
    rng = random.Random(1)
    header, *rows = log.splitlines(keepends=True)
    garbled, failed = header, header
    for row in rows:
        cells = row.split(b",")
        column = rng.randrange(1, len(cells) - 1)
        cell, at = cells[column], rng.randrange(len(cells[column]) + 1)
        cells[column] = cell[:at] + rng.choice([b'"', b'"', b"\xb0", b"\xe2", b"\0"]) + cell[at:]
        garbled += b",".join(cells)
        cells[column] = b"OPEN"
        failed += b",".join(cells)
    result = run(log=garbled, name=name, size=SIZE)
    assert result == run(log=failed, name=FILE, size=SIZE) and len(result.pictures) == ROWS


def test_a_whole_pack_test_is_refused():
    """Its 10,000 rows are of sensors that are named by number."""
    generate("make_test_log.py", ".")
    Path("mesh.csv").write_text(Path("mesh.csv").read_text().replace("T", ""))
    header, *rows = Path("readings.csv").read_bytes().replace(b"T", b"").splitlines(keepends=True)
    early, late = b"".join(rows[:9000]), b"".join(rows[9000:])
    backwards = b"time," + b",".join(header.strip().split(b",")[:0:-1]) + b"\n"
    pictures = run(log=header + rows[0], name=FILE, size=SIZE).pictures
    for parts, message in [
        ([header, early, backwards, late, b"\0\0\n"], "9002: this is a second header"),
        ([header, early, bytes(1 << 20), late[1 << 20 :], header], "9002: this line has zero bytes"),
        ([b'"', header, early, b'"', late], "1: a quote may be open"),
    ]:
        for name in (FILE, PIPE):
            try:
                run(log=b"".join(parts), name=name, size=SIZE)
            except subprocess.CalledProcessError as refusal:
                assert (refusal.returncode, refusal.stdout) == (2, b"")
                assert refusal.stderr.decode().startswith(f"bandmap: {name}:{message}")
            else:
                raise AssertionError(f"expected {message}")
            assert pictures_in("out") == pictures


generate("make_test_log.py", ".", ROWS)
for source in (FILE, PIPE):
    test_cut_anywhere(Path("readings.csv").read_bytes(), source)
    test_a_garbled_byte_in_every_row(Path("readings.csv").read_bytes(), source)
test_a_whole_pack_test_is_refused()
