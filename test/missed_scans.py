#!/usr/bin/env python3
"""Runs the built program, $PROGRAM, with --skip-missed on long logs, from a file and from a pipe."""
import random
from pathlib import Path

from support import FILE, PIPE, TRIANGLE, generate, run

MISSED = "no sensor works in this row, so it's left out"


def check(lines, missed, name, *options):
    """The run has to give what one without the option gives for the lines that weren't missed."""
    kept = "".join(line for at, line in enumerate(lines) if at not in missed)
    output, pictures, _ = run(*options, log=kept.encode(), name=name)
    named = "".join(f"bandmap: {name}:{at + 1}: {MISSED}\n" for at in sorted(missed))
    result = run("--skip-missed", *options, log="".join(lines).encode(), name=name)
    assert result == (output, pictures, named)


def test_a_whole_pack_test():
    generate("make_test_log.py", ".")
    lines = Path("readings.csv").read_text().splitlines(keepends=True)
    rng = random.Random(1)
    missed = {1, *rng.sample(range(2, 9000), 20), *range(9900, len(lines))}
    for at in missed:
        lines[at] = f"{at}{rng.choice([',', ',NaN', ',OPEN', ',-9999']) * 1000}\n"

    # One sensor keeps its row, wherever it is.
    for at, column, cell in [(9100, 0, "25"), (9200, 999, "25"), (9300, 500, "9.9E37")]:
        lines[at] = f"{at}{',' * column},{cell}{',' * (999 - column)}\n"

    check(lines, missed, FILE)
    check(lines, missed, FILE, "--overview")
    check(lines, missed, PIPE, "--overview")


def test_every_other_scan_of_a_long_log():
    Path("mesh.csv").write_text(TRIANGLE)
    rows = (f"{n},,,\n" if n % 2 else f"{n},{n % 99},{n // 5000},25\n" for n in range(400_000))
    lines = ["time,A,B,C\n", *rows]
    check(lines, range(2, len(lines), 2), FILE, "--overview")


test_a_whole_pack_test()
test_every_other_scan_of_a_long_log()
