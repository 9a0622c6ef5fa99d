#!/usr/bin/env python3
"""Runs the built program, $PROGRAM, with --skip-missed on long logs, from a file and from a pipe."""
import os
import random
import subprocess
import sys
from pathlib import Path

MAKE_TEST_LOG = Path(__file__).resolve().parent.parent / "demo" / "make_test_log.py"
MISSED = "no sensor works in this row, so it's left out"


def run(lines, name, *options):
    """Returns standard output, each picture by its name, and standard error."""
    log = "".join(lines).encode()
    Path("log.csv").write_bytes(log)
    command = [os.environ["PROGRAM"], "mesh.csv", name, "-o", "out", "--size", "40", "--replace"]
    piped = log if name == "/dev/stdin" else b""
    command.extend(options)
    done = subprocess.run(command, input=piped, capture_output=True, check=True, timeout=60)
    pictures = {path.name: path.read_bytes() for path in Path("out").iterdir()}
    return done.stdout, pictures, done.stderr.decode()


def check(lines, missed, name, *options):
    """The run has to give what one without the option gives for the lines that weren't missed."""
    output, pictures, _ = run((l for at, l in enumerate(lines) if at not in missed), name, *options)
    named = "".join(f"bandmap: {name}:{at + 1}: {MISSED}\n" for at in sorted(missed))
    assert run(lines, name, "--skip-missed", *options) == (output, pictures, named)


def test_a_whole_pack_test():
    subprocess.check_call([sys.executable, "-B", MAKE_TEST_LOG, "."])
    lines = Path("readings.csv").read_text().splitlines(keepends=True)
    rng = random.Random(1)
    missed = {1, *rng.sample(range(2, 9000), 20), *range(9900, len(lines))}
    for at in missed:
        lines[at] = f"{at}{rng.choice([',', ',NaN', ',OPEN', ',-9999']) * 1000}\n"

    # One sensor keeps its row, wherever it is.
    for at, column, cell in [(9100, 0, "25"), (9200, 999, "25"), (9300, 500, "9.9E37")]:
        lines[at] = f"{at}{',' * column},{cell}{',' * (999 - column)}\n"

    check(lines, missed, "log.csv")
    check(lines, missed, "log.csv", "--overview")
    check(lines, missed, "/dev/stdin", "--overview")


def test_every_other_scan_of_a_long_log():
    Path("mesh.csv").write_text("sensor,A,0,0\nsensor,B,8,0\nsensor,C,0,8\ntriangle,A,B,C\n")
    rows = (f"{n},,,\n" if n % 2 else f"{n},{n % 99},{n // 5000},25\n" for n in range(400_000))
    lines = ["time,A,B,C\n", *rows]
    check(lines, range(2, len(lines), 2), "log.csv", "--overview")


test_a_whole_pack_test()
test_every_other_scan_of_a_long_log()
