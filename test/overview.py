#!/usr/bin/env python3
"""Runs the built program, $PROGRAM, for overviews of long logs, and checks them against the text."""
import csv
import os
import resource
import sys
from pathlib import Path

from support import PIPE, TRIANGLE, generate, run

WARNING = 60


def rows_of(result):
    """Returns the cells of each row that's printed after the header."""
    return list(csv.reader(line.decode() for line in result.output[1:]))


def expected_row(name, times, cells):
    values = [None if cell == "OPEN" else float(cell) for cell in cells]
    working = [value for value in values if value is not None]
    hot = [at for at, value in enumerate(values) if value is not None and value > WARNING]
    failed = [at for at, value in enumerate(values) if value is None]

    def first(indexes):
        return [indexes[0] + 1, times[indexes[0]]] if indexes else ["", ""]

    peak = [f"{max(working):g}", *first([values.index(max(working))])]
    ending = "working" if cells[-1] != "OPEN" else "burned_out" if working[-1] > WARNING else "lost"
    return list(map(str, [name, *first(hot), len(hot), *peak, *first(failed), len(failed), ending]))


def check_overview(result):
    """The log's columns have to be in the mesh's order."""
    (_, *times), *columns = zip(*(map(sys.intern, row) for row in csv.reader(open("readings.csv"))))
    rows = [expected_row(name, times, cells) for name, *cells in columns]
    ranked = sorted(rows, key=lambda row: (float(row[1] or "inf"), -float(row[4])))
    assert rows_of(result) == ranked

    highest = min(rows, key=lambda row: (-float(row[4]), int(row[5])))
    frames = {highest[5]} | {frame for row in rows for frame in (row[1], row[7]) if frame}
    names = {f"frame-{frame:0>6}.png" for frame in frames} | {"frame-peaks.png"}
    assert set(result.pictures) == names


def test_a_whole_pack_test():
    generate("make_test_log.py", ".")
    result = run("--overview", STET_CORES="4")

    # This comes first, since a child starts with the size that this script has grown to.
    memory = resource.getrusage(resource.RUSAGE_CHILDREN).ru_maxrss
    assert memory * (1 if sys.platform == "darwin" else 1024) < os.path.getsize("readings.csv") / 2

    check_overview(result)
    assert run("--overview", out="alone", STET_CORES="1") == result
    log = Path("readings.csv").read_bytes()
    assert run("--overview", out="piped", name=PIPE, log=log) == result

    ordinary = run(out="all")
    table, pictures = rows_of(result), result.pictures
    summary, frames = rows_of(ordinary), ordinary.pictures
    assert all(frames[name] == pictures[name] for name in pictures if name != "frame-peaks.png")
    for in_table, in_summary in [(3, 4), (9, 5)]:
        assert sum(int(r[in_table]) for r in table) == sum(int(r[in_summary]) for r in summary)


def test_over_a_million_frames():
    Path("mesh.csv").write_text(TRIANGLE)
    with open("readings.csv", "w") as out:
        out.write("time,A,B,C\n")
        for n in range(1_100_000):
            out.write(f"{n / 2},{n % 99},{n // 17_000},{70 if n < 70_000 else 'OPEN'}\n")
    check_overview(run("--overview", out="long"))


test_a_whole_pack_test()
test_over_a_million_frames()
