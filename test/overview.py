#!/usr/bin/env python3
"""Runs the built program, $PROGRAM, for overviews of long logs, and checks them against the text."""
import csv
import os
import resource
import subprocess
import sys
from pathlib import Path

MAKE_TEST_LOG = Path(__file__).resolve().parent.parent / "demo" / "make_test_log.py"
WARNING = 60


def run(folder, *options, name="readings.csv", piped=b"", **settings):
    """Returns the rows that are printed, and each picture by its name."""
    command = [os.environ["PROGRAM"], "mesh.csv", name, "-o", folder, "--size", "40", *options]
    output = subprocess.check_output(command, input=piped, env=os.environ | settings, timeout=60)
    pictures = {path.name: path.read_bytes() for path in Path(folder).iterdir()}
    return list(csv.reader(output.decode().splitlines()))[1:], pictures


def expected_row(name, times, cells):
    values = [None if cell == "OPEN" else float(cell) for cell in cells]
    working = [value for value in values if value is not None]
    hot = [at for at, value in enumerate(values) if value is not None and value > WARNING]
    failed = [at for at, value in enumerate(values) if value is None]

    def first(indexes):
        return [indexes[0] + 1, times[indexes[0]]] if indexes else ["", ""]

    peak = [f"{max(working):g}", *first([values.index(max(working))])]
    ending = "working" if cells[-1] != "OPEN" else "burned_out" if working[-1] > WARNING else "lost"
    return list(map(str, [name, *first(hot), len(hot), *peak, *first(failed), len(failed), ending]))


def check_overview(table, pictures):
    """The log's columns have to be in the mesh's order."""
    (_, *times), *columns = zip(*(map(sys.intern, row) for row in csv.reader(open("readings.csv"))))
    rows = [expected_row(name, times, cells) for name, *cells in columns]
    assert table == sorted(rows, key=lambda row: (float(row[1] or "inf"), -float(row[4])))

    highest = min(rows, key=lambda row: (-float(row[4]), int(row[5])))
    frames = {highest[5]} | {frame for row in rows for frame in (row[1], row[7]) if frame}
    assert set(pictures) == {f"frame-{frame:0>6}.png" for frame in frames} | {"frame-peaks.png"}


def test_a_whole_pack_test():
    subprocess.check_call([sys.executable, "-B", MAKE_TEST_LOG, "."])
    table, pictures = run("out", "--overview", STET_CORES="4")

    # This comes first, since a child starts with the size that this script has grown to.
    memory = resource.getrusage(resource.RUSAGE_CHILDREN).ru_maxrss
    assert memory * (1 if sys.platform == "darwin" else 1024) < os.path.getsize("readings.csv") / 2

    check_overview(table, pictures)
    assert run("alone", "--overview", STET_CORES="1") == (table, pictures)
    log = Path("readings.csv").read_bytes()
    assert run("piped", "--overview", name="/dev/stdin", piped=log) == (table, pictures)

    summary, frames = run("all")
    assert all(frames[name] == pictures[name] for name in pictures if name != "frame-peaks.png")
    for in_table, in_summary in [(3, 4), (9, 5)]:
        assert sum(int(r[in_table]) for r in table) == sum(int(r[in_summary]) for r in summary)


def test_over_a_million_frames():
    Path("mesh.csv").write_text("sensor,A,0,0\nsensor,B,8,0\nsensor,C,0,8\ntriangle,A,B,C\n")
    with open("readings.csv", "w") as out:
        out.write("time,A,B,C\n")
        for n in range(1_100_000):
            out.write(f"{n / 2},{n % 99},{n // 17_000},{70 if n < 70_000 else 'OPEN'}\n")
    check_overview(*run("long", "--overview"))


test_a_whole_pack_test()
test_over_a_million_frames()
