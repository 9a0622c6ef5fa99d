#!/usr/bin/env python3
"""Runs the built program, $PROGRAM, and checks its PNG files against exact fractions.

Nothing here is shared with the program: each pixel is worked out from the text of the input files.
"""
import csv
import math
import os
import random
import shutil
import struct
import subprocess
import zlib
from fractions import Fraction
from pathlib import Path

from support import generate, pictures_in

MAP_LEFT, MAP_TOP = 16, 69
STRIPES, WHITE, BLACK = (129, 130), 131, 132
EDGES, WARNING = range(20, 81, 5), 60


def read_png(path):
    """Returns the rows of palette positions."""
    file, at, chunks = Path(path).read_bytes(), 8, {}
    assert file[:8] == b"\x89PNG\r\n\x1a\n"
    while at < len(file):
        end = at + 8 + int.from_bytes(file[at : at + 4], "big")
        assert zlib.crc32(file[at + 4 : end]) == int.from_bytes(file[end : end + 4], "big")
        chunks[file[at + 4 : at + 8]] = file[at + 8 : end]
        at = end + 4
    width, height = struct.unpack(">II", chunks[b"IHDR"][:8])
    data = zlib.decompress(chunks[b"IDAT"])
    assert len(data) == (width + 1) * height and not any(data[:: width + 1])
    return [data[at + 1 : at + 1 + width] for at in range(0, len(data), width + 1)]


def area(a, b, c):
    return (b[0] - a[0]) * (c[1] - a[1]) - (b[1] - a[1]) * (c[0] - a[0])


class Pack:
    """The mesh, measured in pixels from the map's top left, and the rows of readings."""

    def __init__(self, folder, size):
        rows = list(csv.reader(open(f"{folder}/mesh.csv")))
        places = {r[1]: (Fraction(r[2]), Fraction(r[3])) for r in rows if r[0] == "sensor"}
        xs, ys = zip(*places.values())
        left, top = min(xs), max(ys)
        pixel = max(max(xs) - left, top - min(ys)) / size
        self.places = {n: ((x - left) / pixel, (top - y) / pixel) for n, (x, y) in places.items()}
        self.width, self.height = (math.ceil(max(axis)) for axis in zip(*self.places.values()))
        self.triangles = [r[1:] for r in rows if r[0] == "triangle"]
        self.frames = list(csv.DictReader(open(f"{folder}/readings.csv")))

    def spot(self, name):
        x, y = self.places[name]
        return min(int(x), self.width - 1), min(int(y), self.height - 1)

    def weights(self, names, column, row):
        """Returns each corner's share of the pixel, or None if the pixel is outside."""
        a, b, c = (self.places[name] for name in names)

        def shares(x, y):
            p = (x + Fraction(1, 2), y + Fraction(1, 2))
            return [part / area(a, b, c) for part in (area(p, b, c), area(a, p, c), area(a, b, p))]

        # A center that's on a side goes by the pixel to its right, or else the one below.
        here = shares(column, row)
        if min(here) < 0:
            return None
        tries = zip(here, shares(column + 1, row), shares(column, row + 1))
        return here if all(each > (0, 0, 0) for each in tries) else None

    def pixels_near(self, names):
        xs, ys = zip(*map(self.spot, names))
        return range(min(xs), max(xs) + 1), range(min(ys), max(ys) + 1)


def check_frame(pack, folder, number, summary, pick):
    """Checks the pixels that `pick` chooses around each triangle, and returns their counts."""
    frame, picture = pack.frames[number - 1], read_png(f"{folder}/out/frame-{number:06}.png")
    readings = {n: None if frame[n] == "OPEN" else Fraction(frame[n]) for n in pack.places}
    hot = [pack.spot(n) for n, value in readings.items() if value is not None and value > WARNING]
    failed = [pack.spot(n) for n, value in readings.items() if value is None]
    assert (int(summary["hot_sensors"]), int(summary["failed_sensors"])) == (len(hot), len(failed))
    for x, y in hot:
        assert picture[MAP_TOP + y][MAP_LEFT + x + 7] == BLACK, (number, x, y)

    hot_pixels = unknown_pixels = 0
    for names in pack.triangles:
        for x, y in pick(*pack.pixels_near(names)):
            if not (weights := pack.weights(names, x, y)):
                continue
            if any(readings[name] is None for name in names):
                expected = STRIPES
                unknown_pixels += 1
            else:
                degrees = sum(weight * readings[name] for weight, name in zip(weights, names))
                band = sum(degrees > edge for edge in EDGES)
                expected = (2 * band, 2 * band + 1)
                hot_pixels += degrees > WARNING
            ink = picture[MAP_TOP + y][MAP_LEFT + x]
            is_mark = ink in (WHITE, BLACK) and any(math.dist((x, y), s) < 10 for s in hot + failed)
            assert ink in expected or is_mark, (folder, number, x, y, ink, expected)
    return hot_pixels, unknown_pixels


def draw_pack(folder, size, **settings):
    inputs = [f"{folder}/mesh.csv", f"{folder}/readings.csv"]
    command = [os.environ["PROGRAM"], *inputs, "-o", f"{folder}/out", "--size", str(size)]
    output = subprocess.check_output(command, text=True, env=os.environ | settings)
    summaries = list(csv.DictReader(output.splitlines()))
    pack = Pack(folder, size)
    assert len(summaries) == len(os.listdir(f"{folder}/out")) == len(pack.frames)
    return pack, summaries


def every_pixel(columns, rows):
    return [(x, y) for x in columns for y in rows]


def some_pixels(count):
    rng = random.Random(1)
    return lambda columns, rows: [(rng.choice(columns), rng.choice(rows)) for _ in range(count)]


def test_every_pixel_and_the_counts():
    generate("make_pack.py", "small", 2, 7, 5)
    pack, summaries = draw_pack("small", 130)
    for number, summary in enumerate(summaries, 1):
        counts = check_frame(pack, "small", number, summary, every_pixel)
        assert counts == (int(summary["hot_pixels"]), int(summary["unknown_pixels"]))
    assert min(counts) > 0


def test_thousands_of_frames():
    generate("make_pack.py", "long", 3000)
    pack, summaries = draw_pack("long", 800)
    for number in (1, 1500, 2999, 3000):
        check_frame(pack, "long", number, summaries[number - 1], some_pixels(10))


def test_a_whole_pack_test_on_any_number_of_cores():
    generate("make_test_log.py", "whole", 120)
    pack, summaries = draw_pack("whole", 1920)
    assert [int(summary["frame"]) for summary in summaries] == list(range(1, 121))
    for number in (60, 120):
        check_frame(pack, "whole", number, summaries[number - 1], some_pixels(3))

    files = pictures_in("whole/out")
    for cores in (1, 7):
        shutil.rmtree("whole/out")
        assert draw_pack("whole", 1920, STET_CORES=str(cores))[1] == summaries
        assert pictures_in("whole/out") == files


def test_every_limit_at_once():
    os.mkdir("largest")
    Path("largest/mesh.csv").write_text(
        "sensor,A,-1000000,-1000000\nsensor,B,1000000,-999999.999999\n"
        "sensor,C,1000000,1000000\nsensor,D,-999999.999999,1000000\n"
        "triangle,A,B,C\ntriangle,A,C,D\n"
    )
    Path("largest/readings.csv").write_text(
        "time,A,B,C,D\n0,-273.15,10000,-273.15,10000\n1,10000,10000,10000,10000\n2,15,85,61,OPEN\n"
    )
    pack, summaries = draw_pack("largest", 8192)
    for number, summary in enumerate(summaries, 1):
        check_frame(pack, "largest", number, summary, some_pixels(2000))
    assert int(summaries[1]["hot_pixels"]) == 8192 * 8192


test_every_pixel_and_the_counts()
test_thousands_of_frames()
test_a_whole_pack_test_on_any_number_of_cores()
test_every_limit_at_once()
