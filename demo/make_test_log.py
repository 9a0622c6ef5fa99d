"""Writes mesh.csv and readings.csv for the log of a whole pack test, which is the load to time.

usage: python3 make_test_log.py FOLDER [FRAMES]
"""
import math
import random
import sys
from pathlib import Path

from make_pack import PITCH, write_mesh

COLUMNS, ROWS = 40, 25


def write_readings(path, places, frames, rng):
    width, height = PITCH * COLUMNS, PITCH * ROWS
    offsets = [rng.gauss(0, 1) for _ in places]
    distances = [math.dist(place, (0.62 * width, 0.45 * height)) for place in places]
    comes_loose = {n: rng.random() for n in rng.sample(range(len(places)), len(places) // 100)}
    with open(path, "w") as out:
        out.write("seconds," + ",".join(f"T{n}" for n in range(len(places))) + "\n")
        for frame in range(frames):
            progress = frame / frames
            runaway = max(0, 3 * progress - 2)
            peak, reach = 700 * min(1, 4 * runaway), width * (0.01 + 0.17 * runaway)
            cells = [str(frame / 2)]
            for n, offset in enumerate(offsets):
                heat = peak * math.exp(-((distances[n] / reach) ** 2))
                degrees = 24 + 24 * progress + offset + heat + rng.gauss(0, 0.1)
                has_failed = heat > 500 or progress > comes_loose.get(n, 1)
                cells.append("OPEN" if has_failed else f"{degrees:.2f}")
            out.write(",".join(cells) + "\n")


def main(folder, frames=10_000):
    rng = random.Random(1)
    places = [
        (PITCH * (column + rng.uniform(-0.24, 0.24)), PITCH * (row + rng.uniform(-0.24, 0.24)))
        for row in range(ROWS)
        for column in range(COLUMNS)
    ]
    folder.mkdir(parents=True, exist_ok=True)
    write_mesh(folder / "mesh.csv", places, COLUMNS, ROWS)
    write_readings(folder / "readings.csv", places, frames, rng)


if __name__ == "__main__":
    main(Path(sys.argv[1]), *map(int, sys.argv[2:]))
