"""Writes mesh.csv and readings.csv for a made-up pack, in which one cell runs away.

usage: python3 make_pack.py FOLDER [FRAMES [COLUMNS ROWS]]
"""
import math
import random
import sys
from pathlib import Path

PITCH = 30  # millimeters between sensors


def write_mesh(path, places, columns, rows):
    with open(path, "w") as out:
        for n, (x, y) in enumerate(places):
            out.write(f"sensor,T{n},{x:.1f},{y:.1f}\n")
        for n in range(columns * (rows - 1)):
            if n % columns < columns - 1:
                a, b, c, d = n, n + 1, n + columns, n + columns + 1
                halves = [(a, b, d), (a, d, c)] if n // columns % 2 else [(a, b, c), (b, d, c)]
                for corners in halves:
                    out.write("triangle,T{},T{},T{}\n".format(*corners))


def write_readings(path, places, frames, rng):
    width, height = max(x for x, _ in places), max(y for _, y in places)

    def nearest(across, up):
        return min(places, key=lambda place: math.dist(place, (across * width, up * height)))

    runaway, loose_wire, bad_weld = nearest(0.7, 0.55), nearest(0.25, 0.3), nearest(0.2, 0.8)
    with open(path, "w") as out:
        out.write("seconds," + ",".join(f"T{n}" for n in range(len(places))) + "\n")
        for frame in range(frames):
            progress = (frame + 1) / frames
            cells = [str(frame / 2)]
            for place in places:
                # The coolant comes in at the left, and the middle sheds heat worst.
                load = 12 * place[0] / width + 12 * math.sin(math.pi * place[1] / height)
                reach = math.dist(place, runaway) / (width * (0.05 + 0.13 * progress))
                degrees = 22 + progress * load + 60 * progress**2 * math.exp(-reach * reach)
                if place == bad_weld:
                    degrees = 22 + 38.4 * min(1, 1.5 * progress)
                has_failed = place == loose_wire and progress > 0.5
                cells.append("OPEN" if has_failed else f"{degrees + rng.uniform(-0.2, 0.2):.2f}")
            out.write(",".join(cells) + "\n")


def main(folder, frames=200, columns=16, rows=10):
    rng = random.Random(1)
    places = [
        (PITCH * (column + row % 2 / 2), PITCH * row * 0.87)
        for row in range(rows)
        for column in range(columns)
    ]
    folder.mkdir(parents=True, exist_ok=True)
    write_mesh(folder / "mesh.csv", places, columns, rows)
    write_readings(folder / "readings.csv", places, frames, rng)


if __name__ == "__main__":
    main(Path(sys.argv[1]), *map(int, sys.argv[2:]))
