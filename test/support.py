"""What the scripts in this folder share. Each runs in an empty folder, with the built $PROGRAM."""
import os
import subprocess
import sys
from collections import namedtuple
from pathlib import Path

DEMO = Path(__file__).resolve().parent.parent / "demo"
FILE, PIPE = "log.csv", "/dev/stdin"
TRIANGLE = "sensor,A,0,0\nsensor,B,8,0\nsensor,C,0,8\ntriangle,A,B,C\n"

# `output` has the lines of standard output, each with its line break.
Result = namedtuple("Result", "output pictures errors")


def generate(script, folder, *numbers):
    """Has one of the demo's scripts write mesh.csv and readings.csv into this folder."""
    subprocess.check_call([sys.executable, "-B", DEMO / script, folder, *map(str, numbers)])


def pictures_in(folder):
    """Returns each file by its name, in the order of the names."""
    return {path.name: path.read_bytes() for path in sorted(Path(folder).iterdir())}


def run(*options, name="readings.csv", log=None, out="out", size=40, **settings):
    """Draws mesh.csv and the readings of this name into a folder, and raises if the program fails.

    If there's a `log`, it's first written to that file, or piped if the name is PIPE.
    `settings` go into the program's environment.
    """
    if log is not None and name != PIPE:
        Path(name).write_bytes(log)
    command = [os.environ["PROGRAM"], "mesh.csv", name, "-o", out, "--size", str(size)]
    done = subprocess.run(
        [*command, "--replace", *options],
        input=log if name == PIPE else b"",
        env=os.environ | settings,
        capture_output=True,
        timeout=60,
    )
    if done.returncode != 0:
        sys.stderr.write(done.stderr.decode())
    done.check_returncode()
    return Result(done.stdout.splitlines(keepends=True), pictures_in(out), done.stderr.decode())
