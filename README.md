# bandmap

Draws a PNG map of temperature bands for each frame of a battery pack's readings. Along each pixel
row it solves for where a band ends, and writes the run whole, straight into the compressed file.
Wherever rounding could move a single pixel, it solves in exact integers.

![A frame of the demo pack](demo/example.png)

Thin lines part the bands. Bands over the warning temperature are orange to purple. A ring marks a
sensor over the warning, a cross marks a failed one, and a failed sensor's triangles are striped.

## Try it

    stet build -o tmp/bandmap
    python3 demo/make_pack.py tmp/demo
    tmp/bandmap tmp/demo/mesh.csv tmp/demo/readings.csv -o tmp/demo/frames > tmp/demo/summary.csv

That writes frame-000001.png to frame-000200.png, and a summary to search for the frames that matter:

    frame,time,hot_pixels,unknown_pixels,hot_sensors,failed_sensors,hottest_sensor,hottest

| Option | Default | |
|-|-|-|
| `--warn DEGREES` | 60 | The warning temperature, in °C. It's always an edge between bands |
| `--low`, `--high`, `--step` | 20, 80, 5 | The other edges, for up to 64 bands |
| `--size PIXELS` | 800 | The longer side of the map, up to 8192 |
| `--replace` | | First remove the folder's frames. Without it, a folder that has any is refused |

It exits with 2 for a mistake in the options or the input, before it writes anything, and with 3 if
it couldn't write, or the readings changed while it drew them.

## Speed

`python3 demo/make_test_log.py tmp/log` writes the log of a whole pack test: 10,000 rows of 1,000
sensors, in 60 MB. On four cores with AVX-512, and a fifth to a third slower with only AVX2:

| | Time | Memory | Pictures |
|-|-|-|-|
| The default size | 0.7 to 1.0 s | 9 MB | 470 MB |
| `--size 1920` | 1.0 to 1.4 s | 9 MB | 940 MB |

The work depends on how often the ink changes along the rows, and not on the number of pixels. So
the worst input has tiny triangles that each span many bands: 100,000 sensors of random readings
take 250 MB. Readings that come from a pipe are held in memory, and those in a file usually aren't.

A frame goes through these modules in src/:

| | |
|-|-|
| `plan` | Once for all frames, orders the triangles so that each row meets them from left to right |
| `boundaries`, `exact` | Finds the straight lines along which the ink changes |
| `map_runs` | Steps each line down its rows, which gives each row's runs in order |
| `line_runs`, `mark_runs` | Adds the thin lines, and then the marks |
| `deflate`, `png` | Looks up each run's compressed bytes |

## Input

The mesh is CSV. Positions are in any unit, from -1,000,000 to 1,000,000, with y running up.
Triangles come after their sensors, and can't overlap.

    # A comment
    sensor,A,0,0
    sensor,B,120,0
    sensor,C,60,80.5
    triangle,A,B,C

The readings are CSV too, with the time first and then a column for each sensor, in any order.
Anything that isn't a temperature, such as an empty cell, NaN, OPEN or -9999, is a failed sensor.

    time,A,B,C
    0.0,24.5,25.1,24.9
    0.5,24.6,61.2,OPEN

## How sure it is

**Proved:** without `--replace`, nothing is removed but the program's own folder of drafts.

**Proved only of the plain version,** which paints a canvas. The program doesn't draw its maps with
it, but the tests compare the two. For calls that return:
- Given the temperature at the start of a triangle's row and its slope, every pixel of that row gets
  the band of its own temperature, and the row's count of hot pixels is exact.
- The band of a weighted mean of three readings is never outside those readings' bands.
- Given a triangle's three sides, the pixels chosen in a row are just those inside all three.
- When the marks have been drawn, every sensor over the warning has its whole ring.

**Only tested:** all of the program's own drawing, which is the bands, counts, stripes, lines,
marks, text, colors and PNG encoding, and the bound on rounding that says when to solve exactly. So
are reading the files, noticing overlaps, and which files `--replace` removes. Whole frames are
compared pixel by pixel with the plain version on generated meshes, the plain version's maps with
one that works out each pixel alone, and the built program's files with exact fractions in Python.

**Checked at run time:** any index or sum that isn't proved safe, so a bug there stops the program.
The exceptions are the sums in its innermost loops that are written to wrap, each with a comment on
why it fits. It can only read its two inputs and change the output folder.
