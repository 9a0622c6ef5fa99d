# bandmap

Draws a PNG map of temperature bands for each frame of a battery pack's readings. Along each pixel
row of each triangle it solves for where a band ends, in exact integers, and fills the run whole.

![A frame of the demo pack](demo/example.png)

Thin lines part the bands. Bands over the warning temperature are orange to purple. A ring marks a
sensor over the warning, a cross marks a failed one, and a failed sensor's triangles are striped.

## Try it

    stet build -o tmp/bandmap
    python3 demo/make_pack.py tmp/demo
    tmp/bandmap tmp/demo/mesh.csv tmp/demo/readings.csv -o tmp/demo/frames > tmp/demo/summary.csv

That writes frame-000001.png to frame-000200.png, and a summary to search for the frames that matter:

    frame,time,hot_pixels,unknown_pixels,hot_sensors,failed_sensors,hottest_sensor,hottest

| Option | Default | |
|-|-|-|
| `--warn DEGREES` | 60 | The warning temperature, in °C. It's always an edge between bands |
| `--low`, `--high`, `--step` | 20, 80, 5 | The other edges, for up to 64 bands |
| `--size PIXELS` | 800 | The longer side of the map, up to 8192 |
| `--replace` | | First remove the folder's frames. Without it, a folder that has any is refused |

It exits with 2 for a mistake in the options or the input, before it writes anything, and with 3 if
it couldn't write. On four cores, 5,000 frames of the demo's 160 sensors take 1.6 s and 18 MB of
memory, and 5,000 frames of 1,000 sensors at `--size 1920` take 5 s and 92 MB.

## Input

The mesh is CSV. Positions are in any unit, from -1,000,000 to 1,000,000, with y running up.
Triangles come after their sensors, and can't overlap.

    # A comment
    sensor,A,0,0
    sensor,B,120,0
    sensor,C,60,80.5
    triangle,A,B,C

The readings are CSV too, with the time first and then a column for each sensor, in any order.
Anything that isn't a temperature, such as an empty cell, NaN, OPEN or -9999, is a failed sensor.

    time,A,B,C
    0.0,24.5,25.1,24.9
    0.5,24.6,61.2,OPEN

## How sure it is

**Proved**, for calls that return:
- Given the temperature at the start of a triangle's row and its slope, every pixel of that row gets
  the band of its own temperature, and the row's count of hot pixels is exact.
- The band of a weighted mean of three readings is never outside those readings' bands.
- Given a triangle's three sides, the pixels chosen in a row are just those inside all three.
- When the marks have been drawn, every sensor over the warning has its whole ring.
- Nothing is removed without `--replace`.

**Only tested:** getting the sides, slopes and sensors' pixels from the mesh, the shortcut for a
triangle that's all in one band, the stripes over a failed sensor's triangles, the frame's totals,
reading the files, which files `--replace` removes, and the lines, text, colors and PNG encoding.
Whole maps are compared pixel by pixel with a plain version on generated meshes, and the built
program's PNG files with exact fractions in Python.

**Checked at run time:** any index or sum that isn't proved safe, so a bug there stops the program.
It can only read its two inputs and change the output folder.
