# bandmap

Draws a PNG map of temperature bands for each frame of a battery pack's readings. Along each pixel
row it solves for where a band ends, and writes the run whole, straight into the compressed file.
Wherever rounding could move a single pixel, it solves in exact integers.

![A frame of the demo pack](demo/example.png)

Thin lines part the bands. Bands over the warning temperature are orange to purple. A ring marks a
sensor over the warning, a cross marks a failed one, and a failed sensor's triangles are striped.

## Try it

    stet build -o tmp/bandmap
    python3 demo/make_pack.py tmp/demo
    tmp/bandmap tmp/demo/mesh.csv tmp/demo/readings.csv -o tmp/demo/frames > tmp/demo/summary.csv

That writes frame-000001.png to frame-000200.png, and a summary to search for the frames that matter:

    frame,time,hot_pixels,unknown_pixels,hot_sensors,failed_sensors,hottest_sensor,hottest

| Option | Default | |
|-|-|-|
| `--warn DEGREES` | 60 | The warning temperature, in °C. It's always an edge between bands |
| `--low`, `--high`, `--step` | 20, 80, 5 | The other edges, for up to 64 bands |
| `--size PIXELS` | 800 | The longer side of the map, up to 8192 |
| `--replace` | | First remove the folder's frames, which include frame-peaks.png. Without it, a folder that has any is refused |
| `--overview` | | Sum up the whole test, as below |
| `--skip-missed` | | Leave out the scans that the logger missed, as below |

It exits with 2 for a mistake in the options or the input, before it writes anything, and with 3 if
it couldn't write, or the readings changed while it drew them.

## An overview of the whole test

`--overview` shows where a runaway began, how it spread and which sensors burned out. In place of
the summary, it prints a row for each sensor:

    sensor,first_hot_frame,first_hot_time,hot_frames,peak,peak_frame,peak_time,first_failed_frame,first_failed_time,failed_frames,ending
    D,3,20,3,410.5,4,30,6,50,3,burned_out
    B,6,50,3,180,7,60,,,0,working
    E,,,0,25,1,0,2,10,7,lost

- `peak` is the highest working reading, with the first frame that has it. A reading that's off the
  scale is both hot and failed. What never happened leaves its cells empty, but a count is 0.
- `ending` is `working` if the sensor works in the last frame. Otherwise it's `burned_out` if its
  last working reading was over the warning, and else `lost`.
- Rows go by first hot frame, then by higher peak, and then by the mesh's order. Those with no hot
  frame, or no peak, come after those with one.

It draws only the frames in which some sensor is first hot or first failed, and the first frame with
the table's highest peak. Each has the name and the pixels that an ordinary run gives it.

It also writes frame-peaks.png, a map of every sensor's peak. A sensor that was ever hot has a ring.
One that ever failed has no sure peak, so it has a cross, and its triangles are unknown. The
caption's MAX is OFF SCALE if any reading was, or else the table's highest peak, or else UNKNOWN.

**The peaks needn't have come at one moment,** so the pack may never have looked like this map.

## Scans that the logger missed

A row with a time but no temperatures puts a cross on every sensor of the map of peaks, and leaves it
without a band. `--skip-missed`, with or without `--overview`, keeps only the rows in which some
sensor of the mesh works or is hot. It names each other row's line on standard error:

    bandmap: r.csv:3: no sensor works in this row, so it's left out

- That row isn't a frame. It has no picture and no number, and the later frames close up. The
  summary, the table and the map of peaks don't count it.
- The time and any ignored columns make no difference. A sensor that's in no triangle counts like any
  other.
- **A row with a reading that's off the top of the scale, such as 9.9E37 or OVER, is kept,** even
  if no sensor works in it. That sensor is hot as well as failed, and a hot sensor is always marked.
- If no frame is left, the run ends with 2, and writes and removes nothing. A row with the wrong
  number of cells still gets the log refused.

**A harness that has come loose for good looks the same as missed scans.** Rows at the end of the log
are left out like any others, and `ending` then goes by the last frame that's kept. So it may say
`working` of a sensor that was never heard from again. Look at which lines were named.

## Speed

`python3 demo/make_test_log.py tmp/log` writes the log of a whole pack test: 10,000 rows of 1,000
sensors, in 60 MB. On four cores with AVX-512, and a fifth to a third slower with only AVX2:

| | Time | Memory | Pictures |
|-|-|-|-|
| The default size | 0.7 to 1.0 s | 9 MB | 470 MB |
| `--size 1920` | 1.0 to 1.4 s | 9 MB | 940 MB |

An overview of that log draws 615 pictures, in about a fifth of the time at the default size.
`--skip-missed` adds almost nothing to either, since it reads a row only up to its first working
sensor. Looking for a second header usually takes one cell of a row, and one for each ignored column.

The work depends on how often the ink changes along the rows, and not on the number of pixels. So
the worst input has narrow triangles that each span many bands: 100,000 sensors of random readings
take 250 MB in a square grid, and 400 MB in two long rows, and more with a smaller `--step`.
Readings that come from a pipe are held in memory, and those in a file usually aren't.

A frame goes through these modules in src/:

| | |
|-|-|
| `plan` | Once for all frames, orders the triangles so that each row meets them from left to right |
| `boundaries`, `exact` | Finds the straight lines along which the ink changes |
| `map_runs` | Steps each line down its rows, which gives each row's runs in order |
| `line_runs`, `mark_runs` | Adds the thin lines, and then the marks |
| `deflate`, `png` | Looks up each run's compressed bytes |

## Input

The mesh is CSV. Positions are in any unit, from -1,000,000 to 1,000,000, with y running up.
Triangles come after their sensors, and shouldn't overlap. An overlap is refused only if a pixel's
center is in it, so a slight one may pass at one `--size` and be refused at another. A row whose
cells are all empty or spaces is skipped, as a spreadsheet's `,,,` is.

    # A comment
    sensor,A,0,0
    sensor,B,120,0
    sensor,C,60,80.5
    triangle,A,B,C

The readings are CSV too, with the time first and then a column for each sensor, in any order.
Anything that isn't a temperature, such as an empty cell, NaN, OPEN or -9999, is a failed sensor.

    time,A,B,C
    0.0,24.5,25.1,24.9
    0.5,24.6,61.2,OPEN

A reading that's off the top of the scale is hot as well as failed, so it gets a ring. That's any of
these, with quotes or spaces around it as a number may have:
- A number over 10,000, such as 9.9E37.
- `OVER`, `OVLD`, `1.#INF`, `inf` or `infinity`, in any case of letters, with or without a leading `+`.
- `>` directly before digits, with or without a point and more digits, such as `>1372` or `>9.5`.

**Heat that's written any other way gets no ring.** `75 C`, `"75,5"`, `> 1372` and `1.#INF00` have
only failed, and `--skip-missed` leaves out a row of them.

### A damaged log

- **A last line with no line break is left out,** whatever it holds, since 75 may have been cut to 7.
  Standard error names the line, and the rest is drawn. If that leaves no frame, the run ends with 2.
  A mesh needs no last line break.
- **After the header, a line break always ends a row.** A cell is quoted only if it begins with a
  quote, and the next quote that isn't doubled comes just before a comma or the end of the line. Any
  other quote is an ordinary character, so a reading that has one is a failed sensor. The header's
  quotes are read as in any CSV, but for the rule below.
- **A reading with a byte that isn't UTF-8 is a failed sensor.** In a time or a column's name, the
  byte is read as U+FFFD. In an ignored cell it does no harm.
- **The log is refused** if a row has the wrong number of cells, as when a note runs over two lines.
  So is one in UTF-16, and one with a lone CR in a whole line, unless that's in the header's quotes.
- **A second header gets the log refused,** as when two logs were joined. That's any row with every
  sensor's name among its cells after the first, in any order. They're compared as text, unquoted
  and trimmed, so 103.0 isn't 103. So readings that spell every sensor's name are refused too, even
  in ignored columns. That can happen if a few sensors are named by number, and readings are whole.
- **So do two zero bytes side by side,** anywhere in a whole line, since a power cut can leave zeros
  where rows were. A lone zero byte spoils only its cell.
- **So does a quoted cell of the header with a comma after a line break,** since a stray quote may
  have taken in rows. An honest cell like that is refused too. One whose commas all come before its
  first line break is allowed.

Damage that leaves a valid number can't be noticed. A 75 that became 15, or that lost a digit in a
line that still has its line break, is believed. A second header that lacks one of the
sensors is read as an ordinary row.

## How sure it is

The proofs are about the code that the program runs. They don't rule out a crash, or a run that never
ends. What a map has to show is stated one pixel at a time, in src/model.stet and at the top of
src/boundaries.stet. The longer proofs are in src/proofs/.

**Every rule below relies on how a cell is read, and only part of that is proved:**
- A number written like 9999.999 or -99.999, or with fewer digits, is read exactly.
- A cell with a quote or a byte that isn't ASCII inside it is never read as a temperature.
- The shortcut that reads a row's cells quickly changes no reading.

Any other cell is only tested: that +6.1E+01 and 60.0001 are working readings, that OPEN and -9999
have failed, and that 9.9E37 and OVER are hot as well as failed. So are finding each sensor's column,
and finding and unquoting the cells of a row that has quotes.

**Proved of the pictures,** for any readings and size, and whichever frames were drawn before:
- A pixel inside a triangle has the band of the temperature at its center, unless a ring or a cross
  covers it. It may be in that band's dark shade, which the thin lines use. A pixel of the map
  that's in no triangle has no band.
- So no pixel's band is hotter than its triangle's hottest corner, or cooler than its coolest.
- A triangle with a failed sensor is unknown all over, but for marks, and never has a band.
- Every sensor over the warning has its whole ring, around the pixel that it's in. A mark only
  covers pixels within 9 columns and rows of a sensor that's over the warning or has failed.
- A frame's counts of hot and unknown pixels are exact.
- Rounding moves no pixel, and nor does skipping a triangle that's all in one band.

Those proofs stop in three places:
- **They may not cover a mesh whose triangles overlap too slightly to be refused.** They need the
  triangles in an order that every row of pixels meets from left to right. If the program finds no
  such order, it draws in a way that's only tested, and doesn't say so. That it finds one for an
  ordinary mesh is only tested too.
- **They start from the sensors, the triangles and a frame's readings.** Getting those from the files
  is only tested, but for the cells, as above. So are how the map is fitted around the sensors, and
  where the edges between bands are, except that the warning is proved to be the one asked for.
- **They end before the pixels are compressed.** That all of them reach the PNG file unchanged is only
  tested, and so are the colors, the pattern of the stripes, and the printing of the counts.

**Proved of an overview,** for any number of readings:
- A sensor's counts of hot and failed frames, the first of each, its peak, the peak's frame and its
  ending are exact for the readings that it was given, however they were split among the cores.
- On the map of peaks, a sensor has a ring if any of those readings was hot, and its triangles are
  unknown if any had failed. Wherever that map has a band, every frame of those readings has the
  same band or a cooler one, but for marks. This builds on the pictures' proofs, and stops where
  they do.

That each sensor is given every frame's reading, once and in order, is only tested. So are the table's
times, order and printing, which frames are drawn, and that the peaks are what's handed to the
drawing. The table is compared with a plain version on generated logs, and with one in Python on
10,000 rows of 1,000 sensors and on 1,100,000 rows of three. That the table and the pictures come
from the same readings is checked at run time, by a 32-bit checksum of each batch of rows, and is
tested by changing the log before each file operation.

**Also proved:**
- Nothing is removed but the program's own folder of drafts and, with `--replace`, whatever has a
  frame's name, which frame-peaks.png is. A finished picture only ever gets a frame's name, and by a
  call that replaces nothing. (On a disk that has neither that call nor hard links, the library
  looks and then renames.)
- A frame's counts of hot and failed sensors, and its hottest working sensor, are right for its
  readings.
- A row is only taken for a missed scan with `--skip-missed`, and only if no sensor's cell in it is
  read as working or as hot. That every missed scan is found, and that just those rows are then
  named and left out, is only tested. A run is compared with one on the same log without them, on
  generated logs and on 10,000 rows of 1,000 sensors.
- The check of a log's rows passes none that has every sensor's name after its first cell, as a frame
  or as a missed scan. The search for those names is exact, though it stops early.
- Neither that check nor the header's passes two zero bytes side by side. That every whole line of
  the file reaches those checks, and which line is named, is only tested.

**Only tested,** besides the above: which pixels are on a thin line, the crosses and halos, the
caption and the legend, noticing overlaps, and that two runs' frames are never mixed, which is tried
with races, kills, failing disks and power cuts. The proofs would allow every pixel to be dark, and
a failed sensor to have no cross.

The other rules for a damaged log are only tested. Generated logs are cut at any byte, and have to
give the whole log's frames. Others are garbled, and each line has to give the frame that it gives
alone. Others have a stretch zeroed, or two quotes added anywhere, and mustn't lose a row unnoticed.
The caption and the legend are read back from the PNG file, letter by letter, and each label is
checked against the colors or the symbol beside it.

Whole frames are compared pixel by pixel with a plain version that paints a canvas, on generated
meshes. So are maps of up to 8192 pixels whose lines pass through many centers. The plain version
has claims of its own about each row and ring, and is compared with one that works out each pixel
alone. The built program's files are compared with exact fractions in Python.

**Checked at run time:** that no triangle is lost in putting them in order, that lines and marks stay
on the page, and any index or sum that isn't proved safe, so a bug there stops the program. The
exceptions are the sums in its innermost loops that are written to wrap, each with a comment on why
it fits. It can only read its two inputs and change the output folder.
