# bandmap

bandmap is a command for battery engineers who review a pack's temperature test. You give it a mesh
of triangles that connect the sensors, and a log of their readings. For each row of the log, which is
called a frame, it draws a PNG map of temperature bands. It also prints a summary, so that you can
find the frames that matter among thousands.

![A frame of the demo pack](demo/example.png)

Thin lines part the bands. Bands over the warning temperature are orange to purple. A ring marks a
hot sensor, which is one that's over the warning, and a cross marks a failed one. A failed sensor's
triangles are striped, since their temperature is unknown.

## Try it

Run these commands from the top of the project. They build the program, write a mesh of five sensors
and a log of eight frames, and draw them.

```sh
stet build -o tmp/bandmap

cat > tmp/mesh.csv <<END
sensor,A,0,0
sensor,B,10,0
sensor,C,0,10
sensor,D,10,10
sensor,E,20,0
triangle,A,B,C
triangle,B,D,C
triangle,B,E,D
END

cat > tmp/log.csv <<END
time,A,B,C,D,E
0,25,25,25,25,25
10,25,30,26,45,OPEN
20,26,41,30,75,OPEN
30,28,55,38,410.5,OPEN
40,33,58,52,390,OPEN
50,41,120,64,OPEN,OPEN
60,47,180,61,OPEN,OPEN
70,45,150,55,OPEN,OPEN
END

tmp/bandmap tmp/mesh.csv tmp/log.csv -o tmp/frames
```

The pictures are tmp/frames/frame-000001.png to frame-000008.png. The summary has a row for each:

```
frame,time,hot_pixels,unknown_pixels,hot_sensors,failed_sensors,hottest_sensor,hottest
1,0,0,0,0,0,A,25
2,10,0,79800,0,1,D,45
3,20,11765,79800,1,1,D,75
4,30,74216,79800,1,1,D,410.5
5,40,77636,79800,1,1,D,390
6,50,63904,160000,2,2,B,120
7,60,72536,160000,2,2,B,180
8,70,64773,160000,1,2,B,150
```

For a larger pack, like the one in the picture, `python3 demo/make_pack.py tmp/demo` writes a
mesh.csv and a readings.csv with 200 frames.

## The input

### The mesh

The mesh is CSV, with rows of the forms `sensor,NAME,X,Y` and `triangle,NAME,NAME,NAME`. Positions
are in any unit, from -1,000,000 to 1,000,000, with y running up. Triangles come after their sensors,
and shouldn't overlap. A line that begins with `#` is a comment. A row whose cells are all empty or
spaces is skipped, as a spreadsheet's `,,,` is.

### The log

The log begins with a header, and then has one line for each frame, with commas between the cells.
The first column is the time. Each sensor needs exactly one of the other columns, in any order. Any
column that isn't a sensor's is ignored, and is named on standard error if it has a name.

A working reading is a number from -273.15 to 10,000, in °C. Anything else, such as an empty cell,
NaN, OPEN or -9999, is a failed sensor.

A reading that's off the top of the scale is hot as well as failed, so it gets a ring. That's any of
these, with quotes or spaces around it as a number may have:
- A number over 10,000, such as 9.9E37.
- `OVER`, `OVLD`, `1.#INF`, `inf` or `infinity`, in any case of letters, with or without a leading `+`.
- `>` directly before digits, with or without a point and more digits, such as `>1372` or `>9.5`.

### A damaged log

- **A last line with no line break is left out,** whatever it holds, since 75 may have been cut to 7.
  Standard error names the line, and the rest is drawn. If that leaves no frame, the run ends with 2.
  A mesh needs no last line break.
- **After the header, a line break always ends a row.** A cell is quoted only if it begins with a
  quote, and the next quote that isn't doubled comes just before a comma or the end of the line. Any
  other quote is an ordinary character, so a reading that has one is a failed sensor. The header's
  quotes are read as in any CSV, but for the last rule below.
- **A reading with a byte that isn't UTF-8 is a failed sensor.** In a time or a column's name, the
  byte is read as U+FFFD. In an ignored cell it does no harm.
- **The log is refused** if a row has the wrong number of cells, as when a note runs over two lines.
  So is one in UTF-16, and one with a lone CR in a whole line, unless that's in the header's quotes.
- **A second header gets the log refused,** as when two logs were joined. That's any row with every
  sensor's name among its cells after the first, in any order. They're compared as text, unquoted
  and trimmed, so 103.0 isn't 103. So readings that spell every sensor's name are refused too, even
  in ignored columns. That can happen if a few sensors are named by number, and readings are whole.
- **Two zero bytes side by side get the log refused,** anywhere in a whole line, since a power cut
  can leave zeros where rows were. A lone zero byte spoils only its cell.
- **A quoted cell of the header with a comma after a line break gets the log refused,** since a stray
  quote may have taken in rows. An honest cell like that is refused too. One whose commas all come
  before its first line break is allowed.

## Options

    bandmap MESH READINGS -o FOLDER [OPTIONS]

| Option | Default | What it does |
|-|-|-|
| `--warn DEGREES` | 60 | Sets the warning temperature, in °C. It's always an edge between bands. |
| `--low`, `--high`, `--step` | 20, 80, 5 | Set the other edges, for up to 64 bands. |
| `--size PIXELS` | 800 | Sets the longer side of the map, up to 8192. |
| `--replace` | | First removes the folder's frames, which include frame-peaks.png. Without it, a folder that has any is refused. |
| `--overview` | | Sums up the whole test, as below. |
| `--skip-missed` | | Leaves out the scans that the logger missed, as below. |

The program exits with 2 for a mistake in the options or the input, before it writes anything. It
exits with 3 if it couldn't write, or if the readings changed while it drew them.

### An overview of the whole test

`--overview` shows where a runaway began, how it spread and which sensors burned out. Try it on the
two files from above:

```sh
tmp/bandmap tmp/mesh.csv tmp/log.csv -o tmp/overview --overview
```

In place of the summary, it prints a row for each sensor:

```
sensor,first_hot_frame,first_hot_time,hot_frames,peak,peak_frame,peak_time,first_failed_frame,first_failed_time,failed_frames,ending
D,3,20,3,410.5,4,30,6,50,3,burned_out
B,6,50,3,180,7,60,,,0,working
C,6,50,2,64,6,50,,,0,working
A,,,0,47,7,60,,,0,working
E,,,0,25,1,0,2,10,7,lost
```

- `peak` is the highest working reading, with the first frame that has it. A reading that's off the
  scale is both hot and failed. What never happened leaves its cells empty, but a count is 0.
- `ending` is `working` if the sensor works in the last frame. Otherwise it's `burned_out` if its
  last working reading was over the warning, and else `lost`.
- Rows go by first hot frame, then by higher peak, and then by the mesh's order. Those with no hot
  frame, or no peak, come after those with one.

It draws only the frames in which some sensor is first hot or first failed, and the first frame with
the table's highest peak. Here those are frames 2, 3, 4 and 6. Each has the name and the pixels that
an ordinary run gives it.

It also writes frame-peaks.png, a map of every sensor's peak. A sensor that was ever hot has a ring.
One that ever failed has no sure peak, so it has a cross, and its triangles are unknown. The
caption's MAX is OFF SCALE if any reading was, or else the table's highest peak, or else UNKNOWN.

### Scans that the logger missed

A row with a time but no temperatures puts a cross on every sensor of the map of peaks, and leaves it
without a band. `--skip-missed`, with or without `--overview`, keeps only the rows in which some
sensor of the mesh works or is hot. It names each other row's line on standard error:

    bandmap: log.csv:3: no sensor works in this row, so it's left out

- That row isn't a frame. It has no picture and no number, and the later frames close up. The
  summary, the table and the map of peaks don't count it.
- The time and any ignored columns make no difference. A sensor that's in no triangle counts like any
  other.
- **A row with a reading that's off the top of the scale, such as 9.9E37 or OVER, is kept,** even
  if no sensor works in it. That sensor is hot as well as failed, and a hot sensor is always marked.
- If no frame is left, the run ends with 2, and writes and removes nothing. A row with the wrong
  number of cells gets the log refused, even if it's empty.

## Limits

Each of these can make a result misleading.

**In the input:**
- A dead sensor's code that's in range, such as -127, is believed. The sensor gets no cross, and it
  cools the map around it.
- Heat that's written in a way that isn't listed above gets no ring. `75 C`, `"75,5"`, `> 1372` and
  `1.#INF00` have only failed, and `--skip-missed` leaves out a row of them.
- A footer, such as a row that begins with `Max`, is a frame. So is a second header that lacks one of
  the sensors.
- Damage that leaves a valid number can't be noticed. A 75 that became 15, or that lost a digit in a
  line that still has its line break, is believed.
- A mesh that has lost triangles isn't noticed. Their area is left blank, and its pixels aren't
  counted.
- An overlap of triangles is refused only if a pixel's center is in it. So a slight one may pass at
  one `--size`, and be refused at another.

**In the results:**
- In a dense pack, the rings hide the bands unless `--size` is larger. The counts are still right.
- The count of hot pixels on the map of peaks leaves out unknown pixels, so it can be far below a
  frame's. A sensor that failed just once makes all its triangles unknown there.
- The peaks needn't have come at one moment, so the pack may never have looked like that map.
- With `--skip-missed`, a harness that has come loose for good looks the same as missed scans. Rows
  at the end of the log are left out like any others, and `ending` goes by the last frame that's
  kept. So it may say `working` of a sensor that was never heard from again. Look at which lines were
  named.

## What is proved, and what is only tested

`stet prove` checks the proofs, which hold for every input. `stet test --scripts` runs the tests,
which try examples and generated inputs. The proofs are about the code that the program runs, but
they don't rule out a crash, or a run that never ends.

### Proved

**Reading a cell.** Every other rule relies on how a cell is read, and only this much is proved:
- A number written like 9999.999 or -99.999, or with fewer digits, is read exactly.
- A cell with a quote or a byte that isn't ASCII inside it is never read as a temperature.
- The shortcut that reads a row's cells quickly changes no reading.

**Checking the log.**
- A row is only taken for a missed scan with `--skip-missed`, and only if no sensor's cell in it is
  read as working or as hot.
- The check of the rows passes none that has every sensor's name after its first cell, as a frame or
  as a missed scan. The search for those names is exact, though it stops early.
- Neither that check nor the header's passes two zero bytes side by side.

**The pictures.** These hold for any readings and size, and whichever frames were drawn before. They
start from the sensors, the triangles and a frame's readings, and end before the pixels are
compressed. They need the triangles in an order that every row of pixels meets from left to right,
which a mesh may not have if its triangles overlap too slightly to be refused.
- A pixel inside a triangle has the band of the temperature at its center, unless a ring or a cross
  covers it. It may be in that band's dark shade, which the thin lines use. A pixel of the map
  that's in no triangle has no band.
- So no pixel's band is hotter than its triangle's hottest corner, or cooler than its coolest.
- A triangle with a failed sensor is unknown all over, but for marks, and never has a band.
- Every sensor over the warning has its whole ring, around the pixel that it's in. A mark only
  covers pixels within 9 columns and rows of a sensor that's over the warning or has failed.
- A frame's counts of hot and unknown pixels are exact.
- Rounding moves no pixel, and nor does skipping a triangle that's all in one band.
- The warning is the one that was asked for.

**The summary.** A frame's counts of hot and failed sensors, and its hottest working sensor, are
right for its readings.

**An overview.** These hold for any number of readings:
- A sensor's counts of hot and failed frames, the first of each, its peak, the peak's frame and its
  ending are exact for the readings that it was given, however they were split among the cores.
- On the map of peaks, a sensor has a ring if any of those readings was hot, and its triangles are
  unknown if any had failed. Wherever that map has a band, every frame of those readings has the
  same band or a cooler one, but for marks. This builds on the pictures' proofs, and stops where
  they do.

**The output folder.** Nothing is removed but the program's own folder of drafts and, with
`--replace`, whatever has a frame's name, which frame-peaks.png is. A finished picture only ever gets
a frame's name, and by a call that replaces nothing. (On a disk that has neither that call nor hard
links, the library looks and then renames.)

### Only tested

Everything else is only tested, including these:
- **Reading any other cell,** such as that +6.1E+01 and 60.0001 work, that OPEN and -9999 have
  failed, and that 9.9E37 and OVER are hot as well. So are finding each sensor's column, and finding
  and unquoting the cells of a row that has quotes. Generated logs are compared with a plain reader
  that takes one line at a time.
- **The other rules for a damaged log,** that every whole line reaches the checks, and which line is
  named. Generated logs are cut at any byte, garbled, zeroed or given stray quotes, and mustn't lose
  a row unnoticed.
- **That every missed scan is found,** and that just those rows are named and left out. A run is
  compared with one on the same log without them, up to 10,000 rows of 1,000 sensors.
- **Reading the mesh,** noticing overlaps, fitting the map around the sensors, and placing the edges
  between bands, other than the warning.
- **That an order is found for an ordinary mesh's triangles.** If none is found, the program draws
  in a way that's only tested, and doesn't say so.
- **Which pixels are on a thin line,** the crosses and halos, the colors and the stripes' pattern.
  The proofs would allow every pixel to be dark, and a failed sensor to have no cross. Frames of
  generated meshes, and maps of up to 8192 pixels, are compared with a reference drawing on a
  canvas. That in turn is compared with each pixel worked out alone.
- **The caption and the legend.** They're read back from the PNG file, letter by letter, and each
  label is checked against the colors or the symbol beside it.
- **That every pixel reaches the PNG file unchanged,** and the printing of the counts. The built
  program's files and counts are compared with exact fractions in Python.
- **That an overview gives each sensor every frame's reading,** once and in order. So are the
  table's times, order and printing, which frames are drawn, and that the peaks are what's handed to
  the drawing. The table is compared with a plain version on generated logs, and with one in Python
  on 10,000 rows of 1,000 sensors and on 1,100,000 rows of three.
- **That two runs' frames are never mixed.** It's tried with races, kills, failing disks and power
  cuts.

### Checked on every run

The program stops if one of these checks fails:
- Each batch of rows has the same 32-bit checksum as when it was first read, so an overview's table
  and pictures come from the same readings. Tests change the log before each file operation.
- No triangle is lost in putting them in order, and lines and marks stay on the page.
- Any index or sum that isn't proved safe is in range. The exceptions are the sums in the innermost
  loops that are written to wrap, each with a comment on why it fits.
- The program only reads its two inputs, and only changes the output folder.

## Speed and memory

`python3 demo/make_test_log.py tmp/log` writes the log of a whole pack test: 10,000 rows of 1,000
sensors, in 60 MB. These figures are for four cores with AVX-512. With only AVX2, a run is a fifth to
a third slower.

| | Time | Memory | Pictures |
|-|-|-|-|
| The default size | 0.7 to 1.0 s | 9 MB | 470 MB |
| `--size 1920` | 1.0 to 1.4 s | 9 MB | 940 MB |

An overview of that log draws 615 pictures, in about a fifth of the time at the default size.
`--skip-missed` adds almost nothing to either, since it reads a row only up to its first working
sensor. Looking for a second header usually takes one cell of a row, and one for each ignored column.

The work depends on how often the ink changes along the rows, and not on the number of pixels. So
the worst input has narrow triangles that each span many bands. For 100,000 sensors of random
readings in two long rows, one frame takes 359 MB. Each core needs about that much for the frame
that it's drawing, so eight frames take 1,360 MB on four cores. In a square grid, the same runs take
about 80 MB and 230 MB. A smaller `--step` takes more. Readings that come from a pipe are held in
memory, and those in a file usually aren't.

## A guide to the code

Along each row of pixels, the program solves for where a band ends, and writes that run of pixels
whole, straight into the compressed file. Wherever rounding could move a single pixel, it solves in
exact integers. Start at `run` in src/main.stet. The modules below are all in src/.

**Reading the input.** The log is read once to check all of it, and again for its frames.

| Module | What it does |
|-|-|
| `mesh`, `strict_csv` | Read the mesh. The log's header is read as strict CSV too. |
| `log/log_file` | Cuts the file into batches of whole lines, and notices if one changes. |
| `log/header_cells`, `log/header` | Split the header into cells, and match its columns to the sensors. |
| `log/cells` | Splits the rows into lines and cells. |
| `log/row_check`, `log/second_header`, `log/refusals` | Refuse damaged rows, and find missed scans. |
| `log/frames`, `log/numbers`, `temperature` | Turn each row into a frame of readings. |

**Drawing a frame.** `page` takes each frame through these, and adds the caption and the legend.

| Module | What it does |
|-|-|
| `grid`, `plan` | Fit the pixels around the mesh, and order its triangles from left to right, once for all frames. |
| `coverage` | Looks for an overlap, if the triangles can't be put in order. |
| `scale`, `ink` | Say where the bands end, and which color each has. |
| `boundaries`, `exact` | Find the straight lines along which the ink changes. |
| `map_runs` | Steps each line down its rows, which gives each row's runs in order. |
| `line_runs`, `mark_runs` | Add the thin lines, and then the marks. |
| `deflate`, `png` | Look up each run's compressed bytes, and finish the file. |

**The overview and the output.**

| Module | What it does |
|-|-|
| `history`, `overview` | Keep what each sensor did, and choose the frames that matter and the peaks. |
| `pictures`, `shares` | Draw every frame, or else an overview's pictures, on all cores. |
| `frame_folder` | Guards the output folder, and is the only code that changes files. |
| `survey`, `summary` | Sum up a frame's readings, and write the summary or the overview's table. |

**Code that the program doesn't run.**

| Place | What it has |
|-|-|
| `model`, and the top of `boundaries` | They say what a map has to show, one pixel at a time, for the claims. |
| proofs/, log/proofs/, `geometry`, `floats` | They have the longer proofs. |
| reference/ | It has the reference drawing, with claims of its own about each row and ring. |
| NAME.tests | It tests the module beside it. `samples`, `reader` and `inflate` are helpers for tests. |
| main.tests, command_tests/ | They run the whole command on a simulated machine, with a file for each subject. |

The scripts in test/, at the top of the project, run the built program on the largest inputs.
[NOTES.md](NOTES.md) has the rules that must always hold, and the finer ones that this page leaves out.
