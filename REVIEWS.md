# Reviews

## 2027-01-07, of fa9f7d2

**No bug was found.** The gaps below are for the owner to decide.

### What was tried, on the built program
- About 11,500 generated meshes, with holes, fans, slivers, slight overlaps, pixel centers on sides,
  readings on band edges and up to 64 bands. Every pixel of six frames each, with its lines, stripes
  and marks, and both counts, matched an exact model in Python. Real overlaps were refused.
- 6,000 generated logs, with missed scans, quotes, stray bytes, blank lines, long rows and cuts, from
  files and pipes, on 1 to 9 cores. The summary's sensor columns, the overview's table, its frames
  and map of peaks, and the lines that were named all matched a second model.
- 100,000 sensors in several shapes, `--size 8192`, a fan of 20,000 triangles, a mesh with every
  triangle twice, and 2,000,000 rows. The slowest was 31 s, for a frame of two long rows at 8192.
- Two runs into one folder, a killed run, and a log that was replaced, cut, added to or removed
  during a run. Also links, FIFOs, a folder inside another, a full output, and the options' edges.

### For the owner to decide, worst first
The mesh has sensors A, B and C in one triangle, unless it says otherwise.

1. **A second header in the log is read as a row.** That happens when two logs are joined.
   - If the sensors are named by channel, as 101, 102 and 103, then `time,101,102,103` is a frame at
     101 to 103°C. In a log that's otherwise all 25, the overview has every sensor hot, with those
     peaks. There's no warning, and `--skip-missed` keeps the row.
   - If the columns change, as in `time,A,B,C` / `0,25,25,95` / `time,C,B,A` / `1,95,25,25`, C's
     second 95 is given to A. The only sign is a frame of failed sensors, and `--skip-missed`
     takes that for a missed scan.
2. **`--skip-missed` keeps a row of 9.9E37.** This departs from the ticket, and is the open question
   in NOTES.md. With `1,+9.9E37,+9.9E37,+9.9E37` between two rows of 25, every sensor is first hot
   and first failed in that frame, which is the spoiled map that the ticket set out to cure.
   `--help` can be read as saying the opposite: "leave out each row in which no sensor works or is
   off the scale".
3. **Heat that isn't written as a plain number gets no ring.** `OVER`, `+OVLD`, `>1372`, `1.#INF`,
   `75 C` and `"75,5"` are failed and not hot, unlike 9.9E37. With `--skip-missed`, a row that has
   only such cells is left out as a missed scan.
4. **The count on the map of peaks can be far below a frame's,** since unknown pixels aren't counted.
   Take triangles A,B,C and B,D,C in a square, with rows `0,25,400,400,25` and `1,25,,25,25`, at
   `--size 300`. Frame 1 has 89,188 hot pixels, and the map reads 0 PIXELS OVER 60°C, MAX 400°C.
5. **A sensor that jumps off the scale ends as `lost`.** Readings of 59, 9.9E37 and OPEN give it a hot
   frame, but not `burned_out`. And with `--skip-missed`, one whose last reading was 95 before the
   whole harness went dead ends as `working`, as README.md warns.
6. **A stray quote in the header can take in rows.** `time,A,B,C,"note` / `0,25,25,95,1` /
   `1,25,25,25,2"` / `2,25,25,25,3` gives one cool frame, and exits with 0. The two lost rows only
   show on standard error, as part of an ignored column's name.

### Smaller things
- README.md's 400 MB, for 100,000 sensors in two long rows, fits a log of one frame. With the rows
  as far apart as they're long, one frame took 356 MB, and eight took 1,351 MB on four cores.
- If standard error can't be written (`2>/dev/full`), missed scans go unnamed, and it exits with 0.
- `-o new/.` and `-o new/../out` end with 3 if `new` isn't there yet.

## 2027-01-07, a second review, of 8358e4f

**No bug was found.** The gaps below are new ones, for the owner to decide.

### What was tried, on the built program
- About 10,700 generated meshes, with T-junctions, separate modules, rings, spirals and crossing
  slivers, turned and squashed, at extreme coordinates and up to `--size 8192`. Every pixel of each
  picture, now with its caption and legend, and the map of peaks, matched an exact model in C. The
  model took the font's shapes from the program. About 600 of these ran under valgrind.
- 1,320 runs with `--replace`, each with one system call made to fail. None left a wrong frame, mixed
  two runs or removed another file, and each that exited with 0 was complete. Nor were three runs
  into one folder mixed, when it was moved or removed under them.
- About 100 cases by hand: the options' spellings, odd file names, closed streams, and files and
  numbers as a spreadsheet writes them.
- Logs of 10,000 rows by 1,000 sensors, with quoted, padded or scientific numbers, 100,000 ignored
  columns, 5,000,000 missed scans, and an overview of a 5 GB log. Each took a few seconds at most.

### For the owner to decide, worst first
The mesh has sensors A, B and C at (0,0), (10,0) and (0,10), in one triangle, with `--size 100`,
unless it says otherwise. Each run exits with 0, and has nothing on standard error.

1. **A block of zero bytes in the log can swallow rows.** A logger's power cut can leave one. Take
   `0,25,25,25` / `1,25,25,95` / `2,25,25,95` / `3,25,25,25`, with every byte of the middle two lines
   zeroed. That gives two cool frames, and the overview has C as never hot and never failed. The
   only sign is the zero bytes in frame 2's time, which the overview's table doesn't show. It takes
   a block that leaves the right number of cells.
2. **A dead sensor's code is believed if it's in range,** as NOTES.md says of 0 and -99. With
   `0,55,55,400` / `1,65,65,-127`, frame 2 has no cross, and only 294 of its 4,950 pixels are hot,
   though both live sensors are. C ends as `working`. With OPEN for -127, the triangle is unknown,
   and C ends as `burned_out`.
3. **In a dense pack, the rings hide the hot bands.** Take a grid of 96 by 74 sensors at the default
   size, with a hot patch of 1,364 and five failed at its center. Only 91 of the 96,601 hot pixels
   show their band. The patch is black and white, and its stripes and crosses can hardly be made
   out. The counts are right. NOTES.md lets marks cover pixels, but README.md doesn't warn of this.
4. **A footer in the log is a frame.** With `0,25,25,400` / `1,25,25,OPEN` / `Max,25,25,400`, C ends
   as `working` with two hot frames, where without the footer it's `burned_out` with one. A row of
   sums shows heat that was never there.
5. **A mesh that has lost its last triangles isn't noticed.** Add D at (10,10), with the row
   `0,25,25,25,400`. With triangle B,D,C, the frame has 4,095 hot pixels, and without that line it
   has none. D is still counted as hot, but nothing says that it's in no triangle.

### Smaller things
- With the header `date,time,A,B,C`, a frame's time is only its date. Standard error does name `time`
  as an ignored column.
- `--replace` removes an empty folder that has a frame's name.
