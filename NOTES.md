# Notes

## Rules that must always hold
1. Every pixel's band is the band of the temperature interpolated at that pixel's center. So no color
   appears between sensors that is hotter than the hottest or cooler than the coolest.
2. A triangle with a failed sensor is shown as unknown, and never as a temperature.
3. A sensor over the limit is always marked, however small its hot patch and whatever is near it.
4. The count of hot pixels is exact: no pixel of the mesh is missed, and none is counted twice.
5. Pictures of two runs are never mixed, and nobody else's file is removed.
6. Wherever a log is cut short, each frame that's drawn is the one that the whole log gives.
7. Wherever a stretch of two or more bytes is zeroed, a sound log is refused, or only its end is
   left out, and that's named.
8. Unless the log is refused, every line after the header that isn't blank becomes exactly one
   frame, drawn or not, or is named on standard error.
9. A row is left out as a missed scan only with `--skip-missed`, and only if every sensor of the mesh
   has failed in it and none is hot.
10. A second header never becomes a frame or a missed scan.
11. The map of peaks hides no heat. A sensor that's ringed in any frame, drawn or not, is ringed on
    it. Wherever it shows a band, no frame has a hotter band or an unknown pixel.
12. The overview's table is exact, however long the log: it agrees with every frame of an ordinary
    run that has the same options. It comes from the same readings as the overview's pictures, even
    if the log changes.

## Other rules

### The mesh
- Positions are rounded to six decimal places.
- A comment ends with its line, whatever quotes it has.
- A mesh is refused if a triangle has no area.
- A sensor that's in no triangle is still on the map, and is marked like any other.

### The log
- Readings are kept to 0.001°C, and further digits round up, so one that's over the limit stays over.
- Frames are numbered in the order of their rows. The time is only a label, and may be any text.
- A blank line has nothing but its LF or CR LF. One with a space is a row, and has too few cells.
- Bytes that begin a UTF-8 character and don't finish it are read as one U+FFFD between them.
- A log with several faults is refused as not UTF-8 if it begins as UTF-16 does, with a byte-order
  mark and a comma. Otherwise it's refused for its earliest damaged line, and a quote in the header
  that's never closed counts at the line where it opens. The header's names are only checked if none
  of its lines is damaged.
- A row with several faults is refused for the first of these: zero bytes, being a second header, a
  lone CR, and its number of cells.
- Missed scans are named once the whole log has been checked. So they come after the message about a
  last line with no line break, and none is named if a row gets the log refused.
- Rows that are added during a run, or finished during it, are left out. If a row changes that an
  overview has yet to read for its table, the run stops before it touches the folder.

### The pictures
- A temperature exactly on the edge between two bands is in the cooler one. So one exactly at the
  warning isn't over it.
- A pixel whose center is exactly on a side belongs to the triangle to its right, or else below it.
- A line is one pixel wide, on the warmer side, in a dark shade of that pixel's own band.
- Marks cover the pixels under them, and rings cover crosses. Covered pixels are still counted.
- Unknown pixels aren't counted as hot, even next to a hot sensor.
- In the caption, the time is in capitals, with ? for a character the font lacks, and is cut with ...
  to fit. Counts have commas, as in PEAKS OF 10,000 FRAMES, but a frame's number has none.
- A PNG file's pixels and palette are the answer. Its compressed bytes may differ between versions.

### The summary
- The hottest sensor is the first of the working ones with the highest reading. If any is off the
  scale, the caption says so in place of that reading.
- Times and names are printed as they were given, even one that a spreadsheet takes for a formula.
- If the summary's reader has gone, as after `| head`, the run ends quietly with 141.

### The output folder
- A folder's frames are frame-000001.png and up, and frame-peaks.png. If something takes the name of
  one of a run's pictures once the run has begun to draw, it's kept, and the run stops there with 3.
- A second run into the same folder waits for the first.
- A run that's stopped leaves the frames that it finished, which needn't be the first ones, and
  prints no summary or table. The map of peaks is written last. After a power cut, run it again.
- A frame is written in the hidden folder `.bandmap-drafts`, inside the output folder, and then
  moved. That folder is the program's own: a run removes it, and so one that a stopped run left.
