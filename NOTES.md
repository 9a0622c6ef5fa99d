# Notes

## Open questions about the spec
None.

## Rules that must always hold
1. Every pixel's band is the band of the temperature interpolated at that pixel's center.
2. No color appears between sensors that is hotter than the hottest or cooler than the coolest.
3. A triangle with a failed sensor is shown as unknown, and never as a temperature.
4. A sensor over the limit is always marked, however small its hot patch and whatever is near it.
5. The count of hot pixels is exact: no pixel of the mesh is missed, and none is counted twice.
6. Pictures of two runs are never mixed, and nobody else's file is removed.
7. Wherever a log is cut short, each frame that's drawn is the one that the whole log gives.
8. Unless the log is refused, every line after the header that isn't blank becomes exactly one
   frame, drawn or not, or is named on standard error.
9. The map of peaks hides no heat. A sensor that's ringed in any frame, drawn or not, is ringed on
   it. Wherever it shows a band, no frame has a hotter band or an unknown pixel.
10. The overview's table is exact, however long the log: it agrees with every frame of an ordinary
    run that has the same options.
11. An overview's table and pictures come from the same readings, even if the log changes.
12. A row in which any sensor works or is hot is never left out as a missed scan.
13. Without `--skip-missed`, no row is left out as a missed scan.
14. A second header never becomes a frame or a missed scan.
15. Wherever a stretch of two or more bytes is zeroed, a sound log is refused, or only its end is
    left out, and that's named.

## Other rules
- A temperature exactly at the warning isn't over it. Likewise, one exactly on the edge between two
  bands is in the cooler one.
- A sensor has failed if its reading isn't a number from -273.15 to 10,000. So 0 or -99 is believed.
- A reading that's off the top of the scale, such as 9.9E37 or OVER, is both failed and hot: its
  triangles are unknown, and it's marked as over the limit.
- A missed scan is a row in which every sensor of the mesh has failed, and none is off the top of
  the scale. `--skip-missed` leaves it out and names its line, and it isn't a frame.
- Missed scans are named once the whole log has been checked. So they come after the message about a
  last line with no line break, and none is named if a row gets the log refused.
- A column that isn't in the mesh is ignored, however high it reads, and is named on standard error
  if it has a name.
- Readings are kept to 0.001°C, and further digits round up, so one that's over the limit stays over.
- Positions are rounded to six decimal places.
- A comment in the mesh ends with its line, whatever quotes it has.
- A pixel whose center is exactly on a side belongs to the triangle to its right, or else below it.
- A mesh is refused if a triangle has no area.
- A sensor that's in no triangle is still on the map, and is marked like any other.
- Every sensor needs exactly one column, and every row as many cells as the header.
- A blank line has nothing but its LF or CR LF. One with a space is a row, and has too few cells.
- A lone CR in a row is refused even between a cell's quotes. In the header's quotes it's allowed.
- A row with several faults is refused for the first of these: zero bytes, being a second header, a
  lone CR, and its number of cells. A header's names are only checked if none of its lines is damaged.
- A quote in the header that's never closed is refused as that, at the line where it opens.
- A log that begins as UTF-16 does, with its byte-order mark and a comma, is refused as not UTF-8,
  whatever zero bytes it has.
- Bytes that begin a UTF-8 character and don't finish it are read as one U+FFFD between them.
- Frames are numbered in the order of their rows. The time is only a label, and may be any text. In
  the picture it's in capitals, with ? for a character the font lacks, and is cut with ... to fit.
- The count in the map of peaks' caption has commas, as in PEAKS OF 10,000 FRAMES. A frame's own
  number has none.
- A line is one pixel wide, on the warmer side, in a dark shade of that pixel's own band.
- Marks cover the pixels under them, and rings cover crosses. Covered pixels are still counted.
- Unknown pixels aren't counted as hot, even next to a hot sensor.
- The summary's hottest sensor is the first of the working ones with the highest reading. If any is
  off the scale, the caption says so in place of that reading.
- The summary has times and names as they were given, even one that a spreadsheet takes for a formula.
- If the summary's reader has gone, as after `| head`, the run ends quietly with 141.
- A folder's frames are frame-000001.png and up, and frame-peaks.png, with or without `--overview`.
  `--replace` removes only those, before the run draws. If something takes the name of one of the
  run's pictures after that, it's kept, and the run stops there with 3.
- A second run into the same folder waits for the first.
- A run that's stopped leaves the frames that it finished, which needn't be the first ones, and
  prints no summary or table. The map of peaks is written last. After a power cut, run it again.
- A frame is written in the hidden folder `.bandmap-drafts`, inside the output folder, and then
  moved. That folder is the program's own: a run removes it, and so one that a stopped run left.
- Rows that are added to the readings during a run, or finished during it, are left out. If a row
  that it has yet to draw is changed, it stops with 3. So does an overview if a row changes that it
  has yet to read for its table, and then the folder is left as it was.
- A PNG file's pixels and palette are the answer. Its compressed bytes may differ between versions.
