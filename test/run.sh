#!/bin/sh
# Tests the output and exit codes of the built program, $PROGRAM. It runs in an empty folder.
set -eu

printf 'sensor,A,0,0\nsensor,B,8,0\nsensor,C,0,8\ntriangle,A,B,C\n' > mesh.csv

# The readings may come from a pipe.
printf 'time,A,B,C\n0,61,61,61\n' | "$PROGRAM" mesh.csv /dev/stdin -o frames --size 8 > summary.csv
test "$(tail -n 1 summary.csv)" = 1,0,28,0,3,0,A,61
test "$(ls frames)" = frame-000001.png

# Or from a file that's standard input, and the folder may be a link.
printf 'time,A,B,C\n0,61,61,61\n' > readings.csv
ln -s frames link
"$PROGRAM" mesh.csv /dev/stdin -o link --size 8 --replace < readings.csv | cmp - summary.csv
test "$(ls -A frames)" = frame-000001.png

# A link that's named as a frame is removed, and what it leads to isn't.
echo mine > mine.png
ln -s ../mine.png frames/frame-000002.png
"$PROGRAM" mesh.csv readings.csv -o frames --size 8 --replace | cmp - summary.csv
test "$(ls -A frames)" = frame-000001.png
test "$(cat mine.png)" = mine

code=0
"$PROGRAM" mesh.csv missing.csv -o frames 2> errors || code=$?
test "$code" = 2
grep -q 'no such file or folder' errors

"$PROGRAM" --help | grep -q usage
"$PROGRAM" --help | grep -q 'keep only the rows in which some sensor works or is hot'
