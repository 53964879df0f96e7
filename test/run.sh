#!/bin/sh
# Runs the built program, $PROGRAM, on real files and pipes. It starts in an empty folder.
set -eu

printf 'ncols 3\nnrows 2\nxllcorner 0\nyllcorner 0\ncellsize 1\n1 2.5 3\n-4 50 6\n' > grid.asc
"$PROGRAM" encode grid.asc -t 0 -o grid.rtin
"$PROGRAM" decode grid.rtin | diff grid.asc -

cat grid.asc | "$PROGRAM" encode /dev/stdin -t 0 -o piped.rtin
cmp grid.rtin piped.rtin

head -c 55 grid.rtin > short.rtin
code=0
"$PROGRAM" decode short.rtin -o short.asc 2> err || code=$?
test "$code" = 1
test ! -e short.asc
echo "terrain: short.rtin: it's cut short" | diff - err
