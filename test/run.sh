#!/bin/sh
# Runs the built program, $PROGRAM, with many volunteers at once on a real disk.
set -eu

export STOCKTAKE_DIR=bank
"$PROGRAM" add-shelf A B > /dev/null
"$PROGRAM" deliver A 4:100x120 4:1000 > /dev/null

for volunteer in 1 2 3 4 5 6 7 8; do
  for order in 1 2 3 4 5; do
    "$PROGRAM" handout A 4:25
    "$PROGRAM" move A B 4:1x120
    "$PROGRAM" open B 4:1x120
  done > "out.$volunteer" &
done
wait

# Every entry got a number of its own, and none was lost.
[ "$(cat out.* | cut -d' ' -f1 | sort -u | wc -l)" = 120 ]
"$PROGRAM" stock > stock
diff - stock <<'END'
Shelf  Holds
A      4:60x120
B      4:4800

Size  Diapers
4      12,000
END
