#!/bin/sh
# Runs the built program, $PROGRAM, with many volunteers at once on a real disk.
set -eu

export STOCKTAKE_DIR=bank
"$PROGRAM" add-shelf A B > /dev/null
"$PROGRAM" deliver A 4:100x120 4:1000 > /dev/null

for volunteer in 1 2 3 4 5 6 7 8; do
  for order in 1 2 3 4 5; do
    "$PROGRAM" handout A 4:25
    "$PROGRAM" move A B 4:1x120
    "$PROGRAM" open B 4:1x120
  done > "out.$volunteer" &
done
wait

# Every entry got a number of its own, and none was lost.
[ "$(cat out.* | cut -d' ' -f1 | sort -u | wc -l)" = 120 ]
"$PROGRAM" stock > stock
diff - stock <<'END'
Shelf  Holds
A      4:60x120
B      4:4800

Size  Diapers
4      12,000
END

# Waits up to 10 seconds for some text to appear in a file.
wait_for() {
  for attempt in $(seq 100); do
    if grep -qF -- "$2" "$1"; then return; fi
    sleep 0.1
  done
  echo "expected '$2' in $1, but got: $(cat "$1")"
  exit 1
}

# A counter hears of a handout from the real inotify, and its death releases a real lock.
"$PROGRAM" begin > /dev/null
mkfifo keys
"$PROGRAM" count B < keys > counter &
counter=$!
exec 3> keys
wait_for counter 'started counting B'
"$PROGRAM" handout B 4:25 > /dev/null
wait_for counter 'handed out 4:25 from B'
"$PROGRAM" handout B 4:99 > /dev/null

# Several people spot that mistake at once, and just one of them gets to void it.
for volunteer in 1 2 3 4; do
  { "$PROGRAM" void 126 2>&1 || [ $? = 1 ]; } > "void.$volunteer" &
  voiders="${voiders:-} $!"
done
for voider in $voiders; do wait "$voider"; done
[ "$(cat void.* | grep -c '^#127 voided #126')" = 1 ]
[ "$(cat void.* | grep -c 'already been voided, by #127')" = 3 ]
wait_for counter '#127 voided #126: handed out 4:99 from B'

"$PROGRAM" status | grep -q 'B .* being counted'
kill -9 "$counter"
wait "$counter" || [ $? = 137 ]
"$PROGRAM" status | grep -q 'B .* needs a recount, since its terminal stopped'

printf '4:4770\ndone\n' | "$PROGRAM" count B > counter
grep -q 'accepted, with an adjustment of 4:-5' counter
"$PROGRAM" close --partial > report
grep -q '5 short' report

# An older copy of the journal is noticed.
cp bank/journal backup
"$PROGRAM" handout B 4:5 > /dev/null
cp backup bank/journal
"$PROGRAM" handout B 4:5 2> error || [ $? = 3 ]
grep -q 'stop at 130, but last-entry says that it reached 131' error
tail -n 1 error | grep -q '^Once this is put right, look at log'
rm bank/last-entry
"$PROGRAM" handout B 4:5 --late > /dev/null
[ "$(cat bank/last-entry)" = 131 ]
