#!/bin/sh
# Runs the built program, $PROGRAM, on this machine's /proc, with nobody waiting for a lock.
set -eu

mkdir news
"$PROGRAM" news --duration 200ms > out
grep -qF 'Nobody was seen waiting' out

# Samples are at least 50 ms apart, but for the last. A burst came only in some runs.
for run in $(seq 30); do "$PROGRAM" news -d 2s > "out-$run" 2> /dev/null & done
wait
for run in $(seq 30); do
  test "$(sed -n 's/.*, in \([0-9]*\) samples\.$/\1/p' "out-$run")" -le 41
done

code=0
"$PROGRAM" missing 2> err || code=$?
test "$code" = 2
grep -qF 'no such file or folder' err

"$PROGRAM" --help | grep -qF usage
"$PROGRAM" --help | grep -qF -- --parents
