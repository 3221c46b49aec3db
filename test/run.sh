#!/bin/sh
# Runs the built program, $PROGRAM, on this machine's /proc, with nobody waiting for a lock.
set -eu

mkdir news
"$PROGRAM" news --duration 200ms > out
grep -qF 'Nobody was seen waiting' out

code=0
"$PROGRAM" missing 2> err || code=$?
test "$code" = 2
grep -qF 'no such file or folder' err

"$PROGRAM" --help | grep -qF usage
"$PROGRAM" --help | grep -qF -- --parents
