#!/bin/sh
# Fills the clock of the built program, $PROGRAM, with two billion of the longest rests.
# It's too slow for the gate, so run it by hand: stet build && PROGRAM=$PWD/tmp/main sh slow/clock.sh
set -eu
folder=$(mktemp -d)
trap 'rm -r "$folder"' EXIT
cd "$folder"

status=0
"$PROGRAM" run - --source > report 2> message <<'END' || status=$?
        out 1
again:  slot 0, -1
        rest
        jump again
END
[ "$status" -eq 4 ]
grep -qx "ondemand: the program hadn't halted when the clock was full" message

# Each pass takes 2^32 cycles, and this is the first whose rest ends after 9 * 10^18.
passes=$((9000000000000000000 / 4294967296 + 1))
tr -d , < report > plain
grep -q "^ *0  *$passes  *0  *1  *0  *1\$" plain
grep -q "^with the strip  $((passes * 4294967296))  .* and $((passes * 4294967293)) idle\$" plain
