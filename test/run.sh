#!/bin/sh
# Tests the built program, $PROGRAM, on the demos. It runs in an empty folder.
set -eu
demo=$(dirname "$0")/../demo

# This is the first run in README.md.
"$PROGRAM" run "$demo/first.s" --source > first
diff "$demo/first.txt" first

"$PROGRAM" assemble "$demo/day.s" > day.bin
"$PROGRAM" run day.bin > with_strip
diff "$demo/day.txt" with_strip

# With no strip, the results are the same, and the time is what was reported for software alone.
"$PROGRAM" run - --columns 0 < day.bin > without
[ "$(grep -o 'out 0x.*' with_strip)" = "$(grep -o 'out 0x.*' without)" ]
reported=$(awk '/^software alone/ { print $3 }' with_strip)
[ "$reported" = "$(awk '/^with the strip/ { print $4 }' without)" ]

# These are the figures that README.md gives for the frames, with `uses` and without.
"$PROGRAM" run "$demo/frame.s" --source > frames
grep -q '^with the strip   2,497,503 ' frames
grep -qx '   1    100     0  12,844         100       82,003' frames
grep -qx '   2    100     0  12,128         100       62,003' frames
grep -v '^ *uses ' "$demo/frame.s" > unnamed.s
status=0
"$PROGRAM" run unnamed.s --source > frames 2> message || status=$?
[ "$status" -eq 5 ]
grep -qx 'ondemand: 168 slots were late' message
grep -q '^with the strip   7,521,604 ' frames

# Slots that are too short to repay their loads are slower with `uses`.
sed 's/r3, 1000/r3, 100/' "$demo/frame.s" | "$PROGRAM" run - --source > frames
grep -q '^with the strip    936,291 ' frames
sed 's/r3, 1000/r3, 100/' unnamed.s | "$PROGRAM" run - --source > frames
grep -q '^with the strip    678,354 ' frames

# These are its figures for frames that keep their pace, and for the same frames with no rests.
"$PROGRAM" run "$demo/paced.s" --source > frames
grep -qx 'with the strip  1,200,004  cycles, 15,250 of them stalled by loads and 465,313 idle' frames
[ "$(grep -c '  load ' frames)" -eq 40 ]
sed 's/rest$/done/' "$demo/paced.s" | "$PROGRAM" run - --source > frames
[ "$(grep -c '  load ' frames)" -eq 2 ]

# Each frame begins exactly 40,000 cycles after the last.
awk '{ print } /slot 1,/ { print "out 0" }' "$demo/paced.s" | "$PROGRAM" run - --source > frames
[ "$(awk '/out 0x00000000/ { print $1 }' frames | tr -d ,)" = "$(seq -f %.0f 3 40000 1160003)" ]

# This is its example of instructions that fit together and still swap, but only after early work.
"$PROGRAM" run "$demo/stuck.s" --source > frames
[ "$(grep -c '  load ' frames)" -eq 202 ]
[ "$(grep -cE 'IIRR(DDD|SSS)\.' frames)" -eq 200 ]
sed 's/interleave r4, r3, 1//' "$demo/stuck.s" | "$PROGRAM" run - --source > frames
[ "$(grep -c '  load ' frames)" -eq 3 ]
grep -q RRDDDSSS frames

# A report that can't be written isn't taken for a success.
if [ -c /dev/full ]; then
  status=0
  "$PROGRAM" run day.bin > /dev/full 2> message || status=$?
  [ "$status" -eq 3 ]
  grep -q 'the output is incomplete' message
fi

# A load is shown as ready while the program is still running, even if nothing else is printed.
printf 'again: crc r1, r1, 1\njump again\n' | "$PROGRAM" assemble - > endless.bin
: > so_far
timeout 60 "$PROGRAM" run endless.bin > so_far &
running=$!
until grep -q 'crc is ready' so_far; do
  kill -0 "$running"
  sleep 0.1
done
kill "$running"
wait "$running" 2> /dev/null || true
