#!/bin/sh
# Tests the built program, $PROGRAM, on the demo. It runs in an empty folder.
set -eu
demo=$(dirname "$0")/../demo

"$PROGRAM" assemble "$demo/day.s" > day.bin
"$PROGRAM" run day.bin > with_strip
diff "$demo/day.txt" with_strip

# With no strip, the results are the same, and the time is what was reported for software alone.
"$PROGRAM" run - --columns 0 < day.bin > without
[ "$(grep -o 'out 0x.*' with_strip)" = "$(grep -o 'out 0x.*' without)" ]
reported=$(awk '/^software alone/ { print $3 }' with_strip)
[ "$reported" = "$(awk '/^with the strip/ { print $4 }' without)" ]

# A report that can't be written isn't taken for a success.
if [ -c /dev/full ]; then
  status=0
  "$PROGRAM" run day.bin > /dev/full 2> message || status=$?
  [ "$status" -eq 3 ]
  grep -q 'the output is incomplete' message
fi

# A load is shown as ready while the program is still running, even if nothing else is printed.
printf 'again: crc r1, r1, 1\njump again\n' | "$PROGRAM" assemble - > endless.bin
: > so_far
timeout 60 "$PROGRAM" run endless.bin > so_far &
running=$!
until grep -q 'crc is ready' so_far; do
  kill -0 "$running"
  sleep 0.1
done
kill "$running"
wait "$running" 2> /dev/null || true
