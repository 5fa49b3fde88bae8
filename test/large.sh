#!/bin/sh
# Runs a large program, and a long one, through the built program, $PROGRAM.
set -eu

# A million instructions, each with a label.
awk 'BEGIN { for (i = 0; i < 1000000; i++) print "at_" i ": crc r1, r1, at_" i; print "halt" }' > large.s
"$PROGRAM" assemble large.s > large.bin
[ "$(wc -c < large.bin)" -eq 8000008 ]
"$PROGRAM" run large.bin --columns 64 > report
grep -q '^software alone  38,000,001 ' report
"$PROGRAM" run large.s --source --columns 64 | cmp - report
tr '\n' '\r' < large.s | "$PROGRAM" assemble - | cmp - large.bin
awk '{ printf "%s\r\n", $0 }' large.s | "$PROGRAM" assemble - | cmp - large.bin

# Two instructions take turns on a strip that has room for one, a hundred thousand times. Each
# turn outlasts the half-life of demand, so each causes a swap.
"$PROGRAM" assemble - > swaps.bin <<'END'
        set r3, 100000
round:  set r2, 200
first:  crc r1, r1, r2
        sub r2, r2, 1
        bne r2, r0, first
        set r2, 200
second: convolve r4, r1, 0x6d
        sub r2, r2, 1
        bne r2, r0, second
        sub r3, r3, 1
        bne r3, r0, round
        halt
END
"$PROGRAM" run swaps.bin --columns 4 --column-cycles 2 > history
[ "$(grep -c '  load ' history)" -eq 200000 ]
[ "$(grep -c '  evict ' history)" -eq 199999 ]
grep -q '^software alone  1,680,400,002 ' history

# Two million slots, of which every other one is late.
status=0
"$PROGRAM" run - --source > history 2> message <<'END' || status=$?
        set r3, 1000000
frame:  slot 0, 1
        slot 15, 2
        sub r3, r3, 1
        bne r3, r0, frame
        halt
END
[ "$status" -eq 5 ]
[ "$(grep -c ' is late ' history)" -eq 1000000 ]
grep -qx '   0  1,000,000          0      1           0            1' history
grep -qx '  15  1,000,000  1,000,000      4   1,000,000            4' history

# A million of the longest rests, each with two million halvings of demand before the next crc.
timeout 60 "$PROGRAM" run - --source --column-cycles 1 > history <<'END'
        set r3, 1000000
frame:  rest
        slot 0, -1
        crc r1, r1, r3
        sub r3, r3, 1
        bne r3, r0, frame
        rest
        halt
END
grep -q '^with the strip  4,294,967,295,000,003 ' history
