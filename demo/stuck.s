; Three instructions that fit together on 8 columns, of which two still swap for good. The early
; work puts reverse mid-strip, and it's always in use, so it never moves.
        set r3, 100
early:  interleave r4, r3, 1
        sub r3, r3, 1
        bne r3, r0, early

        set r14, 100
frame:  slot 1, 20000
        uses reverse, distance
        set r3, 1000
search: reverse r4, r3, 1
        distance r5, r3, 1
        sub r3, r3, 1
        bne r3, r0, search

        slot 2, 20000
        uses reverse, saturate
        set r3, 1000
merge:  reverse r4, r3, 1
        saturate r5, r3, 1
        sub r3, r3, 1
        bne r3, r0, merge
        sub r14, r14, 1
        bne r14, r0, frame
        halt
