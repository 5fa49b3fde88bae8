; Thirty frames that keep their pace, each 40,000 cycles after the last. An instruction between a
; `rest` and the next `slot` would put off every later frame, so the loop's own count and branch are
; inside the second slot, and its `rest` comes at the top.

        set r14, 30
frame:  rest
        slot 1, 20000
        set r3, 300
send:   convolve r4, r3, 0x6d
        crc r2, r2, r3
        sub r3, r3, 1
        bne r3, r0, send
        rest

        slot 2, 20000
        set r3, 300
hear:   distance r4, r3, 0x1acffc1d
        saturate r5, r5, r3
        reverse r6, r3, 22
        sub r3, r3, 1
        bne r3, r0, hear
        sub r14, r14, 1
        bne r14, r0, frame
        rest

        out r2
        halt
