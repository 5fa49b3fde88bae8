; A hundred frames, each with a slot for sending and one for listening. The two don't fit on the
; strip together, so each says what it uses.

        set r14, 100
frame:  slot 1, 20000
        uses convolve, crc
        set r3, 1000
send:   convolve r4, r3, 0x6d
        crc r2, r2, r3
        sub r3, r3, 1
        bne r3, r0, send

        slot 2, 20000
        uses reverse, distance, saturate
        set r3, 1000
hear:   distance r4, r3, 0x1acffc1d
        saturate r5, r5, r3
        reverse r6, r3, 22
        sub r3, r3, 1
        bne r3, r0, hear
        done

        sub r14, r14, 1
        bne r14, r0, frame
        out r2
        halt
