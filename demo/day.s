; A day at a radio tower, in five shifts that each want different instructions.
; r1 is a stream of made-up samples, r2 is a shift's result, and r3 counts down its work.

        set r1, 1

; Night: search the noise for a sync word, and add up how far off each sample is.
        set r3, 20000
night:  call r15, sample
        distance r4, r1, 0x1acffc1d
        sub r3, r3, 1
        add r2, r2, r4
        bne r3, r0, night

; A lone status message isn't worth a load, so its CRC stays in software.
        set r3, 16
status: crc r2, r2, r3
        sub r3, r3, 1
        bne r3, r0, status
        out r2

; Morning: calls come in. Put the FFT's bins in order, and combine repeated soft bits in them.
        set r3, 20000
morning: call r15, sample
        reverse r4, r3, 22
        load r5, r4, 0
        saturate r5, r5, r1
        store r5, r4, 0
        xor r2, r2, r5
        sub r3, r3, 1
        bne r3, r0, morning
        out r2

; Noon: send data, with a convolutional code whose two streams are interleaved.
        set r3, 30000
noon:   call r15, sample
        convolve r4, r1, 0x6d
        convolve r5, r1, 0x4f
        sub r3, r3, 1
        interleave r4, r4, r5
        xor r2, r2, r4
        bne r3, r0, noon
        out r2

; Evening: add a CRC too. That makes ten columns in all, so one instruction has to go without.
        set r3, 30000
evening: call r15, sample
        crc r2, r2, r1
        convolve r4, r1, 0x6d
        convolve r5, r1, 0x4f
        shr r6, r1, 8
        crc r2, r2, r6
        interleave r4, r4, r5
        xor r7, r7, r4
        sub r3, r3, 1
        bne r3, r0, evening
        xor r2, r2, r7
        out r2

; Night again.
        set r3, 20000
late:   call r15, sample
        distance r4, r1, 0x1acffc1d
        sub r3, r3, 1
        add r2, r2, r4
        bne r3, r0, late
        out r2
        halt

sample: mul r1, r1, 1664525
        add r1, r1, 1013904223
        jump r15
