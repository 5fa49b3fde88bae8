; Add a thousand bytes to a CRC, and print it.
        set r3, 1000
again:  crc r2, r2, r3
        sub r3, r3, 1
        bne r3, r0, again
        out r2
        halt
