        cycle  strip     event
        2,441  cccc....  load crc (lost 2,013, costs 2,000)
        4,441  CCCC....  crc is ready
        8,966  CCCC....  out 0x00337b82

instruction   loads  in hardware  in software  cycles lost
I interleave      0            0            0            0
R reverse         0            0            0            0
D distance        0            0            0            0
S saturate        0            0            0            0
V convolve        0            0            0            0
C crc             1          901           99        3,267

software alone  40,003  cycles
with the strip   8,968  cycles, 500 of them stalled by loads
time saved      31,035  cycles (77.6%)
