        cycle  strip     event
        2,756  ddd.....  load distance (lost 1,500, costs 1,500)
        4,256  DDD.....  distance is ready
      183,319  DDD.....  out 0x00b7b100
      185,593  DDDrr...  load reverse (lost 1,008, costs 1,000)
      186,593  DDDRR...  reverse is ready
      187,592  DDDRRsss  load saturate (lost 1,513, costs 1,500)
      189,092  DDDRRSSS  saturate is ready
      447,449  DDDRRSSS  out 0x7022ed88
      451,896  ...RRSSS  evict distance
      451,896  ii.RRSSS  load interleave (lost 1,008, costs 1,000)
      452,896  II.RRSSS  interleave is ready
      475,414  II...SSS  evict reverse
      475,414  II......  evict saturate
      475,414  IIvvvv..  load convolve (lost 21,660, costs 2,000)
      477,414  IIVVVV..  convolve is ready
      863,526  IIVVVV..  out 0x9d661688
      921,479  ..VVVV..  evict interleave
      921,479  ........  evict convolve
      921,479  cccc....  load crc (lost 43,989, costs 2,000)
      923,479  CCCC....  crc is ready
      925,876  CCCCvvvv  load convolve (lost 2,014, costs 2,000)
      927,876  CCCCVVVV  convolve is ready
    2,187,928  CCCCVVVV  out 0xf0e8dd9c
    2,226,610  ....VVVV  evict crc
    2,226,610  ddd.VVVV  load distance (lost 21,096, costs 1,500)
    2,228,110  DDD.VVVV  distance is ready
    2,391,835  DDD.VVVV  out 0xf0edc0b9

instruction   loads  in hardware  in software  cycles lost
I interleave      1       30,615       29,385      822,780
R reverse         1       19,944           56        1,344
D distance        2       38,013        1,987       23,844
S saturate        1       19,873          127        2,159
V convolve        2      119,319          681       25,878
C crc             1       58,667        1,349       44,517

software alone  11,530,654  cycles
with the strip   2,391,837  cycles, 3,125 of them stalled by loads
time saved       9,138,817  cycles (79.3%)
