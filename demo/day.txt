        cycle  strip     event
        2,756  ddd.....  load distance (lost 1,500, costs 1,500)
        4,256  DDD.....  distance is ready
      183,319  DDD.....  out 0x00b7b100
      185,593  DDDrr...  load reverse (lost 1,008, costs 1,000)
      186,593  DDDRR...  reverse is ready
      187,592  DDDRRsss  load saturate (lost 1,513, costs 1,500)
      189,092  DDDRRSSS  saturate is ready
      447,449  DDDRRSSS  out 0x7022ed88
      451,896  ...RRSSS  evict distance
      451,896  ii.RRSSS  load interleave (lost 1,008, costs 1,000)
      452,896  II.RRSSS  interleave is ready
      491,038  II...SSS  evict reverse
      491,038  II......  evict saturate
      491,038  IIvvvv..  load convolve (lost 34,428, costs 2,000)
      493,038  IIVVVV..  convolve is ready
      876,966  IIVVVV..  out 0x9d661688
    3,516,969  IIVVVV..  out 0xf0e8dd9c
    3,544,431  II......  evict convolve
    3,544,431  IIddd...  load distance (lost 14,976, costs 1,500)
    3,545,931  IIDDD...  distance is ready
    3,714,246  IIDDD...  out 0xf0edc0b9

instruction   loads  in hardware  in software  cycles lost
I interleave      1       59,957           43        1,204
R reverse         1       19,944           56        1,344
D distance        2       38,523        1,477       17,724
S saturate        1       19,873          127        2,159
V convolve        1      119,061          939       35,682
C crc             0            0       60,016    1,980,528

software alone  11,530,654  cycles
with the strip   3,714,248  cycles, 2,125 of them stalled by loads
time saved       7,816,406  cycles (67.8%)
