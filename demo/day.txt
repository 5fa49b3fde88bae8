        cycle  strip     event
        2,756  ddd.....  load distance (lost 1,500, costs 1,500)
        4,256  DDD.....  distance is ready
      183,319  DDD.....  out 0x00b7b100
      185,593  DDDrr...  load reverse (lost 1,008, costs 1,000)
      186,593  DDDRR...  reverse is ready
      187,592  DDDRRsss  load saturate (lost 1,513, costs 1,500)
      189,092  DDDRRSSS  saturate is ready
      447,449  DDDRRSSS  out 0x7022ed88
      451,896  ...RRSSS  evict distance
      451,896  ii.RRSSS  load interleave (lost 1,008, costs 1,000)
      452,896  II.RRSSS  interleave is ready
      491,266  II...SSS  evict reverse
      491,266  II......  evict saturate
      491,266  IIvvvv..  load convolve (lost 34,618, costs 2,000)
      493,266  IIVVVV..  convolve is ready
      877,165  IIVVVV..  out 0x9d661688
      972,078  II......  evict convolve
      972,078  II..cccc  load crc (lost 71,709, costs 2,000)
      974,078  II..CCCC  crc is ready
      975,793  ....CCCC  evict interleave
      975,793  vvvvCCCC  load convolve (lost 2,014, costs 2,000)
      977,793  VVVVCCCC  convolve is ready
    2,219,785  VVVVCCCC  out 0xf0e8dd9c
    2,258,467  VVVV....  evict crc
    2,258,467  VVVVddd.  load distance (lost 21,096, costs 1,500)
    2,259,967  VVVVDDD.  distance is ready
    2,423,692  VVVVDDD.  out 0xf0edc0b9

instruction   loads  in hardware  in software  cycles lost
I interleave      1       31,062       28,938      810,264
R reverse         1       19,944           56        1,344
D distance        2       38,013        1,987       23,844
S saturate        1       19,873          127        2,159
V convolve        2      118,978        1,022       38,836
C crc             1       57,825        2,191       72,303

software alone  11,530,654  cycles
with the strip   2,423,694  cycles, 3,125 of them stalled by loads
time saved       9,106,960  cycles (79.0%)
