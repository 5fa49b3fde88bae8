// The whole report that the command prints as the strip learns from wasted loads.
import server/scenarios
import ./command { bytes_of, expect_report }
import ./sources { Turn, in_rounds }

test "a need grows to 256 loads, and a wasted load is still reported there" with scenarios {
  turns = [Turn { specials: [:crc], passes: 600 }, Turn { specials: [:convolve], passes: 600 }]
  expected = """
            cycle  strip  event
            2,443  cccc   load crc (lost 2,013, costs 2,000)
            4,443  CCCC   crc is ready
           28,364  ....   evict crc
           28,364  vvvv   load convolve (lost 19,342, costs 2,000)
           30,364  VVVV   convolve is ready
           42,376  ....   evict convolve (saved 2,128, now needs 4,000)
           42,376  cccc   load crc (lost 9,735, costs 2,000)
           44,376  CCCC   crc is ready
           62,535  ....   evict crc
           62,535  vvvv   load convolve (lost 14,972, costs 2,000)
           64,535  VVVV   convolve is ready
           84,172  ....   evict convolve
           84,172  cccc   load crc (lost 15,741, costs 2,000)
           86,172  CCCC   crc is ready
          100,925  ....   evict crc (saved 2,805, now needs 4,000)
          100,925  vvvv   load convolve (lost 12,502, costs 2,000)
          102,925  VVVV   convolve is ready
          123,637  ....   evict convolve
          123,637  cccc   load crc (lost 16,467, costs 2,000)
          125,637  CCCC   crc is ready
          138,212  ....   evict crc (saved 2,079, now needs 8,000)
          138,212  vvvv   load convolve (lost 10,678, costs 2,000)
          140,212  VVVV   convolve is ready
          160,708  ....   evict convolve
          160,708  cccc   load crc (lost 16,170, costs 2,000)
          162,708  CCCC   crc is ready
          177,950  ....   evict crc (saved 2,376, now needs 16,000)
          177,950  vvvv   load convolve (lost 12,958, costs 2,000)
          179,950  VVVV   convolve is ready
          201,106  ....   evict convolve
          201,106  cccc   load crc (lost 16,863, costs 2,000)
          203,106  CCCC   crc is ready
          216,173  ....   evict crc (saved 1,683, now needs 32,000)
          216,173  vvvv   load convolve (lost 11,134, costs 2,000)
          218,173  VVVV   convolve is ready
          290,405  ....   evict convolve
          290,405  cccc   load crc (lost 55,902, costs 2,000)
          292,405  CCCC   crc is ready
          308,691  ....   evict crc (saved 2,244, now needs 64,000)
          308,691  vvvv   load convolve (lost 13,870, costs 2,000)
          310,691  VVVV   convolve is ready
          434,839  ....   evict convolve
          434,839  cccc   load crc (lost 95,931, costs 2,000)
          436,839  CCCC   crc is ready
          452,558  ....   evict crc (saved 1,815, now needs 128,000)
          452,558  vvvv   load convolve (lost 13,414, costs 2,000)
          454,558  VVVV   convolve is ready
          658,240  ....   evict convolve
          658,240  cccc   load crc (lost 157,047, costs 2,000)
          660,240  CCCC   crc is ready
          674,747  ....   evict crc (saved 99, now needs 256,000)
          674,747  vvvv   load convolve (lost 12,502, costs 2,000)
          676,747  VVVV   convolve is ready
        1,009,491  ....   evict convolve
        1,009,491  cccc   load crc (lost 256,014, costs 2,000)
        1,011,491  CCCC   crc is ready
        1,026,001  ....   evict crc (saved 132, now needs 512,000)
        1,026,001  vvvv   load convolve (lost 12,502, costs 2,000)
        1,028,001  VVVV   convolve is ready
        1,695,583  ....   evict convolve
        1,695,583  cccc   load crc (lost 512,886, costs 2,000)
        1,697,583  CCCC   crc is ready
        1,712,669  ....   evict crc (saved 660, now needs 512,000)
        1,712,669  vvvv   load convolve (lost 12,958, costs 2,000)
        1,714,669  VVVV   convolve is ready
        2,383,255  ....   evict convolve
        2,383,255  cccc   load crc (lost 513,744, costs 2,000)
        2,385,255  CCCC   crc is ready
        2,398,985  ....   evict crc (saved 0, now needs 512,000)
        2,398,985  vvvv   load convolve (lost 12,046, costs 2,000)
        2,400,985  VVVV   convolve is ready

    instruction   loads  in hardware  in software  cycles lost
    I interleave      0            0            0            0
    R reverse         0            0            0            0
    D distance        0            0            0            0
    S saturate        0            0            0            0
    V convolve       12       55,399        4,601      174,838
    C crc            12        1,189       58,811    1,940,763

    software alone  5,040,602  cycles
    with the strip  2,737,250  cycles, 12,000 of them stalled by loads
    time saved      2,303,352  cycles (45.7%)
    """
  expect_report(bytes_of(in_rounds(100, turns)), "--columns 4", expected)
}

test "turns that end as their loads do leave one instruction on the strip" with scenarios {
  turns = [
    Turn { specials: [:crc], passes: 62, pause: 100 },
    Turn { specials: [:convolve], passes: 62, pause: 100 },
  ]
  expected = """
            cycle  strip  event
           14,704  cccc   load crc (lost 2,013, costs 2,000)
           16,704  CCCC   crc is ready
           28,432  ....   evict crc (saved 0, now needs 4,000)
           28,432  vvvv   load convolve (lost 2,014, costs 2,000)
           30,432  VVVV   convolve is ready
           73,115  ....   evict convolve (saved 2,432, now needs 4,000)
           73,115  cccc   load crc (lost 4,026, costs 2,000)
           75,115  CCCC   crc is ready
          113,458  ....   evict crc (saved 2,046, now needs 8,000)
          113,458  vvvv   load convolve (lost 4,142, costs 2,000)
          115,458  VVVV   convolve is ready
          214,557  ....   evict convolve
          214,557  cccc   load crc (lost 8,118, costs 2,000)
          216,557  CCCC   crc is ready
          228,526  ....   evict crc (saved 0, now needs 16,000)
          228,526  vvvv   load convolve (lost 2,014, costs 2,000)
          230,526  VVVV   convolve is ready
          438,785  ....   evict convolve
          438,785  cccc   load crc (lost 16,302, costs 2,000)
          440,785  CCCC   crc is ready
          452,754  ....   evict crc (saved 0, now needs 32,000)
          452,754  vvvv   load convolve (lost 2,014, costs 2,000)
          454,754  VVVV   convolve is ready
          884,022  ....   evict convolve
          884,022  cccc   load crc (lost 32,703, costs 2,000)
          886,022  CCCC   crc is ready
          897,750  ....   evict crc (saved 0, now needs 64,000)
          897,750  vvvv   load convolve (lost 2,014, costs 2,000)
          899,750  VVVV   convolve is ready
        1,770,313  ....   evict convolve
        1,770,313  cccc   load crc (lost 65,406, costs 2,000)
        1,772,313  CCCC   crc is ready
        1,784,282  ....   evict crc (saved 0, now needs 128,000)
        1,784,282  vvvv   load convolve (lost 2,014, costs 2,000)
        1,786,282  VVVV   convolve is ready

    instruction   loads  in hardware  in software  cycles lost
    I interleave      0            0            0            0
    R reverse         0            0            0            0
    D distance        0            0            0            0
    S saturate        0            0            0            0
    V convolve        6        5,784          416       15,808
    C crc             6           62        6,138      202,554

    software alone  3,013,802  cycles
    with the strip  2,780,364  cycles, 6,000 of them stalled by loads
    time saved        233,438  cycles (7.7%)
    """
  expect_report(bytes_of(in_rounds(100, turns)), "--columns 4", expected)
}

test "a load that saves one run less than twice its time is wasted" with scenarios {
  turns = [
    Turn { specials: [:crc], passes: 14 },
    Turn { specials: [:convolve], passes: 40 },
    Turn { specials: [:crc], passes: 127 },
  ]
  expected = """
            cycle  strip  event
              163  cccc   load crc (lost 132, costs 132)
              295  CCCC   crc is ready
            1,131  ....   evict crc (saved 231, now needs 264)
            1,131  vvvv   load convolve (lost 684, costs 132)
            1,263  VVVV   convolve is ready
            2,795  ....   evict convolve
            2,795  cccc   load crc (lost 1,188, costs 132)
            2,927  CCCC   crc is ready

    instruction   loads  in hardware  in software  cycles lost
    I interleave      0            0            0            0
    R reverse         0            0            0            0
    D distance        0            0            0            0
    S saturate        0            0            0            0
    V convolve        1           19           21          798
    C crc             2           95           46        1,518

    software alone  7,410  cycles
    with the strip  3,215  cycles, 99 of them stalled by loads
    time saved      4,195  cycles (56.6%)
    """
  expect_report(bytes_of(in_rounds(1, turns)), "--columns 4 --column-cycles 33", expected)
}

test "a load that saves exactly twice its time isn't wasted" with scenarios {
  turns = [
    Turn { specials: [:crc], passes: 15 },
    Turn { specials: [:convolve], passes: 40 },
    Turn { specials: [:crc], passes: 127 },
  ]
  expected = """
            cycle  strip  event
              163  cccc   load crc (lost 132, costs 132)
              295  CCCC   crc is ready
            1,178  ....   evict crc
            1,178  vvvv   load convolve (lost 722, costs 132)
            1,310  VVVV   convolve is ready
            2,799  ....   evict convolve
            2,799  cccc   load crc (lost 1,155, costs 132)
            2,931  CCCC   crc is ready

    instruction   loads  in hardware  in software  cycles lost
    I interleave      0            0            0            0
    R reverse         0            0            0            0
    D distance        0            0            0            0
    S saturate        0            0            0            0
    V convolve        1           18           22          836
    C crc             2           97           45        1,485

    software alone  7,450  cycles
    with the strip  3,222  cycles, 99 of them stalled by loads
    time saved      4,228  cycles (56.8%)
    """
  expect_report(bytes_of(in_rounds(1, turns)), "--columns 4 --column-cycles 33", expected)
}

test "a load that pays off puts the need back" with scenarios {
  turns = [
    Turn { specials: [:crc], passes: 62, pause: 100 },
    Turn { specials: [:convolve], passes: 383, pause: 100 },
    Turn { specials: [:crc], passes: 127, pause: 100 },
    Turn { specials: [:convolve], passes: 383, pause: 100 },
    Turn { specials: [:crc], passes: 639, pause: 100 },
    Turn { specials: [:convolve], passes: 383, pause: 100 },
    Turn { specials: [:crc], passes: 98, pause: 100 },
    Turn { specials: [:convolve], passes: 383, pause: 100 },
  ]
  expected = """
            cycle  strip  event
           14,704  cccc   load crc (lost 2,013, costs 2,000)
           16,704  CCCC   crc is ready
           28,432  ....   evict crc (saved 0, now needs 4,000)
           28,432  vvvv   load convolve (lost 2,014, costs 2,000)
           30,432  VVVV   convolve is ready
          125,943  ....   evict convolve
          125,943  cccc   load crc (lost 4,026, costs 2,000)
          127,943  CCCC   crc is ready
          140,635  ....   evict crc (saved 0, now needs 8,000)
          140,635  vvvv   load convolve (lost 2,014, costs 2,000)
          142,635  VVVV   convolve is ready
          267,307  ....   evict convolve
          267,307  cccc   load crc (lost 8,019, costs 2,000)
          269,307  CCCC   crc is ready
          370,657  ....   evict crc
          370,657  vvvv   load convolve (lost 3,382, costs 2,000)
          372,657  VVVV   convolve is ready
          454,799  ....   evict convolve
          454,799  cccc   load crc (lost 3,201, costs 2,000)
          456,799  CCCC   crc is ready
          468,527  ....   evict crc (saved 0, now needs 4,000)
          468,527  vvvv   load convolve (lost 2,014, costs 2,000)
          470,527  VVVV   convolve is ready

    instruction   loads  in hardware  in software  cycles lost
    I interleave      0            0            0            0
    R reverse         0            0            0            0
    D distance        0            0            0            0
    S saturate        0            0            0            0
    V convolve        4        1,256          276       10,488
    C crc             4          389          537       17,721

    software alone  598,526  cycles
    with the strip  536,637  cycles, 4,000 of them stalled by loads
    time saved       61,889  cycles (10.3%)
    """
  expect_report(bytes_of(in_rounds(1, turns)), "--columns 4", expected)
}

test "each victim is judged for itself, and its need holds beside free columns" with scenarios {
  turns = [
    Turn { specials: [:interleave], passes: 256, pause: 100 },
    Turn { specials: [:reverse], passes: 45, pause: 100 },
    Turn { specials: [:crc], passes: 256, pause: 100 },
    Turn { specials: [:interleave, :reverse], passes: 256, pause: 100 },
  ]
  expected = """
            cycle  strip  event
            8,391  ii..   load interleave (lost 1,008, costs 1,000)
            9,391  II..   interleave is ready
           63,257  IIrr   load reverse (lost 1,008, costs 1,000)
           64,257  IIRR   reverse is ready
           82,512  ..RR   evict interleave
           82,512  ....   evict reverse (saved 0, now needs 2,000)
           82,512  cccc   load crc (lost 2,508, costs 2,000)
           84,512  CCCC   crc is ready
          145,375  ....   evict crc
          145,375  ii..   load interleave (lost 2,744, costs 1,000)
          146,375  II..   interleave is ready
          146,403  IIrr   load reverse (lost 2,424, costs 1,000)
          147,403  IIRR   reverse is ready

    instruction   loads  in hardware  in software  cycles lost
    I interleave      2          371          141        3,948
    R reverse         2          151          150        3,600
    D distance        0            0            0            0
    S saturate        0            0            0            0
    V convolve        0            0            0            0
    C crc             1          173           83        2,739

    software alone  197,965  cycles
    with the strip  178,530  cycles, 1,500 of them stalled by loads
    time saved       19,435  cycles (9.8%)
    """
  expect_report(bytes_of(in_rounds(1, turns)), "--columns 4", expected)
}

test "an eviction that's only a move is judged too" with scenarios {
  turns = [
    Turn { specials: [:reverse], passes: 100 },
    Turn { specials: [:convolve], passes: 24 },
    Turn { specials: [:crc, :crc, :convolve], passes: 639 },
  ]
  expected = """
            cycle  strip     event
            1,179  rr......  load reverse (lost 1,008, costs 1,000)
            2,179  RR......  reverse is ready
            6,894  RRvvvv..  load convolve (lost 2,014, costs 2,000)
            8,894  RRVVVV..  convolve is ready
           13,024  ..VVVV..  evict reverse (saved 744, now needs 2,000)
           13,024  ........  evict convolve (saved 1,976, now needs 4,000)
           13,024  cccc....  load crc (lost 6,237, costs 2,000)
           15,024  CCCC....  crc is ready
           19,326  CCCCvvvv  load convolve (lost 4,028, costs 2,000)
           21,326  CCCCVVVV  convolve is ready

    instruction   loads  in hardware  in software  cycles lost
    I interleave      0            0            0            0
    R reverse         1           31           69        1,656
    D distance        0            0            0            0
    S saturate        0            0            0            0
    V convolve        2          458          205        7,790
    C crc             1        1,064          214        7,062

    software alone  80,546  cycles
    with the strip  23,375  cycles, 1,750 of them stalled by loads
    time saved      57,171  cycles (71.0%)
    """
  expect_report(bytes_of(in_rounds(1, turns)), "--columns 8", expected)
}

test "a run with no wasted load is as it would be without learning" with scenarios {
  turns = [Turn { specials: [:crc], passes: 4096 }, Turn { specials: [:convolve], passes: 4096 }]
  expected = """
            cycle  strip  event
            2,443  cccc   load crc (lost 2,013, costs 2,000)
            4,443  CCCC   crc is ready
           65,252  ....   evict crc
           65,252  vvvv   load convolve (lost 42,142, costs 2,000)
           67,252  VVVV   convolve is ready
          127,472  ....   evict convolve
          127,472  cccc   load crc (lost 42,339, costs 2,000)
          129,472  CCCC   crc is ready
          185,031  ....   evict crc
          185,031  vvvv   load convolve (lost 40,774, costs 2,000)
          187,031  VVVV   convolve is ready
          246,839  ....   evict convolve
          246,839  cccc   load crc (lost 41,910, costs 2,000)
          248,839  CCCC   crc is ready
          301,797  ....   evict crc
          301,797  vvvv   load convolve (lost 38,494, costs 2,000)
          303,797  VVVV   convolve is ready

    instruction   loads  in hardware  in software  cycles lost
    I interleave      0            0            0            0
    R reverse         0            0            0            0
    D distance        0            0            0            0
    S saturate        0            0            0            0
    V convolve        3        8,988        3,300      125,400
    C crc             3        9,560        2,728       90,024

    software alone  1,032,212  cycles
    with the strip    312,984  cycles, 3,000 of them stalled by loads
    time saved        719,228  cycles (69.7%)
    """
  expect_report(bytes_of(in_rounds(3, turns)), "--columns 4", expected)
}
