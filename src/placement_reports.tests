// The whole report that the command prints for where a load goes, and what it evicts.
import server/scenarios
import ./command { expect_report }
import ./sources { counted_loop }
import ./special { Special }

test "two instructions that fit together settle, in place of one that's idle" with scenarios {
  program = """
            set r3, 100
    w:      interleave r4, r3, 1
            sub r3, r3, 1
            bne r3, r0, w
            set r14, 100
    f:      slot 1, 6000
            uses convolve
            set r3, 1000
    a:      convolve r4, r3, 1
            sub r3, r3, 1
            bne r3, r0, a
            slot 2, 6000
            uses crc
            set r3, 1000
    b:      crc r4, r3, 1
            sub r3, r3, 1
            bne r3, r0, b
            sub r14, r14, 1
            bne r14, r0, f
            halt
    """
  expected = """
            cycle  strip     event
            1,153  ii......  load interleave (lost 1,008, costs 1,000)
            2,153  II......  interleave is ready
            4,627  IIvvvv..  load convolve (lost 2,014, costs 2,000)
            6,627  IIVVVV..  convolve is ready
           10,315  IIVVVV..  slot 1 is late (took 8,023, deadline 6,000, lost 3,344, stalled 500)
           12,758  II......  evict convolve
           12,758  IIcccc..  load crc (lost 2,013, costs 2,000)
           14,758  IICCCC..  crc is ready
           19,283  IICCCC..  slot 2 is late (took 8,968, deadline 6,000, lost 3,267, stalled 500)
           21,618  ..CCCC..  evict interleave (saved 1,120, now needs 2,000)
           21,618  ........  evict crc
           21,618  vvvv....  load convolve (lost 2,014, costs 2,000)
           23,618  VVVV....  convolve is ready
           27,306  VVVV....  slot 1 is late (took 8,023, deadline 6,000, lost 3,344, stalled 500)
           29,749  VVVVcccc  load crc (lost 2,013, costs 2,000)
           31,749  VVVVCCCC  crc is ready
           36,274  VVVVCCCC  slot 2 is late (took 8,968, deadline 6,000, lost 3,267, stalled 500)

    instruction   loads  in hardware  in software  cycles lost
    I interleave      1           40           60        1,680
    R reverse         0            0            0            0
    D distance        0            0            0            0
    S saturate        0            0            0            0
    V convolve        2       99,824          176        6,688
    C crc             2       99,802          198        6,534

    slot  count  late  worst  late alone  worst alone
       1    100     2  8,023         100       44,003
       2    100     2  8,968         100       40,006

    software alone  8,404,003  cycles
    with the strip    918,863  cycles, 2,250 of them stalled by loads
    time saved      7,485,140  cycles (89.1%)
    """
  expect_report(program, "--source", expected, 5, "4 slots were late")
}

test "two that fit together settle with no uses, where other work lets their demand fade"
    with scenarios {
  program = """
            set r3, 100
    w:      interleave r4, r3, 1
            sub r3, r3, 1
            bne r3, r0, w
            set r14, 100
    f:      set r3, 300
    a:      convolve r4, r3, 1
            call r15, pause
            sub r3, r3, 1
            bne r3, r0, a
            set r3, 300
    b:      crc r4, r3, 1
            call r15, pause
            sub r3, r3, 1
            bne r3, r0, b
            sub r14, r14, 1
            bne r14, r0, f
            halt
    pause:  set r13, 100
    p:      sub r13, r13, 1
            bne r13, r0, p
            jump r15
    """
  expected = """
            cycle  strip     event
            1,153  ii......  load interleave (lost 1,008, costs 1,000)
            2,153  II......  interleave is ready
           15,384  IIvvvv..  load convolve (lost 2,014, costs 2,000)
           17,384  IIVVVV..  convolve is ready
           91,354  II......  evict convolve
           91,354  IIcccc..  load crc (lost 3,300, costs 2,000)
           93,354  IICCCC..  crc is ready
          153,817  II......  evict crc
          153,817  IIvvvv..  load convolve (lost 3,154, costs 2,000)
          155,817  IIVVVV..  convolve is ready
          224,336  ..VVVV..  evict interleave (saved 1,120, now needs 2,000)
          224,336  ........  evict convolve
          224,336  cccc....  load crc (lost 3,399, costs 2,000)
          226,336  CCCC....  crc is ready
          278,771  CCCCvvvv  load convolve (lost 2,014, costs 2,000)
          280,771  CCCCVVVV  convolve is ready

    instruction   loads  in hardware  in software  cycles lost
    I interleave      1           40           60        1,680
    R reverse         0            0            0            0
    D distance        0            0            0            0
    S saturate        0            0            0            0
    V convolve        3       29,790          210        7,980
    C crc             2       29,783          217        7,161

    software alone  14,703,603  cycles
    with the strip  12,381,832  cycles, 2,750 of them stalled by loads
    time saved       2,321,771  cycles (15.8%)
    """
  expect_report(program, "--source", expected)
}

// Runs each instruction in turn, for its number of passes.
fn in_turns(turns: [(Special, Int)], has_uses: Bool) -> Text {
  var source = ""
  for i, (special, passes) in turns {
    if has_uses { source.add("uses {special.name}\n") }
    source.add(counted_loop("turn_{i}", passes, "{special.name} r4, r3, 1"))
  }

  source + "halt\n"
}

test "being stale is counted from the latest load, and not from the first" with scenarios {
  turns: List<(Special, Int)> = [
    (:convolve, 100),
    (:reverse, 40),
    (:distance, 40),
    (:convolve, 40),
    (:saturate, 40),
    (:convolve, 100),
  ]
  program = in_turns(turns, has_uses: true)
  expected = """
            cycle  strip     event
              134  vvvv....  load convolve (lost 114, costs 80)
              214  VVVV....  convolve is ready
              679  VVVVrr..  load reverse (lost 48, costs 40)
              719  VVVVRR..  reverse is ready
              940  ....RR..  evict convolve
              940  ddd.RR..  load distance (lost 60, costs 60)
            1,000  DDD.RR..  distance is ready
            1,236  ....RR..  evict distance
            1,236  vvvvRR..  load convolve (lost 114, costs 80)
            1,316  VVVVRR..  convolve is ready
            1,569  ....RR..  evict convolve
            1,569  sss.RR..  load saturate (lost 68, costs 60)
            1,629  SSS.RR..  saturate is ready
            1,880  SSS.....  evict reverse
            1,880  SSSvvvv.  load convolve (lost 114, costs 80)
            1,960  SSSVVVV.  convolve is ready

    instruction   loads  in hardware  in software  cycles lost
    I interleave      0            0            0            0
    R reverse         1           36            4           96
    D distance        1           32            8           96
    S saturate        1           33            7          119
    V convolve        3          225           15          570
    C crc             0            0            0            0

    software alone  13,213  cycles
    with the strip   2,368  cycles, 100 of them stalled by loads
    time saved      10,845  cycles (82.1%)
    """
  expect_report(program, "--source --column-cycles 20", expected)
}

test "free columns are taken before a stale instruction's" with scenarios {
  turns: List<(Special, Int)> = [
    (:interleave, 40),
    (:reverse, 40),
    (:crc, 100),
    (:saturate, 40),
    (:reverse, 100),
  ]
  program = in_turns(turns, has_uses: true)
  expected = """
            cycle  strip    event
               66  ii.....  load interleave (lost 56, costs 40)
              106  II.....  interleave is ready
              277  IIrr...  load reverse (lost 48, costs 40)
              317  IIRR...  reverse is ready
              573  II.....  evict reverse
              573  IIcccc.  load crc (lost 99, costs 80)
              653  IICCCC.  crc is ready
            1,232  II.....  evict crc
            1,232  IIsss..  load saturate (lost 68, costs 60)
            1,292  IISSS..  saturate is ready
            1,467  IISSSrr  load reverse (lost 48, costs 40)
            1,507  IISSSRR  reverse is ready

    instruction   loads  in hardware  in software  cycles lost
    I interleave      1           37            3           84
    R reverse         2          132            8          192
    D distance        0            0            0            0
    S saturate        1           33            7          119
    V convolve        0            0            0            0
    C crc             1           95            5          165

    software alone  10,051  cycles
    with the strip   1,822  cycles, 65 of them stalled by loads
    time saved       8,229  cycles (81.9%)
    """
  expect_report(program, "--source --columns 7 --column-cycles 20", expected)
}

test "a stale instruction keeps its demand" with scenarios {
  turns: List<(Special, Int)> = [(:crc, 40), (:saturate, 40), (:distance, 100), (:saturate, 40)]
  program = in_turns(turns, has_uses: false)
  expected = """
            cycle  strip     event
              121  cccc....  load crc (lost 99, costs 80)
              201  CCCC....  crc is ready
              480  CCCCsss.  load saturate (lost 68, costs 60)
              540  CCCCSSS.  saturate is ready
            2,069  CCCC....  evict saturate
            2,069  CCCCddd.  load distance (lost 996, costs 60)
            2,129  CCCCDDD.  distance is ready
            2,976  ....DDD.  evict crc
            2,976  sss.DDD.  load saturate (lost 646, costs 60)

    instruction   loads  in hardware  in software  cycles lost
    I interleave      0            0            0            0
    R reverse         0            0            0            0
    D distance        1           14           86        1,032
    S saturate        2           33           47          799
    V convolve        0            0            0            0
    C crc             1           35            5          165

    software alone  4,985  cycles
    with the strip  3,034  cycles, 65 of them stalled by loads
    time saved      1,951  cycles (39.1%)
    """
  expect_report(program, "--source --column-cycles 20", expected)
}

test "a favorite is moved aside when packing the strip makes room" with scenarios {
  program = """
            set r3, 100
    a:      reverse r4, r3, 1
            sub r3, r3, 1
            bne r3, r0, a
            set r3, 100
    b:      interleave r4, r3, 1
            sub r3, r3, 1
            bne r3, r0, b
            set r14, 40
    c:      set r3, 50
    d:      reverse r4, r3, 1
            distance r5, r3, 1
            sub r3, r3, 1
            bne r3, r0, d
            crc r2, r2, r14
            sub r14, r14, 1
            bne r14, r0, c
            out r2
            halt
    """
  expected = """
            cycle  strip      event
               57  rr.......  load reverse (lost 48, costs 40)
               97  RR.......  reverse is ready
              476  RRii.....  load interleave (lost 56, costs 40)
              516  RRII.....  interleave is ready
              902  RRIIddd..  load distance (lost 60, costs 60)
              962  RRIIDDD..  distance is ready
            8,127  RR..DDD..  evict interleave
            8,127  RR.......  evict distance
            8,127  RRcccc...  load crc (lost 957, costs 80)
            8,207  RRCCCC...  crc is ready
            8,279  RRCCCCddd  load distance (lost 60, costs 60)
            8,339  RRCCCCDDD  distance is ready
           10,356  RRCCCCDDD  out 0x0050f743

    instruction   loads  in hardware  in software  cycles lost
    I interleave      1           97            3           84
    R reverse         1        2,096            4           96
    D distance        2        1,984           16          192
    S saturate        0            0            0            0
    V convolve        0            0            0            0
    C crc             1           10           30          990

    software alone  93,645  cycles
    with the strip  10,358  cycles, 70 of them stalled by loads
    time saved      83,287  cycles (88.9%)
    """
  expect_report(program, "--source --columns 9 --column-cycles 20", expected)
}

test "a load waits for the last result of a busy victim" with scenarios {
  program = """
            convolve r0, r0, 1
            crc r0, r0, 1
            crc r0, r0, 1           ; its result is still on its way
            uses convolve
            convolve r1, r0, 1
            out 1
            halt
    """
  expected = """
            cycle  strip  event
               80  cccc   load crc (lost 33, costs 4)
               84  CCCC   crc is ready
               89  ....   evict crc
               89  vvvv   load convolve (lost 38, costs 4)
               93  VVVV   convolve is ready
               94  VVVV   out 0x00000001

    instruction   loads  in hardware  in software  cycles lost
    I interleave      0            0            0            0
    R reverse         0            0            0            0
    D distance        0            0            0            0
    S saturate        0            0            0            0
    V convolve        1            1            1           38
    C crc             1            1            1           33

    software alone  163  cycles
    with the strip   97  cycles, 8 of them stalled by loads
    time saved       66  cycles (40.5%)
    """
  expect_report(program, "--source --columns 4 --column-cycles 1 --stall 100", expected)
}
