// The whole report that the command prints for programs that have slots.
import server/scenarios
import ./command { expect_report }

test "without uses, idle circuits keep their columns and slots are late" with scenarios {
  program = """
            set r14, 3
    frame:  slot 1, 20000
            set r3, 1000
    send:   convolve r4, r3, 0x6d
            crc r2, r2, r3
            sub r3, r3, 1
            bne r3, r0, send
            slot 2, 20000
            set r3, 1000
    hear:   distance r4, r3, 0x1acffc1d
            saturate r5, r5, r3
            reverse r6, r3, 22
            sub r3, r3, 1
            bne r3, r0, hear
            done
            sub r14, r14, 1
            bne r14, r0, frame
            out r2
            halt
    """
  expected = """
            cycle  strip     event
            4,349  vvvv....  load convolve (lost 2,014, costs 2,000)
            6,349  VVVV....  convolve is ready
            6,367  VVVVcccc  load crc (lost 2,343, costs 2,000)
            8,367  VVVVCCCC  crc is ready
           51,754  VVVV....  evict crc
           51,754  VVVVrr..  load reverse (lost 15,048, costs 1,000)
           52,754  VVVVRR..  reverse is ready
           58,489  ....RR..  evict convolve
           58,489  sss.RR..  load saturate (lost 13,498, costs 1,500)
           59,989  SSS.RR..  saturate is ready
           59,996  SSS.....  evict reverse
           59,996  SSSddd..  load distance (lost 9,900, costs 1,500)
           61,496  SSSDDD..  distance is ready
           61,997  SSSDDDrr  load reverse (lost 1,008, costs 1,000)
           62,997  SSSDDDRR  reverse is ready
           63,535  SSSDDDRR  slot 2 is late (took 50,691, deadline 20,000, lost 41,205, stalled 1,250)
           84,532  SSS...RR  evict distance (saved 1,788, now needs 3,000)
           84,532  ......RR  evict saturate (saved 2,975, now needs 3,000)
           84,532  vvvv..RR  load convolve (lost 9,728, costs 2,000)
           86,532  VVVV..RR  convolve is ready
           86,550  VVVV....  evict reverse
           86,550  VVVVcccc  load crc (lost 9,042, costs 2,000)
           88,550  VVVVCCCC  crc is ready
           92,012  VVVVCCCC  slot 1 is late (took 28,474, deadline 20,000, lost 20,713, stalled 1,000)
          129,248  VVVV....  evict crc
          129,248  VVVVrr..  load reverse (lost 14,400, costs 1,000)
          130,248  VVVVRR..  reverse is ready
          135,465  ....RR..  evict convolve
          135,465  sss.RR..  load saturate (lost 12,801, costs 1,500)
          136,965  SSS.RR..  saturate is ready
          136,972  SSS.....  evict reverse
          136,972  SSSddd..  load distance (lost 9,408, costs 1,500)
          138,472  SSSDDD..  distance is ready
          138,973  SSSDDDrr  load reverse (lost 1,008, costs 1,000)
          139,973  SSSDDDRR  reverse is ready
          140,716  SSSDDDRR  slot 2 is late (took 48,704, deadline 20,000, lost 39,368, stalled 1,250)
          164,009  SSS...RR  evict distance (saved 2,280, now needs 6,000)
          164,009  ......RR  evict saturate
          164,009  vvvv..RR  load convolve (lost 10,792, costs 2,000)
          166,009  VVVV..RR  convolve is ready
          166,027  VVVV....  evict reverse
          166,027  VVVVcccc  load crc (lost 9,966, costs 2,000)
          168,027  VVVVCCCC  crc is ready
          171,349  VVVVCCCC  slot 1 is late (took 30,630, deadline 20,000, lost 22,701, stalled 1,000)
          208,585  VVVV....  evict crc
          208,585  VVVVrr..  load reverse (lost 14,400, costs 1,000)
          209,585  VVVVRR..  reverse is ready
          214,802  ....RR..  evict convolve
          214,802  sss.RR..  load saturate (lost 12,801, costs 1,500)
          216,302  SSS.RR..  saturate is ready
          216,309  SSS.....  evict reverse
          216,309  SSSddd..  load distance (lost 9,408, costs 1,500)
          217,809  SSSDDD..  distance is ready
          218,310  SSSDDDrr  load reverse (lost 1,008, costs 1,000)
          219,310  SSSDDDRR  reverse is ready
          220,053  SSSDDDRR  slot 2 is late (took 48,704, deadline 20,000, lost 39,368, stalled 1,250)
          220,056  SSSDDDRR  out 0x00e34dae

    instruction   loads  in hardware  in software  cycles lost
    I interleave      0            0            0            0
    R reverse         6          933        2,067       49,608
    D distance        3          529        2,471       29,652
    S saturate        3          607        2,393       40,681
    V convolve        3        2,350          650       24,700
    C crc             3        2,242          758       25,014

    slot  count  late   worst  late alone  worst alone
       1      3     2  30,630           3       82,002
       2      3     3  50,691           3       62,002

    software alone  432,024  cycles
    with the strip  220,058  cycles, 6,750 of them stalled by loads
    time saved      211,966  cycles (49.1%)
    """
  expect_report(program, "--source", expected, 5, "5 slots were late")
}

test "with uses, the same slots are all on time" with scenarios {
  program = """
            set r14, 3
    frame:  slot 1, 20000
            uses convolve, crc
            set r3, 1000
    send:   convolve r4, r3, 0x6d
            crc r2, r2, r3
            sub r3, r3, 1
            bne r3, r0, send
            slot 2, 20000
            uses reverse, distance, saturate
            set r3, 1000
    hear:   distance r4, r3, 0x1acffc1d
            saturate r5, r5, r3
            reverse r6, r3, 22
            sub r3, r3, 1
            bne r3, r0, hear
            done
            sub r14, r14, 1
            bne r14, r0, frame
            out r2
            halt
    """
  expected = """
            cycle  strip     event
            4,350  vvvv....  load convolve (lost 2,014, costs 2,000)
            6,350  VVVV....  convolve is ready
            6,368  VVVVcccc  load crc (lost 2,343, costs 2,000)
            8,368  VVVVCCCC  crc is ready
           15,486  ....CCCC  evict convolve
           15,486  rr..CCCC  load reverse (lost 1,008, costs 1,000)
           16,486  RR..CCCC  reverse is ready
           17,781  RR......  evict crc
           17,781  RRsss...  load saturate (lost 1,513, costs 1,500)
           19,281  RRSSS...  saturate is ready
           19,383  RRSSSddd  load distance (lost 1,500, costs 1,500)
           20,883  RRSSSDDD  distance is ready
           29,325  ..SSSDDD  evict reverse
           29,325  .....DDD  evict saturate
           29,325  vvvv.DDD  load convolve (lost 2,014, costs 2,000)
           31,325  VVVV.DDD  convolve is ready
           31,343  VVVV....  evict distance
           31,343  VVVVcccc  load crc (lost 2,343, costs 2,000)
           33,343  VVVVCCCC  crc is ready
           40,461  ....CCCC  evict convolve
           40,461  rr..CCCC  load reverse (lost 1,008, costs 1,000)
           41,461  RR..CCCC  reverse is ready
           42,756  RR......  evict crc
           42,756  RRsss...  load saturate (lost 1,513, costs 1,500)
           44,256  RRSSS...  saturate is ready
           44,358  RRSSSddd  load distance (lost 1,500, costs 1,500)
           45,858  RRSSSDDD  distance is ready
           54,300  ..SSSDDD  evict reverse
           54,300  .....DDD  evict saturate
           54,300  vvvv.DDD  load convolve (lost 2,014, costs 2,000)
           56,300  VVVV.DDD  convolve is ready
           56,318  VVVV....  evict distance
           56,318  VVVVcccc  load crc (lost 2,343, costs 2,000)
           58,318  VVVVCCCC  crc is ready
           65,436  ....CCCC  evict convolve
           65,436  rr..CCCC  load reverse (lost 1,008, costs 1,000)
           66,436  RR..CCCC  reverse is ready
           67,731  RR......  evict crc
           67,731  RRsss...  load saturate (lost 1,513, costs 1,500)
           69,231  RRSSS...  saturate is ready
           69,333  RRSSSddd  load distance (lost 1,500, costs 1,500)
           70,833  RRSSSDDD  distance is ready
           74,926  RRSSSDDD  out 0x00e34dae

    instruction   loads  in hardware  in software  cycles lost
    I interleave      0            0            0            0
    R reverse         3        2,835          165        3,960
    D distance        3        2,445          555        6,660
    S saturate        3        2,640          360        6,120
    V convolve        3        2,784          216        8,208
    C crc             3        2,676          324       10,692

    slot  count  late   worst  late alone  worst alone
       1      3     0  12,844           3       82,003
       2      3     0  12,128           3       62,003

    software alone  432,030  cycles
    with the strip   74,928  cycles, 6,000 of them stalled by loads
    time saved      357,102  cycles (82.7%)
    """
  expect_report(program, "--source", expected)
}

test "a slot's time runs from its own cycle to its last result" with scenarios {
  program = """
            done                ; no slot is open
            set r1, 30
            slot 15, 3          ; takes exactly its deadline
            set r2, 1
            set r2, 2
            slot 15, 2          ; one cycle too many
            set r2, 1
            set r2, 2
            done
            crc r2, r2, 1       ; outside any slot
            crc r2, r2, 2
            crc r2, r2, 3       ; the next slot begins once this result is out
            slot 0, r1 + 8      ; in time on the strip, and late alone
            crc r2, r2, 4
            slot 1, 5           ; its last result makes it late
            crc r3, r2, 5
            done
            out r1
            slot 7, 1           ; ends with the run
            halt
    """
  expected = """
            cycle  strip  event
                8  ....   slot 15 is late (took 3, deadline 2, lost 0, stalled 0)
               47  cccc   load crc (lost 33, costs 4)
               51  CCCC   crc is ready
              102  CCCC   slot 1 is late (took 6, deadline 5, lost 0, stalled 0)
              103  CCCC   out 0x0000001e
              106  CCCC   slot 7 is late (took 2, deadline 1, lost 0, stalled 0)

    instruction   loads  in hardware  in software  cycles lost
    I interleave      0            0            0            0
    R reverse         0            0            0            0
    D distance        0            0            0            0
    S saturate        0            0            0            0
    V convolve        0            0            0            0
    C crc             1            3            2           66

    slot  count  late  worst  late alone  worst alone
       0      1     0      6           1           39
       1      1     1      6           1           39
       7      1     1      2           1            2
      15      2     1      3           1            3

    software alone  205  cycles
    with the strip  106  cycles, 0 of them stalled by loads
    time saved       99  cycles (48.3%)
    """
  expect_report(
    program,
    "--source --columns 4 --column-cycles 1 --stall 0",
    expected,
    5,
    "3 slots were late",
  )
}

test "what's left out isn't loaded until a slot names it again" with scenarios {
  program = """
            uses reverse
            set r3, 100
    one:    reverse r4, r3, 0
            crc r2, r2, r3      ; left out, beside free columns
            sub r3, r3, 1
            bne r3, r0, one
            uses
            reverse r4, r4, 0   ; left out, but still on the strip
            crc r2, r2, r4
            slot 3, 500         ; names all six again
            crc r2, r2, r4
            done
            out r2
            halt
    """
  expected = """
            cycle  strip     event
            2,774  rr......  load reverse (lost 1,008, costs 1,000)
            3,774  RR......  reverse is ready
            5,744  RRcccc..  load crc (lost 3,333, costs 2,000)
            6,282  RRcccc..  slot 3 is late (took 539, deadline 500, lost 33, stalled 500)
            6,283  RRcccc..  out 0x00b595ed

    instruction   loads  in hardware  in software  cycles lost
    I interleave      0            0            0            0
    R reverse         1           47           54        1,296
    D distance        0            0            0            0
    S saturate        0            0            0            0
    V convolve        0            0            0            0
    C crc             1            0          102        3,366

    slot  count  late  worst  late alone  worst alone
       3      1     1    539           0           39

    software alone  6,709  cycles
    with the strip  6,285  cycles, 750 of them stalled by loads
    time saved        424  cycles (6.3%)
    """
  expect_report(program, "--source", expected, 5, "1 slot was late")
}

test "a slot that's open at --max-cycles ends after a load that's just ready" with scenarios {
  program = """
            slot 4, 1000
            set r3, 70
    work:   crc r2, r2, r3
            sub r3, r3, 1
            bne r3, r0, work
    stuck:  jump stuck
    """
  expected = """
            cycle  strip     event
            2,442  cccc....  load crc (lost 2,013, costs 2,000)
            4,442  CCCC....  crc is ready
            4,442  CCCC....  slot 4 is late (took 4,442, deadline 1,000, lost 2,310, stalled 500)

    instruction   loads  in hardware  in software  cycles lost
    I interleave      0            0            0            0
    R reverse         0            0            0            0
    D distance        0            0            0            0
    S saturate        0            0            0            0
    V convolve        0            0            0            0
    C crc             1            0           70        2,310

    slot  count  late  worst  late alone  worst alone
       4      1     1  4,442           1        3,942

    software alone  3,942  cycles
    with the strip  4,442  cycles, 500 of them stalled by loads
    time saved       -500  cycles (-12.7%)
    """
  expect_report(
    program,
    "--source --max-cycles 4442",
    expected,
    4,
    "the program hadn't halted by --max-cycles",
  )
}

test "a slot that's open at a fault ends there, and uses ignores its other bits" with scenarios {
  program: List<u8> = [
    0x06, 0x09, 0x00, 0x00, 0x32, 0x00, 0x00, 0x00,
    0x08, 0x00, 0x00, 0x00, 0x60, 0x41, 0x00, 0xc2,
    0x81, 0x01, 0x00, 0x00, 0x00, 0x00, 0x00, 0xc2,
    0x81, 0x01, 0x00, 0x00, 0x00, 0x00, 0x00, 0xc2,
    0x85, 0x02, 0x00, 0x00, 0x00, 0x00, 0x00, 0xc2,
    0x85, 0x02, 0x00, 0x00, 0x00, 0x00, 0x00, 0x00,
    0x04, 0x01, 0x00, 0x00, 0x00, 0x00, 0x01, 0x00,
  ]
  expected = """
            cycle  strip     event
               92  cccc....  load crc (lost 33, costs 8)
              100  CCCC....  crc is ready
              105  CCCC....  slot 9 is late (took 105, deadline 50, lost 81, stalled 8)

    instruction   loads  in hardware  in software  cycles lost
    I interleave      0            0            0            0
    R reverse         0            0            2           48
    D distance        0            0            0            0
    S saturate        0            0            0            0
    V convolve        0            0            0            0
    C crc             1            1            1           33

    slot  count  late  worst  late alone  worst alone
       9      1     1    105           1          131

    software alone  131  cycles
    with the strip  105  cycles, 8 of them stalled by loads
    time saved       26  cycles (19.8%)
    """
  expect_report(
    program,
    "--column-cycles 2 --stall 100",
    expected,
    1,
    "instruction 6 used address 65536, which is outside memory",
  )
}
