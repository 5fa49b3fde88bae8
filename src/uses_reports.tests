// The whole report that the command prints for programs with `uses`, and for the same ones without.
import server/scenarios { run_command }
import ./command { expect_report, with_command }

test "without uses, idle circuits keep their columns and slots are late" with scenarios {
  program = """
            set r14, 3
    frame:  slot 1, 20000
            set r3, 1000
    send:   convolve r4, r3, 0x6d
            crc r2, r2, r3
            sub r3, r3, 1
            bne r3, r0, send
            slot 2, 20000
            set r3, 1000
    hear:   distance r4, r3, 0x1acffc1d
            saturate r5, r5, r3
            reverse r6, r3, 22
            sub r3, r3, 1
            bne r3, r0, hear
            done
            sub r14, r14, 1
            bne r14, r0, frame
            out r2
            halt
    """
  expected = """
            cycle  strip     event
            4,349  vvvv....  load convolve (lost 2,014, costs 2,000)
            6,349  VVVV....  convolve is ready
            6,367  VVVVcccc  load crc (lost 2,343, costs 2,000)
            8,367  VVVVCCCC  crc is ready
           51,754  VVVV....  evict crc
           51,754  VVVVrr..  load reverse (lost 15,048, costs 1,000)
           52,754  VVVVRR..  reverse is ready
           58,489  ....RR..  evict convolve
           58,489  sss.RR..  load saturate (lost 13,498, costs 1,500)
           59,989  SSS.RR..  saturate is ready
           59,996  SSS.....  evict reverse
           59,996  SSSddd..  load distance (lost 9,900, costs 1,500)
           61,496  SSSDDD..  distance is ready
           61,997  SSSDDDrr  load reverse (lost 1,008, costs 1,000)
           62,997  SSSDDDRR  reverse is ready
           63,535  SSSDDDRR  slot 2 is late (took 50,691, deadline 20,000, lost 41,205, stalled 1,250)
           84,532  SSS...RR  evict distance (saved 1,788, now needs 3,000)
           84,532  ......RR  evict saturate (saved 2,975, now needs 3,000)
           84,532  vvvv..RR  load convolve (lost 9,728, costs 2,000)
           86,532  VVVV..RR  convolve is ready
           86,550  VVVV....  evict reverse
           86,550  VVVVcccc  load crc (lost 9,042, costs 2,000)
           88,550  VVVVCCCC  crc is ready
           92,012  VVVVCCCC  slot 1 is late (took 28,474, deadline 20,000, lost 20,713, stalled 1,000)
          129,248  VVVV....  evict crc
          129,248  VVVVrr..  load reverse (lost 14,400, costs 1,000)
          130,248  VVVVRR..  reverse is ready
          135,465  ....RR..  evict convolve
          135,465  sss.RR..  load saturate (lost 12,801, costs 1,500)
          136,965  SSS.RR..  saturate is ready
          136,972  SSS.....  evict reverse
          136,972  SSSddd..  load distance (lost 9,408, costs 1,500)
          138,472  SSSDDD..  distance is ready
          138,973  SSSDDDrr  load reverse (lost 1,008, costs 1,000)
          139,973  SSSDDDRR  reverse is ready
          140,716  SSSDDDRR  slot 2 is late (took 48,704, deadline 20,000, lost 39,368, stalled 1,250)
          164,009  SSS...RR  evict distance (saved 2,280, now needs 6,000)
          164,009  ......RR  evict saturate
          164,009  vvvv..RR  load convolve (lost 10,792, costs 2,000)
          166,009  VVVV..RR  convolve is ready
          166,027  VVVV....  evict reverse
          166,027  VVVVcccc  load crc (lost 9,966, costs 2,000)
          168,027  VVVVCCCC  crc is ready
          171,349  VVVVCCCC  slot 1 is late (took 30,630, deadline 20,000, lost 22,701, stalled 1,000)
          208,585  VVVV....  evict crc
          208,585  VVVVrr..  load reverse (lost 14,400, costs 1,000)
          209,585  VVVVRR..  reverse is ready
          214,802  ....RR..  evict convolve
          214,802  sss.RR..  load saturate (lost 12,801, costs 1,500)
          216,302  SSS.RR..  saturate is ready
          216,309  SSS.....  evict reverse
          216,309  SSSddd..  load distance (lost 9,408, costs 1,500)
          217,809  SSSDDD..  distance is ready
          218,310  SSSDDDrr  load reverse (lost 1,008, costs 1,000)
          219,310  SSSDDDRR  reverse is ready
          220,053  SSSDDDRR  slot 2 is late (took 48,704, deadline 20,000, lost 39,368, stalled 1,250)
          220,056  SSSDDDRR  out 0x00e34dae

    instruction   loads  in hardware  in software  cycles lost
    I interleave      0            0            0            0
    R reverse         6          933        2,067       49,608
    D distance        3          529        2,471       29,652
    S saturate        3          607        2,393       40,681
    V convolve        3        2,350          650       24,700
    C crc             3        2,242          758       25,014

    slot  count  late   worst  late alone  worst alone
       1      3     2  30,630           3       82,002
       2      3     3  50,691           3       62,002

    software alone  432,024  cycles
    with the strip  220,058  cycles, 6,750 of them stalled by loads
    time saved      211,966  cycles (49.1%)
    """
  expect_report(program, "--source", expected, 5, "5 slots were late")
}

test "with uses, slots that need different instructions are all on time" with scenarios {
  program = """
            set r14, 3
    frame:  slot 1, 20000
            uses convolve, crc
            set r3, 1000
    send:   convolve r4, r3, 0x6d
            crc r2, r2, r3
            sub r3, r3, 1
            bne r3, r0, send
            slot 2, 20000
            uses reverse, distance, saturate
            set r3, 1000
    hear:   distance r4, r3, 0x1acffc1d
            saturate r5, r5, r3
            reverse r6, r3, 22
            sub r3, r3, 1
            bne r3, r0, hear
            done
            sub r14, r14, 1
            bne r14, r0, frame
            out r2
            halt
    """
  expected = """
            cycle  strip     event
            4,350  vvvv....  load convolve (lost 2,014, costs 2,000)
            6,350  VVVV....  convolve is ready
            6,368  VVVVcccc  load crc (lost 2,343, costs 2,000)
            8,368  VVVVCCCC  crc is ready
           15,486  ....CCCC  evict convolve
           15,486  rr..CCCC  load reverse (lost 1,008, costs 1,000)
           16,486  RR..CCCC  reverse is ready
           17,781  RR......  evict crc
           17,781  RRsss...  load saturate (lost 1,513, costs 1,500)
           19,281  RRSSS...  saturate is ready
           19,383  RRSSSddd  load distance (lost 1,500, costs 1,500)
           20,883  RRSSSDDD  distance is ready
           29,325  ..SSSDDD  evict reverse
           29,325  .....DDD  evict saturate
           29,325  vvvv.DDD  load convolve (lost 2,014, costs 2,000)
           31,325  VVVV.DDD  convolve is ready
           31,343  VVVV....  evict distance
           31,343  VVVVcccc  load crc (lost 2,343, costs 2,000)
           33,343  VVVVCCCC  crc is ready
           40,461  ....CCCC  evict convolve
           40,461  rr..CCCC  load reverse (lost 1,008, costs 1,000)
           41,461  RR..CCCC  reverse is ready
           42,756  RR......  evict crc
           42,756  RRsss...  load saturate (lost 1,513, costs 1,500)
           44,256  RRSSS...  saturate is ready
           44,358  RRSSSddd  load distance (lost 1,500, costs 1,500)
           45,858  RRSSSDDD  distance is ready
           54,300  ..SSSDDD  evict reverse
           54,300  .....DDD  evict saturate
           54,300  vvvv.DDD  load convolve (lost 2,014, costs 2,000)
           56,300  VVVV.DDD  convolve is ready
           56,318  VVVV....  evict distance
           56,318  VVVVcccc  load crc (lost 2,343, costs 2,000)
           58,318  VVVVCCCC  crc is ready
           65,436  ....CCCC  evict convolve
           65,436  rr..CCCC  load reverse (lost 1,008, costs 1,000)
           66,436  RR..CCCC  reverse is ready
           67,731  RR......  evict crc
           67,731  RRsss...  load saturate (lost 1,513, costs 1,500)
           69,231  RRSSS...  saturate is ready
           69,333  RRSSSddd  load distance (lost 1,500, costs 1,500)
           70,833  RRSSSDDD  distance is ready
           74,926  RRSSSDDD  out 0x00e34dae

    instruction   loads  in hardware  in software  cycles lost
    I interleave      0            0            0            0
    R reverse         3        2,835          165        3,960
    D distance        3        2,445          555        6,660
    S saturate        3        2,640          360        6,120
    V convolve        3        2,784          216        8,208
    C crc             3        2,676          324       10,692

    slot  count  late   worst  late alone  worst alone
       1      3     0  12,844           3       82,003
       2      3     0  12,128           3       62,003

    software alone  432,030  cycles
    with the strip   74,928  cycles, 6,000 of them stalled by loads
    time saved      357,102  cycles (82.7%)
    """
  expect_report(program, "--source", expected)
}

test "what's left out isn't loaded until a slot names it again" with scenarios {
  program = """
            uses reverse
            set r3, 100
    one:    reverse r4, r3, 0
            crc r2, r2, r3      ; left out, beside free columns
            sub r3, r3, 1
            bne r3, r0, one
            uses
            reverse r4, r4, 0   ; left out, but still on the strip
            crc r2, r2, r4
            slot 3, 500         ; names all six again
            crc r2, r2, r4
            done
            out r2
            halt
    """
  expected = """
            cycle  strip     event
            2,774  rr......  load reverse (lost 1,008, costs 1,000)
            3,774  RR......  reverse is ready
            5,744  RRcccc..  load crc (lost 3,333, costs 2,000)
            6,282  RRcccc..  slot 3 is late (took 539, deadline 500, lost 33, stalled 500)
            6,283  RRcccc..  out 0x00b595ed

    instruction   loads  in hardware  in software  cycles lost
    I interleave      0            0            0            0
    R reverse         1           47           54        1,296
    D distance        0            0            0            0
    S saturate        0            0            0            0
    V convolve        0            0            0            0
    C crc             1            0          102        3,366

    slot  count  late  worst  late alone  worst alone
       3      1     1    539           0           39

    software alone  6,709  cycles
    with the strip  6,285  cycles, 750 of them stalled by loads
    time saved        424  cycles (6.3%)
    """
  expect_report(program, "--source", expected, 5, "1 slot was late")
}

// On 4 columns, crc has lost enough for a load by the time of its one use in each short slot.
fn frames_with_a_short_slot(frames: Int, uses_line: Str) -> Text {
  """
            set r14, {frames}
    f:      rest
            slot 1, 400
            {uses_line}
            crc r2, r2, r14
            rest
            slot 2, 300000
            set r3, 1000
    a:      crc r2, r2, r3
            sub r3, r3, 1
            bne r3, r0, a
            set r3, 1000
    b:      convolve r4, r3, 1
            sub r3, r3, 1
            bne r3, r0, b
            set r3, 100
    c:      crc r2, r2, r3
            sub r3, r3, 1
            bne r3, r0, c
            sub r14, r14, 1
            bne r14, r0, f
            rest
            halt
    """
}

test "a bare uses keeps a load's stall out of a short slot" with scenarios {
  program = frames_with_a_short_slot(3, "uses")
  expected = """
            cycle  strip  event
            2,804  cccc   load crc (lost 2,013, costs 2,000)
            4,804  CCCC   crc is ready
           37,009  ....   evict crc
           37,009  vvvv   load convolve (lost 23,902, costs 2,000)
           39,009  VVVV   convolve is ready
          300,804  ....   evict convolve
          300,804  cccc   load crc (lost 3,333, costs 2,000)
          302,804  CCCC   crc is ready
          337,421  ....   evict crc
          337,421  vvvv   load convolve (lost 25,726, costs 2,000)
          339,421  VVVV   convolve is ready
          601,204  ....   evict convolve
          601,204  cccc   load crc (lost 3,333, costs 2,000)
          603,204  CCCC   crc is ready
          630,429  ....   evict crc
          630,429  vvvv   load convolve (lost 19,342, costs 2,000)
          632,429  VVVV   convolve is ready

    instruction   loads  in hardware  in software  cycles lost
    I interleave      0            0            0            0
    R reverse         0            0            0            0
    D distance        0            0            0            0
    S saturate        0            0            0            0
    V convolve        3        1,080        1,920       72,960
    C crc             3        2,826          477       15,741

    slot  count  late   worst  late alone  worst alone
       1      3     0      40           0           40
       2      3     0  43,993           0       88,006

    software alone  901,203  cycles
    with the strip  901,203  cycles, 3,000 of them stalled by loads and 776,175 idle
    time saved            0  cycles (0.0%)
    """
  expect_report(program, "--source --columns 4", expected)
}

test "a stall makes a short slot late in all but the first frame, unless it has a bare uses"
    with scenarios {
  (uses_line, exit_code, row) = each(
    ("", 5, "   1    100    99     539           0           39"),
    ("uses", 0, "   1    100     0      40           0           40"),
  )
  with_command(() => {
    source = frames_with_a_short_slot(100, uses_line)
    ended = run_command("run - --source --columns 4", input: source)
    expect ended.exit_code == exit_code and ended.stdout.lines().has(row)
  })
}
