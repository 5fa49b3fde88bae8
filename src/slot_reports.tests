// The whole report that the command prints for programs that have slots.
import server/scenarios
import ./command { expect_report }

test "a slot's time runs from its own cycle to its last result" with scenarios {
  program = """
            done                ; no slot is open
            set r1, 30
            slot 15, 3          ; takes exactly its deadline
            set r2, 1
            set r2, 2
            slot 15, 2          ; one cycle too many
            set r2, 1
            set r2, 2
            done
            crc r2, r2, 1       ; outside any slot
            crc r2, r2, 2
            crc r2, r2, 3       ; the next slot begins once this result is out
            slot 0, r1 + 8      ; in time on the strip, and late alone
            crc r2, r2, 4
            slot 1, 5           ; its last result makes it late
            crc r3, r2, 5
            done
            out r1
            slot 7, 1           ; ends with the run
            halt
    """
  expected = """
            cycle  strip  event
                8  ....   slot 15 is late (took 3, deadline 2, lost 0, stalled 0)
               47  cccc   load crc (lost 33, costs 4)
               51  CCCC   crc is ready
              102  CCCC   slot 1 is late (took 6, deadline 5, lost 0, stalled 0)
              103  CCCC   out 0x0000001e
              106  CCCC   slot 7 is late (took 2, deadline 1, lost 0, stalled 0)

    instruction   loads  in hardware  in software  cycles lost
    I interleave      0            0            0            0
    R reverse         0            0            0            0
    D distance        0            0            0            0
    S saturate        0            0            0            0
    V convolve        0            0            0            0
    C crc             1            3            2           66

    slot  count  late  worst  late alone  worst alone
       0      1     0      6           1           39
       1      1     1      6           1           39
       7      1     1      2           1            2
      15      2     1      3           1            3

    software alone  205  cycles
    with the strip  106  cycles, 0 of them stalled by loads
    time saved       99  cycles (48.3%)
    """
  expect_report(
    program,
    "--source --columns 4 --column-cycles 1 --stall 0",
    expected,
    5,
    "3 slots were late",
  )
}

test "a slot that's open at --max-cycles ends after a load that's just ready" with scenarios {
  program = """
            slot 4, 1000
            set r3, 70
    work:   crc r2, r2, r3
            sub r3, r3, 1
            bne r3, r0, work
    stuck:  jump stuck
    """
  expected = """
            cycle  strip     event
            2,442  cccc....  load crc (lost 2,013, costs 2,000)
            4,442  CCCC....  crc is ready
            4,442  CCCC....  slot 4 is late (took 4,442, deadline 1,000, lost 2,310, stalled 500)

    instruction   loads  in hardware  in software  cycles lost
    I interleave      0            0            0            0
    R reverse         0            0            0            0
    D distance        0            0            0            0
    S saturate        0            0            0            0
    V convolve        0            0            0            0
    C crc             1            0           70        2,310

    slot  count  late  worst  late alone  worst alone
       4      1     1  4,442           1        3,942

    software alone  3,942  cycles
    with the strip  4,442  cycles, 500 of them stalled by loads
    time saved       -500  cycles (-12.7%)
    """
  expect_report(
    program,
    "--source --max-cycles 4442",
    expected,
    4,
    "the program hadn't halted by --max-cycles",
  )
}

test "a slot that's open at a fault ends there, and uses ignores its other bits" with scenarios {
  program: List<u8> = [
    0x06, 0x09, 0x00, 0x00, 0x32, 0x00, 0x00, 0x00,
    0x08, 0x00, 0x00, 0x00, 0x60, 0x41, 0x00, 0xc2,
    0x81, 0x01, 0x00, 0x00, 0x00, 0x00, 0x00, 0xc2,
    0x81, 0x01, 0x00, 0x00, 0x00, 0x00, 0x00, 0xc2,
    0x85, 0x02, 0x00, 0x00, 0x00, 0x00, 0x00, 0xc2,
    0x85, 0x02, 0x00, 0x00, 0x00, 0x00, 0x00, 0x00,
    0x04, 0x01, 0x00, 0x00, 0x00, 0x00, 0x01, 0x00,
  ]
  expected = """
            cycle  strip     event
               92  cccc....  load crc (lost 33, costs 8)
              100  CCCC....  crc is ready
              105  CCCC....  slot 9 is late (took 105, deadline 50, lost 81, stalled 8)

    instruction   loads  in hardware  in software  cycles lost
    I interleave      0            0            0            0
    R reverse         0            0            2           48
    D distance        0            0            0            0
    S saturate        0            0            0            0
    V convolve        0            0            0            0
    C crc             1            1            1           33

    slot  count  late  worst  late alone  worst alone
       9      1     1    105           1          131

    software alone  131  cycles
    with the strip  105  cycles, 8 of them stalled by loads
    time saved       26  cycles (19.8%)
    """
  expect_report(
    program,
    "--column-cycles 2 --stall 100",
    expected,
    1,
    "instruction 6 used address 65536, which is outside memory",
  )
}

test "a load and a slot both end after the halt, while the last result is on its way"
    with scenarios {
  program = "slot 2, 384\n"
    + "crc r1, r0, 1\n".repeat(7)
    + "interleave r2, r0, 1\n".repeat(3)
    + "set r3, 0\n".repeat(23)
    + "crc r1, r0, 1\nhalt\n"
  expected = """
            cycle  strip   event
              153  cccc..  load crc (lost 132, costs 112)
              265  CCCC..  crc is ready
              327  CCCCii  load interleave (lost 56, costs 56)
              383  CCCCII  interleave is ready
              385  CCCCII  slot 2 is late (took 385, deadline 384, lost 315, stalled 0)

    instruction   loads  in hardware  in software  cycles lost
    I interleave      1            0            3           84
    R reverse         0            0            0            0
    D distance        0            0            0            0
    S saturate        0            0            0            0
    V convolve        0            0            0            0
    C crc             1            1            7          231

    slot  count  late  worst  late alone  worst alone
       2      1     1    385           1          419

    software alone  419  cycles
    with the strip  385  cycles, 0 of them stalled by loads
    time saved       34  cycles (8.1%)
    """
  expect_report(
    program,
    "--source --columns 6 --column-cycles 28 --stall 0",
    expected,
    5,
    "1 slot was late",
  )
}

test "a slot that's open at --max-cycles has its share of a long load" with scenarios {
  program = """
            slot 3, 70000
    again:  crc r1, r1, 1
            jump again
    """
  expected = """
            cycle  strip  event
           47,308  cccc   load crc (lost 40,029, costs 40,000)
           87,308  CCCC   crc is ready
          100,003  CCCC   slot 3 is late (took 100,003, deadline 70,000, lost 65,439, stalled 10,000)

    instruction   loads  in hardware  in software  cycles lost
    I interleave      0            0            0            0
    R reverse         0            0            0            0
    D distance        0            0            0            0
    S saturate        0            0            0            0
    V convolve        0            0            0            0
    C crc             1        2,533        1,983       65,439

    slot  count  late    worst  late alone  worst alone
       3      1     1  100,003           1      176,125

    software alone  176,125  cycles
    with the strip  100,003  cycles, 10,000 of them stalled by loads
    time saved       76,122  cycles (43.2%)
    """
  expect_report(
    program,
    "--source --columns 4 --column-cycles 10000 --max-cycles 100000",
    expected,
    4,
    "the program hadn't halted by --max-cycles",
  )
}
