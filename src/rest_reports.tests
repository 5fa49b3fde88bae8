// The whole report that the command prints for programs that rest.
import server/scenarios
import ./command { expect_report }

test "a frame that rests keeps its pace" with scenarios {
  program = """
            set r14, 3
    frame:  rest
            slot 1, 1000
            out r14
            crc r2, r2, r14
            rest
            slot 2, 500
            out r2
            sub r14, r14, 1
            bne r14, r0, frame
            rest
            halt
    """
  expected = """
            cycle  strip     event
                3  ........  out 0x00000003
            1,003  ........  out 0x000c99f6
            1,503  ........  out 0x00000002
            2,503  ........  out 0x002144d5
            3,003  ........  out 0x00000001
            4,003  ........  out 0x004804e9

    instruction   loads  in hardware  in software  cycles lost
    I interleave      0            0            0            0
    R reverse         0            0            0            0
    D distance        0            0            0            0
    S saturate        0            0            0            0
    V convolve        0            0            0            0
    C crc             0            0            3           99

    slot  count  late  worst  late alone  worst alone
       1      3     0     40           0           40
       2      3     0      4           0            4

    software alone  4,503  cycles
    with the strip  4,503  cycles, 0 of them stalled by loads and 4,362 idle
    time saved          0  cycles (0.0%)
    """
  expect_report(program, "--source", expected)
}

test "a rest idles only if the deadline is still ahead, and a late slot isn't made up for"
    with scenarios {
  program = """
    slot 1, 4
    out 1
    rest
    slot 2, 3
    out 2
    rest
    slot 3, 2
    out 3
    rest
    slot 4, 1
    out 4
    rest
    slot 5, 10
    out 5
    rest
    out 6
    halt
    """
  expected = """
            cycle  strip     event
                1  ........  out 0x00000001
                5  ........  out 0x00000002
                8  ........  out 0x00000003
               11  ........  out 0x00000004
               12  ........  slot 4 is late (took 2, deadline 1, lost 0, stalled 0)
               14  ........  out 0x00000005
               23  ........  out 0x00000006

    instruction   loads  in hardware  in software  cycles lost
    I interleave      0            0            0            0
    R reverse         0            0            0            0
    D distance        0            0            0            0
    S saturate        0            0            0            0
    V convolve        0            0            0            0
    C crc             0            0            0            0

    slot  count  late  worst  late alone  worst alone
       1      1     0      2           0            2
       2      1     0      2           0            2
       3      1     0      2           0            2
       4      1     1      2           1            2
       5      1     0      2           0            2

    software alone  25  cycles
    with the strip  25  cycles, 0 of them stalled by loads and 8 idle
    time saved       0  cycles (0.0%)
    """
  expect_report(program, "--source", expected, 5, "1 slot was late")
}

test "a rest with no slot open takes one cycle, and its fields are ignored" with scenarios {
  program: List<u8> = [
    0x09, 0x00, 0x00, 0x00, 0x00, 0x00, 0x00, 0x00,
    0x02, 0x00, 0x00, 0x00, 0x01, 0x00, 0x00, 0x00,
    0x06, 0x01, 0x00, 0x00, 0x64, 0x00, 0x00, 0x00,
    0x07, 0x00, 0x00, 0x00, 0x00, 0x00, 0x00, 0x00,
    0x09, 0x00, 0x00, 0x00, 0x00, 0x00, 0x00, 0x00,
    0x02, 0x00, 0x00, 0x00, 0x02, 0x00, 0x00, 0x00,
    0x03, 0x01, 0x00, 0x00, 0x07, 0x00, 0x00, 0x00,
    0x06, 0x02, 0x00, 0x01, 0x2b, 0x00, 0x00, 0x00,
    0x09, 0x01, 0x01, 0x01, 0x63, 0x00, 0x00, 0x00,
    0x09, 0x00, 0x00, 0x00, 0x00, 0x00, 0x00, 0x00,
    0x02, 0x00, 0x00, 0x01, 0x00, 0x00, 0x00, 0x00,
    0x01, 0x00, 0x00, 0x00, 0x00, 0x00, 0x00, 0x00,
  ]
  expected = """
            cycle  strip     event
                1  ........  out 0x00000001
                5  ........  out 0x00000002
               58  ........  out 0x00000007

    instruction   loads  in hardware  in software  cycles lost
    I interleave      0            0            0            0
    R reverse         0            0            0            0
    D distance        0            0            0            0
    S saturate        0            0            0            0
    V convolve        0            0            0            0
    C crc             0            0            0            0

    slot  count  late  worst  late alone  worst alone
       1      1     0      1           0            1
       2      1     0      1           0            1

    software alone  60  cycles
    with the strip  60  cycles, 0 of them stalled by loads and 48 idle
    time saved       0  cycles (0.0%)
    """
  expect_report(program, "", expected)
}

test "a load finishes during a rest" with scenarios {
  program = """
            slot 1, 5000
            set r3, 62
    send:   crc r2, r2, r3
            sub r3, r3, 1
            bne r3, r0, send
            rest
            slot 2, 20
            crc r2, r2, 1
            done
            out r2
            halt
    """
  expected = """
            cycle  strip     event
            2,442  cccc....  load crc (lost 2,013, costs 2,000)
            4,442  CCCC....  crc is ready
            5,007  CCCC....  out 0x00bbaed4

    instruction   loads  in hardware  in software  cycles lost
    I interleave      0            0            0            0
    R reverse         0            0            0            0
    D distance        0            0            0            0
    S saturate        0            0            0            0
    V convolve        0            0            0            0
    C crc             1            1           62        2,046

    slot  count  late  worst  late alone  worst alone
       1      1     0  2,482           0        2,482
       2      1     0      6           1           39

    software alone  5,042  cycles
    with the strip  5,009  cycles, 0 of them stalled by loads and 2,517 idle
    time saved         33  cycles (0.7%)
    """
  expect_report(program, "--source --stall 0", expected)
}

test "demand fades during a rest" with scenarios {
  program = """
            set r3, 2000
    send:   crc r2, r2, r3
            sub r3, r3, 1
            bne r3, r0, send
            slot 0, 200000
            uses crc
            rest
            set r3, 60
    code:   convolve r4, r3, 0x6d
            sub r3, r3, 1
            bne r3, r0, code
            halt
    """
  expected = """
            cycle  strip  event
            2,441  cccc   load crc (lost 2,013, costs 2,000)
            4,441  CCCC   crc is ready
          216,299  ....   evict crc
          216,299  vvvv   load convolve (lost 2,014, costs 2,000)

    instruction   loads  in hardware  in software  cycles lost
    I interleave      0            0            0            0
    R reverse         0            0            0            0
    D distance        0            0            0            0
    S saturate        0            0            0            0
    V convolve        1            0           60        2,280
    C crc             1        1,901           99        3,267

    slot  count  late  worst  late alone  worst alone
       0      1     0      2           0            2

    software alone  282,643  cycles
    with the strip  217,108  cycles, 1,000 of them stalled by loads and 199,997 idle
    time saved       65,535  cycles (23.2%)
    """
  expect_report(program, "--source --columns 4", expected)
}

test "a run that never idled has no idle total" with scenarios {
  program = """
            slot 1, 500
            set r3, 30
    send:   crc r2, r2, r3
            sub r3, r3, 1
            bne r3, r0, send
            crc r2, r2, 0
            rest
            out 1
            halt
    """
  expected = """
            cycle  strip     event
              522  cccc....  load crc (lost 429, costs 400)
              922  CCCC....  crc is ready
              992  CCCC....  slot 1 is late (took 992, deadline 500, lost 693, stalled 100)
              993  CCCC....  out 0x00000001

    instruction   loads  in hardware  in software  cycles lost
    I interleave      0            0            0            0
    R reverse         0            0            0            0
    D distance        0            0            0            0
    S saturate        0            0            0            0
    V convolve        0            0            0            0
    C crc             1           10           21          693

    slot  count  late  worst  late alone  worst alone
       1      1     1    992           1        1,240

    software alone  1,243  cycles
    with the strip    995  cycles, 100 of them stalled by loads
    time saved        248  cycles (20.0%)
    """
  expect_report(program, "--source --column-cycles 100", expected, 5, "1 slot was late")
}

test "a rest that's been fetched is finished past --max-cycles" with scenarios {
  program = """
    slot 7, -1
    out 1
    rest
    out 2
    halt
    """
  expected = """
            cycle  strip     event
                1  ........  out 0x00000001

    instruction   loads  in hardware  in software  cycles lost
    I interleave      0            0            0            0
    R reverse         0            0            0            0
    D distance        0            0            0            0
    S saturate        0            0            0            0
    V convolve        0            0            0            0
    C crc             0            0            0            0

    slot  count  late  worst  late alone  worst alone
       7      1     0      2           0            2

    software alone  4,294,967,295  cycles
    with the strip  4,294,967,295  cycles, 0 of them stalled by loads and 4,294,967,292 idle
    time saved                  0  cycles (0.0%)
    """
  expect_report(
    program,
    "--source --max-cycles 100",
    expected,
    4,
    "the program hadn't halted by --max-cycles",
  )
}
