// The whole report that the command prints for the ordinary and the special instructions.
import server/scenarios
import ./command { expect_report }

test "the ordinary instructions run with no strip" with scenarios {
  program = """
            set r0, 5
            out r0
            set r1, -2
            add r2, r1, 3
            mul r3, r1, r1 + 5
            out r2
            out r3
            shl r2, r1, 33
            shr r3, r1, 33
            sar r4, r1, 33
            out r2
            out r3
            out r4
            and r2, r1, 0xff
            or r2, r2, 0x101
            xor r2, r2, 0x10
            store r2, r1, 65537     ; wraps to the last word
            call r15, show
            blt r1, r2, wrong       ; compares without signs
            bge r1, r2, right
    wrong:  out 0xbad
    right:  beq r2, r5, end
            out 0xbad
    end:    halt
    show:   load r5, r0, 65535
            out r5
            jump r15
    """
  expected = """
            cycle  strip  event
                1         out 0x00000000
                5         out 0x00000001
                6         out 0xfffffffa
               10         out 0xfffffffc
               11         out 0x7fffffff
               12         out 0xffffffff
               19         out 0x000001ef

    instruction   loads  in hardware  in software  cycles lost
    I interleave      0            0            0            0
    R reverse         0            0            0            0
    D distance        0            0            0            0
    S saturate        0            0            0            0
    V convolve        0            0            0            0
    C crc             0            0            0            0

    software alone  25  cycles
    with the strip  25  cycles, 0 of them stalled by loads
    time saved       0  cycles (0.0%)
    """
  expect_report(program, "--source --columns 0", expected)
}

test "each special instruction gives the same result in software and then in hardware"
    with scenarios {
  program = """
            set r1, 0x7f80c3a5
            set r2, 0x01ff406d
            set r3, 2
    pass:   interleave r4, r1, r2
            out r4
            reverse r4, r1, r2
            out r4
            distance r4, r1, r2
            out r4
            saturate r4, r1, r2
            out r4
            convolve r4, r1, r2
            out r4
            crc r4, r1, r2
            out r4
            sub r3, r3, 1
            bne r3, r0, pass
            halt
    """
  expected = """
            cycle  strip               event
               33  ..................  out 0x70056cb3
               60  ..................  out 0x00052e18
               76  ..................  out 0x00000013
               96  ..................  out 0x7f800312
              139  ..................  out 0x6dad4df9
              178  ..................  out 0x0051bbbc
              181  ii................  load interleave (lost 28, costs 2)
              183  II................  interleave is ready
              185  II................  out 0x70056cb3
              186  IIrr..............  load reverse (lost 24, costs 2)
              188  IIRR..............  reverse is ready
              190  IIRR..............  out 0x00052e18
              191  IIRRddd...........  load distance (lost 12, costs 3)
              194  IIRRDDD...........  distance is ready
              197  IIRRDDD...........  out 0x00000013
              198  IIRRDDDsss........  load saturate (lost 17, costs 3)
              201  IIRRDDDSSS........  saturate is ready
              203  IIRRDDDSSS........  out 0x7f800312
              204  IIRRDDDSSSvvvv....  load convolve (lost 38, costs 4)
              208  IIRRDDDSSSVVVV....  convolve is ready
              212  IIRRDDDSSSVVVV....  out 0x6dad4df9
              213  IIRRDDDSSSVVVVcccc  load crc (lost 33, costs 4)
              217  IIRRDDDSSSVVVVCCCC  crc is ready
              222  IIRRDDDSSSVVVVCCCC  out 0x0051bbbc

    instruction   loads  in hardware  in software  cycles lost
    I interleave      1            1            1           28
    R reverse         1            1            1           24
    D distance        1            1            1           12
    S saturate        1            1            1           17
    V convolve        1            1            1           38
    C crc             1            1            1           33

    software alone  360  cycles
    with the strip  226  cycles, 18 of them stalled by loads
    time saved      134  cycles (37.2%)
    """
  expect_report(program, "--source --columns 18 --column-cycles 1 --stall 100", expected)
}

test "a program that runs past its end still gets its whole report" with scenarios {
  program = """
            set r3, 200
    again:  crc r1, r1, r3          ; wider than the strip
            distance r2, r1, 0
            sub r3, r3, 1
            bne r3, r0, again
            out r2
    """
  expected = """
            cycle  strip  event
            6,914  ddd    load distance (lost 1,500, costs 1,500)
            8,414  DDD    distance is ready
           10,620  DDD    out 0x0000000d

    instruction   loads  in hardware  in software  cycles lost
    I interleave      0            0            0            0
    R reverse         0            0            0            0
    D distance        1           54          146        1,752
    S saturate        0            0            0            0
    V convolve        0            0            0            0
    C crc             0            0          200        6,600

    software alone  11,002  cycles
    with the strip  10,621  cycles, 375 of them stalled by loads
    time saved         381  cycles (3.5%)
    """
  expect_report(
    program,
    "--source --columns 3",
    expected,
    1,
    "the program reached instruction 6, which is past its end",
  )
}
