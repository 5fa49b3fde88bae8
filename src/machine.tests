import ./runs { outputs, run_source }

fn prints(source: Str) -> List<u32> { outputs(run_source(source).1) }

test "each arithmetic opcode does its own operation" {
  cases: List<(Str, u32)> = [
    ("add", 0xf000_000b),
    ("sub", 0xf000_0001),
    ("mul", 0xb000_001e),
    ("and", 4),
    ("or", 0xf000_0007),
    ("xor", 0xf000_0003),
    ("shl", 0xc0),
    ("shr", 0x0780_0000),
    ("sar", 0xff80_0000),
  ]

  for (mnemonic, expected) in cases {
    expect prints("set r1, 0xf0000006\nset r2, 2\n{mnemonic} r3, r1, r2 + 3\nout r3") == [expected]
  }
}

test "branches compare without signs" {
  cases = [("beq", [0, 1, 0]), ("bne", [1, 0, 1]), ("blt", [1, 0, 0]), ("bge", [0, 1, 1])]
  for (mnemonic, taken) in cases {
    for i, left in [1, 2, -1] {
      source = "set r1, {left}\nset r2, 2\n{mnemonic} r1, r2, yes\nout 0\nhalt\nyes: out 1"
      expect prints(source) == [u32(taken[i])]
    }
  }
}

test "a call returns through its register" {
  expect prints("call r9, twice\nout 2\nhalt\ntwice: out 1\njump r9") == [1, 2]
}

test "register 0 stays zero" {
  expect prints("{each("set r0, 5", "crc r0, r0, 1", "call r0, 1")}\nout r0") == [0]
}

test "memory starts as zeros, and keeps what's stored up to its last word" {
  expect prints(
    "set r1, 7\nload r2, r0, 65535\nout r2\nstore r1, r1, 65528\nload r2, r0, 65535\nout r2"
  ) == [0, 7]
}

test "a program ends by halting, or by a fault" {
  expect run_source("halt").0.state == :halted
  expect run_source("").0.state == :no_instruction(0)
  expect run_source("jump -1").0.state == :no_instruction(0xffff_ffff)
  expect run_source("out 1\n{each("load", "store")} r1, r0, 65536").0.state
    == :bad_address(1, 65536)
  expect run_source("again: jump again").0.state == :running
}

test "the timing of a load, worked by hand" {
  // Two fallbacks of 30 cycles lose the 56 that the load takes. It stalls for 14, and two more
  // fallbacks outlast it. The fifth use runs on the strip, and `out` waits a cycle for its result.
  source = "interleave r1, r0, 1\n".repeat(5) + "out r1\nhalt"
  (ran, events) = run_source(source, Design { columns: 2, column_cycles: 28, stall: 25 })
  load = Load {
    special: :interleave,
    column: 0,
    lost: 56,
    begins_at: 60,
    resumes_at: 74,
    ready_at: 116,
  }

  expect events == [:load(load), :output(136, 2)]
  expect (ran.cycles, ran.software_alone, ran.stalled) == (138, 152, 14)
  expect ran.tallies[0] == Tally { hardware_runs: 1, software_runs: 4, loads: 1 }
}

test "a result is waited for only by an instruction that names its register" {
  // The second crc stalls for the whole load, and starts on the strip at cycle 42.
  design = Design { columns: 4, column_cycles: 1, stall: 100 }
  cases = [("set r2, 1", 44), ("set r1, 1", 48), ("add r2, r1, 0", 48), ("set r2, r1", 48)]
  for (between, at) in cases {
    (ran, events) = run_source("crc r1, r0, 1\ncrc r1, r0, 1\n{between}\nout 0\nhalt", design)
    expect events[1] == :output(at, 0)
    expect ran.cycles == max(at + 2, 47)
  }
}

test "slot, done and rest wait for every result, even one that no register gets" {
  // The second crc starts on the strip at cycle 42, and its result is out at 47.
  source = "crc r0, r0, 1\ncrc r0, r0, 1\n{each("slot 1, 9", "done", "rest")}\nout 0\nhalt"
  (_, events) = run_source(source, Design { columns: 4, column_cycles: 1, stall: 100 })
  expect events[1..] == [:output(48, 0)]
}

test "a slot's kind isn't a register" {
  expect prints("set r1, 7\nslot 1, 100\ndone\nout r1") == [7]
}

test "the instruction after a rest starts at the slot's deadline" {
  (ran, events) = run_source("set r1, 0\nset r1, 0\nslot 1, 1000\nrest\nout 0\nhalt")
  expect events == [:output(1002, 0)]
  expect (ran.idle, ran.software_alone) == (998, 1004)
}

test "nothing idles once the deadline has come, or with no slot open, or without a rest" {
  ending = each("slot 2, 2\nrest", "done\nrest", "slot 2, 100\ndone")
  (ran, events) = run_source("slot 1, 100\n{ending}\nout 0\nhalt")
  expect events == [:output(3, 0)] and ran.idle == 0
}

test "the wait for a result is part of the slot, and isn't idle" {
  // The second crc starts on the strip at cycle 43, and its result is out at 48.
  source = "slot 1, 60\ncrc r0, r0, 1\ncrc r0, r0, 1\nrest\nout 0\nhalt"
  (ran, events) = run_source(source, Design { columns: 4, column_cycles: 1, stall: 100 })
  expect events[1..] == [:output(60, 0)]
  expect (ran.idle, ran.slots.with_strip.records[1].worst) == (11, 48)

  // In software alone the slot is late, so nothing idles there.
  expect ran.software_alone == 80
}
