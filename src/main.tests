// These tests run the real main on a simulated machine.
import server/scenarios { CommandResult, run_command, start_command, write_file }
import ./command { with_command, with_program }
import ./model { Model, run_model }
import ./ranges { Narrow, Quick }
import ./runs { run_source }
import ./special { Special }
import ./workload { Ending, draw_program }

fn refusal(message: Str) -> CommandResult {
  CommandResult { exit_code: 2, stderr: "ondemand: {message}\n" }
}

test "a run prints the history and the time saved" with scenarios {
  expected = """
            cycle  strip  event
               60  ii.    load interleave (lost 56, costs 56)
              116  II.    interleave is ready
              142  II.    out 0x00000002

    instruction   loads  in hardware  in software  cycles lost
    I interleave      1            4            4          112
    R reverse         0            0            0            0
    D distance        0            0            0            0
    S saturate        0            0            0            0
    V convolve        0            0            0            0
    C crc             0            0            0            0

    software alone  242  cycles
    with the strip  144  cycles, 14 of them stalled by loads
    time saved       98  cycles (40.5%)
    """
  with_program("interleave r1, r0, 1\n".repeat(8) + "out r1\nhalt", () => {
    expect run_command("run program --columns 3 --column-cycles 28")
      == CommandResult { stdout: "{expected}\n" }
  })
}

test "a load that finishes after the halt, but before the last result, is reported" with scenarios {
  // The last crc starts at cycle 379 and gives its result at 384. The halt is over at 381.
  source = "crc r1, r0, 1\n".repeat(7) + "interleave r2, r0, 1\n".repeat(3)
  with_program(source + "set r3, 0\n".repeat(23) + "crc r1, r0, 1\nhalt", () => {
    printed = run_command("run program --columns 6 --column-cycles 28 --stall 0").stdout
    expect printed.contains("382  CCCCII  interleave is ready\n\n")
    expect printed.contains("with the strip  384  cycles")
  })
}

test "a fault is reported after the summary" with scenarios {
  (source, message) = each(
    ("out 1", "the program reached instruction 1, which is past its end"),
    ("load r1, r0, 65536", "instruction 0 used address 65536, which is outside memory"),
  )
  with_program(source, () => {
    ended = run_command("run program")
    expect (ended.exit_code, ended.stderr) == (1, "ondemand: {message}\n")
    expect ended.stdout.contains("time saved")
  })
}

test "an endless program stops at --max-cycles, even after several slices" with scenarios {
  with_program("again: jump again", () => {
    ended = run_command("run program --max-cycles 200001")
    expect ended.exit_code == 4 and ended.stdout.contains("with the strip  200,001  cycles")
  })
}

test "a full clock is blamed on --max-cycles only if that was reached" {
  (unfinished, _) = run_source("again: jump again")
  expect failure_of(unfinished, limit_of(last_cycle)) is some(:out_of_cycles)
  expect failure_of(unfinished, limit_of(last_cycle + 1)) is some(:clock_full)
  expect failure_of(unfinished, limit_of(none)) is some(:clock_full)
  expect limit_of(each(last_cycle, last_cycle + 1)).cycle == last_cycle
  expect limit_of(none).cycle == last_cycle
}

test "a program that halts in its last allowed cycle succeeds" with scenarios {
  with_program("out 1\nhalt", () => {
    expect run_command("run program --max-cycles 2").exit_code == 0
    expect run_command("run program --max-cycles 1").exit_code == 4
  })
}

test "a run that halts with a late slot exits with 5, and says so" with scenarios {
  (source, exit_code, stderr) = each(
    ("slot 1, 2\nhalt", 0, ""),
    ("slot 1, -1\nhalt", 0, ""),
    ("slot 1, 1\nhalt", 5, "ondemand: 1 slot was late\n"),
    ("slot 1, 0\nslot 2, 0\nslot 1, 9\nhalt", 5, "ondemand: 2 slots were late\n"),
  )
  with_program(source, () => {
    ended = run_command("run program")
    expect ended.exit_code == exit_code and ended.stderr == stderr
  })
}

test "a slot stays open from one slice to the next" with scenarios {
  with_program("slot 3, 70000\nagain: jump again", () => {
    ended = run_command("run program --max-cycles 200001")
    late = "slot 3 is late (took 200,001, deadline 70,000, lost 0, stalled 0)"
    expect ended.exit_code == 4
    expect ended.stdout.lines()[1..3] == ["      200,001  ........  {late}", ""]
  })
}

test "assemble prints a program's bytes" with scenarios {
  with_command(() => {
    expect run_command("assemble -", input: "out 65").stdout.bytes == [2, 0, 0, 0, 65, 0, 0, 0]
  })
}

test "assemble prints the bytes of slot, uses, done and rest" with scenarios {
  source = "slot 15, r2 + 300\nuses crc, interleave, crc\nuses\ndone\nrest\n"
  expected: List<List<u8>> = [
    [6, 15, 0, 2, 44, 1, 0, 0],
    [8, 0, 0, 0, 33, 0, 0, 0],
    [8, 0, 0, 0, 0, 0, 0, 0],
    [7, 0, 0, 0, 0, 0, 0, 0],
    [9, 0, 0, 0, 0, 0, 0, 0],
  ]

  with_command(() => {
    ended = run_command("assemble -", input: source)
    expect ended.exit_code == 0 and ended.stdout.bytes == expected.join([])
  })
}

test "a slot of kind 16 is refused, as text or as bytes" with scenarios {
  with_command(() => {
    expect run_command("run - --source", input: "slot 15, 100\nslot 16, 100\nhalt\n")
      == refusal("line 2: expected a slot's kind, which is a number from 0 to 15")
    write_file("binary", [u8(6), 16, 0, 0, 100, 0, 0, 0])
    expect run_command("run binary")
      == refusal("the instruction at byte 0 names a register above r15")
  })
}

test "a rest with an operand is refused" with scenarios {
  with_command(() => {
    expect run_command("run - --source", input: "slot 1, 100\nrest 100\nhalt\n")
      == refusal("line 2: the instruction has too few or too many operands")
  })
}

test "bad input is refused before anything is printed" with scenarios {
  with_program("halt", () => {
    write_file("binary", [u8(0xff)])
    expect run_command("run x") == refusal("\"x\": no such file or folder")
    expect run_command("run binary") == refusal("the instruction at byte 0 is incomplete")
    expect run_command("assemble binary") == refusal("the source isn't UTF-8")
    expect run_command("assemble -", input: "halt\nnop")
      == refusal("line 2: there's no such instruction")
    for option in ["--columns 65", "--column-cycles 0", "--stall 101", "--max-cycles -1"] {
      ended = run_command("run program {option}")
      expect (ended.exit_code, ended.stdout) == (2, "")
    }
  })
}

test "a program whose last instruction is incomplete is refused before it runs" with scenarios {
  bytes: List<u8> = [2, 0, 0, 0, 1, 0, 0, 0, 1, 0, 0, 0, 0, 0, 0]
  with_command(() => {
    expect run_command("run -", input: bytes) == refusal("the instruction at byte 8 is incomplete")
  })
}

test "with --source, a program's text runs as its bytes do" with scenarios {
  source = "crc r1, r1, 1\n".repeat(5) + "out r1\nhalt"
  with_program(source, () => {
    write_file("text", source)
    expected = run_command("run program --column-cycles 5")
    expect expected.exit_code == 0 and expected.stdout.contains("crc is ready")
    expect run_command("run text --source --column-cycles 5") == expected
    expect run_command("run - --source --column-cycles 5", input: source) == expected
  })
}

test "with --source, a mistake is refused as assemble refuses it" with scenarios {
  with_command(() => {
    write_file("binary", [u8(0xff)])
    expect run_command("run binary --source") == refusal("the source isn't UTF-8")
    expect run_command("run - --source", input: "out 1\nnop")
      == refusal("line 2: there's no such instruction")
  })
}

test "a lone CR ends a comment" with scenarios {
  expected = """
            cycle  strip     event
                0  ........  out 0x00000001
                1  ........  out 0x00000002

    instruction   loads  in hardware  in software  cycles lost
    I interleave      0            0            0            0
    R reverse         0            0            0            0
    D distance        0            0            0            0
    S saturate        0            0            0            0
    V convolve        0            0            0            0
    C crc             0            0            0            0

    software alone  3  cycles
    with the strip  3  cycles, 0 of them stalled by loads
    time saved      0  cycles (0.0%)
    """
  with_command(() => {
    expect run_command("run - --source", input: "out 1 ; c\rout 2\nhalt\n")
      == CommandResult { stdout: "{expected}\n" }
  })
}

test "LF, CR LF and CR each count once in a mistake's line number" with scenarios {
  arguments = each("assemble -", "run - --source")
  with_command(() => {
    expect run_command(arguments, input: "; start\r\nout 1\rout 2 ; c\r\r\nnope\rhalt\r")
      == refusal("line 5: there's no such instruction")
    expect run_command(arguments, input: "\n\r\r\n\nnope")
      == refusal("line 5: there's no such instruction")
  })
}

test "a reader that goes away ends an endless program with 141" with scenarios {
  with_program("again: out 1\njump again", () => {
    process = start_command("run program")
    process.close_output()
    expect process.wait_for_exit(1m) == 141
  })
}

// The history is compared to the letter. The summary is compared by its words, since other tests
// have its layout.
fn expect_printed_as_modeled(printed: Str, expected: Model) {
  (history, some(summary)) = printed.cut_text("\n\n") else panic("there's no summary")
  width = max(expected.design.columns, 5)
  expect history.lines()[1..].map(line => "{line}") == expected.history().map(line => {
    "{line.at.with_commas().pad_start(13)}  {line.picture.pad_end(width)}  {line.message}"
  })

  var rows: List<Text> = ["instruction loads in hardware in software cycles lost"]
  for special in Special.all {
    tally = expected.tallies[Int(special)]
    lost = tally.software_runs * (special.software_cycles - special.latency)
    counts = [tally.loads, tally.hardware_runs, tally.software_runs, lost].map(n => n.with_commas())
    rows.push("{Char(special.letter)} {special.name} {counts.join(" ")}")
  }

  if not expected.ended_slots.is_empty() {
    rows.append(["", "slot count late worst late alone worst alone"])
  }

  for kind in 0..16 {
    ran = expected.ended_slots.filter(slot => slot.kind == kind)
    worst = ran.map(slot => slot.took).max() else continue
    worst_alone = ran.map(slot => slot.took_alone).max() else panic("there's a slot")
    late = ran.count(slot => slot.took > slot.deadline)
    late_alone = ran.count(slot => slot.took_alone > slot.deadline)
    rows.push(
      [kind, ran.size, late, worst, late_alone, worst_alone].map(n => n.with_commas()).join(" ")
    )
  }

  (alone, taken, stalled) = (expected.software_alone, expected.cycles(), expected.stalled)
  percent = 100.0 * F64(alone - taken) / F64(max(alone, 1))
  var held_up = "{stalled.with_commas()} of them stalled by loads"
  if expected.idle != 0 { held_up.add(" and {expected.idle.with_commas()} idle") }
  rows.append([
    "",
    "software alone {alone.with_commas()} cycles",
    "with the strip {taken.with_commas()} cycles, {held_up}",
    "time saved {(alone - taken).with_commas()} cycles ({percent.to_fixed(1)}%)",
  ])
  expect summary.lines().map(line => line.words().list().join(" ")) == rows
}

// Runs the program's bytes through the command, and expects what the model makes of them.
fn expect_as_modeled(program: [Instruction], design: Design, limit: Int?) {
  write_file("program", instruction.encode(program))
  var arguments = "run program --columns {design.columns} --column-cycles {design.column_cycles}"
  arguments.add(" --stall {design.stall}")
  if limit is some(cycles) { arguments.add(" --max-cycles {cycles}") }

  ended = run_command(arguments)
  expected = run_model(program, design, limit else Int.max_value())
  expect_printed_as_modeled(ended.stdout, expected)
  expect ended.exit_code == match expected.state {
    :halted => if expected.ended_slots.any(slot => slot.took > slot.deadline) { 5 } else { 0 }
    :no_instruction(_) | :bad_address(_, _) => 1
    :running => 4
  }
}

test "a drawn run prints the model's history and summary" (
  seed: u32,
  ending: Ending,
  has_slots: Bool,
  columns: Narrow,
  column_cycles: Quick,
  stall: strip.Percent,
) with scenarios {
  set_time_limit(120s)
  program = draw_program(seed, ending, has_slots)
  design = Design { columns, column_cycles, stall }
  with_command(() => {
    expect_as_modeled(program, design, none)
    expect_as_modeled(program, design, Int(seed) % 10_000)
  })
}

test "a run that's stopped at any cycle of a load prints the model's report" with scenarios {
  // The loop keeps a crc's result on its way while interleave loads. The padding has that load
  // finish at each cycle of the loop in turn.
  padding = "set r3, 0\n".repeat(each(0..5))
  source = "crc r1, r0, 1\n".repeat(7) + "interleave r2, r0, 1\n".repeat(3)
  program = assembler.assemble(source + padding + "again: crc r1, r0, 1\njump again")
  with_command(() => {
    for limit in 320..=390 {
      expect_as_modeled(program, Design { columns: 6, column_cycles: 28, stall: 0 }, limit)
    }
  })
}

test "a run with a load that spans two slices prints the model's report" with scenarios {
  program = assembler.assemble(
    "again: crc r1, r1, 1\nout r1\n" + "crc r2, r2, 1\n".repeat(99) + "jump again"
  )
  design = Design { columns: 4, column_cycles: 10_000, stall: each(0, 100) }
  expect 4 * design.column_cycles < slice_cycles < 8 * design.column_cycles
  with_command(() => expect_as_modeled(program, design, 2 * slice_cycles + 100))
}

test "a load that ends just after a slice, with a result on its way, is printed as modeled"
    with scenarios {
  // The load of interleave finishes 382 cycles after the delay.
  delay = "set r3, {(slice_cycles - 382) / 2}\nwait: sub r3, r3, 1\nbne r3, r0, wait\n"
  padding = "set r3, 0\n".repeat(each(0..3))
  source = "crc r1, r0, 1\n".repeat(7) + "interleave r2, r0, 1\n".repeat(3)
  program = assembler.assemble(delay + padding + source + "again: crc r0, r0, 1\nout 1\njump again")
  design = Design { columns: 6, column_cycles: 28, stall: 0 }
  with_command(() => expect_as_modeled(program, design, slice_cycles + 10))
}
