// These tests run the real main on a simulated machine.
import server/scenarios { CommandResult, run_command, start_command, write_file }

// Runs a test's commands on a machine where the file "program" has these instructions.
fn with_program(source: Str, scene: fn()) {
  scenarios.run(main, autostart: false, () => {
    write_file("program", instruction.encode(assembler.assemble(source)))
    scene()
  })
}

fn refusal(message: Str) -> CommandResult {
  CommandResult { exit_code: 2, stderr: "ondemand: {message}\n" }
}

test "a run prints the history and the time saved" with scenarios {
  expected = """
            cycle  strip  event
               60  ii.    load interleave (lost 56, costs 56)
              116  II.    interleave is ready
              142  II.    out 0x00000002

    instruction   loads  in hardware  in software  cycles lost
    I interleave      1            4            4          112
    R reverse         0            0            0            0
    D distance        0            0            0            0
    S saturate        0            0            0            0
    V convolve        0            0            0            0
    C crc             0            0            0            0

    software alone  242  cycles
    with the strip  144  cycles, 14 of them stalled by loads
    time saved       98  cycles (40.5%)
    """
  with_program("interleave r1, r0, 1\n".repeat(8) + "out r1\nhalt", () => {
    expect run_command("run program --columns 3 --column-cycles 28")
      == CommandResult { stdout: "{expected}\n" }
  })
}

test "a fault is reported after the summary" with scenarios {
  (source, message) = each(
    ("out 1", "the program reached instruction 1, which is past its end"),
    ("load r1, r0, 65536", "instruction 0 used address 65536, which is outside memory"),
  )
  with_program(source, () => {
    ended = run_command("run program")
    expect (ended.exit_code, ended.stderr) == (1, "ondemand: {message}\n")
    expect ended.stdout.contains("time saved")
  })
}

test "an endless program stops at --max-cycles, even after several slices" with scenarios {
  with_program("again: jump again", () => {
    ended = run_command("run program --max-cycles 200001")
    expect ended.exit_code == 4 and ended.stdout.contains("with the strip  200,001  cycles")
  })
}

test "a program that halts in its last allowed cycle succeeds" with scenarios {
  with_program("out 1\nhalt", () => {
    expect run_command("run program --max-cycles 2").exit_code == 0
    expect run_command("run program --max-cycles 1").exit_code == 4
  })
}

test "assemble prints a program's bytes" with scenarios {
  with_program("", () => {
    expect run_command("assemble -", input: "out 65").stdout.bytes == [2, 0, 0, 0, 65, 0, 0, 0]
  })
}

test "bad input is refused before anything is printed" with scenarios {
  with_program("halt", () => {
    write_file("binary", [u8(0xff)])
    expect run_command("run x") == refusal("\"x\": no such file or folder")
    expect run_command("run binary") == refusal("the instruction at byte 0 is incomplete")
    expect run_command("assemble binary") == refusal("the source isn't UTF-8")
    expect run_command("assemble -", input: "halt\nnop")
      == refusal("line 2: there's no such instruction")
    for option in ["--columns 65", "--column-cycles 0", "--stall 101", "--max-cycles -1"] {
      ended = run_command("run program {option}")
      expect (ended.exit_code, ended.stdout) == (2, "")
    }
  })
}

test "a reader that goes away ends an endless program with 141" with scenarios {
  with_program("again: out 1\njump again", () => {
    process = start_command("run program")
    process.close_output()
    expect process.wait_for_exit(1m) == 141
  })
}
