// Helpers for tests that run the real command, on a simulated machine.
import server/scenarios { CommandResult, run_command, write_file }
import ./assembler
import ./instruction
import ./main

// Runs a test's commands on a machine that has no files.
pub fn with_command(scene: fn()) { scenarios.run(main.main, autostart: false, scene) }

// Runs them on a machine where the file "program" has the bytes of these instructions.
pub fn with_program(source: Str, scene: fn()) {
  with_command(() => {
    write_file("program", bytes_of(source))
    scene()
  })
}

pub fn bytes_of(source: Str) -> List<u8> { instruction.encode(assembler.assemble(source)) }

// Runs a file that holds `program`, and expects all that the command prints and its exit code.
pub fn expect_report(
  program: [u8],
  options: Str,
  report: Str,
  exit_code: Int = 0,
  message: Str = "",
) {
  with_command(() => {
    write_file("program", program)
    stderr = if message.is_empty() { "" } else { "ondemand: {message}\n" }
    expect run_command("run program {options}")
      == CommandResult { exit_code, stdout: "{report}\n", stderr }
  })
}
