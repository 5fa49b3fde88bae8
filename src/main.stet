// ondemand run PROGRAM
// ondemand assemble SOURCE
import cli
import io
import system
import ./assembler
import ./instruction { Instruction }
import ./machine { Event, FinishedRun, Machine }
import ./report { History }
import ./strip { Design }

// The history is printed after this many cycles, so that a long run's never piles up in memory.
const slice_cycles = 1 << 16

// Long rests can fill a 64-bit clock in under a minute, so a run stops just short of that. The room
// that's left is for its last instruction, and for the clock of software alone, which may be ahead.
const last_cycle = 9_000_000_000_000_000_000

// Emulates a processor that loads its special instructions on demand.
type Command =
  | run(program: cli.FileOrDash, RunOptions)  // run a program, and report on the strip
  // turn assembly text into a program's bytes, on standard output
  | assemble(source: cli.FileOrDash)

data RunOptions {
  source: Bool,  // read the program as assembly text
  columns: strip.Columns = 8,  // the strip's width
  column_cycles: strip.ColumnCycles = 500,  // the cycles that it takes to load one column
  stall: strip.Percent = 25,  // the percentage of a load for which the processor is stalled
  max_cycles: CycleLimit?,  // fetch no instruction once this many cycles have passed
}

type CycleLimit = Int where it >= 0

Command is cli.Cli
RunOptions is cli.Cli

// Each case that's an error holds the message for the user.
type Failure =
  | fault(Text)
  | bad_input(Text)
  | write_failed(io.Error)
  | out_of_cycles
  | clock_full
  | late_slots(Int)

fn read(file: Path?) -> List<u8> {
  io.reader_or_stdin(file).read_all() catch e { fail Failure.bad_input("{e}") }
}

fn write(bytes: [u8]) {
  io.write_stdout(bytes) catch e { fail Failure.write_failed(e) }
}

fn read_source(file: Path?) -> List<Instruction> {
  source = read(file).into_text() else fail Failure.bad_input("the source isn't UTF-8")
  assembler.assemble(source) catch mistake {
    fail Failure.bad_input("line {mistake.line_number}: {mistake.problem.message}")
  }
}

fn read_encoded(file: Path?) -> List<Instruction> {
  bytes = read(file)
  instruction.decode(bytes) catch damaged { fail Failure.bad_input("{damaged}") }
}

fn assemble(file: Path?) { write(instruction.encode(read_source(file))) }

fn run(file: Path?, options: RunOptions) {
  RunOptions { source, columns, column_cycles, stall, max_cycles } = options
  program = if source { read_source(file) } else { read_encoded(file) }
  limit = limit_of(max_cycles)
  ran = run_with_history(program, Design { columns, column_cycles, stall }, limit.cycle)
  write("\n{report.summary(ran)}")
  if failure_of(ran, limit) is some(failure) { fail failure }
}

// No instruction is fetched from `cycle` on, and a run that's stopped there ends with `failure`.
data Limit { cycle: Int, failure: Failure }

fn limit_of(max_cycles: CycleLimit?) -> Limit {
  if max_cycles is some(cycle) and cycle <= last_cycle {
    Limit { cycle, failure: :out_of_cycles }
  } else {
    Limit { cycle: last_cycle, failure: :clock_full }
  }
}

// Runs a program until it ends or the clock reaches `limit`, and prints its history as it goes.
fn run_with_history(take program: List<Instruction>, design: Design, limit: Int) -> FinishedRun {
  var emulated = Machine(program, design), history = History(design.columns), events = List<Event>()
  write(history.heading())
  while emulated.state is :running and emulated.now < limit {
    events.clear()
    emulated.run(min(emulated.now + slice_cycles, limit), edit events)
    write_lines(history.lines_for(events, until: emulated.now))
  }

  // A run lasts until its last result is out, and a load may finish in that time.
  ran = emulated.finish()
  write_lines(history.lines_for(ran.last_events, until: ran.cycles))
  ran
}

// Most slices have nothing to print, and a write isn't free.
fn write_lines(lines: Str) {
  if not lines.is_empty() { write(lines) }
}

fn failure_of(ran: FinishedRun, limit: Limit) -> Failure? {
  match ran.state {
    :halted if ran.slots.late_count() == 0 => none
    :halted => Failure.late_slots(ran.slots.late_count())
    :running => limit.failure
    :no_instruction(index) =>
      Failure.fault("the program reached instruction {index}, which is past its end")
    :bad_address(index, address) =>
      Failure.fault("instruction {index} used address {address}, which is outside memory")
  }
}

// Prints the message on standard error, with any control characters escaped, and returns the code.
fn report_error(exit_code: u8, message: Str) -> u8 {
  io.report(exit_code, "ondemand: {system.unquoted_line(message)}")
}

fn main() -> u8 {
  command = cli.read<Command>("ondemand") catch e { return cli.report(e) }
  {
    match command {
      :run(program, options) => run(program.path(), options)
      :assemble(source) => assemble(source.path())
    }
  } catch failure {
    return match failure {
      :fault(message) => report_error(1, message)
      :bad_input(message) => report_error(2, message)
      :write_failed(e) if e.reason is :closed => 141
      :write_failed(e) => report_error(3, "the output is incomplete: {e}")
      :out_of_cycles => report_error(4, "the program hadn't halted by --max-cycles")
      :clock_full => report_error(4, "the program hadn't halted when the clock was full")
      :late_slots(count) => report_error(5, "{count.with_noun("slot was", "slots were")} late")
    }
  }

  0
}
