// ondemand run PROGRAM
// ondemand assemble SOURCE
import cli
import io
import system
import ./assembler
import ./instruction { Instruction }
import ./machine { Event, Machine, State }
import ./report { History }
import ./strip { Design }

// The history is printed after this many cycles, so that a long run's never piles up in memory.
const slice_cycles = 1 << 16

// Long rests can fill a 64-bit clock in under a minute, so a run stops just short of that. The room
// that's left is for its last instruction, and for the clock of software alone, which may be ahead.
const last_cycle = 9_000_000_000_000_000_000

// Emulates a processor that loads its special instructions on demand.
type Command =
  | run(program: cli.FileOrDash, RunOptions)  // run a program, and report on the strip
  // turn assembly text into a program's bytes, on standard output
  | assemble(source: cli.FileOrDash)

data RunOptions {
  source: Bool,  // read the program as assembly text
  columns: strip.Columns = 8,  // the strip's width
  column_cycles: strip.ColumnCycles = 500,  // the cycles that it takes to load one column
  stall: strip.Percent = 25,  // the percentage of a load for which the processor is stalled
  max_cycles: CycleLimit?,  // fetch no instruction once this many cycles have passed
}

type CycleLimit = Int where it >= 0

Command is cli.Cli
RunOptions is cli.Cli

// Each case that's an error holds the message for the user.
type Failure =
  | fault(Text)
  | bad_input(Text)
  | write_failed(io.Error)
  | out_of_cycles
  | clock_full
  | late_slots(Int)

fn read(file: Path?) -> List<u8> {
  io.reader_or_stdin(file).read_all() catch e { fail Failure.bad_input("{e}") }
}

fn write(bytes: [u8]) {
  io.write_stdout(bytes) catch e { fail Failure.write_failed(e) }
}

fn read_source(file: Path?) -> List<Instruction> {
  source = read(file).into_text() else fail Failure.bad_input("the source isn't UTF-8")
  assembler.assemble(source) catch mistake {
    fail Failure.bad_input("line {mistake.line_number}: {mistake.problem.message}")
  }
}

fn read_encoded(file: Path?) -> List<Instruction> {
  bytes = read(file)
  instruction.decode(bytes) catch damaged { fail Failure.bad_input("{damaged}") }
}

fn assemble(file: Path?) { write(instruction.encode(read_source(file))) }

fn run(file: Path?, options: RunOptions) {
  RunOptions { source, columns, column_cycles, stall, max_cycles } = options
  program = if source { read_source(file) } else { read_encoded(file) }
  limit = min(max_cycles else last_cycle, last_cycle)

  var emulated = Machine(program, Design { columns, column_cycles, stall })
  var history = History(columns), events = List<Event>()
  write(history.heading())
  while emulated.state is :running and emulated.now < limit {
    emulated.run(min(emulated.now + slice_cycles, limit), edit events)
    var text = ""
    for event in events { history.add(event, edit text) }
    history.advance(emulated.now, edit text)
    events.clear()
    if not text.is_empty() { write(text) }
  }

  // A run lasts until its last result is out, and a load may finish in that time.
  var last_lines = ""
  history.advance(emulated.cycles(), edit last_lines)
  (slots, last_slot) = emulated.final_slots()
  if last_slot is some(late) { history.add(:late(late), edit last_lines) }
  write("{last_lines}\n{report.summary(emulated)}")
  check_halted(emulated.state, max_cycles)
  if slots.late_count() > 0 { fail Failure.late_slots(slots.late_count()) }
}

fn check_halted(state: State, max_cycles: CycleLimit?) {
  match state {
    :halted => {}
    :running if max_cycles is some(limit) and limit <= last_cycle => fail Failure.out_of_cycles
    :running => fail Failure.clock_full
    :no_instruction(index) =>
      fail Failure.fault("the program reached instruction {index}, which is past its end")
    :bad_address(index, address) =>
      fail Failure.fault("instruction {index} used address {address}, which is outside memory")
  }
}

// Prints the message on standard error, with any control characters escaped, and returns the code.
fn report_error(exit_code: u8, message: Str) -> u8 {
  io.report(exit_code, "ondemand: {system.unquoted_line(message)}")
}

fn main() -> u8 {
  command = cli.read<Command>("ondemand") catch e { return cli.report(e) }
  {
    match command {
      :run(program, options) => run(program.path(), options)
      :assemble(source) => assemble(source.path())
    }
  } catch failure {
    return match failure {
      :fault(message) => report_error(1, message)
      :bad_input(message) => report_error(2, message)
      :write_failed(e) if e.reason is :closed => 141
      :write_failed(e) => report_error(3, "the output is incomplete: {e}")
      :out_of_cycles => report_error(4, "the program hadn't halted by --max-cycles")
      :clock_full => report_error(4, "the program hadn't halted when the clock was full")
      :late_slots(count) => report_error(5, "{count.with_noun("slot was", "slots were")} late")
    }
  }

  0
}
