// Helpers for tests that run the machine directly, without the command.
import ./assembler
import ./instruction { Instruction }
import ./machine { Event, FinishedRun, Machine }
import ./strip { Design }

const no_strip = Design { columns: 0, column_cycles: 1, stall: 0 }

// Runs a program until it ends or the clock reaches `limit`, and returns all of its events too.
pub fn run_machine(
  program: List<Instruction>,
  design: Design,
  limit: Int = Int.max_value(),
) -> (FinishedRun, List<Event>) {
  var emulated = Machine(program, design), events = List<Event>()
  emulated.run(limit, edit events)
  ran = emulated.finish()
  (ran, events + ran.last_events)
}

// The limit is there to stop a source that never ends.
pub fn run_source(source: Str, design: Design = no_strip) -> (FinishedRun, List<Event>) {
  run_machine(assembler.assemble(source), design, limit: 10_000_000)
}

pub fn outputs(events: [Event]) -> List<u32> {
  events.filter_map(event => if event is :output(_, value) { value } else { none })
}
