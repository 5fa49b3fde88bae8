// Compares the machine's whole runs with the model's, on drawn programs.
import ./instruction { Instruction }
import ./machine { Event }
import ./model { run_model }
import ./ranges { Crowded, Narrow, Quick }
import ./runs { outputs, run_machine }
import ./special { Special }
import ./strip { Design }
import ./workload { Ending, draw_program, draw_turns }

// Compares a run with the model's, and with one that has no strip. Returns the number of loads.
fn check(program: List<Instruction>, design: Design, limit: Int = Int.max_value()) -> Int {
  (ran, events) = run_machine(program, design, limit)
  model = run_model(program, design, limit)
  expect events == model.events
  expect (ran.state, ran.tallies) == (model.state, model.tallies)
  expect (ran.cycles, ran.stalled, ran.idle, ran.software_alone)
    == (model.cycles(), model.stalled, model.idle, model.software_alone)

  // A run that was cut short is compared with one that has had time for the same instructions.
  limit_alone = if ran.state is :running { ran.software_alone } else { Int.max_value() }
  (alone, events_alone) = run_machine(program, Design { ..design, columns: 0 }, limit_alone)
  expect (ran.state, outputs(events)) == (alone.state, outputs(events_alone))
  expect ran.software_alone == alone.cycles
  expect ran.cycles <= 2 * alone.cycles
  expect ran.slots.alone.records == alone.slots.with_strip.records
  ran.tallies.sum(tally => tally.loads)
}

test "a run keeps every rule, and takes the model's time" (
  seed: u32,
  ending: Ending,
  has_slots: Bool,
  columns: Narrow,
  column_cycles: Quick,
  stall: strip.Percent,
) {
  set_time_limit(120s)
  program = draw_program(seed, ending, has_slots)
  design = Design { columns, column_cycles, stall }
  _ = check(program, design)
  _ = check(program, design, limit: Int(seed) % 10_000)
}

test "runs that are crowded with evictions agree with the model" {
  design = Design { columns: each(4, 7), column_cycles: each(1, 5), stall: each(0, 25, 100) }
  expect List.filled_by(30, seed => check(draw_program(u32(seed)), design)).sum() > 100
}

test "crowded runs that have slots agree with the model" {
  design = Design { columns: each(4, 7), column_cycles: each(1, 5), stall: each(0, 25, 100) }
  programs = List.filled_by(60, seed => draw_program(u32(seed), has_slots: true))
  expect programs.sum(program => check(program, design)) > 100
}

test "many turns, whose loads often have places that tie, agree with the model" (
  seed: u32,
  columns: Crowded,
  column_cycles: Quick,
  stall: strip.Percent,
) {
  set_time_limit(120s)
  _ = check(draw_turns(seed), Design { columns, column_cycles, stall })
}

fn until_a_second_load(events: [Event]) -> List<Event> {
  var loaded = List<Special>()
  for i, event in events {
    :load(load) = event else continue
    if loaded.has(load.special) { return events[..i] }
    loaded.push(load.special)
  }

  events
}

test "being stale changes nothing until an instruction is loaded twice" (
  seed: u32,
  has_turns: Bool,
  columns: Crowded,
  column_cycles: Quick,
) {
  set_time_limit(120s)
  program = if has_turns { draw_turns(seed) } else { draw_program(seed, has_slots: true) }
  design = Design { columns, column_cycles, stall: 25 }
  (_, events) = run_machine(program, design)
  without = run_model(program, design, Int.max_value(), sees_stale: false)
  expect until_a_second_load(events) == until_a_second_load(without.events)
}

test "the widest strip and the slowest loads agree with the model" {
  program = draw_program(u32(each(0..5)))
  expect check(program, Design { columns: 64, column_cycles: 1, stall: 25 }) > 0
  expect check(program, Design { columns: 64, column_cycles: 1_000_000_000, stall: 100 }) == 0
}
