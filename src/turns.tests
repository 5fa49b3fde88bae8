// Work that comes in turns, on a strip that hasn't room for all of it.
import random
import ./assembler
import ./machine { Event, Machine }
import ./ranges { Quick }
import ./runs { run_source }
import ./sources { Turn, in_rounds }
import ./special { Special }
import ./strip { Design }

test "turns that don't repay their loads stop swapping every time" {
  (passes, pause, loads, cycles) = each((600, 0, 24, 2_737_250), (62, 100, 12, 2_780_364))
  turns = [Turn { specials: [:crc], passes, pause }, Turn { specials: [:convolve], passes, pause }]
  design = Design { columns: 4, column_cycles: 500, stall: 25 }
  (ran, _) = run_source(in_rounds(100, turns), design)
  expect ran.state is :halted
  expect (ran.tallies.sum(tally => tally.loads), ran.cycles()) == (loads, cycles)
}

// Two instructions, and a strip that has room for either but not for both.
fn draw_rivals(edit rng: random.Rng) -> ([Special; 2], strip.Columns) {
  var order = copy Special.all[..]
  rng.shuffle(edit order)
  (one, other) = (order[0], order[1])
  ([one, other], max(one.width, other.width) + rng.below(min(one.width, other.width)))
}

fn gain(special: Special) -> Int { special.software_cycles - special.latency }

// These two tests say nothing about how the strip learns, and judge it only by what it does.
test "turns that end as their loads do still run faster than in software alone" (
  seed: u32,
  column_cycles: Quick,
  stall: strip.Percent,
) {
  set_time_limit(120s)
  var rng = random.new(seed)
  (rivals, columns) = draw_rivals(edit rng)
  design = Design { columns, column_cycles, stall }

  // A turn's last use is the first that could cause a load.
  turns = rivals.map(special => {
    passes = design.load_cycles(special).ceil_div(gain(special)) + 1
    Turn { specials: [special], passes, pause: 2 * column_cycles }
  })

  (ran, _) = run_source(in_rounds(100, turns), design)
  expect ran.state is :halted
  expect ran.cycles() < ran.software_alone
}

test "however long its turns, an instruction whose loads never pay off is soon rarely loaded" (
  seed: u32,
  column_cycles: Quick,
  stall: strip.Percent,
) {
  set_time_limit(120s)
  var rng = random.new(seed)
  (rivals, columns) = draw_rivals(edit rng)
  design = Design { columns, column_cycles, stall }
  pause = rng.below(2) * rng.below(100)
  turns = rivals.map(special => Turn { specials: [special], passes: 1 + rng.below(100), pause })
  var ran = Machine(assembler.assemble(in_rounds(40, turns)), design), events = List<Event>()

  // For each instruction, its runs in hardware at its latest load, and how many loads in a row
  // have begun though the one before, if any, hadn't won back even its own time.
  var runs_at_load = [0; 6], unpaid = [0; 6]
  while ran.state is :running {
    tallies = ran.tallies
    events.clear()
    ran.run(ran.now + 1, edit events)
    [:load(load)] = events else continue
    (at, cycles) = (Int(load.special), design.load_cycles(load.special))
    runs = tallies[at].hardware_runs - replace(edit runs_at_load[at], tallies[at].hardware_runs)
    unpaid[at] = if runs * gain(load.special) < cycles { unpaid[at] + 1 } else { 0 }
    expect unpaid[at] <= 10 or load.lost >= 100 * cycles
  }
}
