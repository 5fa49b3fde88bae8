// Tests that the strip settles, since a policy could keep every rule and still spend the whole day
// swapping. They say nothing about how the policy works, and judge it only by what it does:
// - A steady loop stops causing loads.
// - Instructions that fit together end up on the strip, whether they share a loop or take turns.
// - Two that don't fit together stop swapping if their loads don't pay off.
import random
import ./assembler
import ./machine { Event, Machine }
import ./ranges { Crowded, Narrow, Quick }
import ./runs { run_source }
import ./sources { Turn, counted_loop, in_rounds, uses_of }
import ./special { Special }
import ./strip { Design }

fn shuffled_specials(edit rng: random.Rng) -> List<Special> {
  var order = copy Special.all[..]
  rng.shuffle(edit order)
  order
}

// Each instruction has a shift to itself, so the strip is left with whatever that happens to give.
fn earlier_shifts(edit rng: random.Rng) -> Text {
  shuffled_specials(edit rng)
    .map(special => counted_loop(special.name, 200, uses_of([special])))
    .join("")
}

// Runs an endless program until `settled_at`, and returns its events from then until `until`.
fn events_once_settled(source: Str, design: Design, settled_at: Int, until: Int) -> List<Event> {
  var machine = Machine(assembler.assemble(source), design), events = List<Event>()
  machine.run(settled_at, edit events)
  events.clear()
  machine.run(until, edit events)
  events
}

test "a steady workload settles, and then causes no more loads" (
  seed: u32,
  columns: Narrow,
  is_quick: Bool,
) {
  set_time_limit(120s)
  var rng = random.new(seed), source = "again:\n"
  for _ in 0..=rng.below(12) {
    source.add("{Special.all[rng.below(Special.all.size)].name} r1, r2, 0\n")
  }

  design = Design { columns, column_cycles: if is_quick { 1 } else { 100 }, stall: 25 }
  expect events_once_settled(source + "jump again", design, 100_000, until: 200_000) == []
}

test "whatever earlier shifts left, a short loop stops causing loads, even if it can't all fit" (
  seed: u32,
  columns: Crowded,
  column_cycles: Quick,
  stall: strip.Percent,
) {
  set_time_limit(120s)
  var rng = random.new(seed)
  body = List.filled_by(1 + rng.below(12), _ => Special.all[rng.below(Special.all.size)])
  source = "{earlier_shifts(edit rng)}again: {uses_of(body)}\njump again"
  design = Design { columns, column_cycles, stall }
  expect events_once_settled(source, design, 200_000, until: 250_000) == []
}

// Runs an endless program until it has had time to settle, and returns the instructions that still
// fall back to software after that.
fn left_in_software(source: Str, design: Design, settled_at: Int) -> List<Special> {
  var machine = Machine(assembler.assemble(source), design), events = List<Event>()
  machine.run(settled_at, edit events)
  before = machine.tallies
  machine.run(settled_at + 50_000, edit events)
  Special.all.filter(special => {
    machine.tallies[Int(special)].software_runs > before[Int(special)].software_runs
  })
}

const default_design = Design { columns: 8, column_cycles: 500, stall: 25 }

test "a favorite between two idle neighbors makes way for one that fits beside it" {
  // These shifts leave RRVVVVII.
  earlier = counted_loop("a", 200, uses_of([:reverse]))
    + counted_loop("b", 200, uses_of([:convolve]))
    + counted_loop("c", 200, uses_of([:interleave]))
  last = "again: {uses_of([:convolve, :crc])}\njump again"
  expect left_in_software(earlier + last, default_design, 200_000) == []
}

test "a favorite makes way for one in modest use, once that has lost enough" {
  // These shifts leave RRVVVV.., and then crc loses about a seventh of the time.
  earlier =
    counted_loop("a", 200, uses_of([:reverse])) + counted_loop("b", 200, uses_of([:convolve]))
  last = "again: {uses_of([:crc])}\n{counted_loop("c", 60, uses_of([:convolve]))}jump again"
  expect left_in_software(earlier + last, default_design, 200_000) == []
}

test "whatever earlier shifts left, a loop's instructions reach the strip if they fit together" (
  seed: u32,
  columns: Crowded,
  column_cycles: Quick,
  stall: strip.Percent,
  has_occasional_others: Bool,
) {
  set_time_limit(120s)
  var rng = random.new(seed), source = earlier_shifts(edit rng)
  var wanted = List<Special>(), others = List<Special>()
  for special in shuffled_specials(edit rng) {
    fits = wanted.sum(each => each.width) + special.width <= columns
    if fits { wanted.push(special) } else { others.push(special) }
  }

  // Some are used more than the rest, and the padding makes them all a smaller share of the time.
  var body = "set r1, 0\n".repeat(rng.below(60))
  for special in wanted { body.add("{uses_of([special])}\n".repeat(1 + rng.below(4))) }
  source.add("again:\n{counted_loop("steady", 50, body)}")
  if has_occasional_others { source.add(uses_of(others)) }

  left = left_in_software("{source}\njump again", Design { columns, column_cycles, stall }, 300_000)
  expect left.filter(special => wanted.has(special)) == []
}

// What lets one turn's instruction outweigh that of the turn before.
type Handover = uses | rest | other_work

fn turn_of(special: Special, handover: Handover) -> Text {
  (label, use) = ("turn_of_{special.name}", uses_of([special]))
  match handover {
    :uses => "uses {special.name}\n{counted_loop(label, 200, use)}"
    :rest => "slot 1, 40000\n{counted_loop(label, 200, use)}rest\n"
    :other_work => counted_loop(label, 200, "set r1, 0\n".repeat(100) + use)
  }
}

test "whatever earlier shifts left, two that take turns stay on the strip if they fit together" (
  seed: u32,
  handover: Handover,
  column_cycles: Quick,
  stall: strip.Percent,
) {
  set_time_limit(120s)
  var rng = random.new(seed)
  [one, other, ..] = shuffled_specials(edit rng) else panic("there are six")
  columns = one.width + other.width + rng.below(5)
  turns = turn_of(one, handover) + turn_of(other, handover)
  source = "{earlier_shifts(edit rng)}again:\n{turns}jump again"
  expect left_in_software(source, Design { columns, column_cycles, stall }, 400_000) == []
}

test "turns that don't repay their loads stop swapping every time" {
  (passes, pause, loads, cycles) = each((600, 0, 24, 2_737_250), (62, 100, 12, 2_780_364))
  turns = [Turn { specials: [:crc], passes, pause }, Turn { specials: [:convolve], passes, pause }]
  design = Design { columns: 4, column_cycles: 500, stall: 25 }
  (ran, _) = run_source(in_rounds(100, turns), design)
  expect ran.state is :halted
  expect (ran.tallies.sum(tally => tally.loads), ran.cycles) == (loads, cycles)
}

// Two instructions, and a strip that has room for either but not for both.
fn draw_rivals(edit rng: random.Rng) -> ([Special; 2], strip.Columns) {
  [one, other, ..] = shuffled_specials(edit rng) else panic("there are six")
  ([one, other], max(one.width, other.width) + rng.below(min(one.width, other.width)))
}

fn gain(special: Special) -> Int { special.software_cycles - special.latency }

test "turns that end as their loads do still run faster than in software alone" (
  seed: u32,
  column_cycles: Quick,
  stall: strip.Percent,
) {
  set_time_limit(120s)
  var rng = random.new(seed)
  (rivals, columns) = draw_rivals(edit rng)
  design = Design { columns, column_cycles, stall }

  // A turn's last use is the first that could cause a load.
  turns = rivals.map(special => {
    passes = design.load_cycles(special).ceil_div(gain(special)) + 1
    Turn { specials: [special], passes, pause: 2 * column_cycles }
  })

  (ran, _) = run_source(in_rounds(100, turns), design)
  expect ran.state is :halted
  expect ran.cycles < ran.software_alone
}

test "however long its turns, an instruction whose loads never pay off is soon rarely loaded" (
  seed: u32,
  column_cycles: Quick,
  stall: strip.Percent,
) {
  set_time_limit(120s)
  var rng = random.new(seed)
  (rivals, columns) = draw_rivals(edit rng)
  design = Design { columns, column_cycles, stall }
  pause = rng.below(2) * rng.below(100)
  turns = rivals.map(special => Turn { specials: [special], passes: 1 + rng.below(100), pause })
  var ran = Machine(assembler.assemble(in_rounds(40, turns)), design), events = List<Event>()

  // For each instruction, its runs in hardware at its latest load, and how many loads in a row
  // have begun though the one before, if any, hadn't won back even its own time.
  var runs_at_load = [0; 6], unpaid = [0; 6]
  while ran.state is :running {
    tallies = ran.tallies
    events.clear()
    ran.run(ran.now + 1, edit events)
    [:load(load)] = events else continue
    (at, cycles) = (Int(load.special), design.load_cycles(load.special))
    runs = tallies[at].hardware_runs - replace(edit runs_at_load[at], tallies[at].hardware_runs)
    unpaid[at] = if runs * gain(load.special) < cycles { unpaid[at] + 1 } else { 0 }
    expect unpaid[at] <= 10 or load.lost >= 100 * cycles
  }
}
