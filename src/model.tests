// Checks whole runs against a slow model that keeps the strip a column at a time. The model takes
// nothing from the machine, and works out every choice, time and count for itself.
import random
import ./assembler
import ./machine { Event, Machine, Tally }
import ./model_policy { Chooser, owners_of }
import ./special { Special }
import ./strip { Design, Load }

type Few = Int where 0 <= it <= 3

// A special instruction on four registers, so that it often needs a result that's on its way.
data Use { special: Special, d: Few, a: Few, is_printed: Bool }

// Generated lists are short, so a seed gives phases that are long enough to cause loads.
fn workload(seed: u32) -> List<Use> {
  var rng = random.new(seed), uses = List<Use>()
  for _ in 0..8 {
    mix = List.filled_by(1 + rng.below(3), _ => Special.all[rng.below(Special.all.size)])
    for _ in 0..rng.below(400) {
      special = mix[rng.below(mix.size)]
      uses.push(Use { special, d: rng.below(4), a: rng.below(4), is_printed: rng.below(8) == 0 })
    }
  }

  uses
}

fn finish(uses: [Use], design: Design) -> (Machine, List<Event>) {
  var source = ""
  for index, use in uses {
    source.add("{use.special.name} r{use.d + 1}, r{use.a + 1}, {index * 1_000_003}\n")
    if use.is_printed { source.add("out r{use.d + 1}\n") }
  }

  var ran = Machine(assembler.assemble(source + "halt"), design), events = List<Event>()
  ran.run(Int.max_value(), edit events)
  (ran, events)
}

data Column { owner: Special? = none, ready_at: Int = 0, busy_until: Int = 0 }

type Model {
  design: Design,
  columns: List<Column>,
  chooser: Chooser,
  now: Int = 0,
  value_at: [Int; 4] = [0; 4],
  lost: [Int; 6] = [0; 6],
  tallies: [Tally; 6] = [Tally {}; 6],
  stalled: Int = 0,
  loads: List<Load> = [],
}

fn Model.owners(self) -> List<Special?> { @columns.map(column => column.owner) }

fn Model.consider_load(edit self, special: Special) {
  @chooser.note_use(special, @now)
  cost = special.width * @design.column_cycles
  if @lost[Int(special)] < cost { return }
  if @columns.any(column => column.owner == special or column.ready_at > @now) { return }
  first = @chooser.choose(@owners(), special, @now) else return

  for column in @columns[first..first + special.width] { @now = max(@now, column.busy_until) }
  for victim in owners_of(@owners(), special, first) {
    for edit column in @columns {
      if column.owner == victim { column = Column {} }
    }
  }

  @columns[first..first + special.width].fill(Column { owner: special, ready_at: @now + cost })

  // The wait for what was evicted is over by now, and isn't part of the stall.
  stall = cost * @design.stall / 100
  @loads.push(Load {
    special,
    column: first,
    lost: replace(edit @lost[Int(special)], 0),
    begins_at: @now,
    resumes_at: @now + stall,
    ready_at: @now + cost,
  })

  @tallies[Int(special)].loads += 1
  @stalled += stall
  @now += stall
}

fn Model.run(edit self, use: Use) {
  special = use.special
  @consider_load(special)
  ready = @columns.count(column => column.owner == special and column.ready_at <= @now)
  if ready == special.width {
    @value_at[use.d] = @now + special.latency
    for edit column in @columns {
      if column.owner == special { column.busy_until = @now + special.latency }
    }

    @tallies[Int(special)].hardware_runs += 1
    @now += 1
  } else {
    if not @columns.any(column => column.owner == special) {
      @lost[Int(special)] += special.software_cycles - special.latency
    }

    @tallies[Int(special)].software_runs += 1
    @now += special.software_cycles
  }
}

fn outputs(events: [Event]) -> List<u32> {
  events.filter_map(event => if event is :output(_, value) { value } else { none })
}

// Returns the number of loads.
fn check(uses: [Use], design: Design) -> Int {
  (ran, events) = finish(uses, design)
  var model = Model {
    design,
    columns: List.filled(design.columns, Column {}),
    chooser: Chooser(design.column_cycles),
  }

  var printed_at = List<Int>()
  for use in uses {
    model.now = max(model.now, max(model.value_at[use.d], model.value_at[use.a]))
    model.run(use)
    if use.is_printed {
      model.now = max(model.now, model.value_at[use.d])
      printed_at.push(model.now)
      model.now += 1
    }
  }

  expect events.filter_map(event => if event is :load(load) { load } else { none }) == model.loads
  expect events.filter_map(event => if event is :output(at, _) { at } else { none }) == printed_at
  expect ran.tallies == model.tallies
  expect ran.stalled == model.stalled
  expect model.value_at.all(at => at <= ran.cycles())
  expect ran.cycles() == model.now + 1 or model.value_at.has(ran.cycles())

  (alone, events_alone) = finish(uses, Design { ..design, columns: 0 })
  expect outputs(events) == outputs(events_alone)
  expect ran.software_alone == alone.cycles()
  expect ran.cycles() <= 2 * alone.cycles()
  ran.tallies.sum(tally => tally.loads)
}

type Narrow = Int where 0 <= it <= 20
type Quick = Int where 1 <= it <= 60

test "a run keeps every rule, and takes the model's time" (
  seed: u32,
  columns: Narrow,
  column_cycles: Quick,
  stall: strip.Percent,
) {
  set_time_limit(120s)
  _ = check(workload(seed), Design { columns, column_cycles, stall })
}

test "so do runs that are crowded with evictions" {
  design = Design { columns: each(4, 7), column_cycles: each(1, 5), stall: each(0, 25, 100) }
  expect List.filled_by(30, seed => check(workload(u32(seed)), design)).sum() > 100
}

// A policy could keep every rule and still spend the whole day swapping.
test "a steady workload settles, and then causes no more loads" (
  seed: u32,
  columns: Narrow,
  is_quick: Bool,
) {
  set_time_limit(120s)
  var rng = random.new(seed), source = "again:\n"
  for _ in 0..=rng.below(12) {
    source.add("{Special.all[rng.below(Special.all.size)].name} r1, r2, 0\n")
  }

  design = Design { columns, column_cycles: if is_quick { 1 } else { 100 }, stall: 25 }
  var ran = Machine(assembler.assemble(source + "jump again"), design), events = List<Event>()
  ran.run(100_000, edit events)
  events.clear()
  ran.run(200_000, edit events)
  expect events == []
}
