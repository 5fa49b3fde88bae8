// The reconfigurable strip: what's loaded where, and how much time each absent instruction has lost
// and needs to lose. Only `run` and `load` change it, so their rules hold under any policy.
import ./hardware
import ./software
import ./special { Special, special_count }

pub type Columns = Int where 0 <= it <= 64
pub type ColumnCycles = Int where 1 <= it <= 1_000_000_000
pub type Percent = Int where 0 <= it <= 100

// A load takes `column_cycles` for each column, and stalls the processor for `stall` percent of
// that.
pub data Design { columns: Columns, column_cycles: ColumnCycles, stall: Percent }

pub fn Design.load_cycles(self, special: Special) -> Int { special.width * @column_cycles }

// An instruction never needs to lose more than the time of this many loads.
const max_need_loads = 256

// An instruction's circuit, from the moment that its load begins. Its last result so far comes out
// at `busy_until`, and its runs have saved `saved` cycles over software.
pub data Unit { column: Columns, ready_at: Int, busy_until: Int, saved: Int = 0 }

// A load, or a run on the strip, has its instruction's columns from `from` until `until`.
spec data Job { special: Special, column: Int, is_load: Bool, from: Int, until: Int }

pub type Strip {
  pub readonly design: Design,
  pub readonly units: [Unit?; special_count] = [none; special_count],
  // The cycles that each instruction has lost to software since it was last on the strip.
  pub readonly lost: [Int; special_count] = [0; special_count],
  // The cycles that each instruction must lose before it may be loaded. Wasted loads raise this.
  pub readonly need: [Int; special_count],
  // There's one loader, and this is when it finishes its latest load.
  pub readonly loader_free_at: Int = 0,
  // When the processor was last told to go on. No caller may give an earlier time.
  pub readonly clock: ProofOnly<Int> = proof_only(0),
  jobs: ProofOnly<List<Job>> = proof_only([]),
}
  // No column belongs to two instructions.
  claim every one: Special, other: Special, column: Int {
    if holds(@units, one, column) and holds(@units, other, column) { one == other }
  }
  // No instruction hangs over the edge.
  claim every each: Special {
    if @units[Int(each)] is some(unit) { unit.column + each.width <= @design.columns }
  }
  claim every each: Special {
    if @units[Int(each)] is some(unit) { unit.ready_at <= @loader_free_at }
  }
  // A need is never less than its load's time, nor more than 256 times that.
  claim every each: Special {
    each.width * @design.column_cycles
      <= @need[Int(each)]
      <= 256 * each.width * @design.column_cycles
  }
  // No load ever rewrites a column that's at work, and nothing starts on one that's being
  // rewritten.
  claim every later in 0..@jobs.size, earlier in 0..later {
    if would_clash(@jobs[earlier], @jobs[later]) { @jobs[earlier].until <= @jobs[later].from }
  }
  // A job that isn't over still has its circuit.
  claim every job in @jobs {
    job.until <= @clock
      or (@units[Int(job.special)] is some(unit)
        and unit.column == job.column
        and job.until <= if job.is_load { unit.ready_at } else { unit.busy_until })
  }

// Only runs of one circuit may have a column at the same time, since it's pipelined.
spec fn would_clash(one: Job, other: Job) -> Bool {
  (one.is_load or other.is_load or one.special != other.special)
    and one.column < other.column + other.special.width
    and other.column < one.column + one.special.width
}

spec fn holds(units: [Unit?; special_count], special: Special, column: Int) -> Bool {
  units[Int(special)] is some(unit) and unit.column <= column < unit.column + special.width
}

spec fn holds_any(units: [Unit?; special_count], special: Special, first: Int, count: Int) -> Bool {
  any column in first..first + count { holds(units, special, column) }
}

// Whether nothing has any of the columns that `special` would cover, starting at `first`.
pub spec fn Strip.is_free(self, special: Special, first: Int) -> Bool {
  every other: Special { not holds_any(@units, other, first, special.width) }
}

// Whether there are enough adjacent free columns for it.
pub spec fn Strip.has_room(self, special: Special) -> Bool {
  any first in 0..=@design.columns - special.width { @is_free(special, first) }
}

pub fn Strip.new(design: Design) -> Strip {
  claim result.design == design and result.clock == 0
  claim every each: Special {
    result.units[Int(each)] is none and result.lost[Int(each)] == 0
  }

  claim every each: Special { result.need[Int(each)] == each.width * design.column_cycles }

  var need = [0; special_count]
  for special in Special.all { need[Int(special)] = design.load_cycles(special) }
  Strip { design, need }
}

// The processor goes on at `resumes_at`, and may use the value from `value_at`.
pub data Run { value: u32, in_hardware: Bool, resumes_at: Int, value_at: Int }

// Runs an instruction on its circuit if that's ready, and otherwise in software.
pub inline fn Strip.run(edit self, special: Special, a: u32, b: u32, now: Int) -> Run {
  proved require now >= @clock

  // The result is the same wherever it runs.
  claim result.value == hardware.compute(special, a, b)

  // Nothing runs half loaded, and what's fully loaded is used.
  claim result.in_hardware == (old @units[Int(special)] is some(unit) and unit.ready_at <= now)
  claim before hardware.compute(_, _, _) {
    old @units[Int(special)] is some(unit) and unit.ready_at <= now
  }

  // A circuit takes its latency while the processor goes on, and a routine holds the processor up.
  claim (result.resumes_at, result.value_at)
    == if result.in_hardware {
      (now + 1, now + special.latency)
    } else {
      (now + special.software_cycles, now + special.software_cycles)
    }

  claim @clock == result.resumes_at

  // The circuit is busy until this result is out, as well as those before it.
  claim if result.in_hardware {
    @units[Int(special)] is some(unit) and unit.busy_until >= result.value_at
  }

  claim every each: Special { has_stayed(old @units[Int(each)], @units[Int(each)]) }

  // Only an absent instruction loses time, and only what its routine took beyond its circuit.
  claim every each: Special {
    @lost[Int(each)] - old @lost[Int(each)]
      == if each == special and @units[Int(each)] is none {
        result.value_at - now - each.latency
      } else {
        0
      }
  }

  // Only a run in hardware saves time, and only for its own circuit. No run changes a need.
  claim every each: Special {
    if old @units[Int(each)] is some(earlier) and @units[Int(each)] is some(later) {
      later.saved - earlier.saved
        == if each == special and result.in_hardware {
          each.software_cycles - each.latency
        } else {
          0
        }
    }
  }

  claim @need == old @need

  // If another circuit overlapped this one, they would both hold the later of their first columns.
  prove every other: Special {
    if other != special and @units[Int(special)] is some(own) and @units[Int(other)] is some(unit) {
      not (holds(@units, special, max(own.column, unit.column))
        and holds(@units, other, max(own.column, unit.column)))
    }
  }

  if edit @units[Int(special)] is some(unit) and unit.ready_at <= now {
    value_at = now + special.latency
    unit.busy_until = max(unit.busy_until, value_at)
    unit.saved += special.saving()
    value = hardware.compute(special, a, b)
    @jobs = proof_only(
      @jobs + [Job { special, column: unit.column, is_load: false, from: now, until: value_at }]
    )
    @clock = proof_only(now + 1)
    return Run { value, in_hardware: true, resumes_at: now + 1, value_at }
  }

  outcome = software.run(special, a, b)
  if @units[Int(special)] is none { @lost[Int(special)] += special.saving() }
  done_at = now + outcome.cycles
  @clock = proof_only(done_at)
  Run { value: outcome.value, in_hardware: false, resumes_at: done_at, value_at: done_at }
}

// Whether a unit is as it was, or else just busy for longer.
spec fn has_stayed(was: Unit?, is_now: Unit?) -> Bool {
  some(earlier) = was else return is_now is none
  is_now is some(later)
    and later.column == earlier.column
    and later.ready_at == earlier.ready_at
    and later.busy_until >= earlier.busy_until
}

// Whether an absent instruction has lost as much time as it needs to, and the loader is free.
pub fn Strip.may_load(self, special: Special, now: Int) -> Bool {
  // There's one load at a time, and an instruction that's on the strip is never loaded over itself.
  claim every each: Special {
    if result and @units[Int(each)] is some(unit) { each != special and unit.ready_at <= now }
  }

  @units[Int(special)] is none
    and @lost[Int(special)] >= @need[Int(special)]
    and @loader_free_at <= now
}

// Whether loading `special` at this column would evict `other`.
pub fn Strip.is_in_the_way(self, other: Special, special: Special, column: Columns) -> Bool {
  claim result == holds_any(@units, other, column, special.width)

  // If they share any column, they share the later of their first ones.
  prove if @units[Int(other)] is some(unit)
      and unit.column < column + special.width
      and column < unit.column + other.width {
    holds(@units, other, max(column, unit.column))
  }

  @units[Int(other)] is some(unit)
    and unit.column < column + special.width
    and column < unit.column + other.width
}

// What a circuit had saved when it was evicted too soon, and what its instruction now needs.
pub data Waste { saved: Int, need: Int }

// Judges the load of a circuit that's being evicted. It's none if that load paid off.
fn Strip.waste_of(self, special: Special, evicted: Unit) -> Waste? {
  cycles = @design.load_cycles(special)
  if evicted.saved >= 2 * cycles { return none }
  Waste { saved: evicted.saved, need: min(2 * @need[Int(special)], max_need_loads * cycles) }
}

// The processor is stalled from `begins_at` until `resumes_at`.
pub data Load {
  special: Special,
  column: Columns,
  lost: Int,
  begins_at: Int,
  resumes_at: Int,
  ready_at: Int,
  // This has an entry for each instruction that it evicts whose own load was wasted.
  wasted: [Waste?; special_count] = [none; special_count],
}

// Waits until the instructions that are in the way have finished their work, evicts them, and
// begins a load.
pub fn Strip.load(edit self, special: Special, column: Columns, now: Int) -> Load {
  proved require @may_load(special, now), column + special.width <= @design.columns
  proved require now >= @clock

  // The time lost has reached the need, and so this load's time, and can't pay for another.
  claim old @lost[Int(special)] >= old @need[Int(special)] >= result.ready_at - result.begins_at
  claim every each: Special {
    @lost[Int(each)] == if each == special { 0 } else { old @lost[Int(each)] }
  }

  // What's reported is what was done.
  claim result.special == special and result.column == column
  claim @units[Int(special)] is some(unit) and unit.column == column
  claim result.lost == old @lost[Int(special)]

  // It can't be used until each of its columns has had its time.
  claim @units[Int(special)] is some(unit) and unit.ready_at == result.ready_at
  claim result.ready_at == result.begins_at + special.width * @design.column_cycles
  claim now <= result.begins_at <= result.resumes_at <= result.ready_at
  claim @clock == result.resumes_at

  // It's put off only until something that it evicts has finished.
  claim result.begins_at == now or any other in Special.all {
    old @units[Int(other)] is some(evicted)
      and @units[Int(other)] is none
      and evicted.busy_until == result.begins_at
  }

  // Any other instruction is evicted if it had one of these columns, and is otherwise left alone.
  claim every other: Special {
    if other != special {
      @units[Int(other)]
        == if holds_any(old @units, other, column, special.width) {
          none
        } else {
          old @units[Int(other)]
        }
    }
  }

  // What's evicted is neither loading nor busy.
  claim every other: Special {
    if old @units[Int(other)] is some(evicted) and @units[Int(other)] is none {
      max(evicted.ready_at, evicted.busy_until) <= result.begins_at
    }
  }

  // The new circuit has saved nothing yet, and each victim is judged by what it has saved.
  claim @units[Int(special)] is some(unit) and unit.saved == 0
  claim every each: Special { has_learned(old self, self, each) }

  // A waste is reported for just the victims whose loads were wasted, with the true figures.
  claim every each: Special {
    if old @units[Int(each)] is some(evicted)
        and @units[Int(each)] is none
        and evicted.saved < 2 * each.width * @design.column_cycles {
      result.wasted[Int(each)] == Waste { saved: evicted.saved, need: @need[Int(each)] }
    } else {
      result.wasted[Int(each)] is none
    }
  }

  var begins_at = now, units = @units, need = @need
  var wasted: [Waste?; special_count] = [none; special_count]
  for other in Special.all {
    if @is_in_the_way(other, special, column) and @units[Int(other)] is some(evicted) {
      begins_at = max(begins_at, evicted.busy_until)
      units[Int(other)] = none
      waste = @waste_of(other, evicted)
      need[Int(other)] = waste?.need else @design.load_cycles(other)
      wasted[Int(other)] = waste
    }
  }

  cycles = @design.load_cycles(special)
  ready_at = begins_at + cycles
  resumes_at = begins_at + cycles * @design.stall / 100
  units[Int(special)] = Unit { column, ready_at, busy_until: begins_at }
  @loader_free_at = ready_at
  @units = units
  @need = need
  @jobs =
    proof_only(@jobs + [Job { special, column, is_load: true, from: begins_at, until: ready_at }])
  @clock = proof_only(resumes_at)
  lost = replace(edit @lost[Int(special)], 0)
  Load { special, column, lost, begins_at, resumes_at, ready_at, wasted }
}

// Whether an instruction's need has changed as it should. It doubles, up to its limit, if a wasted
// load was evicted, goes back to the load's time after any other eviction, and otherwise stays.
pub spec fn has_learned(was: Strip, is_now: Strip, special: Special) -> Bool {
  cycles = special.width * was.design.column_cycles
  (before, after) = (was.need[Int(special)], is_now.need[Int(special)])
  if was.units[Int(special)] is some(evicted) and is_now.units[Int(special)] is none {
    after == if evicted.saved < 2 * cycles { min(2 * before, 256 * cycles) } else { cycles }
  } else {
    after == before
  }
}

// The rest of this file says what one step of the processor may do to the strip. The claims above
// are about calls of the strip's methods, so they don't stop the processor from replacing it.

// Whether each circuit that stayed on the strip is as it was, or else just busy for longer.
pub spec fn kept_in_place(was: Strip, is_now: Strip) -> Bool {
  every each: Special {
    (before, after) = (was.units[Int(each)], is_now.units[Int(each)])
    if before is not none and after is not none { has_stayed(before, after) }
  }
}

// Whether each circuit that arrived had lost its need, and has its load's whole time after `now`.
pub spec fn loaded_only_when_due(was: Strip, is_now: Strip, now: Int) -> Bool {
  every each: Special {
    if was.units[Int(each)] is none and is_now.units[Int(each)] is some(loaded) {
      was.lost[Int(each)] >= was.need[Int(each)] >= each.width * was.design.column_cycles
        and load_began_at(was, each, loaded) >= now
    }
  }
}

// Whether each circuit that left did so for a new load, which began once it was neither loading nor
// busy.
pub spec fn evicted_only_when_finished(was: Strip, is_now: Strip) -> Bool {
  every each: Special {
    if was.units[Int(each)] is some(evicted) and is_now.units[Int(each)] is none {
      any other in Special.all {
        was.units[Int(other)] is none
          and is_now.units[Int(other)] is some(loaded)
          and load_began_at(was, other, loaded) >= max(evicted.ready_at, evicted.busy_until)
      }
    }
  }
}

// Whether nothing was evicted for a load that had enough adjacent free columns.
pub spec fn evicted_only_without_room(was: Strip, is_now: Strip) -> Bool {
  every loaded: Special, other: Special {
    has_arrived = was.units[Int(loaded)] is none and is_now.units[Int(loaded)] is not none
    has_left = was.units[Int(other)] is not none and is_now.units[Int(other)] is none
    if has_arrived and has_left { not was.has_room(loaded) }
  }
}

spec fn load_began_at(on: Strip, special: Special, unit: Unit) -> Int {
  unit.ready_at - special.width * on.design.column_cycles
}
