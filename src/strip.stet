// The reconfigurable strip: what's loaded where, and how much time each absent instruction has
// lost. Only `run` and `load` change it, so the rules that they keep hold under any policy.
import ./hardware
import ./software
import ./special { Special, special_count }

pub type Columns = Int where 0 <= it <= 64
pub type ColumnCycles = Int where 1 <= it <= 1_000_000_000
pub type Percent = Int where 0 <= it <= 100

// A load takes `column_cycles` for each column, and stalls the processor for `stall` percent of
// that.
pub data Design { columns: Columns, column_cycles: ColumnCycles, stall: Percent }

pub fn Design.load_cycles(self, special: Special) -> Int { special.width * @column_cycles }

// An instruction's circuit, from the moment that its load begins. Its last result so far comes out
// at `busy_until`.
pub data Unit { column: Columns, ready_at: Int, busy_until: Int }

pub type Strip {
  pub readonly design: Design,
  pub readonly units: [Unit?; special_count] = [none; special_count],
  // The cycles that each instruction has lost to software since it was last on the strip.
  pub readonly lost: [Int; special_count] = [0; special_count],
  // There's one loader, and this is when it finishes its latest load.
  pub readonly loader_free_at: Int = 0,
}
  // No column belongs to two instructions.
  claim every one: Special, other: Special, column: Int {
    if holds(@units, one, column) and holds(@units, other, column) { one == other }
  }
  // No instruction hangs over the edge.
  claim every each: Special {
    if @units[Int(each)] is some(unit) { unit.column + each.width <= @design.columns }
  }
  claim every each: Special {
    if @units[Int(each)] is some(unit) { unit.ready_at <= @loader_free_at }
  }

spec fn holds(units: [Unit?; special_count], special: Special, column: Int) -> Bool {
  units[Int(special)] is some(unit) and unit.column <= column < unit.column + special.width
}

spec fn holds_any(units: [Unit?; special_count], special: Special, first: Int, count: Int) -> Bool {
  any column in first..first + count { holds(units, special, column) }
}

pub fn Strip.new(design: Design) -> Strip {
  claim result.design == design
  claim every each: Special {
    result.units[Int(each)] is none and result.lost[Int(each)] == 0
  }

  Strip { design }
}

// The processor goes on at `resumes_at`, and may use the value from `value_at`.
pub data Run { value: u32, in_hardware: Bool, resumes_at: Int, value_at: Int }

// Runs an instruction on its circuit if that's ready, and otherwise in software.
pub fn Strip.run(edit self, special: Special, a: u32, b: u32, now: Int) -> Run {
  // The result is the same wherever it runs.
  claim result.value == hardware.compute(special, a, b)

  // Nothing runs half loaded, and what's fully loaded is used.
  claim result.in_hardware == (old @units[Int(special)] is some(unit) and unit.ready_at <= now)
  claim before hardware.compute(_, _, _) {
    old @units[Int(special)] is some(unit) and unit.ready_at <= now
  }

  // The circuit is busy until this result is out, as well as those before it.
  claim if result.in_hardware {
    @units[Int(special)] is some(unit) and unit.busy_until >= result.value_at
  }

  claim every each: Special { has_stayed(old @units[Int(each)], @units[Int(each)]) }

  // Only an absent instruction loses time, and only what its routine took beyond its circuit.
  claim every each: Special {
    @lost[Int(each)] - old @lost[Int(each)]
      == if each == special and @units[Int(each)] is none {
        result.value_at - now - each.latency
      } else {
        0
      }
  }

  if edit @units[Int(special)] is some(unit) and unit.ready_at <= now {
    value_at = now + special.latency
    unit.busy_until = max(unit.busy_until, value_at)
    value = hardware.compute(special, a, b)
    return Run { value, in_hardware: true, resumes_at: now + 1, value_at }
  }

  outcome = software.run(special, a, b)
  if @units[Int(special)] is none { @lost[Int(special)] += outcome.cycles - special.latency }
  done_at = now + outcome.cycles
  Run { value: outcome.value, in_hardware: false, resumes_at: done_at, value_at: done_at }
}

// Whether a unit is as it was, or else just busy for longer.
spec fn has_stayed(was: Unit?, is_now: Unit?) -> Bool {
  some(earlier) = was else return is_now is none
  is_now is some(later)
    and later.column == earlier.column
    and later.ready_at == earlier.ready_at
    and later.busy_until >= earlier.busy_until
}

// Whether an absent instruction has lost enough time to pay for a load, and the loader is free.
pub fn Strip.may_load(self, special: Special, now: Int) -> Bool {
  // There's one load at a time, and an instruction that's on the strip is never loaded over itself.
  claim every each: Special {
    if result and @units[Int(each)] is some(unit) { each != special and unit.ready_at <= now }
  }

  @units[Int(special)] is none
    and @lost[Int(special)] >= @design.load_cycles(special)
    and @loader_free_at <= now
}

// Whether loading `special` at this column would evict `other`.
pub fn Strip.is_in_the_way(self, other: Special, special: Special, column: Columns) -> Bool {
  claim result == holds_any(@units, other, column, special.width)

  // If they share any column, they share the later of their first ones.
  prove if @units[Int(other)] is some(unit)
      and unit.column < column + special.width
      and column < unit.column + other.width {
    holds(@units, other, max(column, unit.column))
  }

  @units[Int(other)] is some(unit)
    and unit.column < column + special.width
    and column < unit.column + other.width
}

// The processor is stalled from `begins_at` until `resumes_at`.
pub data Load {
  special: Special,
  column: Columns,
  lost: Int,
  begins_at: Int,
  resumes_at: Int,
  ready_at: Int,
}

// Waits until the instructions that are in the way have finished their work, evicts them, and
// begins a load.
pub fn Strip.load(edit self, special: Special, column: Columns, now: Int) -> Load {
  proved require @may_load(special, now), column + special.width <= @design.columns

  // The time lost has reached the time that this load takes, and can't pay for another.
  claim old @lost[Int(special)] >= result.ready_at - result.begins_at
  claim every each: Special {
    @lost[Int(each)] == if each == special { 0 } else { old @lost[Int(each)] }
  }

  // What's reported is what was done.
  claim result.special == special and result.column == column
  claim @units[Int(special)] is some(unit) and unit.column == column
  claim result.lost == old @lost[Int(special)]

  // It can't be used until each of its columns has had its time.
  claim @units[Int(special)] is some(unit) and unit.ready_at == result.ready_at
  claim result.ready_at == result.begins_at + special.width * @design.column_cycles
  claim now <= result.begins_at <= result.resumes_at <= result.ready_at

  // Any other instruction is evicted if it had one of these columns, and is otherwise left alone.
  claim every other: Special {
    if other != special {
      @units[Int(other)]
        == if holds_any(old @units, other, column, special.width) {
          none
        } else {
          old @units[Int(other)]
        }
    }
  }

  // What's evicted is neither loading nor busy.
  claim every other: Special {
    if old @units[Int(other)] is some(evicted) and @units[Int(other)] is none {
      max(evicted.ready_at, evicted.busy_until) <= result.begins_at
    }
  }

  var begins_at = now, units = @units
  for other in Special.all {
    if @is_in_the_way(other, special, column) and @units[Int(other)] is some(evicted) {
      begins_at = max(begins_at, evicted.busy_until)
      units[Int(other)] = none
    }
  }

  cycles = @design.load_cycles(special)
  ready_at = begins_at + cycles
  resumes_at = begins_at + cycles * @design.stall / 100
  units[Int(special)] = Unit { column, ready_at, busy_until: begins_at }
  @loader_free_at = ready_at
  @units = units
  lost = replace(edit @lost[Int(special)], 0)
  Load { special, column, lost, begins_at, resumes_at, ready_at }
}
