// A slow model of a whole run, which keeps the strip a column at a time. It takes nothing from the
// machine, and works out every value, choice, time and count for itself. against_model.tests
// compares the machine with it, and main.tests what the command prints.
import ./hardware
import ./instruction { Instruction }
import ./machine { Event, State, Tally }
import ./model_policy { Chooser, owners_of }
import ./slots { EndedSlot, Late }
import ./special { Special }
import ./strip { Design, Load, Waste }

pub data Column { owner: Special? = none, ready_at: Int = 0, busy_until: Int = 0 }

// A line of the strip's history.
pub data Line { at: Int, picture: Text, message: Text }

// Each cycle that's lost, stalled or counted for software alone is charged to the slot that's
// open, as it happens.
pub data Slot {
  kind: u8,
  deadline: u32,
  began_at: Int,
  took: Int = 0,
  took_alone: Int = 0,
  lost: Int = 0,
  stalled: Int = 0,
}

pub data Model {
  design: Design,
  columns: List<Column>,
  chooser: Chooser,
  registers: [u32; 16] = [0; 16],
  memory: Map<u32, u32> = Map(),
  next: Int = 0,
  state: State = :running,
  now: Int = 0,
  value_at: [Int; 16] = [0; 16],
  last_result_at: Int = 0,
  lost: [Int; 6] = [0; 6],
  // Each instruction's runs in hardware before its latest load, and its latest run of wasted loads.
  runs_before_load: [Int; 6] = [0; 6],
  wasted_in_a_row: [Int; 6] = [0; 6],
  tallies: [Tally; 6] = [Tally {}; 6],
  stalled: Int = 0,
  idle: Int = 0,
  software_alone: Int = 0,
  open_slot: Slot? = none,
  ended_slots: List<Slot> = [],
  events: List<Event> = [],
  lines: List<Line> = [],
}

pub fn run_model(
  program: [Instruction],
  design: Design,
  limit: Int,
  sees_stale: Bool = true,
) -> Model {
  var model = Model {
    design,
    columns: List.filled(design.columns, Column {}),
    chooser: Chooser(design.column_cycles, sees_stale),
  }

  while model.state is :running and model.now < limit {
    if program.get(model.next) is some(current) {
      model.step(current)
    } else {
      model.state = :no_instruction(model.next)
    }
  }

  model.end_slot()
  model
}

pub fn Model.cycles(self) -> Int { max(@now, @last_result_at) }

// All that happened within the run's time, in order.
pub fn Model.history(self) -> List<Line> {
  @lines.filter(line => line.at <= @cycles()).sorted_by(line => line.at)
}

// Each picture is drawn afresh from the columns.
fn Model.add_line(edit self, at: Int, message: Str) {
  var picture = ""
  for column in @columns {
    letter = column.owner?.letter else '.'
    picture.push_char(Char(if column.ready_at > at { letter.lower_ascii() } else { letter }))
  }

  @lines.push(Line { at, picture, message })
}

fn Model.step(edit self, current: Instruction) {
  Instruction { opcode, d, a, b, number } = current
  awaited: List<u8> = if opcode is :slot { [a, b] } else { [d, a, b] }
  while awaited.any(register => @value_at[register] > @now) { @now += 1 }

  index = @next
  @next += 1
  (left, right) = (@registers[a], @registers[b])
  x = right +% number
  if Special.from_name(opcode.mnemonic) is some(special) {
    @consider_load(special)
    @run_special(special, d)
    @write(d, hardware.compute(special, left, x))
    return
  }

  shift = 2.pow(Int(x) % 32)
  match opcode {
    :halt => @state = :halted
    :out => {
      @events.push(:output(@now, x))
      @add_line(@now, "out 0x{x.hex(8)}")
    }
    :set => @write(d, x)
    :load | :store if left +% x > 65_535 => @state = :bad_address(index, left +% x)
    :load => @write(d, @memory.get(left +% x) else 0)
    :store => @memory[left +% x] = @registers[d]
    :slot => {
      @end_slot()
      @open_slot = Slot { kind: d, deadline: x, began_at: @now }
    }
    :done => @end_slot()
    :rest => return @rest()
    :uses => @chooser.left_out = Special.all.filter(each => number / 2.pow(Int(each)) % 2 == 0)
    :add => @write(d, Int(left) + x)
    :sub => @write(d, Int(left) - x)
    :mul => @write(d, left *% x)
    :bit_and => @write(d, left & x)
    :bit_or => @write(d, left | x)
    :xor => @write(d, left ^ x)
    :shl => @write(d, left * shift)
    :shr => @write(d, left / shift)
    :sar => @write(d, Int(i32.wrap(left)).floor_div(shift))
    :jump => @next = x
    :call => {
      @write(d, index + 1)
      @next = x
    }
    :beq => if left == right { @next = number }
    :bne => if left != right { @next = number }
    :blt => if left < right { @next = number }
    :bge => if left >= right { @next = number }
    else => panic("the model has no {opcode}")
  }

  @now += 1
  @count_alone(1)
}

fn Model.count_alone(edit self, cycles: Int) {
  @software_alone += cycles
  if edit @open_slot is some(slot) { slot.took_alone += cycles }
}

fn Model.end_slot(edit self) {
  while @last_result_at > @now { @now += 1 }
  @chooser.left_out = []
  slot = @open_slot.take() else return
  Slot { kind, deadline, began_at, lost, stalled, .. } = slot
  took = @now - began_at
  @ended_slots.push(Slot { ..slot, took })
  if took <= deadline { return }

  @events.push(:late(Late { slot: EndedSlot { kind, deadline, took }, at: @now, lost, stalled }))
  figures = [("took", took), ("deadline", Int(deadline)), ("lost", lost), ("stalled", stalled)]
  details = figures.map(((name, cycles)) => "{name} {cycles.with_commas()}").join(", ")
  @add_line(@now, "slot {kind} is late ({details})")
}

// What the slot and the rest's own cycle didn't use of the deadline is spent outside any slot.
fn Model.rest(edit self) {
  ends_a_slot = @open_slot is not none
  @end_slot()
  @now += 1
  @count_alone(1)
  if not ends_a_slot { return }

  slot = @ended_slots.last() else panic("one has just ended")
  if slot.took < slot.deadline {
    @idle += slot.deadline - slot.took - 1
    @now = slot.began_at + slot.deadline
  }

  if slot.took_alone < slot.deadline { @count_alone(slot.deadline - slot.took_alone - 1) }
}

fn Model.write(edit self, register: u8, value: Int) {
  if register != 0 { @registers[register] = u32.wrap(value) }
}

fn Model.owners(self) -> List<Special?> { @columns.map(column => column.owner) }

// Eight doublings make 256.
fn Model.need(self, special: Special) -> Int {
  special.width * @design.column_cycles * 2.pow(min(@wasted_in_a_row[Int(special)], 8))
}

fn Model.evict(edit self, victim: Special) -> Waste? {
  for edit column in @columns {
    if column.owner == victim { column = Column {} }
  }

  runs = @tallies[Int(victim)].hardware_runs - @runs_before_load[Int(victim)]
  saved = runs * (victim.software_cycles - victim.latency)
  if saved < 2 * victim.width * @design.column_cycles {
    @wasted_in_a_row[Int(victim)] += 1
    need = @need(victim)
    @add_line(
      @now,
      "evict {victim.name} (saved {saved.with_commas()}, now needs {need.with_commas()})",
    )
    return Waste { saved, need }
  }

  @wasted_in_a_row[Int(victim)] = 0
  @add_line(@now, "evict {victim.name}")
  none
}

fn Model.consider_load(edit self, special: Special) {
  @chooser.note_use(special, @now)
  cost = special.width * @design.column_cycles
  if @chooser.left_out.has(special) { return }
  if @lost[Int(special)] < @need(special) { return }
  if @columns.any(column => column.owner == special or column.ready_at > @now) { return }
  first = @chooser.choose(@owners(), special, @lost[Int(special)], @now) else return

  for column in @columns[first..first + special.width] { @now = max(@now, column.busy_until) }
  var wasted: [Waste?; 6] = [none; 6]
  for victim in owners_of(@owners(), special, first) { wasted[Int(victim)] = @evict(victim) }

  @chooser.note_load(special)
  @runs_before_load[Int(special)] = @tallies[Int(special)].hardware_runs
  @columns[first..first + special.width].fill(Column { owner: special, ready_at: @now + cost })
  lost = replace(edit @lost[Int(special)], 0)
  @add_line(@now, "load {special.name} (lost {lost.with_commas()}, costs {cost.with_commas()})")
  @add_line(@now + cost, "{special.name} is ready")

  // The wait for what was evicted is over by now, and isn't part of the stall.
  stall = cost * @design.stall / 100
  @events.push(:load(Load {
    special,
    column: first,
    lost,
    begins_at: @now,
    resumes_at: @now + stall,
    ready_at: @now + cost,
    wasted,
  }))

  @tallies[Int(special)].loads += 1
  @stalled += stall
  if edit @open_slot is some(slot) { slot.stalled += stall }
  @now += stall
}

fn Model.run_special(edit self, special: Special, d: u8) {
  ready = @columns.count(column => column.owner == special and column.ready_at <= @now)
  if ready == special.width {
    result_at = @now + special.latency
    if d != 0 { @value_at[d] = result_at }
    @last_result_at = max(@last_result_at, result_at)
    for edit column in @columns {
      if column.owner == special { column.busy_until = result_at }
    }

    @tallies[Int(special)].hardware_runs += 1
    @now += 1
  } else {
    if not @columns.any(column => column.owner == special) {
      @lost[Int(special)] += special.software_cycles - special.latency
    }

    if edit @open_slot is some(slot) { slot.lost += special.software_cycles - special.latency }
    @tallies[Int(special)].software_runs += 1
    @now += special.software_cycles
  }

  @count_alone(special.software_cycles)
}
