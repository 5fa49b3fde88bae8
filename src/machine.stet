// The processor, and its two clocks: one for the run with the strip, and one for software alone.
//
// An instruction first waits for any result that's on its way to a register that it names. Then:
// - An ordinary instruction takes one cycle. `slot` and `done` wait for every result before theirs.
// - `rest` does as `done` does, and then idles until the deadline of the slot that it ended.
// - A special instruction may first begin its own load, and stall for that. On the strip it takes
//   one cycle, and its result comes later. In software it takes as long as its routine.
part machine_rules

import ./alu
import ./instruction { Instruction, Register, register_count }
import ./plain { Plain }
import ./policy { Policy }
import ./slot_log { Timed }
import ./slots { Late, Slots, Totals }
import ./special { Group, Special, all_specials, special_count }
import ./strip { Design, Load, Strip }

pub const memory_words = 1 << 16

pub type Event = output(at: Int, value: u32) | load(Load) | late(Late)

pub type State =
  | running
  | halted
  | no_instruction(index: Int)
  | bad_address(index: Int, address: u32)

pub data Tally { hardware_runs: Int = 0, software_runs: Int = 0, loads: Int = 0 }

// The time that an instruction's fallbacks have lost, including those while it was loading.
pub fn Tally.cycles_lost(self, special: Special) -> Int { @software_runs * special.saving() }

// How many steps a run has taken and what it has printed, which only the claims need.
spec data Progress { steps: Int, printed: List<u32> }

pub type Machine {
  program: List<Instruction>,
  memory: List<u32>,
  registers: [u32; register_count] = [0; register_count],
  next: Size = 0,
  pub readonly state: State = :running,
  pub readonly now: Int = 0,
  // When each register's value may be used, and the latest of those times.
  value_at: [Int; register_count] = [0; register_count],
  quiet_at: Int = 0,
  strip: Strip,
  policy: Policy,
  slots: Slots = Slots(),
  pub readonly tallies: [Tally; special_count] = [Tally {}; special_count],
  // How long loads have held up the processor.
  stalled: Int = 0,
  // How long the processor has waited for deadlines.
  idle: Int = 0,
  // How long the instructions so far would have taken with no strip.
  software_alone: Int = 0,
  progress: ProofOnly<Progress> = proof_only(Progress { steps: 0, printed: [] }),
} where memory.size == memory_words
  claim @registers[0] == 0
  // With no strip, the count for software alone is the clock itself.
  claim if @strip.design.columns == 0 { @now == @software_alone and @quiet_at <= @now }
  claim if @strip.design.columns == 0 { @slots.with_strip.log() == @slots.alone.log() }
  // The processor's clock is never behind a time that the strip has acted on.
  claim @strip.clock <= @now
  // Apart from the stalls for loads, nothing finishes later than it would in software alone.
  claim max(@now, @quiet_at) <= @software_alone + @stalled
  // Nor does a slot begin any later than that, so neither does a rest end later.
  claim if @slots.with_strip.open is some(real) and @slots.alone.open is some(alone) {
    real.began_at <= alone.began_at + @stalled and real.deadline == alone.deadline
  }
  claim every at in @value_at { at <= @quiet_at }
  claim every each: Special {
    if @strip.units[Int(each)] is some(unit) { unit.busy_until <= @software_alone + @stalled }
  }
  // Each stall was paid for by time that software would have taken anyway.
  claim every lost in @strip.lost { lost >= 0 }
  claim @stalled + @strip.lost.sum() <= @software_alone

pub fn Machine.new(take program: List<Instruction>, design: Design) -> Machine {
  claim result.program == program and result.strip.design == design
  claim result.is_faithful() and result.progress.steps == 0 and result.now == 0
  claim result.idle == 0
  claim every each: Special {
    result.strip.need[Int(each)] == each.width * design.column_cycles
  }

  Machine {
    program,
    memory: List.filled(memory_words, u32(0)),
    strip: Strip(design),
    policy: Policy(design),
  }
}

// How long the instructions so far take, up to the last result.
fn Machine.cycles(self) -> Int {
  // The strip never makes a program more than twice as slow.
  claim result <= 2 * @software_alone

  // The stalls for loads are all that it can cost.
  claim result <= @software_alone + @stalled

  // It leaves out no instruction, and no result.
  claim result >= @now and result >= @quiet_at

  max(@now, @quiet_at)
}

fn Machine.totals(self) -> Totals {
  Totals {
    cycles: @cycles(),
    software_alone: @software_alone,
    lost: Special.all.sum(each => @tallies[Int(each)].cycles_lost(each)),
    stalled: @stalled,
  }
}

// Runs until the program ends or the clock reaches `limit`, and adds what happens to `events`.
// It's inline because this loop is quicker when the machine is its caller's own variable.
pub inline fn Machine.run(edit self, limit: Int, edit events: List<Event>) {
  proved require @is_faithful()

  claim @is_faithful()
  claim @state is not :running or @now >= limit
  claim @now >= old @now
  claim @program == old @program and @strip.design == old @strip.design

  // A program with no `rest` never idles.
  claim if @program.all(each => each.opcode is not :rest) { @idle == old @idle }

  // The values in the events that it adds are the ones that the program printed, in order.
  claim (old events).is_prefix_of(events)
  claim @progress.printed == old @progress.printed + values_in(events[(old events).size..])

  // It adds an event for just the slots that took longer than their deadlines, in order.
  claim @slots.overruns() == (old @slots).overruns() + late_slots_in(events[(old events).size..])

  while @state is :running and @now < limit {
    invariant @slots.overruns()
      == (old @slots).overruns() + late_slots_in(events[(old events).size..])
    invariant @progress.printed == old @progress.printed + values_in(events[(old events).size..])

    @step(edit events)
    @progress = proof_only(Progress { ..@progress, steps: @progress.steps + 1 })
  }
}

// A run that goes no further. Its state is still :running if it was cut short.
pub type FinishedRun {
  pub readonly state: State,
  pub readonly cycles: Int,
  pub readonly stalled: Int,
  pub readonly idle: Int,
  pub readonly software_alone: Int,
  pub readonly tallies: [Tally; special_count],
  // Every slot has ended.
  pub readonly slots: Slots,
  // What happened as the run ended, after all the events that `run` gave.
  pub readonly last_events: List<Event>,
}

// Ends the run once its last result is out. A slot that's still open ends with it.
pub fn Machine.finish(self) -> FinishedRun {
  proved require @is_faithful()

  claim result.state == @state and result.tallies == @tallies
  claim result.cycles == @cycles() and result.software_alone == @software_alone
  claim result.stalled == @stalled and result.idle == @idle
  claim result.slots.with_strip.log() == @slots.with_strip.log().after_end(@cycles())
  claim result.slots.alone.log() == @slots.alone.log().after_end(@software_alone)

  // There's an event for that slot just if it's late, and nothing more is printed.
  claim result.slots.overruns() == @slots.overruns() + late_slots_in(result.last_events)
  claim values_in(result.last_events) == []

  var ended = @slots, last_events = List<Event>()
  if ended.end(@totals()) is some(late) { last_events.push(:late(late)) }
  FinishedRun {
    state: @state,
    cycles: @cycles(),
    stalled: @stalled,
    idle: @idle,
    software_alone: @software_alone,
    tallies: @tallies,
    slots: ended,
    last_events,
  }
}

inline fn Machine.step(edit self, edit events: List<Event>) {
  proved require @state is :running

  claim @as_plain() == plain.step(@program, (old self).as_plain())
  claim @progress.steps == old @progress.steps

  // The clock never goes back, and no result that's on its way drops out of the run's time.
  claim @now >= old @now and @quiet_at >= old @quiet_at

  claim waited_and_took_its_time(old self, self)
  claim idled_only_until_deadline(old self, self)
  claim rested_without_loading(old self, self)
  claim marked_slots_once_quiet(old self, self)

  claim strip.kept_in_place(old @strip, @strip)
  claim strip.loaded_only_when_due(old @strip, @strip, old @now)
  claim strip.evicted_only_when_finished(old @strip, @strip)
  claim strip.evicted_only_without_room(old @strip, @strip)
  claim every each: Special { strip.has_learned(old @strip, @strip, each) }
  claim credited_only_own_runs(old self, self)
  claim loaded_only_if_named(old self, self)

  claim (old events).is_prefix_of(events)
  claim @slots.overruns() == (old @slots).overruns() + late_slots_in(events[(old events).size..])
  claim @progress.printed == old @progress.printed + values_in(events[(old events).size..])

  index = @next
  some(current) = @program.get(index) else {
    @state = :no_instruction(index)
    return
  }

  Instruction { opcode, d, a, b, number } = current
  @wait_for_registers(d, a, b)
  (left, right) = (@registers[a], @registers[b])
  operand = right +% number
  @next = index + 1

  // Each `run_` method moves both clocks on by all the time that its instruction takes.
  match opcode {
    :halt => @run_stop(:halted)
    :out => @run_out(operand, edit events)
    :set => @run_set(d, operand)
    :load | :store => {
      address = left +% operand
      if address >= memory_words {
        @run_stop(:bad_address(index, address))
      } else if opcode is :load {
        @run_set(d, @memory[address])
      } else {
        @run_store(address, @registers[d])
      }
    }
    :slot => @run_slot(d, operand, edit events)
    :done => @run_done(edit events)
    :rest => @run_rest(edit events)
    :uses => @run_uses(number)
    :add => @run_set(d, alu.apply(:add, left, operand))
    :sub => @run_set(d, alu.apply(:sub, left, operand))
    :mul => @run_set(d, alu.apply(:mul, left, operand))
    :bit_and => @run_set(d, alu.apply(:bit_and, left, operand))
    :bit_or => @run_set(d, alu.apply(:bit_or, left, operand))
    :xor => @run_set(d, alu.apply(:xor, left, operand))
    :shl => @run_set(d, alu.apply(:shl, left, operand))
    :shr => @run_set(d, alu.apply(:shr, left, operand))
    :sar => @run_set(d, alu.apply(:sar, left, operand))
    :jump => @run_branch(true, operand)
    :call => {
      @next = operand
      @run_set(d, u32.wrap(index + 1))
    }
    :beq => @run_branch(left == right, number)
    :bne => @run_branch(left != right, number)
    :blt => @run_branch(left < right, number)
    :bge => @run_branch(left >= right, number)
    :interleave => @run_special(:interleave, d, left, operand, edit events)
    :reverse => @run_special(:reverse, d, left, operand, edit events)
    :distance => @run_special(:distance, d, left, operand, edit events)
    :saturate => @run_special(:saturate, d, left, operand, edit events)
    :convolve => @run_special(:convolve, d, left, operand, edit events)
    :crc => @run_special(:crc, d, left, operand, edit events)
  }
}

inline fn Machine.wait_for_registers(edit self, d: Register, a: Register, b: Register) {
  // No register's value comes later than `quiet_at`, so from then on there's nothing to wait for.
  // That's the usual case, and one comparison is quicker than looking up three registers.
  if @now >= @quiet_at { return }
  @now = max(max(@now, @value_at[d]), max(@value_at[a], @value_at[b]))
}

inline fn Machine.take_one_cycle(edit self) {
  @now += 1
  @software_alone += 1
}

inline fn Machine.run_stop(edit self, state: State) {
  @state = state
  @take_one_cycle()
}

inline fn Machine.run_out(edit self, value: u32, edit events: List<Event>) {
  events.push(:output(@now, value))
  @progress = proof_only(Progress { ..@progress, printed: @progress.printed + [value] })
  @take_one_cycle()
}

inline fn Machine.run_set(edit self, d: Register, value: u32) {
  @registers[d] = value
  @registers[0] = 0
  @take_one_cycle()
}

inline fn Machine.run_store(edit self, address: u32, value: u32) {
  @memory[address] = value
  @take_one_cycle()
}

inline fn Machine.run_branch(edit self, is_taken: Bool, target: u32) {
  if is_taken { @next = target }
  @take_one_cycle()
}

inline fn Machine.run_uses(edit self, named: Group) {
  @policy.set_named(named)
  @take_one_cycle()
}

inline fn Machine.run_slot(edit self, kind: slots.Kind, deadline: u32, edit events: List<Event>) {
  @end_slot(edit events)
  @slots.begin(kind, deadline, @totals())
  @take_one_cycle()
}

inline fn Machine.run_done(edit self, edit events: List<Event>) {
  @end_slot(edit events)
  @take_one_cycle()
}

// Does as `done` does, and then idles until that slot's deadline, by each of the two clocks.
fn Machine.run_rest(edit self, edit events: List<Event>) {
  (due_at, due_alone_at) = (@slots.with_strip.due_at(), @slots.alone.due_at())
  @run_done(edit events)
  if due_at is some(at) and at > @now {
    @idle += at - @now
    @now = at
  }

  if due_alone_at is some(at) and at > @software_alone { @software_alone = at }
}

// Waits until every result is out, ends any open slot, and names every instruction again.
fn Machine.end_slot(edit self, edit events: List<Event>) {
  @now = @cycles()
  if @slots.end(@totals()) is some(late) { events.push(:late(late)) }
  @policy.set_named(all_specials)
}

fn Machine.run_special(
  edit self,
  special: Special,
  d: Register,
  a: u32,
  b: u32,
  edit events: List<Event>,
) {
  claim took_its_time(old self, self, special, d, old @now)
  claim strip.kept_in_place(old @strip, @strip)
  claim strip.loaded_only_when_due(old @strip, @strip, old @now)
  claim strip.evicted_only_when_finished(old @strip, @strip)
  claim strip.evicted_only_without_room(old @strip, @strip)
  claim every each: Special { strip.has_learned(old @strip, @strip, each) }
  claim credited_only_own_runs(old self, self)
  claim loaded_only_if_named(old self, self)

  // A load is considered before the use and not after it, since it may never be wanted again.
  @policy.note_use(special, @now)
  edit tally = @tallies[Int(special)]
  if @strip.may_load(special, @now) and @policy.decide(@strip, special, @now) is some(column) {
    load = @strip.load(special, column, @now)

    // It only waited for a result that software would have had by now.
    prove load.begins_at <= @software_alone + @stalled

    @policy.note_load(special, load.begins_at)
    events.push(:load(load))
    tally.loads += 1
    @stalled += load.resumes_at - load.begins_at
    @now = load.resumes_at
  }

  run = @strip.run(special, a, b, @now)
  if run.in_hardware { tally.hardware_runs += 1 } else { tally.software_runs += 1 }
  if d != 0 { (@registers[d], @value_at[d]) = (run.value, run.value_at) }
  @quiet_at = max(@quiet_at, run.value_at)
  @now = run.resumes_at
  @software_alone += special.software_cycles
}
