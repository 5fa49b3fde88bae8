// What a program means: a processor with no strip, on which each instruction finishes before the
// next one starts. It's only for claims, and mustn't share code with the machine's own step.
import ./hardware
import ./instruction { Instruction, Opcode, Register }
import ./machine { State }
import ./slot_log { SlotLog, count_of }
import ./special { Special }

pub spec data Plain {
  registers: [u32; 16],
  memory: List<u32>,
  next: Size,
  state: State,
  cycles: Int,
  printed: List<u32>,
  // The number of the `uses` that holds, or 63 if there's none.
  named: u32,
  slots: SlotLog,
}

pub spec fn Plain.leaves_out(self, special: Special) -> Bool { (@named >> Int(special)) & 1 == 0 }

// The processor after this many steps from the start. Once it has ended, a step changes nothing.
pub spec fn after(program: [Instruction], steps: Int) -> Plain {
  if steps > 0 { return step(program, after(program, steps - 1)) }
  Plain {
    registers: [0; 16],
    memory: List.filled(65_536, u32(0)),
    next: 0,
    state: :running,
    cycles: 0,
    printed: [],
    named: 63,
    slots: SlotLog { open: none, ended: [] },
  }
}

pub proof fn stays_ended(program: [Instruction], steps: Int, later: Int) {
  require steps >= 0

  claim if steps <= later and after(program, steps).state is not :running {
    after(program, later) == after(program, steps)
  }

  if steps < later { stays_ended(program, steps, later - 1) }
}

// How many of the first steps ran a `slot` of this kind.
pub spec fn slots_run(program: [Instruction], steps: Int, kind: Int) -> Int {
  if steps <= 0 { return 0 }
  was = after(program, steps - 1)
  is_one = was.state is :running
    and program.get(was.next) is some(current)
    and current.opcode is :slot
    and current.d == kind
  slots_run(program, steps - 1, kind) + if is_one { 1 } else { 0 }
}

pub proof fn logs_each_slot(program: [Instruction], steps: Int, kind: Int) {
  claim {
    log = after(program, steps).slots
    open = if log.open is some(slot) and slot.kind == kind { 1 } else { 0 }
    count_of(log.ended, kind) + open == slots_run(program, steps, kind)
  }

  if steps > 0 { logs_each_slot(program, steps - 1, kind) }
}

pub spec fn step(program: [Instruction], was: Plain) -> Plain {
  if was.state is not :running { return was }
  if was.next >= program.size { return Plain { ..was, state: :no_instruction(was.next) } }

  Instruction { opcode, d, a, b, number } = program[was.next]
  (left, right) = (was.registers[a], was.registers[b])
  x = right +% number
  if special_of(opcode) is some(special) {
    done = Plain { ..was, next: was.next + 1, cycles: was.cycles + special.software_cycles }
    return written(done, d, hardware.compute(special, left, x))
  }

  done = Plain { ..was, next: was.next + 1, cycles: was.cycles + 1 }
  address = left +% x
  match opcode {
    :halt => Plain { ..done, state: :halted }
    :out => Plain { ..done, printed: was.printed + [x] }
    :set => written(done, d, x)
    :load | :store if address >= was.memory.size => Plain {
      ..done,
      state: :bad_address(was.next, address),
    }
    :load => written(done, d, was.memory[address])
    :store => Plain { ..done, memory: was.memory.with_item_at(address, was.registers[d]) }
    :add => written(done, d, left +% x)
    :sub => written(done, d, left -% x)
    :mul => written(done, d, left *% x)
    :bit_and => written(done, d, left & x)
    :bit_or => written(done, d, left | x)
    :xor => written(done, d, left ^ x)
    :shl => written(done, d, left <<% (x & 31))
    :shr => written(done, d, left >> (x & 31))
    :sar => written(done, d, u32.wrap(i32.wrap(left) >> (x & 31)))
    :jump => Plain { ..done, next: x }
    :call => written(Plain { ..done, next: x }, d, u32.wrap(done.next))
    :beq => if left == right { Plain { ..done, next: number } } else { done }
    :bne => if left != right { Plain { ..done, next: number } } else { done }
    :blt => if left < right { Plain { ..done, next: number } } else { done }
    :bge => if left >= right { Plain { ..done, next: number } } else { done }
    :slot => Plain { ..done, named: 63, slots: was.slots.after_begin(d, x, was.cycles) }
    :done => Plain { ..done, named: 63, slots: was.slots.after_end(was.cycles) }
    :rest => Plain {
      ..done,
      cycles: was.slots.rested_until(done.cycles),
      named: 63,
      slots: was.slots.after_end(was.cycles),
    }
    :uses => Plain { ..done, named: number }
    :interleave | :reverse | :distance | :saturate | :convolve | :crc => done
  }
}

// Register 0 can't be written.
spec fn written(was: Plain, d: Register, value: u32) -> Plain {
  var registers = was.registers
  if d != 0 { registers[d] = value }
  Plain { ..was, registers }
}

pub spec fn special_of(opcode: Opcode) -> Special? {
  match opcode {
    :interleave => Special.interleave
    :reverse => Special.reverse
    :distance => Special.distance
    :saturate => Special.saturate
    :convolve => Special.convolve
    :crc => Special.crc
    else => none
  }
}
