// Draws programs that use every kind of instruction. Generated lists are short, so a seed gives
// loops that are long enough to cause loads.
import random
import ./assembler
import ./instruction { Instruction, Opcode, Register }
import ./model { run_model }
import ./special { Special }
import ./strip { Design }

// Each of these ways to end comes after the last loop.
pub type Ending = halt | past_the_end | wild_jump | bad_load | bad_store

pub fn draw_program(
  seed: u32,
  ending: Ending = :halt,
  has_slots: Bool = false,
) -> List<Instruction> {
  var writer = Writer(seed, has_slots)
  writer.add(Instruction { opcode: :set, d: writer.base, number: writer.base_value })
  for register in copy writer.working {
    writer.add(Instruction { opcode: :set, d: register, number: writer.word() })
  }

  for _ in 0..8 { writer.add_loop() }
  writer.add_ending(ending)
  writer.program
}

// Most of these turns leave out every other instruction, so that many places evict no demand. Some
// are over before a load would be.
pub fn draw_turns(seed: u32) -> List<Instruction> {
  var rng = random.new(seed), source = ""
  for _ in 0..40 {
    name = Special.all[rng.below(Special.all.size)].name
    source.add(if rng.below(4) == 0 { "done\n" } else { "uses {name}\n" })
    source.add("{name} r0, r0, 0\n".repeat(1 + rng.below([3, 40][rng.below(2)])))
  }

  assembler.assemble(source + "halt")
}

type Writer {
  rng: random.Rng,
  // There are few of these, so that an instruction often needs a result that's on its way.
  working: List<Register>,
  // This counts a loop's passes down.
  counter: Register,
  // This never changes, so that an address or a jump can depend on a register and still be valid.
  base: Register,
  base_value: u32,
  has_slots: Bool,
  program: List<Instruction> = [],
}

fn Writer.new(seed: u32, has_slots: Bool) -> Writer {
  var rng = random.new(seed), names: List<Register> = List.filled_by(15, i => u8(i + 1))
  rng.shuffle(edit names)
  base_value = u32(rng.below(1 << 32))
  Writer {
    rng,
    working: [0] + copy names[2..7],
    counter: names[0],
    base: names[1],
    base_value,
    has_slots,
  }
}

fn Writer.add(edit self, added: Instruction) { @program.push(added) }
fn Writer.word(edit self) -> u32 { u32(@rng.below(1 << 32)) }
fn Writer.register(edit self) -> Register { @working[@rng.below(@working.size)] }
fn Writer.one_of(edit self, opcodes: [Opcode]) -> Opcode { opcodes[@rng.below(opcodes.size)] }

// The fields that the opcode doesn't use are filled in too.
fn Writer.any_fields(edit self, opcode: Opcode) -> Instruction {
  Instruction { opcode, d: @register(), a: @register(), b: @register(), number: @word() }
}

const slot_opcodes: List<Opcode> = [:slot, :done, :uses, :rest]

// A loop favors a few special instructions, as a phase of the day does.
fn Writer.add_loop(edit self) {
  specials = Opcode.all.filter(opcode => opcode.byte >= 0x80)
  var ordinary = Opcode.all.filter(opcode => opcode.byte < 0x80 and opcode != :halt)
  has_short_slots = @has_slots and @rng.below(2) == 0
  if not has_short_slots { ordinary.retain(opcode => not slot_opcodes.has(opcode)) }
  mix = List.filled_by(1 + @rng.below(3), _ => @one_of(specials))

  // Slots inside a loop are short, and one that begins here may last for several loops.
  if @has_slots { @add_to_body(@one_of(slot_opcodes), @program.size + 1) }
  if @has_slots and @rng.below(2) == 0 {
    // This names just what the loop uses, as a real program would.
    var named = u32(0)
    for opcode in mix { named |= u32(1) << (opcode.byte - 0x80) }
    @add(Instruction { opcode: :uses, number: named })
  }

  @add(Instruction { opcode: :set, d: @counter, number: u32(1 + @rng.below(30)) })
  top = @program.size
  end = top + 1 + @rng.below(24)
  special_share = 1 + @rng.below(4)
  while @program.size < end {
    opcode = if @rng.below(4) < special_share { @one_of(mix) } else { @one_of(ordinary) }
    @add_to_body(opcode, end)
  }

  @add(Instruction { opcode: :sub, d: @counter, a: @counter, number: 1 })
  @add(Instruction { opcode: :bne, a: @counter, number: u32(top) })
  for register in copy @working {
    if @rng.below(2) == 0 { @add(Instruction { opcode: :out, b: register }) }
  }
}

// Jumps only go forward, and no further than `end`, so that every loop finishes.
fn Writer.add_to_body(edit self, opcode: Opcode, end: Int) {
  var added = @any_fields(opcode)
  target = u32(min(@program.size + 1 + @rng.below(3), end))
  match opcode {
    :load | :store => {
      // The counter's 1 to 30 then reach the first or the last words of memory.
      offset: u32 = if @rng.below(2) == 0 { 0xffff_ffff } else { 0xffff - 30 }
      (added.a, added.b, added.number) = (@base, @counter, offset -% @base_value)
    }
    :jump | :call => (added.b, added.number) = (@base, target -% @base_value)
    :beq | :bne | :blt | :bge => added.number = target
    :slot => {
      // A deadline is often close to its slot's time, and sometimes has its top bit set.
      deadline = u32(@rng.below([4, 40, 400, 4000, 1 << 32][@rng.below(5)]))
      (added.b, added.number) = (@base, deadline -% @base_value)
    }
    else => {}
  }

  @add(added)
}

// A special instruction comes just before the end, so that its result may still be on its way.
fn Writer.add_ending(edit self, ending: Ending) {
  latest = @program.last_where(each => each.opcode.byte >= 0x80)?.opcode else :crc
  @add(@any_fields(latest))
  outside = u32(0x1_0000 + @rng.below(2)) -% @base_value
  match ending {
    :halt => @add(@any_fields(:halt))
    :past_the_end => {}
    :wild_jump => @add(Instruction { opcode: :jump, number: @word() | 0x8000_0000 })
    :bad_load => @add(Instruction { opcode: :load, d: @register(), a: @base, number: outside })
    :bad_store => @add(Instruction { opcode: :store, d: @register(), b: @base, number: outside })
  }
}

test "a few programs have every opcode and every register between them" {
  drawn = List
    .filled_by(20, seed => draw_program(u32(seed), has_slots: true))
    .flat_map(program => program)
  expect Opcode.all.all(opcode => drawn.any(each => each.opcode == opcode))
  for register in 0..16 {
    expect drawn.any(each => each.opcode.byte >= 0x80 and each.b == register)
  }
}

test "a drawn program ends as it was meant to" (seed: u32, ending: Ending, has_slots: Bool) {
  design = Design { columns: 0, column_cycles: 1, stall: 0 }
  state = run_model(draw_program(seed, ending, has_slots), design, Int.max_value()).state
  match ending {
    :halt => expect state is :halted
    :past_the_end | :wild_jump => expect state is :no_instruction(_)
    :bad_load | :bad_store => expect state is :bad_address(_, _)
  }
}
