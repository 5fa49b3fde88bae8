// The software equivalent of each special instruction. A routine does all of its work through the
// processor's ordinary operations, which are counted as it runs, so its cost is measured.
import ./alu { Operation }
import ./hardware
import ./special { Special, crc_polynomial }

// It takes one cycle to enter a routine, and one to return.
const call_cycles = 2

pub data Outcome { value: u32, cycles: Int }

pub fn run(special: Special, a: u32, b: u32) -> Outcome {
  // An instruction gives identical results in hardware and software.
  claim result.value == hardware.compute(special, a, b)

  // The table's figure is the true one, whatever the operands are.
  claim result.cycles == special.software_cycles

  var core = Core { cycles: call_cycles }
  value = match special {
    :interleave => core.interleave(a, b)
    :reverse => core.reverse(a, b)
    :distance => core.distance(a, b)
    :saturate => core.saturate(a, b)
    :convolve => core.convolve(a, b)
    :crc => core.crc(a, b)
  }

  Outcome { value, cycles: core.cycles }
}

type Core { cycles: Int }

inline fn Core.step(edit self, operation: Operation, a: u32, b: u32) -> u32 {
  @cycles += 1
  alu.apply(operation, a, b)
}

fn Core.interleave(edit self, a: u32, b: u32) -> u32 {
  claim result == hardware.compute(:interleave, a, b) by bits

  even = @spread(a)
  odd = @step(:shl, @spread(b), 1)
  @step(:bit_or, even, odd)
}

// Moves the low 16 bits to the even positions.
fn Core.spread(edit self, word: u32) -> u32 {
  var bits = @step(:bit_and, word, 0xffff)
  bits = @step(:bit_and, @step(:bit_or, bits, @step(:shl, bits, 8)), 0x00ff_00ff)
  bits = @step(:bit_and, @step(:bit_or, bits, @step(:shl, bits, 4)), 0x0f0f_0f0f)
  bits = @step(:bit_and, @step(:bit_or, bits, @step(:shl, bits, 2)), 0x3333_3333)
  @step(:bit_and, @step(:bit_or, bits, @step(:shl, bits, 1)), 0x5555_5555)
}

fn Core.reverse(edit self, a: u32, b: u32) -> u32 {
  claim result == hardware.compute(:reverse, a, b) by bits

  var bits = @swap_groups(a, 1, 0x5555_5555)
  bits = @swap_groups(bits, 2, 0x3333_3333)
  bits = @swap_groups(bits, 4, 0x0f0f_0f0f)
  bits = @swap_groups(bits, 8, 0x00ff_00ff)
  high = @step(:shl, bits, 16)
  bits = @step(:bit_or, high, @step(:shr, bits, 16))
  @step(:shr, bits, b)
}

// Swaps each group of `size` bits in the mask with the group above it.
fn Core.swap_groups(edit self, bits: u32, size: u32, mask: u32) -> u32 {
  raised = @step(:shl, @step(:bit_and, bits, mask), size)
  lowered = @step(:bit_and, @step(:shr, bits, size), mask)
  @step(:bit_or, raised, lowered)
}

// Counts in pairs, nibbles and then bytes. The product adds up the bytes.
fn Core.distance(edit self, a: u32, b: u32) -> u32 {
  claim result == hardware.compute(:distance, a, b) by bits

  bits = @step(:xor, a, b)
  pairs = @step(:sub, bits, @step(:bit_and, @step(:shr, bits, 1), 0x5555_5555))
  low_pairs = @step(:bit_and, pairs, 0x3333_3333)
  nibbles = @step(:add, low_pairs, @step(:bit_and, @step(:shr, pairs, 2), 0x3333_3333))
  bytes = @step(:bit_and, @step(:add, nibbles, @step(:shr, nibbles, 4)), 0x0f0f_0f0f)
  @step(:shr, @step(:mul, bytes, 0x0101_0101), 24)
}

// Adds all four bytes at once, with the signs left out so that no carry crosses between them.
fn Core.saturate(edit self, a: u32, b: u32) -> u32 {
  claim result == hardware.compute(:saturate, a, b) by bits

  signs: u32 = 0x8080_8080
  low_a = @step(:bit_and, a, ~signs)
  low_sums = @step(:add, low_a, @step(:bit_and, b, ~signs))
  unlike = @step(:bit_and, @step(:xor, a, b), signs)
  sums = @step(:xor, low_sums, unlike)

  // A byte has overflowed if its operands have one sign, and its sum has the other.
  alike = @step(:xor, unlike, signs)
  overflowed = @step(:bit_and, @step(:xor, sums, a), alike)
  mask = @step(:mul, @step(:shr, overflowed, 7), 0xff)
  limits = @step(:add, @step(:shr, @step(:bit_and, a, signs), 7), ~signs)
  @step(:xor, sums, @step(:bit_and, @step(:xor, sums, limits), mask))
}

fn Core.convolve(edit self, a: u32, taps: u32) -> u32 {
  claim result == hardware.compute(:convolve, a, taps) by bits

  var sum = u32(0)
  for tap in 0..8 {
    mask = @step(:sar, @step(:shl, taps, u32(31 - tap)), 31)
    sum = @step(:xor, sum, @step(:bit_and, @step(:shl, a, u32(tap)), mask))
  }

  sum
}

// Divides a bit at a time, with the remainder in the top 24 bits.
fn Core.crc(edit self, state: u32, byte: u32) -> u32 {
  claim result == hardware.compute(:crc, state, byte) by bits

  raised = @step(:shl, state, 8)
  var remainder = @step(:xor, raised, @step(:shl, byte, 24))
  for _ in 0..8 {
    divisor = @step(:bit_and, @step(:sar, remainder, 31), crc_polynomial << 8)
    remainder = @step(:xor, @step(:shl, remainder, 1), divisor)
  }

  @step(:shr, remainder, 8)
}

test "a routine agrees with its circuit, and with the table" (special: Special, a: u32, b: u32) {
  expect run(special, a, b)
    == Outcome { value: hardware.compute(special, a, b), cycles: special.software_cycles }
}
