// What each special instruction's circuit computes. The strip takes care of when it may run.
import ./special { Special, crc_polynomial }

pub fn compute(special: Special, a: u32, b: u32) -> u32 {
  match special {
    :interleave => interleave(a, b)
    :reverse => a.reverse_bits() >> (b & 31)
    :distance => u32((a ^ b).count_ones())
    :saturate => saturate(a, b)
    :convolve => convolve(a, b)
    :crc => crc(a, b)
  }
}

// Spreads out both operands at once, one in each half of a 64-bit word.
fn interleave(a: u32, b: u32) -> u32 {
  var both = u64(a & 0xffff) | (u64(b & 0xffff) << 32)
  both = (both | (both <<% 8)) & 0x00ff_00ff_00ff_00ff
  both = (both | (both <<% 4)) & 0x0f0f_0f0f_0f0f_0f0f
  both = (both | (both <<% 2)) & 0x3333_3333_3333_3333
  both = (both | (both <<% 1)) & 0x5555_5555_5555_5555
  u32.wrap(both | (both >> 31))
}

fn saturate(a: u32, b: u32) -> u32 {
  var sums = u32(0)
  for lane in 0..4 {
    sum = Int(i8.wrap(a >> (8 * lane))) + Int(i8.wrap(b >> (8 * lane)))
    sums |= u32(u8.wrap(sum.clamp(-128, 127))) << (8 * lane)
  }

  sums
}

fn convolve(a: u32, taps: u32) -> u32 {
  var sum = u32(0)
  for tap in 0..8 { sum ^= gated(a <<% tap, taps, tap) }
  sum
}

// A CRC is linear, so the circuit works out the remainder of each of the eight bits by itself.
fn crc(state: u32, byte: u32) -> u32 {
  leaving = (state >> 16) ^ byte
  var sum = state <<% 8, remainder = crc_polynomial
  for bit in 0..8 {
    sum ^= gated(remainder, leaving, bit)
    remainder = (remainder <<% 1) ^ gated(crc_polynomial, remainder, 23)
  }

  sum & 0xff_ffff
}

// Returns the word if the given bit of control is set, and otherwise 0.
fn gated(word: u32, control: u32, bit: Int) -> u32 {
  require 0 <= bit < 32

  word & (u32(0) -% ((control >> bit) & 1))
}
