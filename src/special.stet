// The special instructions, each of which can run on the strip or in software. Each one takes two
// words, a and b, and gives one.

// An instruction's circuit covers `width` adjacent columns of the strip, and gives its result
// `latency` cycles after it starts. Its software equivalent takes `software_cycles`. Its
// `letter` stands for it in a picture of the strip.
pub table Special | letter: u8 | width: Width | latency: Latency | software_cycles: RoutineCycles {
  // Puts a's low 16 bits in the even positions, and b's in the odd ones.
  interleave      | 'I'        | 2            | 2                | 30
  // Reverses the order of a's bits, and shifts them right by b modulo 32, as an FFT's index needs.
  reverse         | 'R'        | 2            | 2                | 26
  // Counts the bits in which a and b differ, as a search for a sync word does.
  distance        | 'D'        | 3            | 3                | 15
  // Adds the four signed bytes of a to those of b, stopping at -128 and 127, to combine soft bits.
  saturate        | 'S'        | 3            | 2                | 19
  // Convolves a's bits with the eight taps in b's low byte, as a convolutional encoder does.
  convolve        | 'V'        | 4            | 4                | 42
  // Adds b's low byte to the CRC-24A in a's low 24 bits.
  crc             | 'C'        | 4            | 5                | 38
}

// The cycles that one use saves on the strip, and so loses in software. Claims and the model spell
// this out, so that they don't follow a slip in it.
pub fn Special.saving(self) -> Int { @software_cycles - @latency }

pub const special_count = 6

expect Special.all.size == special_count

// A set of special instructions, with a bit for each in the table's order. Other bits mean nothing.
pub type Group = u32

pub const all_specials: Group = (1 << special_count) - 1

pub fn group_of(special: Special) -> Group { u32(1) << Int(special) }

type Width = Int where 2 <= it <= 4
type Latency = Int where 2 <= it <= 5
type RoutineCycles = Int where 15 <= it <= 42

// CRC-24A's polynomial, without its top bit.
pub const crc_polynomial: u32 = 0x86_4cfb
