fn bit_of(word: u32, position: Int) -> Int { (Int(word) / 2.pow(position)) % 2 }

fn word_of(bit_at: fn(Int) -> Int) -> u32 {
  var word = 0
  for position in 0..32 { word += bit_at(position) * 2.pow(position) }
  u32(word)
}

fn signed_byte(word: u32, lane: Int) -> Int {
  byte = (Int(word) / 256.pow(lane)) % 256
  if byte >= 128 { byte - 256 } else { byte }
}

// Each instruction as its description gives it, one bit at a time.
fn plain(special: Special, a: u32, b: u32) -> u32 {
  shift = Int(b) % 32
  match special {
    :interleave => word_of(i => bit_of(if i % 2 == 0 { a } else { b }, i / 2))
    :reverse => word_of(i => if i + shift < 32 { bit_of(a, 31 - i - shift) } else { 0 })
    :distance => u32(List.filled_by(32, i => (bit_of(a, i) - bit_of(b, i)).abs()).sum())
    :saturate => word_of(i => {
      sum = signed_byte(a, i / 8) + signed_byte(b, i / 8)
      bit_of(u32(max(-128, min(sum, 127)).floor_mod(256)), i % 8)
    })
    :convolve => word_of(i => {
      List.filled_by(min(i + 1, 8), tap => bit_of(b, tap) * bit_of(a, i - tap)).sum() % 2
    })
    :crc => plain_crc(a, b)
  }
}

// Long division by the polynomial that 3GPP TS 36.212 gives.
fn plain_crc(state: u32, byte: u32) -> u32 {
  polynomial = [24, 23, 18, 17, 14, 11, 10, 7, 6, 5, 4, 3, 1, 0].sum(power => 2.pow(power))
  var remainder = Int(state) % 2.pow(24)
  for position in reverse 0..8 {
    remainder = (2 * remainder) ^ (bit_of(byte, position) * 2.pow(24))
    if remainder >= 2.pow(24) { remainder ^= polynomial }
  }

  u32(remainder)
}

test "each circuit matches its description" (special: Special, a: u32, b: u32) {
  expect compute(special, a, b) == plain(special, a, b)

  // Generated numbers lean toward small ones, so try them with their bits scattered too.
  (x, y) = (a *% 0x9e37_79b9, b *% 0x85eb_ca6b)
  expect compute(special, x, y) == plain(special, x, y)
}

test "the circuits give the results that were worked by hand" {
  expect compute(:interleave, 0xabcd_ffff, 0x1234_00ff) == 0x5555_ffff
  expect compute(:reverse, 0b001, 29) == 0b100
  expect compute(:distance, 0xffff_ffff, 1) == 31
  expect compute(:saturate, 0x7f_80_ff_01, 0x01_ff_01_02) == 0x7f_80_00_03
  expect compute(:convolve, 0b11, 0b101) == 0b1111
}

test "the CRC gives CRC-24A's published check value" {
  var state = u32(0)
  for byte in "123456789".bytes { state = compute(:crc, state, byte) }
  expect state == 0xcd_e703
}
