// The processor's ordinary arithmetic. Each operation takes one cycle.

pub type Operation = add | sub | mul | bit_and | bit_or | xor | shl | shr | sar

// Arithmetic wraps, and a shift's count is taken modulo 32.
pub inline fn apply(operation: Operation, a: u32, b: u32) -> u32 {
  match operation {
    :add => a +% b
    :sub => a -% b
    :mul => a *% b
    :bit_and => a & b
    :bit_or => a | b
    :xor => a ^ b
    :shl => a <<% (b & 31)
    :shr => a >> (b & 31)
    :sar => u32.wrap(i32.wrap(a) >> (b & 31))
  }
}

expect apply(:add, 0xffff_ffff, 2) == 1 and apply(:sub, 1, 2) == 0xffff_ffff
expect apply(:mul, 0x1_0001, 0x1_0000) == 0x1_0000
expect apply(:bit_and, 6, 3) == 2 and apply(:bit_or, 6, 3) == 7 and apply(:xor, 6, 3) == 5
expect apply(:shl, 0x8000_0001, 33) == 2
expect apply(:shr, 0x8000_0000, 63) == 1 and apply(:sar, 0x8000_0000, 63) == 0xffff_ffff
