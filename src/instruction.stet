// The format of a program, which is a series of eight-byte instructions:
//
//   1 byte    the opcode
//   3 bytes   the numbers of the registers d, a and b
//   4 bytes   a number, lowest byte first
//
// An instruction's operand is register b plus its number. Register 0 is always zero, so that covers
// either one alone. A branch compares a with b, and its number is the instruction to go to.
// `slot` has its kind in place of d, and the number of `uses` is a set of special instructions.
must not panic

pub const instruction_size = 8
pub const register_count = 16

pub type Register = u8 where it < register_count

// The fields that an opcode uses, in the order that they're written.
pub type Form = bare | operand | d_operand | d_a_operand | a_b_number | kind_operand | names

pub table Opcode | byte: u8 | mnemonic: Str | form: Form {
  halt           | 0x01     | "halt"        | :bare
  out            | 0x02     | "out"         | :operand
  set            | 0x03     | "set"         | :d_operand
  load           | 0x04     | "load"        | :d_a_operand
  store          | 0x05     | "store"       | :d_a_operand
  slot           | 0x06     | "slot"        | :kind_operand
  done           | 0x07     | "done"        | :bare
  uses           | 0x08     | "uses"        | :names
  rest           | 0x09     | "rest"        | :bare
  add            | 0x10     | "add"         | :d_a_operand
  sub            | 0x11     | "sub"         | :d_a_operand
  mul            | 0x12     | "mul"         | :d_a_operand
  bit_and        | 0x13     | "and"         | :d_a_operand
  bit_or         | 0x14     | "or"          | :d_a_operand
  xor            | 0x15     | "xor"         | :d_a_operand
  shl            | 0x16     | "shl"         | :d_a_operand
  shr            | 0x17     | "shr"         | :d_a_operand
  sar            | 0x18     | "sar"         | :d_a_operand
  jump           | 0x20     | "jump"        | :operand
  call           | 0x21     | "call"        | :d_operand
  beq            | 0x22     | "beq"         | :a_b_number
  bne            | 0x23     | "bne"         | :a_b_number
  blt            | 0x24     | "blt"         | :a_b_number
  bge            | 0x25     | "bge"         | :a_b_number
  interleave     | 0x80     | "interleave"  | :d_a_operand
  reverse        | 0x81     | "reverse"     | :d_a_operand
  distance       | 0x82     | "distance"    | :d_a_operand
  saturate       | 0x83     | "saturate"    | :d_a_operand
  convolve       | 0x84     | "convolve"    | :d_a_operand
  crc            | 0x85     | "crc"         | :d_a_operand
}

pub data Instruction {
  opcode: Opcode,
  d: Register = 0,
  a: Register = 0,
  b: Register = 0,
  number: u32 = 0,
}

// Each case has the offset of the instruction's first byte.
pub type Damaged = truncated(Size) | unknown_opcode(Size) | unknown_register(Size)

pub Damaged is Shown {
  fn text(self) -> Text {
    match self {
      :truncated(offset) => "the instruction at byte {offset} is incomplete"
      :unknown_opcode(offset) => "the instruction at byte {offset} has an unknown opcode"
      :unknown_register(offset) => "the instruction at byte {offset} names a register above r15"
    }
  }
}

pub fn encode(program: [Instruction]) -> List<u8> {
  var bytes = List<u8>()
  for each in program {
    bytes.extend([each.opcode.byte, each.d, each.a, each.b])
    bytes.put_le32(each.number)
  }

  bytes
}

const opcode_of_byte: List<Opcode?> =
  List.filled_by(256, byte => { Opcode.all.first_where(opcode => opcode.byte == byte) })

pub fn decode(bytes: [u8]) -> List<Instruction> fails Damaged {
  var program = List<Instruction>()
  for offset in 0..bytes.size by instruction_size {
    if offset > bytes.size - instruction_size { fail :truncated(offset) }
    program.push(Instruction {
      opcode: opcode_of_byte[bytes[offset]] else fail :unknown_opcode(offset),
      d: Register.of(bytes[offset + 1]) else fail :unknown_register(offset),
      a: Register.of(bytes[offset + 2]) else fail :unknown_register(offset),
      b: Register.of(bytes[offset + 3]) else fail :unknown_register(offset),
      number: bytes.load_le32(offset + 4),
    })
  }

  program
}
