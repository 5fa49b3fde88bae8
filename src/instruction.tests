const halt: [u8] = [1, 0, 0, 0, 0, 0, 0, 0]

test "the format, worked by hand" {
  expect decode([0x85, 1, 2, 15, 0x78, 0x56, 0x34, 0x12])
    == [Instruction { opcode: :crc, d: 1, a: 2, b: 15, number: 0x1234_5678 }]
}

test "decoding undoes encoding" (program: List<Instruction>) {
  expect decode(encode(program)) == program
}

test "bytes that are accepted mean just what they say" (opcode: u8, rest: [u8; 7]) {
  bytes = concat([[opcode], rest])
  program = decode(bytes) catch _ {
    expect not Opcode.all.any(known => known.byte == opcode) or rest[..3].any(byte => byte > 15)
    return
  }

  expect encode(program) == bytes
}

test "a failure says where the problem is" {
  expect decode(concat([halt, halt[..each(1..8)]])) fails :truncated(8)
  expect decode(concat([halt, [u8(0); 8]])) fails :unknown_opcode(8)

  var bytes = concat([halt, halt])
  bytes[each(9, 10, 11)] = 16
  expect decode(bytes) fails :unknown_register(8)
}

// Saved programs depend on these, and a round trip wouldn't notice if two were swapped.
test "each opcode has the byte that README.md gives it" {
  runs: List<(Int, Str)> = [
    (0x01, "halt out set load store slot done uses rest"),
    (0x10, "add sub mul and or xor shl shr sar"),
    (0x20, "jump call beq bne blt bge"),
    (0x80, "interleave reverse distance saturate convolve crc"),
  ]

  var mnemonics = Map<Int, Text>()
  for (first, names) in runs {
    for i, name in names.words().list() { mnemonics[first + i] = name }
  }

  for byte in 0..256 {
    bytes = concat([[u8(byte)], halt[1..]])
    if mnemonics.get(byte) is some(mnemonic) {
      expect decode(bytes)[0].opcode.mnemonic == mnemonic
    } else {
      expect decode(bytes) fails :unknown_opcode(0)
    }
  }
}
