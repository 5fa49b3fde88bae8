const halt: [u8] = [1, 0, 0, 0, 0, 0, 0, 0]

test "the format, worked by hand" {
  expect decode([0x85, 1, 2, 15, 0x78, 0x56, 0x34, 0x12])
    == [Instruction { opcode: :crc, d: 1, a: 2, b: 15, number: 0x1234_5678 }]
}

test "decoding undoes encoding" (program: List<Instruction>) {
  expect decode(encode(program)) == program
}

test "bytes that are accepted mean just what they say" (opcode: u8, rest: [u8; 7]) {
  bytes = concat([[opcode], rest])
  program = decode(bytes) catch _ {
    expect not Opcode.all.any(known => known.byte == opcode) or rest[..3].any(byte => byte > 15)
    return
  }

  expect encode(program) == bytes
}

test "a failure says where the problem is" {
  expect decode(concat([halt, halt[..each(1..8)]])) fails :truncated(8)
  expect decode(concat([halt, [u8(0); 8]])) fails :unknown_opcode(8)

  var bytes = concat([halt, halt])
  bytes[each(9, 10, 11)] = 16
  expect decode(bytes) fails :unknown_register(8)
}
