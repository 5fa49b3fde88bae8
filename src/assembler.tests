test "labels, comments and each kind of operand" {
  source = """
    ; a note: with a colon
    top: set r1, -1
      crc\tr2 , r3, r4 + 0xFf  ; another

      bne r1, r15, end
      jump r5
    end:
      call r14, top
      halt
    """
  expect assemble(source) == [
    Instruction { opcode: :set, d: 1, number: 0xffff_ffff },
    Instruction { opcode: :crc, d: 2, a: 3, b: 4, number: 255 },
    Instruction { opcode: :bne, a: 1, b: 15, number: 4 },
    Instruction { opcode: :jump, b: 5 },
    Instruction { opcode: :call, d: 14 },
    Instruction { opcode: :halt },
  ]
}

test "a first comment doesn't hide a source whose lines end in CR" {
  expect assemble("; start\rhalt\r") == [Instruction { opcode: :halt }]
}

fn names_in(number: u32) -> Text {
  names = ["interleave", "reverse", "distance", "saturate", "convolve", "crc"]
  [0, 1, 2, 3, 4, 5].filter(bit => (number >> bit) & 1 == 1).map(bit => names[bit]).join(", ")
}

test "any instruction can be written" (
  opcode: Opcode,
  d: Register,
  a: Register,
  b: Register,
  number: u32,
) {
  operand = "r{b} + {number}"
  (fields, expected) = match opcode.form {
    :bare => ("", Instruction { opcode })
    :operand => (operand, Instruction { opcode, b, number })
    :d_operand => ("r{d}, {operand}", Instruction { opcode, d, b, number })
    :d_a_operand => ("r{d}, r{a}, {operand}", Instruction { opcode, d, a, b, number })
    :a_b_number => ("r{a}, r{b}, {number}", Instruction { opcode, a, b, number })
    :kind_operand => ("{d}, {operand}", Instruction { opcode, d, b, number })
    :names => (names_in(number), Instruction { opcode, number: number % 64 })
  }

  expect assemble("{opcode.mnemonic} {fields}") == [expected]
}

fn problem_in(line: Str) -> Problem? {
  _ = assemble("known:\n{line}") catch mistake {
    expect mistake.line_number == 2
    return mistake.problem
  }

  none
}

test "each mistake is named, with its line" {
  expect problem_in(each(":", "r1:", "9a:", "a b:", "é:")) == :bad_label
  expect problem_in("known: halt") == :repeated_label
  expect problem_in(each("nop", "HALT", "a: b: halt")) == :unknown_instruction
}

test "each mistake in an operand is named" {
  for line in ["halt r1", "out", "add r1, r2", "out 1,"] {
    expect problem_in(line) == :wrong_field_count
  }

  for line in ["out r16", "set 1, 1", "beq r1, 0, known", "out 1 + 1"] {
    expect problem_in(line) == :bad_register
  }

  for line in ["out 4294967296", "out -2147483649", "out 0x", "set r1,", "beq r1, r2, r3"] {
    expect problem_in(line) == :bad_number
  }

  expect problem_in("jump unknown") == :unknown_label
  for line in ["out 4294967295", "out -2147483648"] { expect problem_in(line) is none }
}

test "a slot's kind is a number from 0 to 15, and nothing else" {
  expect assemble("slot 0xf, 1") == [Instruction { opcode: :slot, d: 15, number: 1 }]
  for kind in ["16", "-1", "0x10", "256", "4294967296", "r1", "known", ""] {
    expect problem_in("slot {kind}, 100") == :bad_kind
  }

  for line in ["slot 1", "done 1", "rest 1"] { expect problem_in(line) == :wrong_field_count }
}

test "uses takes any special instructions, even twice, and no other name" {
  expect assemble("uses\nuses crc, interleave, crc").map(each => each.number) == [0, 0x21]
  for names in ["add", "CRC", "known", "1", "crc,", ",", "crc reverse"] {
    expect problem_in("uses {names}") == :bad_special
  }
}

test "no text makes the assembler panic" (mnemonic: Opcode, rest: Text) {
  for source in [rest, "{mnemonic.mnemonic} {rest}"] {
    _ = assemble(source) catch _ { [] }
  }
}

table LineEnd | text: Str {
  lf          | "\n"
  cr_lf       | "\r\n"
  cr          | "\r"
}

type Statement = blank | out(u32) | nonsense
data Line { has_label: Bool, statement: Statement, comment: Text?, end: LineEnd }

// Writes the lines as a source, and expects each of their instructions, or else the first mistake.
fn expect_each_line_read(lines: [Line]) {
  var source = "", line_number = 0
  var program = List<Instruction>(), mistakes = List<Mistake>()
  for i, line in lines {
    var text = if line.has_label { "label_{i}:" } else { "" }
    match line.statement {
      :blank => {}
      :out(number) => {
        text.add("out {number}")
        program.push(Instruction { opcode: :out, number })
      }
      :nonsense => {
        text.add("nope")
        mistakes.push(Mistake { line_number: line_number + 1, problem: :unknown_instruction })
      }
    }

    if line.comment is some(comment) { text.add(";" + comment.replace("\r", "").replace("\n", "")) }
    text.add(line.end.text)

    // An LF straight after a CR only finishes the line before.
    if not (source.ends_with("\r") and text == "\n") { line_number += 1 }
    source.add(text)
  }

  assembled = assemble(source) catch mistake {
    expect mistakes.first() == mistake
    return
  }

  expect mistakes == [] and assembled == program
}

test "every line is read and counted once, however each one ends" (lines: List<Line>) {
  for drawn in [lines, lines.filter(line => line.statement is not :nonsense)] {
    expect_each_line_read(drawn)
    for end in LineEnd.all {
      expect_each_line_read(drawn.map(line => Line { ..line, end }))
    }
  }
}
