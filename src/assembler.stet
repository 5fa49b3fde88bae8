// Turns text into instructions. A line has a label, an instruction and a comment, each optional:
//
//   again: add r1, r1, 0x10  ; a comment
import ./instruction { Form, Instruction, Opcode, Register, register_count }
import ./slots { Kind }
import ./special { Special, group_of }

pub table Problem     | message: Str {
  bad_label           | "a label is made of letters, digits and _, and can't look like a number or a register"
  repeated_label      | "this label is already defined"
  unknown_instruction | "there's no such instruction"
  wrong_field_count   | "the instruction has too few or too many operands"
  bad_register        | "expected a register from r0 to r15"
  bad_number          | "expected a label, or a number that fits in 32 bits"
  unknown_label       | "there's no such label"
  bad_kind            | "expected a slot's kind, which is a number from 0 to 15"
  bad_special         | "expected the name of a special instruction"
}

pub data Mistake { line_number: Int, problem: Problem }

// Each label's value is the index of the instruction that follows it.
type Labels = Map<Text, Int>

pub fn assemble(source: Str) -> List<Instruction> fails Mistake {
  var labels: Labels = Map(), statements = List<(Int, Str)>()
  for index, line in lines_of(source) {
    (code, _) = line.cut(';')
    (before, after) = code.cut(':')
    if after is not none {
      define(edit labels, before.trim(), statements.size) catch problem {
        fail Mistake { line_number: index + 1, problem }
      }
    }

    statement = (after else before).trim()
    if not statement.is_empty() { statements.push((index + 1, statement)) }
  }

  statements.map(((line_number, statement)) => {
    parse_statement(statement, labels) catch problem { fail Mistake { line_number, problem } }
  })
}

// A line ends at LF, CR LF or a lone CR, and `lines` only knows the first two.
fn lines_of(source: Str) -> List<Str> {
  var lines = List<Str>()
  for stretch in source.lines() {
    for line in stretch.split('\r') { lines.push(line) }
  }

  lines
}

fn define(edit labels: Labels, name: Str, value: Int) {
  if not is_label(name) { fail Problem.bad_label }
  if labels.has(name) { fail Problem.repeated_label }
  labels[name] = value
}

fn is_label(word: Str) -> Bool {
  word.bytes.all(byte => byte.is_letter() or byte.is_digit() or byte == '_')
    and word.get(0) is some(first)
    and not first.is_digit()
    and not looks_like_register(word)
}

fn looks_like_register(word: Str) -> Bool {
  word.size > 1 and word[0] == 'r' and word.bytes[1..].all(byte => byte.is_digit())
}

fn parse_statement(statement: Str, labels: Labels) -> Instruction {
  mnemonic = statement.words().first() else panic("blank statements are left out")
  opcode =
    Opcode.all.first_where(each => each.mnemonic == mnemonic) else fail Problem.unknown_instruction
  rest = statement[mnemonic.size..]
  fields = if rest.is_empty() { List<Str>() } else { rest.split(',').map(field => field.trim()) }

  var parsed = Instruction { opcode }
  match (opcode.form, fields[..]) {
    (:bare, []) => {}
    (:operand, [operand]) => (parsed.b, parsed.number) = parse_operand(operand, labels)
    (:d_operand, [d, operand]) => {
      parsed.d = parse_register(d)
      (parsed.b, parsed.number) = parse_operand(operand, labels)
    }
    (:d_a_operand, [d, a, operand]) => {
      (parsed.d, parsed.a) = (parse_register(d), parse_register(a))
      (parsed.b, parsed.number) = parse_operand(operand, labels)
    }
    (:a_b_number, [a, b, number]) => {
      (parsed.a, parsed.b) = (parse_register(a), parse_register(b))
      parsed.number = parse_number(number, labels)
    }
    (:kind_operand, [kind, operand]) => {
      parsed.d = parse_kind(kind)
      (parsed.b, parsed.number) = parse_operand(operand, labels)
    }
    (:names, names) => for name in names {
      parsed.number |= group_of(Special.from_name(name) else fail Problem.bad_special)
    }
    else => fail Problem.wrong_field_count
  }

  parsed
}

// An operand is a register, a number, or their sum, as in "r2 + 8".
fn parse_operand(text: Str, labels: Labels) -> (Register, u32) {
  if text.cut('+') is (register, some(number)) {
    (parse_register(register.trim()), parse_number(number.trim(), labels))
  } else if looks_like_register(text) {
    (parse_register(text), 0)
  } else {
    (0, parse_number(text, labels))
  }
}

fn parse_register(word: Str) -> Register {
  digits = word.strip_prefix("r") else fail Problem.bad_register
  number = digits.parse_digits(10) else fail Problem.bad_register
  if number >= register_count { fail Problem.bad_register }
  u8(number)
}

fn parse_kind(word: Str) -> Kind {
  number = parse_literal(word) else fail Problem.bad_kind
  Kind.of(number) else fail Problem.bad_kind
}

// A negative number stands for its two's complement.
fn parse_number(word: Str, labels: Labels) -> u32 {
  number = if is_label(word) {
    labels.get(word) else fail Problem.unknown_label
  } else {
    parse_literal(word) else fail Problem.bad_number
  }

  if not (-(1 << 31) <= number < 1 << 32) { fail Problem.bad_number }
  u32.wrap(number)
}

fn parse_literal(word: Str) -> Int? {
  if word.strip_prefix("0x") is some(digits) { digits.parse_digits(16) } else { word.to_int() }
}
