// The instruction set, and an instruction's eight bytes. MACHINE.md says what each one does.

must not panic

pub const register_count = 16
pub const instruction_size = 8

pub type Register = u8 where it < register_count

// What an operand is, and so which of the instruction's fields holds it.
pub type Operand =
  | output   // The register a, which is written.
  | first    // The register a, which is read.
  | second   // The register b.
  | value    // The register c plus the number.
  | target   // The number, as an instruction's position.
  | handler  // The number, as a handler.
  | hold     // The register c.

pub table Form | operands: [Operand] {
  bare         | []
  query        | [:output]
  unary        | [:output, :value]
  binary       | [:output, :second, :value]
  store        | [:first, :value]
  jump         | [:target]
  branch       | [:first, :second, :target]
  call         | [:output, :target]
  indirect     | [:first]
  send         | [:first, :handler, :hold]
}

// An operation's position in this table is its opcode, so a new one has to go at the end.
pub table Operation    | mnemonic: Str | form: Form {
  end                  | "end"         | :bare
  set                  | "set"         | :unary
  add                  | "add"         | :binary
  subtract             | "sub"         | :binary
  multiply             | "mul"         | :binary
  divide               | "div"         | :binary
  remainder            | "rem"         | :binary
  bit_and              | "and"         | :binary
  bit_or               | "or"          | :binary
  bit_xor              | "xor"         | :binary
  shift_left           | "shl"         | :binary
  shift_right          | "shr"         | :binary
  shift_right_signed   | "sar"         | :binary
  load_word            | "load"        | :unary
  load_byte            | "loadb"       | :unary
  store_word           | "store"       | :store
  store_byte           | "storeb"      | :store
  jump                 | "jump"        | :jump
  if_equal             | "beq"         | :branch
  if_unequal           | "bne"         | :branch
  if_less              | "blt"         | :branch
  if_at_least          | "bge"         | :branch
  if_less_unsigned     | "bltu"        | :branch
  if_at_least_unsigned | "bgeu"        | :branch
  call                 | "call"        | :call
  return_to            | "ret"         | :indirect
  send                 | "send"        | :send
  send_urgent          | "urgent"      | :send
  read_core            | "core"        | :query
  read_core_count      | "cores"       | :query
  read_cycle           | "cycle"       | :query
}

pub data Instruction {
  operation: Operation,
  a: Register = 0,
  b: Register = 0,
  c: Register = 0,
  number: u32 = 0,
}

// Returns none if the opcode or a register that it uses doesn't exist.
pub fn Instruction.decode(bytes: [u8]) -> Instruction? {
  require bytes.size == instruction_size

  operation = try Operation.all.get(bytes[0])
  used = operation.form.operands
  Instruction {
    operation,
    a: try read_field(bytes[1], is_used: used.has(:output) or used.has(:first)),
    b: try read_field(bytes[2], is_used: used.has(:second)),
    c: try read_field(bytes[3], is_used: used.has(:value) or used.has(:hold)),
    number: bytes.load_le32(4),
  }
}

fn read_field(byte: u8, is_used: Bool) -> Register? {
  if is_used { Register.of(byte) } else { Register.of(byte) else 0 }
}

pub fn Instruction.encode(self) -> [u8; instruction_size] {
  number = @number.le_bytes()
  [u8(Int(@operation)), @a, @b, @c, number[0], number[1], number[2], number[3]]
}

pub fn Instruction.has(self, operand: Operand) -> Bool { @operation.form.operands.has(operand) }

// Whether the instruction after this one may run next, or be returned to.
pub fn Instruction.can_continue(self) -> Bool { @operation is not (:end | :jump | :return_to) }
