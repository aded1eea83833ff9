// Reads and writes program bytes. A program is checked and decoded once, and all cores share it.

import ./instruction { Instruction, instruction_size }

must not panic

const magic = "KLC1"
const header_size = 16
const entry_size = 4

// A message names its handler in 16 bits.
pub const max_handlers = 1 << 16

pub data Program {
  // The position of each handler's first instruction.
  entries: List<u32>,
  code: List<Instruction>,
  // What each core's memory begins with.
  initial_data: List<u8>,
}

spec fn Program.is_closed(self) -> Bool {
  1 <= @entries.size <= max_handlers
    and every entry in @entries { entry < @code.size }
    and every position in 0..@code.size { @is_closed_at(position) }
}

// This goes by MACHINE.md's opcodes, and not by the table of operands that `check` uses.
spec fn Program.is_closed_at(self, position: Int) -> Bool {
  require 0 <= position < @code.size

  step = @code[position]
  opcode = Int(step.operation)
  (opcode is not 17..=24 or step.number < @code.size)
    and (opcode is not (26 | 27) or step.number < @entries.size)
    and (opcode is (0 | 17 | 25) or position + 1 < @code.size)
    and (opcode is not (1..=14 | 24 | 28..=30) or step.a != 0)
}

// Why program bytes were refused.
pub type BadProgram =
  | not_a_program
  | wrong_size(Int)  // Holds the size that the header calls for.
  | bad_handler_count
  | bad_entry(Int)              // Holds the handler's number.
  | bad_instruction(Int, Flaw)  // Holds the instruction's position.

pub table Flaw    | description: Str {
  unknown         | "has an unknown opcode or register"
  writes_r0       | "writes r0, which is always 0"
  no_such_target  | "goes to an instruction that doesn't exist"
  no_such_handler | "sends to a handler that doesn't exist"
  runs_off_end    | "comes last, but isn't end, jump or ret"
}

BadProgram is Shown {
  fn text(self) -> Text {
    match self {
      :not_a_program => "the bytes don't begin with a program's header"
      :wrong_size(size) => "the program isn't the {size} bytes that its header calls for"
      :bad_handler_count => "a program needs from 1 to {max_handlers} handlers"
      :bad_entry(handler) => "handler {handler} begins at an instruction that doesn't exist"
      :bad_instruction(position, flaw) => "instruction {position} {flaw.description}"
    }
  }
}

pub fn Program.decode(bytes: [u8]) -> Program fails BadProgram {
  claim never panics
  claim terminates

  // What's accepted can't lead a core to an instruction or a handler that doesn't exist.
  claim if succeeds { result.is_closed() }

  if bytes.size < header_size or not bytes.starts_with(magic) { fail :not_a_program }
  handler_count = Int(bytes.load_le32(4))
  code_size = Int(bytes.load_le32(8))
  code_start = header_size + handler_count * entry_size
  data_start = code_start + code_size * instruction_size
  size = data_start + Int(bytes.load_le32(12))
  if bytes.size != size { fail :wrong_size(size) }

  var entries = List<u32>(), code = List<Instruction>()
  for handler in 0..handler_count {
    entries.push(bytes.load_le32(header_size + handler * entry_size))
  }

  for position in 0..code_size {
    start = code_start + position * instruction_size
    decoded = Instruction.decode(bytes[start..start + instruction_size])
    code.push(decoded else fail :bad_instruction(position, :unknown))
  }

  program = Program { entries, code, initial_data: copy bytes[data_start..] }
  program.check()
  program
}

// Fails unless everything that the program names exists.
pub fn Program.check(self) fails BadProgram {
  claim if succeeds { @is_closed() }

  if not (1 <= @entries.size <= max_handlers) { fail :bad_handler_count }
  if @entries.find_where(entry => entry >= @code.size) is some(handler) { fail :bad_entry(handler) }
  for position in 0..@code.size {
    if @flaw_at(position) is some(flaw) { fail :bad_instruction(position, flaw) }
  }
}

fn Program.flaw_at(self, position: Size) -> Flaw? {
  require position < @code.size
  claim (result is none) == @is_closed_at(position)

  step = @code[position]
  if step.has(:output) and step.a == 0 { return :writes_r0 }
  if step.has(:target) and step.number >= @code.size { return :no_such_target }
  if step.has(:handler) and step.number >= @entries.size { return :no_such_handler }
  if step.can_continue() and position == @code.size - 1 { return :runs_off_end }
  none
}

// Returns none if a part is too large for the header to give its size.
pub fn Program.encode(self) -> List<u8>? {
  var bytes = copy magic.bytes
  for count in [@entries.size, @code.size, @initial_data.size] { bytes.put_le32(try u32.of(count)) }
  for entry in @entries { bytes.put_le32(entry) }
  for step in @code { bytes.extend(step.encode()) }
  bytes.extend(@initial_data)
  bytes
}
