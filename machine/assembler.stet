// Turns assembly text into program bytes. MACHINE.md gives the syntax.

import ./instruction { Instruction, Operand, Operation, Register }
import ./program { Program }

// Why assembly text was refused. The line is counted from 1, and is none if no one line is at
// fault.
pub data BadAssembly { line: Int?, reason: Text }

BadAssembly is Shown {
  fn text(self) -> Text {
    if @line is some(line) { "line {line}: {@reason}" } else { @reason }
  }
}

// A line's first word and its operands.
type Statement { line: Int, word: Str, operands: List<Str> }

// What a name stands for. A label has no handler.
type Definition { position: u32, handler: u32? }
type Names = Map<Text, Definition>

pub fn assemble(source: Str) -> List<u8> fails BadAssembly {
  var names = Names(), instructions = List<Statement>(), handlers = List<Statement>()
  var entries = List<u32>(), initial_data = List<u8>()

  // Instructions wait for a second pass, since they may use names that are defined later.
  for statement in statements(source) {
    position = u32.of(instructions.size) else fail too_large()
    if statement.word == "handler" {
      [name] = statement.operands else fail statement.error("a handler needs one name")
      handler = u32.of(entries.size) else fail too_large()
      statement.define(edit names, name, Definition { position, handler })
      entries.push(position)
      handlers.push(statement)
    } else if statement.word.strip_suffix(":") is some(name) {
      if not statement.operands.is_empty() { fail statement.error("a label needs its own line") }
      statement.define(edit names, name, Definition { position, handler: none })
    } else if statement.word == "data" {
      for operand in statement.operands { initial_data.put_le32(statement.number(operand)) }
    } else {
      instructions.push(statement)
    }
  }

  code = instructions.map(statement => statement.instruction(names))
  assembled = Program { entries, code, initial_data }
  assembled.check() catch problem {
    fail match problem {
      :bad_entry(number) => {
        handler = handlers[number]
        handler.error("handler '{handler.operands[0]}' has no instruction after it")
      }
      :bad_instruction(position, flaw) =>
        instructions[position].error("this instruction {flaw.description}")
      :not_a_program | :wrong_size(_) | :bad_handler_count => BadAssembly {
        line: none,
        reason: "{problem}",
      }
    }
  }

  assembled.encode() else fail too_large()
}

fn too_large() -> BadAssembly {
  BadAssembly { line: none, reason: "the program is too large for its header" }
}

fn statements(source: Str) -> List<Statement> {
  var found = List<Statement>()
  for index, line in source.lines() {
    text = line.cut(';').0.trim()
    word = text.words().first() else continue
    rest = text.trim_prefix(word)
    operands = if rest.is_empty() { [] } else { rest.split(',').map(operand => operand.trim()) }
    found.push(Statement { line: index + 1, word, operands })
  }

  found
}

fn Statement.error(self, take reason: Text) -> BadAssembly { BadAssembly { line: @line, reason } }

fn Statement.define(self, edit names: Names, name: Str, definition: Definition) {
  if name.words().count() != 1 { fail @error("a name has to be one word") }
  if names.has(name) { fail @error("'{name}' is already defined") }
  names[name] = definition
}

fn Statement.instruction(self, names: Names) -> Instruction {
  operation = Operation.all.first_where(known => known.mnemonic == @word)
    else fail @error("'{@word}' isn't an instruction")

  wanted = operation.form.operands
  omits_hold = wanted.has(:hold) and @operands.size == wanted.size - 1
  if @operands.size != wanted.size and not omits_hold {
    fail @error("{@word} takes {wanted.size.with_noun("operand", "operands")}")
  }

  var step = Instruction { operation }
  for index, text in @operands {
    match wanted[index] {
      :output | :first => step.a = @register(text)
      :second => step.b = @register(text)
      :hold => step.c = @register(text)
      :value => (step.c, step.number) = @value(text)
      :target => step.number = @lookup(names, text).position
      :handler => {
        step.number = @lookup(names, text).handler else fail @error("'{text}' isn't a handler")
      }
    }
  }

  step
}

fn Statement.lookup(self, names: Names, name: Str) -> Definition {
  names.get(name) else fail @error("'{name}' isn't defined")
}

// Reads `r3`, `12`, `r3 + 12` or `r3 - 12`.
fn Statement.value(self, text: Str) -> (Register, u32) {
  if not text.starts_with("r") { return (0, @number(text)) }
  if text.cut('+') is (base, some(offset)) {
    return (@register(base.trim()), @number(offset.trim()))
  }

  if text.cut('-') is (base, some(offset)) {
    return (@register(base.trim()), u32(0) -% @number(offset.trim()))
  }

  (@register(text), 0)
}

fn Statement.register(self, text: Str) -> Register {
  parse_register(text) else fail @error("'{text}' isn't a register")
}

fn Statement.number(self, text: Str) -> u32 {
  parse_number(text) else fail @error("'{text}' isn't a 32-bit number")
}

fn parse_register(text: Str) -> Register? {
  digits = try text.strip_prefix("r")
  Register.of(try u8.of(try digits.to_u64()))
}

// A negative number is given in two's complement.
fn parse_number(text: Str) -> u32? {
  digits = text.strip_prefix("-") else return parse_unsigned(text)
  magnitude = try parse_unsigned(digits)
  if magnitude <= 1 << 31 { u32(0) -% magnitude } else { none }
}

fn parse_unsigned(text: Str) -> u32? {
  if text.strip_prefix("0x") is some(digits) { return u32.of(try digits.parse_digits(16)) }
  u32.of(try text.parse_digits(10))
}
