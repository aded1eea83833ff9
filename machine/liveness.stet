// Works out which registers matter at each instruction, so that only those are copied when a
// handler is moved.

import ./instruction { Instruction, Register }
import ./program { Program }

// A bit for each register.
pub type RegisterSet = u16

const message_words: RegisterSet = 0b1_1110

// For each position, the registers that a handler there may read before it writes them. r0 is left
// out, since it's always 0.
pub fn live_registers(program: Program) -> List<RegisterSet> {
  code = program.code[..]

  // Each pair is a position, and that of an instruction which goes or sends to it.
  var edges = List<(Int, Int)>(), ever_read: RegisterSet = 0
  for position, step in code {
    if step.has(:target) { edges.push((step.number, position)) }
    if step.has(:handler) { edges.push((program.entries[step.number], position)) }
    ever_read |= operands_read(step)
  }

  edges.sort()
  var live = List<RegisterSet>.filled(code.size, 0), stale = List.filled_by(code.size, at => at)
  while stale.pop() is some(position) {
    // A `ret` may go anywhere.
    found = if code[position].operation == :return_to {
      ever_read
    } else {
      live_at(program, live, position)
    }

    if found == live[position] { continue }

    live[position] = found
    if position > 0 { stale.push(position - 1) }
    for (to, from) in edges[edges.partition_point(edge => edge.0 < position)..] {
      if to != position { break }
      stale.push(from)
    }
  }

  live
}

fn live_at(program: Program, live: [RegisterSet], position: Size) -> RegisterSet {
  step = program.code[position]
  var after: RegisterSet = 0
  if step.can_continue() { after |= live[position + 1] }
  if step.has(:target) { after |= live[step.number] }
  if step.has(:handler) { after |= live[program.entries[step.number]] & message_words }
  if step.has(:output) { after &= ~only(step.a) }
  after | operands_read(step)
}

fn operands_read(step: Instruction) -> RegisterSet {
  var found: RegisterSet = 0
  for operand in step.operation.form.operands {
    found |= match operand {
      :first => only(step.a)
      :second => only(step.b)
      :value | :hold => only(step.c)
      :output | :target | :handler => 0
    }
  }

  found & ~only(0)
}

fn only(register: Register) -> RegisterSet { u16(1) << register }

pub inline fn each_register(set: RegisterSet, visit: fn(Register)) {
  var rest = set
  while rest != 0 {
    visit(Register(u8(rest.trailing_zeros())))
    rest &= rest - 1
  }
}
