// Runs one core's handler, an instruction at a time.

import ./calendar { Cycle }
import ./core { Frame, Setup, State, Common, compose, is_sent_by }
import ./inbox { Message, Priority }
import ./instruction { Instruction, register_count }
import ./liveness { each_register }
import ./report { Cause }

pub inline fn start(edit frame: Frame, setup: Setup, message: Message) {
  entry = setup.entries[message.handler]
  frame.position = entry.position
  for index in 0..4 { frame.registers[index + 1] = message.words[index] }
  frame.registers[5] = message.sender
  each_register(entry.to_clear, register => { frame.registers[register] = 0 })
}

// Runs a core's handler from the cycle `from`, until it ends, has a fault, or reaches `until` or
// the arrival of a message that it sent. Returns the cycle after the last one that it ran.
//
// A handler that `is_alone` stops after a send instead, and the message is returned and not sent.
pub inline fn run(
  edit common: Common,
  edit state: State,
  edit frame: Frame,
  setup: Setup,
  priority: Priority,
  from: Cycle,
  until: Cycle,
  is_alone: Bool,
) -> (Cycle, Message?) {
  proved require from <= until and state.has_handler[Int(priority)]
  proved require is_alone or common.is_in_turn(state, setup.delays.links, from, until)
  proved require is_alone or state.is_on_time(until, common.inboxes.waiting)
  claim from <= result.0 <= until and state.has_run(priority, result.0, old state)
  claim if is_alone {
    common.has_mail_of(old common) and state.queues == old state.queues
  } else {
    common.is_sound()
      and common.owns(state)
      and common.spares_all_but(state.index, old common)
      and state.is_on_time(result.0, common.inboxes.waiting)
  }

  claim if result.1 is some(message) {
    state.has_handler[Int(priority)]
      and is_sent_by(message, state.id, setup.delays.links, result.0 - 1, result.0)
      and from < result.0
  }

  code = setup.program.code[..]
  edit registers = frame.registers
  var now = from, stop = until, position = Int(frame.position), unsent: Message? = none
  loop {
    invariant from <= now <= stop <= until and state.has_handlers_of(old state) and unsent is none
    invariant if is_alone {
      common.has_mail_of(old common) and state.queues == old state.queues
    } else {
      common.is_sound()
        and common.owns(state)
        and common.spares_all_but(state.index, old common)
        and state.is_on_time(stop, common.inboxes.waiting)
    }

    var pause: Pause = :out_of_time

    // This loop calls nothing, so that its variables stay in the host's registers.
    edit memories = common.memories
    while now < stop {
      // Only a `break` leaves this loop with any other pause.
      invariant from <= now <= stop and pause == :out_of_time

      step = code[position]
      var next = position + 1
      pause = :unusual
      match step.operation {
        :end => {
          pause = :ending
          break
        }
        :send | :send_urgent => {
          pause = :sending
          break
        }
        :set => registers[step.a] = value(registers, step)
        :add => registers[step.a] = registers[step.b] +% value(registers, step)
        :subtract => registers[step.a] = registers[step.b] -% value(registers, step)
        :multiply => registers[step.a] = registers[step.b] *% value(registers, step)
        :divide =>
          registers[step.a] = registers[step.b].checked_div(value(registers, step)) else break
        :remainder => {
          if value(registers, step) == 0 { break }
          registers[step.a] = registers[step.b] % value(registers, step)
        }
        :bit_and => registers[step.a] = registers[step.b] & value(registers, step)
        :bit_or => registers[step.a] = registers[step.b] | value(registers, step)
        :bit_xor => registers[step.a] = registers[step.b] ^ value(registers, step)
        :shift_left => registers[step.a] = registers[step.b] <<% (value(registers, step) % 32)
        :shift_right => registers[step.a] = registers[step.b] >> (value(registers, step) % 32)
        :shift_right_signed =>
          registers[step.a] = u32.wrap(i32.wrap(registers[step.b]) >> (value(registers, step) % 32))
        :load_word =>
          registers[step.a] = memories.try_load(state.index, value(registers, step), 4) else break
        :load_byte =>
          registers[step.a] = memories.try_load(state.index, value(registers, step), 1) else break
        :store_word => if not memories.try_store(
          state.index,
          value(registers, step),
          4,
          registers[step.a],
        ) {
          break
        }
        :store_byte => if not memories.try_store(
          state.index,
          value(registers, step),
          1,
          registers[step.a],
        ) {
          break
        }
        :jump => next = step.number
        :if_equal => if registers[step.a] == registers[step.b] { next = step.number }
        :if_unequal => if registers[step.a] != registers[step.b] { next = step.number }
        :if_less => if i32.wrap(registers[step.a]) < i32.wrap(registers[step.b]) {
          next = step.number
        }
        :if_at_least => if i32.wrap(registers[step.a]) >= i32.wrap(registers[step.b]) {
          next = step.number
        }
        :if_less_unsigned => if registers[step.a] < registers[step.b] { next = step.number }
        :if_at_least_unsigned => if registers[step.a] >= registers[step.b] { next = step.number }
        :call => {
          registers[step.a] = u32(next)
          next = step.number
        }
        :return_to => {
          if registers[step.a] >= code.size { break }
          next = registers[step.a]
        }
        :read_core => registers[step.a] = state.id
        :read_core_count => registers[step.a] = setup.core_count
        :read_cycle => registers[step.a] = u32.wrap(now)
      }

      (position, pause) = (next, :out_of_time)
      now += 1
    }

    if pause == :out_of_time { break }

    step = code[position]
    now += 1
    if pause == :sending and registers[step.a] < setup.core_count {
      words = [registers[1], registers[2], registers[3], registers[4]]
      receiver = u16(registers[step.a])
      delay = setup.delays.between(state.id, receiver)
      message = compose(
        setup.delays.links,
        step,
        now - 1,
        state.id,
        receiver,
        delay,
        registers[step.c],
        words,
      )
      state.messages_sent += 1
      if is_alone {
        (unsent, position) = (message, position + 1)
        break
      }

      common.send(edit state, message)
      stop = min(stop, message.arrival)
    } else if pause == :ending
        or not run_unusual(edit common, state, edit registers, step, position, now - 1) {
      state.end_handler(priority, now)
      break
    }

    position += 1
  }

  frame.position = u32(position)
  state.cycles[Int(priority)] += now - from
  (now, unsent)
}

// Why the interpreter left its inner loop, before it ran the instruction that it's at.
type Pause = out_of_time | ending | sending | unusual

type Registers = [u32; register_count]

// The instruction's `x`.
inline fn value(registers: Registers, step: Instruction) -> u32 { registers[step.c] +% step.number }

// Runs an instruction that needs more storage for memory, or notes its fault and returns false.
fn run_unusual(
  edit common: Common,
  state: State,
  edit registers: Registers,
  step: Instruction,
  position: Int,
  now: Cycle,
) -> Bool {
  (a, x) = (registers[step.a], value(registers, step))
  width = if step.operation is :load_word | :store_word { 4 } else { 1 }
  cause: Cause = match step.operation {
    :load_word | :load_byte => {
      if common.memories.load(state.index, x, width) is some(loaded) {
        registers[step.a] = loaded
        return true
      }

      :bad_address(x)
    }
    :store_word | :store_byte => {
      if common.memories.store(state.index, x, width, a) { return true }
      :bad_address(x)
    }
    :divide | :remainder => :division_by_zero
    :return_to => :bad_return(a)
    :send | :send_urgent => :no_such_core(a)
    else => panic("no other instruction can have a fault")
  }

  common.note_fault(now, state.id, position, cause)
  false
}
