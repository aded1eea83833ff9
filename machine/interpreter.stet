// Runs one core's handler, an instruction at a time.

import ./calendar { Cycle }
import ./core { Cores, Setup, compose }
import ./inbox { Context, Message, core_of }
import ./instruction { register_count }
import ./report { Cause }

pub inline fn start(
  edit cores: Cores,
  setup: Setup,
  context: Context,
  message: Message,
  now: Cycle,
) {
  cores.count_start(setup, context, message, now)
  edit frame = cores.frames[context]
  frame.position = setup.program.entries[message.handler]
  frame.registers = [0; register_count]
  for index in 0..4 { frame.registers[index + 1] = message.words[index] }
  frame.registers[5] = message.sender
}

// Runs a context's handler from the cycle `from`, until it ends, has a fault or reaches `until`.
// Returns the cycle after the last one that it ran. `send` takes each message, and returns a cycle
// that the handler mustn't run past either.
pub inline fn run(
  edit cores: Cores,
  setup: Setup,
  context: Context,
  from: Cycle,
  until: Cycle,
  send: fn(edit Cores, Message) -> Cycle,
) -> Cycle {
  code = setup.program.code[..]
  var now = from, stop = until, next = Int(cores.frames[context].position)
  while now < stop {
    edit registers = cores.frames[context].registers
    var pause: Pause = :out_of_time
    while now < stop {
      step = code[next]
      next += 1
      now += 1
      (a, b) = (registers[step.a], registers[step.b])
      x = registers[step.c] +% step.number
      match step.operation {
        :end => {
          pause = :ended
          break
        }
        :set => registers[step.a] = x
        :add => registers[step.a] = b +% x
        :subtract => registers[step.a] = b -% x
        :multiply => registers[step.a] = b *% x
        :divide => {
          if x == 0 {
            pause = :fault(:division_by_zero)
            break
          }

          registers[step.a] = b / x
        }
        :remainder => {
          if x == 0 {
            pause = :fault(:division_by_zero)
            break
          }

          registers[step.a] = b % x
        }
        :bit_and => registers[step.a] = b & x
        :bit_or => registers[step.a] = b | x
        :bit_xor => registers[step.a] = b ^ x
        :shift_left => registers[step.a] = b <<% (x % 32)
        :shift_right => registers[step.a] = b >> (x % 32)
        :shift_right_signed => registers[step.a] = u32.wrap(i32.wrap(b) >> (x % 32))
        :load_word => registers[step.a] = cores.memories.load(core_of(context), x, 4) else {
          pause = :fault(:bad_address(x))
          break
        }
        :load_byte => registers[step.a] = cores.memories.load(core_of(context), x, 1) else {
          pause = :fault(:bad_address(x))
          break
        }
        :store_word => if not cores.memories.store(core_of(context), x, 4, a) {
          pause = :fault(:bad_address(x))
          break
        }
        :store_byte => if not cores.memories.store(core_of(context), x, 1, a) {
          pause = :fault(:bad_address(x))
          break
        }
        :jump => next = step.number
        :if_equal => if a == b { next = step.number }
        :if_unequal => if a != b { next = step.number }
        :if_less => if i32.wrap(a) < i32.wrap(b) { next = step.number }
        :if_at_least => if i32.wrap(a) >= i32.wrap(b) { next = step.number }
        :if_less_unsigned => if a < b { next = step.number }
        :if_at_least_unsigned => if a >= b { next = step.number }
        :call => {
          registers[step.a] = u32(next)
          next = step.number
        }
        :return_to => {
          if a >= code.size {
            pause = :fault(:bad_return(a))
            break
          }

          next = a
        }
        :send | :send_urgent => {
          pause = :sending
          break
        }
        :read_core => registers[step.a] = core_of(context) + cores.first
        :read_core_count => registers[step.a] = setup.core_count
        :read_cycle => registers[step.a] = u32.wrap(now - 1)
      }
    }

    match pause {
      :out_of_time => break
      :ended => {
        cores.activities[context].has_handler = false
        break
      }
      :fault(cause) => {
        cores.note_fault(now - 1, context, next - 1, cause)
        cores.activities[context].has_handler = false
        break
      }
      :sending => {
        step = code[next - 1]
        receiver = registers[step.a]
        if receiver >= setup.core_count {
          cores.note_fault(now - 1, context, next - 1, :no_such_core(receiver))
          cores.activities[context].has_handler = false
          break
        }

        words = [registers[1], registers[2], registers[3], registers[4]]
        hold = registers[step.c]
        message = compose(setup, step, now - 1, cores.id_of(context), u16(receiver), hold, words)
        cores.activities[context].messages_sent += 1
        stop = min(stop, send(edit cores, message))
      }
    }
  }

  cores.frames[context].position = u32(next)
  cores.activities[context].cycles += now - from
  now
}

type Pause = out_of_time | ended | sending | fault(Cause)
