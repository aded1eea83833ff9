// One simulated core: it starts handlers and interprets their instructions.

import ./inbox { Inbox, Message, Priority }
import ./instruction { Instruction, register_count }
import ./links { Links }
import ./program { Program }
import ./report { Cause, CoreReport, Fault, HandlerStart }

// What all cores read, and none changes.
pub data Setup { program: Program, links: read Links, records_starts: Bool }

// A handler that has started.
type Frame { registers: [u32; register_count] = [0; register_count], position: u32 = 0 }

pub type Core {
  id: u16,
  // The cycle after the last instruction that this core ran. It stands still while the core is
  // idle.
  pub readonly clock: Int = 0,
  running: Priority? = none,
  // Only meaningful while a handler is running.
  frame: Frame = Frame {},
  // The normal handler that an urgent one interrupted.
  suspended: Frame? = none,
  inbox: Inbox,
  report: CoreReport,
}

pub fn Core.new(id: u16, program: Program, memory_size: Size) -> Core {
  require program.initial_data.size <= memory_size

  var memory = List<u8>.filled(memory_size, 0)
  memory[..program.initial_data.size].copy_from(program.initial_data)
  report = CoreReport { memory, handler_counts: List.filled(program.entries.size, 0) }
  var core = Core { id, inbox: Inbox(), report }
  core.receive(Message {
    arrival: 0,
    sent: 0,
    words: [0; 4],
    sender: id,
    receiver: id,
    handler: 0,
    priority: :normal,
  })

  core
}

pub fn Core.into_report(take self) -> CoreReport { take @report }

pub fn Core.messages_pending(self) -> Int { @inbox.size() }

pub fn Core.receive(edit self, message: Message) {
  // Otherwise this core was advanced too far, and may have missed the message's cycle.
  require message.arrival >= @clock

  @inbox.add(message)
}

// The next cycle in which this core has something to do, as far as it knows.
pub fn Core.next_busy_cycle(self) -> Int {
  if @running is none { max(@clock, @inbox.next_start(none)) } else { @clock }
}

// Runs every cycle before `until`. The core has to have been given each message that arrives in
// them. What it sends to other cores is added to `outbox`.
pub fn Core.advance(edit self, setup: Setup, until: Int, edit outbox: List<Message>) fails Fault {
  loop {
    now = @next_busy_cycle()
    if now >= until { return }

    @clock = now
    if @inbox.dispatch(now, @running) is some(message) { @start(setup, message) }
    is_urgent = @running == :urgent
    @interpret(setup, min(until, @inbox.next_start(@running)), edit outbox)
    if is_urgent {
      @report.urgent_cycles += @clock - now
    } else {
      @report.normal_cycles += @clock - now
    }
  }
}

fn Core.start(edit self, setup: Setup, message: Message) {
  if @running is not none { @suspended = @frame }
  @running = message.priority
  @frame = Frame { position: setup.program.entries[message.handler] }
  @frame.registers[1..5].copy_from(message.words)
  @frame.registers[5] = message.sender

  @report.handler_counts[message.handler] += 1
  if setup.records_starts {
    Message { handler, priority, sender, sent, arrival, .. } = message
    @report.starts.push(HandlerStart { cycle: @clock, handler, priority, sender, sent, arrival })
  }
}

fn Core.finish_handler(edit self) {
  if @suspended.take() is some(frame) {
    @frame = frame
    @running = :normal
  } else {
    @running = none
  }
}

// Runs the current handler up to the cycle `stop`, without looking at the inbox. It returns sooner
// if the handler ends, or sends to its own core, since that message may interrupt it.
fn Core.interpret(edit self, setup: Setup, stop: Int, edit outbox: List<Message>) fails Fault {
  code = setup.program.code[..]
  edit registers = @frame.registers
  edit memory = @report.memory[..]
  var now = @clock, next = Int(@frame.position)
  while now < stop {
    position = next
    step = code[position]
    (a, b) = (registers[step.a], registers[step.b])
    x = registers[step.c] +% step.number
    next += 1
    match step.operation {
      :end => {
        @clock = now + 1
        @finish_handler()
        return
      }
      :set => registers[step.a] = x
      :add => registers[step.a] = b +% x
      :subtract => registers[step.a] = b -% x
      :multiply => registers[step.a] = b *% x
      :divide | :remainder => {
        if x == 0 { fail fault(now, @id, position, :division_by_zero) }
        registers[step.a] = if step.operation == :divide { b / x } else { b % x }
      }
      :bit_and => registers[step.a] = b & x
      :bit_or => registers[step.a] = b | x
      :bit_xor => registers[step.a] = b ^ x
      :shift_left => registers[step.a] = b <<% (x % 32)
      :shift_right => registers[step.a] = b >> (x % 32)
      :shift_right_signed => registers[step.a] = u32.wrap(i32.wrap(b) >> (x % 32))
      :load_word => {
        if x > memory.size - 4 { fail fault(now, @id, position, :bad_address(x)) }
        registers[step.a] = memory.load_le32(x)
      }
      :load_byte => {
        if x >= memory.size { fail fault(now, @id, position, :bad_address(x)) }
        registers[step.a] = memory[x]
      }
      :store_word => {
        if x > memory.size - 4 { fail fault(now, @id, position, :bad_address(x)) }
        memory.store_le32(x, a)
      }
      :store_byte => {
        if x >= memory.size { fail fault(now, @id, position, :bad_address(x)) }
        memory[x] = u8.wrap(a)
      }
      :jump => next = step.number
      :if_equal => if a == b { next = step.number }
      :if_unequal => if a != b { next = step.number }
      :if_less => if i32.wrap(a) < i32.wrap(b) { next = step.number }
      :if_at_least => if i32.wrap(a) >= i32.wrap(b) { next = step.number }
      :if_less_unsigned => if a < b { next = step.number }
      :if_at_least_unsigned => if a >= b { next = step.number }
      :call => {
        registers[step.a] = u32(next)
        next = step.number
      }
      :return_to => {
        if a >= code.size { fail fault(now, @id, position, :bad_return(a)) }
        next = a
      }
      :send | :send_urgent => {
        if a >= setup.links.core_count() { fail fault(now, @id, position, :no_such_core(a)) }
        message = compose(setup.links, @id, now, step, registers)
        @report.messages_sent += 1
        if message.receiver == @id {
          @inbox.add(message)
          now += 1
          break
        }

        outbox.push(message)
      }
      :read_core => registers[step.a] = @id
      :read_core_count => registers[step.a] = u32(setup.links.core_count())
      :read_cycle => registers[step.a] = u32.wrap(now)
    }

    now += 1
  }

  @clock = now
  @frame.position = u32(next)
}

// The message that a send instruction makes in the cycle `now`.
fn compose(
  links: Links,
  sender: u16,
  now: Int,
  step: Instruction,
  registers: [u32; register_count],
) -> Message {
  // No message reaches another core sooner than a window's length after it was sent.
  claim result.receiver == sender or result.arrival >= now + links.shortest_delay

  receiver = u16(registers[step.a])
  Message {
    arrival: now + links.rows[sender][receiver] + registers[step.c],
    sent: now,
    words: [registers[1], registers[2], registers[3], registers[4]],
    sender,
    receiver,
    handler: u16(step.number),
    priority: if step.operation == :send_urgent { :urgent } else { :normal },
  }
}

fn fault(cycle: Int, core: u16, position: Int, cause: Cause) -> Fault {
  Fault { cycle, core, position, cause }
}
