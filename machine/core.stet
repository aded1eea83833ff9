// The state of the simulated cores, and what it means to start a handler or send a message.

import ./calendar { Cycle, end_of_time, no_message }
import ./delays { Delays }
import ./inbox { Context, Inboxes, Message, Priority, Queue, context_of, core_of, level_of }
import ./instruction { Instruction, register_count }
import ./links { Links, max_cores }
import ./liveness { RegisterSet, live_registers }
import ./memory { Memories }
import ./program { Program }
import ./report { Cause, CoreReport, Fault, HandlerStart }
import ./tally { Tally }

// How a handler starts. `to_clear` is the registers that it expects to be 0.
pub data Entry { position: u32, to_clear: RegisterSet }

// The registers that a handler is given its message in.
const given: RegisterSet = 0b11_1110

// What all cores read, and none changes.
pub data Setup {
  program: Program,
  entries: List<Entry>,
  live: List<RegisterSet>,
  delays: Delays,
  core_count: u32 where it <= max_cores,
  memory_size: Size,
  records_starts: Bool,
}

pub fn Setup.new(
  take program: Program,
  network: read Links,
  memory_size: Size,
  records_starts: Bool,
) -> Setup {
  core_count = u32(network.core_count())
  live = live_registers(program)
  entries = program.entries.map(position => Entry { position, to_clear: live[position] & ~given })
  Setup {
    program,
    entries,
    live,
    delays: Delays.of(network),
    core_count,
    memory_size,
    records_starts,
  }
}

// A handler that has started.
pub data Frame { registers: [u32; register_count] = [0; register_count], position: u32 = 0 }

// One core by itself, as it is before and after a run, and on its way from one group to another.
pub data Core {
  // The memory here may leave out zeros at its end.
  report: CoreReport,
  // The handler that it has of each priority.
  frames: [Frame?; 2] = [none, none],
  // Including those that are still on their way.
  messages: List<Message>,
}

pub fn Core.new(id: u16, program: Program) -> Core {
  boot = Message {
    arrival: 0,
    sent: 0,
    words: [0; 4],
    sender: id,
    receiver: id,
    handler: 0,
    priority: :normal,
  }

  handler_counts = List.filled(program.entries.size, 0)
  Core { report: CoreReport { memory: program.initial_data, handler_counts }, messages: [boot] }
}

// What nearly every message needs of its core. Each array has an item for each priority.
pub data State {
  queues: [Queue; 2] = [Queue(), Queue()],
  cycles: [Int; 2],
  messages_sent: Int,
  // Where its counts begin in `handler_counts`.
  counts_at: u32,
  // Its number in the machine, and in its group.
  id: u16,
  index: u16,
  // Whether a handler has started and not ended, even if it has been interrupted.
  has_handler: [Bool; 2],
  // Whether that handler is running in lockstep, so that its frame is out of date.
  is_in_cohort: [Bool; 2] = [false, false],
  // Whether it's waiting for a turn.
  is_awake: Bool = false,
  // This makes it the size of one of the host's cache lines.
  padding: Int = 0,
}

pub inline fn State.has_work(self, priority: Priority) -> Bool {
  @has_handler[Int(priority)] | (not @queues[Int(priority)].is_empty())
}

// Consecutive cores, arranged for one thread to run.
pub data Cores {
  states: List<State>,
  // One for each context. Only the registers that are live mean anything.
  frames: List<Frame>,
  common: Common,
}

// What those cores keep in common.
pub data Common {
  first_core: u16,
  inboxes: Inboxes,
  // No urgent message in the calendar arrives after this.
  last_urgent_arrival: Cycle = 0,
  memories: Memories,
  handler_counts: List<Int>,
  starts: List<List<HandlerStart>>,
  // A message that arrives before this cycle can only be for one of these cores. Later ones go in
  // `outbox`, to be sorted by group.
  outbox_from: Cycle = end_of_time,
  outbox: List<Message> = [],
  // The cycle after the last one in which any of them ran an instruction.
  busy_until: Cycle = 0,
  // The earliest fault that they've had.
  fault: Fault? = none,
  tally: Tally = Tally {},
}

// Takes cores that have run every cycle before `now`.
pub fn Cores.new(first_core: u16, take members: List<Core>, setup: Setup, now: Cycle) -> Cores {
  var prefixes = List<List<u8>>.filled(members.size, [])
  var starts = List<List<HandlerStart>>.filled(members.size, [])
  for index, edit member in members {
    prefixes[index] = member.report.memory.take()
    starts[index] = member.report.starts.take()
  }

  handler_count = setup.entries.size
  var common = Common {
    first_core,
    inboxes: Inboxes(now, 2 * members.size),
    memories: Memories(prefixes, setup.memory_size),
    handler_counts: List.filled(members.size * handler_count, 0),
    starts,
  }

  var states = List<State>(), frames = List<Frame>()
  states.reserve_exact(members.size)
  frames.reserve_exact(2 * members.size)
  for index, member in take members {
    var state = State {
      cycles: [member.report.normal_cycles, member.report.urgent_cycles],
      messages_sent: member.report.messages_sent,
      counts_at: u32(index * handler_count),
      id: u16(index + first_core),
      index: u16(index),
      has_handler: [member.frames[0] is not none, member.frames[1] is not none],
    }

    copy_counts(
      member.report.handler_counts,
      edit common.handler_counts.chunk(index, handler_count),
    )
    for frame in member.frames { frames.push(frame else Frame {}) }
    for message in member.messages { common.hand_over(edit state, message) }
    states.push(state)
  }

  Cores { states, frames, common }
}

pub fn Cores.into_members(take self) -> List<Core> {
  @deliver(end_of_time, (_, _, _) => {})
  blank = Core { report: CoreReport { memory: [], handler_counts: [] }, messages: [] }
  var members = List.filled(@states.size, blank)
  for edit state in @states {
    edit member = members[state.index]
    for level, priority in Priority.all {
      if state.has_handler[level] {
        member.frames[level] = @frames[context_of(state.index, priority)]
      }

      while not state.queues[level].is_empty() {
        member.messages.push(
          @common.inboxes.take_first(
            edit state.queues[level],
            context_of(state.index, priority),
            state.id,
          )
        )
      }
    }
  }

  for index, report in take @into_reports() { members[index].report = report }
  members
}

// A memory here may leave out zeros at its end.
pub fn Cores.into_reports(take self) -> List<CoreReport> {
  Cores { states, common, .. } = take self
  var starts = take common.starts, prefixes = (take common.memories).into_prefixes()
  handler_count = common.handler_counts.size / states.size
  states.map(state => {
    var handler_counts = List.filled(handler_count, 0)
    copy_counts(common.handler_counts.chunk(state.index, handler_count), edit handler_counts)
    CoreReport {
      memory: prefixes[state.index].take(),
      handler_counts,
      normal_cycles: state.cycles[Int(Priority.normal)],
      urgent_cycles: state.cycles[Int(Priority.urgent)],
      messages_sent: state.messages_sent,
      starts: starts[state.index].take(),
    }
  })
}

// Zeros aren't written, so that thousands of handlers that never ran take none of the host's pages.
fn copy_counts(from: [Int], edit zeros: [Int]) {
  for handler, count in from {
    if count != 0 { zeros[handler] = count }
  }
}

// Queues the messages that arrive before `until`, so that cores may run up to it. For each, it
// calls `notify(state, context, was_empty)`.
pub inline fn Cores.deliver(edit self, until: Cycle, notify: fn(edit State, Context, Bool)) {
  edit states = @states[..]
  edit inboxes = @common.inboxes
  loop {
    var id = inboxes.next_chain(until)
    if id == no_message { break }
    while id != no_message {
      (context, following) = inboxes.label(id)
      edit state = states[core_of(context)]
      was_empty = state.queues[level_of(context)].is_empty()
      inboxes.deliver(edit state.queues[level_of(context)], context, id, until)
      notify(edit state, context, was_empty)
      id = following
    }
  }

  inboxes.settle_ties()
}

// Takes a core's first message of this priority, whose handler starts in the cycle `now`.
pub inline fn Common.start_first(
  edit self,
  edit state: State,
  setup: Setup,
  priority: Priority,
  now: Cycle,
) -> Message {
  message = @inboxes.take_first(
    edit state.queues[Int(priority)],
    context_of(state.index, priority),
    state.id,
  )
  @note_start(edit state, setup, message, now)
  message
}

pub inline fn Common.note_start(
  edit self,
  edit state: State,
  setup: Setup,
  message: Message,
  now: Cycle,
) {
  // A message is never handled before its arrival cycle.
  require message.arrival <= now

  Message { handler, priority, sender, sent, arrival, .. } = message
  state.has_handler[Int(priority)] = true
  @handler_counts[Int(state.counts_at) + handler] += 1
  if setup.records_starts {
    @record(state.index, HandlerStart { cycle: now, handler, priority, sender, sent, arrival })
  }
}

fn Common.record(edit self, core: u16, start: HandlerStart) { @starts[core].push(start) }

// A core's message to itself may arrive inside the window in which it's sent.
pub inline fn Common.send(edit self, edit sender: State, message: Message) {
  if message.receiver == message.sender { @hand_over(edit sender, message) } else { @post(message) }
}

// Sends a message that doesn't arrive before the calendar's `today`.
pub inline fn Common.post(edit self, message: Message) {
  if message.arrival < @outbox_from { @receive(message) } else { @outbox.push(message) }
}

// The same, for a message to one of these cores.
pub inline fn Common.receive(edit self, message: Message) {
  context = context_of(message.receiver - @first_core, message.priority)
  if message.priority == :urgent {
    @last_urgent_arrival = max(@last_urgent_arrival, message.arrival)
  }

  @inboxes.file(context, message)
}

// Gives a core a message that may be due already, if it hasn't missed its chance to start it.
pub fn Common.hand_over(edit self, edit state: State, message: Message) {
  if message.arrival >= @inboxes.calendar.today { return @receive(message) }
  @inboxes.insert(
    edit state.queues[Int(message.priority)],
    context_of(state.index, message.priority),
    message,
  )
}

pub fn Common.note_fault(edit self, cycle: Cycle, core: u16, position: Int, cause: Cause) {
  @fault = Fault { cycle, core, position, cause }.or_earlier(@fault)
}

// The message that a send instruction makes in the cycle `now`.
pub inline fn compose(
  _network: Links,
  step: Instruction,
  now: Cycle,
  sender: u16,
  receiver: u16,
  delay: u32,
  hold: u32,
  words: [u32; 4],
) -> Message {
  proved require _network.has_delay(sender, receiver, delay)
  claim (result.sender, result.receiver, result.sent) == (sender, receiver, now)
  claim result.arrival == now + _network.rows[sender][receiver] + hold

  // No message reaches another core sooner than the shortest delay after it was sent.
  claim receiver == sender or result.arrival >= now + _network.shortest_delay

  Message {
    arrival: now + (Int(delay) + hold),
    sent: now,
    words,
    sender,
    receiver,
    handler: u16(step.number),
    priority: if step.operation == :send_urgent { :urgent } else { :normal },
  }
}
