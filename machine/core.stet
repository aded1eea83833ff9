// The state of the simulated cores, and what it means to start a handler or send a message.

import ./calendar { Cycle, end_of_time }
import ./delays { Delays }
import ./inbox { Context, Inboxes, Message, Priority, context_of, core_of }
import ./instruction { Instruction, register_count }
import ./links { Links }
import ./liveness { RegisterSet, live_registers }
import ./memory { Memories }
import ./program { Program }
import ./report { Cause, CoreReport, Fault, HandlerStart }
import ./tally { Tally }

// What all cores read, and none changes.
pub data Setup {
  program: Program,
  live: List<RegisterSet>,
  delays: Delays,
  core_count: u32,
  memory_size: Size,
  records_starts: Bool,
}

pub fn Setup.new(
  take program: Program,
  network: read Links,
  memory_size: Size,
  records_starts: Bool,
) -> Setup {
  core_count = u32(network.core_count())
  live = live_registers(program)
  Setup { program, live, delays: Delays.of(network), core_count, memory_size, records_starts }
}

// A handler that has started.
pub data Frame { registers: [u32; register_count] = [0; register_count], position: u32 = 0 }

// One core by itself, as it is before and after a run, and on its way from one group to another.
pub data Core {
  // The memory here may leave out zeros at its end.
  report: CoreReport,
  // The handler that it has of each priority.
  frames: [Frame?; 2] = [none, none],
  // Including those that are still on their way.
  messages: List<Message>,
}

pub fn Core.new(id: u16, program: Program) -> Core {
  boot = Message {
    arrival: 0,
    sent: 0,
    words: [0; 4],
    sender: id,
    receiver: id,
    handler: 0,
    priority: :normal,
  }

  handler_counts = List.filled(program.entries.size, 0)
  Core { report: CoreReport { memory: program.initial_data, handler_counts }, messages: [boot] }
}

pub fn Core.has_work(self) -> Bool {
  not @messages.is_empty() or @frames.any(frame => frame is not none)
}

pub data Activity {
  // Whether a handler has started and not ended, even if it has been interrupted.
  has_handler: Bool = false,
  // Whether that handler is running in lockstep, so that its frame is out of date.
  is_in_cohort: Bool = false,
  cycles: Int = 0,
  messages_sent: Int = 0,
}

// Consecutive cores, arranged for one thread to run.
pub data Cores {
  first: u16,
  inboxes: Inboxes,
  memories: Memories,
  // These two have an item for each context.
  activities: List<Activity>,
  frames: List<Frame>,
  // The counts of one core, and then those of the next.
  handler_counts: List<Int>,
  starts: List<List<HandlerStart>>,
  // A message that arrives before this cycle can only be for one of these cores. Later ones go in
  // `outbox`, to be sorted by group.
  outbox_from: Cycle = end_of_time,
  outbox: List<Message> = [],
  // The cycle after the last one in which any of them ran an instruction.
  busy_until: Cycle = 0,
  // The earliest fault that they've had.
  fault: Fault? = none,
  tally: Tally = Tally {},
}

// Takes cores that have run every cycle before `now`.
pub fn Cores.new(first: u16, take members: List<Core>, setup: Setup, now: Cycle) -> Cores {
  var prefixes = List<List<u8>>(), starts = List<List<HandlerStart>>()
  for edit member in members {
    prefixes.push(member.report.memory.take())
    starts.push(member.report.starts.take())
  }

  handler_count = setup.program.entries.size
  var cores = Cores {
    first,
    inboxes: Inboxes(first, members.size, now),
    memories: Memories(prefixes, setup.memory_size),
    activities: List.filled(2 * members.size, Activity {}),
    frames: List.filled(2 * members.size, Frame {}),
    handler_counts: List.filled(members.size * handler_count, 0),
    starts,
  }

  for core, member in take members {
    CoreReport { handler_counts, normal_cycles, urgent_cycles, messages_sent, .. } = member.report
    copy_counts(handler_counts, edit cores.handler_counts.chunk(core, handler_count))
    cores.activities[context_of(u32(core), :normal)] = Activity {
      cycles: normal_cycles,
      messages_sent,
    }

    cores.activities[context_of(u32(core), :urgent)] = Activity { cycles: urgent_cycles }
    for priority in Priority.all {
      context = context_of(u32(core), priority)
      cores.frames[context] = member.frames[Int(priority)] else continue
      cores.activities[context].has_handler = true
    }

    for message in member.messages { cores.inboxes.add_directly(message) }
  }

  cores
}

pub fn Cores.count(self) -> Size { @starts.size }

pub fn Cores.into_members(take self) -> List<Core> {
  var inboxes = take @inboxes, starts = take @starts, members = List<Core>()
  handler_count = @handler_counts.size / starts.size
  inboxes.deliver(end_of_time, (_, _) => {})
  members.reserve_exact(starts.size)
  for core, memory in take (take @memories).into_prefixes() {
    normal = @activities[context_of(u32(core), :normal)]
    urgent = @activities[context_of(u32(core), :urgent)]
    report = CoreReport {
      memory,
      handler_counts: List.filled(handler_count, 0),
      normal_cycles: normal.cycles,
      urgent_cycles: urgent.cycles,
      messages_sent: normal.messages_sent + urgent.messages_sent,
      starts: starts[core].take(),
    }

    var member = Core { report, messages: [] }
    copy_counts(@handler_counts.chunk(core, handler_count), edit member.report.handler_counts)
    for priority in Priority.all {
      context = context_of(u32(core), priority)
      if @activities[context].has_handler { member.frames[Int(priority)] = @frames[context] }
      while inboxes.has_queued(context) { member.messages.push(inboxes.take_first(context)) }
    }

    members.push(member)
  }

  members
}

// Zeros aren't written, so that thousands of handlers that never ran take none of the host's pages.
fn copy_counts(from: [Int], edit zeros: [Int]) {
  for handler, count in from {
    if count != 0 { zeros[handler] = count }
  }
}

// Notes that this message's handler starts in the cycle `now`.
pub inline fn Cores.count_start(
  edit self,
  setup: Setup,
  context: Context,
  message: Message,
  now: Cycle,
) {
  Message { handler, priority, sender, sent, arrival, .. } = message
  @activities[context].has_handler = true
  @handler_counts[core_of(context) * setup.program.entries.size + handler] += 1
  if setup.records_starts {
    @starts[core_of(context)].push(HandlerStart {
      cycle: now,
      handler,
      priority,
      sender,
      sent,
      arrival,
    })
  }
}

pub inline fn Cores.has_work(self, context: Context) -> Bool {
  @activities[context].has_handler | @inboxes.has_queued(context)
}

pub inline fn Cores.id_of(self, context: Context) -> u16 { u16(core_of(context) + @first) }

// Sends a message that doesn't arrive before `inboxes.delivered_until`.
pub inline fn Cores.post(edit self, message: Message) {
  if message.arrival < @outbox_from { @inboxes.add(message) } else { @outbox.push(message) }
}

pub fn Cores.note_fault(edit self, cycle: Cycle, context: Context, position: Int, cause: Cause) {
  @fault = Fault { cycle, core: @id_of(context), position, cause }.or_earlier(@fault)
}

// The message that a send instruction makes in the cycle `now`.
pub inline fn compose(
  setup: Setup,
  step: Instruction,
  now: Cycle,
  sender: u16,
  receiver: u16,
  hold: u32,
  words: [u32; 4],
) -> Message {
  // No message arrives sooner than its link's delay after it was sent.
  claim result.arrival >= now + setup.delays.between(sender, receiver)

  Message {
    arrival: now + (Int(setup.delays.between(sender, receiver)) + hold),
    sent: now,
    words,
    sender,
    receiver,
    handler: u16(step.number),
    priority: if step.operation == :send_urgent { :urgent } else { :normal },
  }
}
