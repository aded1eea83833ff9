// The state of the simulated cores, and what it means to start a handler or send a message.

part core_rules

import ./calendar { Cycle, end_of_time, no_message }
import ./delays { Delays }
import ./inbox {
  Context, Inboxes, Letter, Message, Priority, Queue, context_of, core_of, letter_of, level_of,
  priority_of,
}
import ./instruction { Instruction, register_count }
import ./ledger { Ledger }
import ./links { Links, max_cores }
import ./liveness { RegisterSet, live_registers }
import ./memory { Memories }
import ./program { Program }
import ./recording { Recording, StartCount }
import ./report { Cause, CoreReport, Fault, HandlerStart }
import ./tally { Intake, Tally }

// How a handler starts. `to_clear` is the registers that it expects to be 0.
pub data Entry { position: u32, to_clear: RegisterSet }

// The registers that a handler is given its message in.
const given: RegisterSet = 0b11_1110

// What all cores read, and none changes.
pub data Setup {
  program: Program,
  entries: List<Entry>,
  live: List<RegisterSet>,
  delays: Delays,
  core_count: u32 where it <= max_cores,
  memory_size: Size,
  records_starts: Bool,
  max_starts: StartCount?,
}

pub fn Setup.new(
  take program: Program,
  network: read Links,
  memory_size: Size,
  records_starts: Bool,
  max_starts: StartCount? = none,
) -> Setup {
  claim result.delays.links == network and result.core_count == network.rows.size

  core_count = u32(network.core_count())
  live = live_registers(program)
  entries = program.entries.map(position => Entry { position, to_clear: live[position] & ~given })
  Setup {
    program,
    entries,
    live,
    delays: Delays.of(network),
    core_count,
    memory_size,
    records_starts,
    max_starts,
  }
}

// A handler that has started.
pub data Frame { registers: [u32; register_count] = [0; register_count], position: u32 = 0 }

// One core by itself, as it is before and after a run, and on its way from one group to another.
pub data Core {
  // The memory here may leave out zeros at its end.
  report: CoreReport,
  // The handler that it has of each priority.
  frames: [Frame?; 2] = [none, none],
  // Including those that are still on their way.
  messages: List<Message>,
}

pub fn Core.new(id: u16, program: Program) -> Core {
  boot = Message {
    arrival: 0,
    sent: 0,
    words: [0; 4],
    sender: id,
    receiver: id,
    handler: 0,
    priority: :normal,
  }

  handler_counts = List.filled(program.entries.size, 0)
  Core { report: CoreReport { memory: program.initial_data, handler_counts }, messages: [boot] }
}

// What nearly every message needs of its core. Each array has an item for each priority.
pub data State {
  queues: [Queue; 2] = [Queue(), Queue()],
  cycles: [Int; 2],
  messages_sent: Int,
  // Where its counts begin in `handler_counts`.
  counts_at: u32,
  // Its number in the machine, and in its group.
  id: u16,
  index: u16,
  // Whether a handler has started and not ended, even if it has been interrupted.
  has_handler: [Bool; 2],
  // Whether that handler is running in lockstep, so that its frame is out of date.
  is_in_cohort: [Bool; 2] = [false, false],
  // Whether it's waiting for a turn.
  is_awake: Bool = false,
  // This makes it the size of one of the host's cache lines.
  padding: Int = 0,
  // The cycle after each priority's last handler ended, or else the one in which it joined its
  // group.
  normal_ended: ProofOnly<Int>,
  urgent_ended: ProofOnly<Int>,
}

pub inline fn State.has_work(self, priority: Priority) -> Bool {
  @has_handler[Int(priority)] | (not @queues[Int(priority)].is_empty())
}

// Ends a handler whose last instruction was just before the cycle `then`.
pub inline fn State.end_handler(edit self, priority: Priority, _then: Cycle) {
  @has_handler[Int(priority)] = false
  @normal_ended = proof_only(if priority == :normal { _then } else { @normal_ended })
  @urgent_ended = proof_only(if priority == :urgent { _then } else { @urgent_ended })
}

// Consecutive cores, arranged for one thread to run.
pub data Cores {
  states: List<State>,
  // One for each context. Only the registers that are live mean anything.
  frames: List<Frame>,
  common: Common,
}

// What those cores keep in common.
pub data Common {
  first_core: u16,
  core_count: ProofOnly<Int>,
  inboxes: Inboxes,
  // No urgent message in the calendar arrives after this.
  last_urgent_arrival: Cycle = 0,
  memories: Memories,
  handler_counts: List<Int>,
  starts: Recording,
  // This is only kept once the inboxes are large.
  intake: Intake,
  // A message that arrives before this cycle can only be for one of these cores. Later ones go in
  // `outbox`, to be sorted by group.
  outbox_from: Cycle = end_of_time,
  outbox: List<Message> = [],
  // The cycle after the last one in which any of them ran an instruction.
  busy_until: Cycle = 0,
  // The earliest fault that they've had.
  fault: Fault? = none,
  tally: Tally = Tally {},
  ledger: Ledger = Ledger(),
  // An engine stops early once the inboxes hold more messages than this.
  most_messages: Int = Int.max_value(),
}

// Whether an engine should stop early, so that the pending messages can be counted.
pub inline fn Common.needs_counting(self) -> Bool {
  @inboxes.size > @most_messages or @ledger.is_due()
}

// Takes cores that have run every cycle before `now`.
pub fn Cores.new(first_core: u16, take members: List<Core>, setup: Setup, now: Cycle) -> Cores {
  require members.size <= max_cores
  claim result.is_at(now)
    and result.common.outbox == []
    and result.common.outbox_from == end_of_time
  claim result.common.first_core == first_core and result.common.core_count == members.size

  var prefixes = List<List<u8>>.filled(members.size, [])
  var starts = List<List<HandlerStart>>.filled(members.size, [])
  for index, edit member in members {
    prefixes[index] = member.report.memory.take()
    starts[index] = member.report.starts.take()
  }

  handler_count = setup.entries.size
  var common = Common {
    first_core,
    core_count: proof_only(members.size),
    inboxes: Inboxes(now, 2 * members.size),
    memories: Memories(prefixes, setup.memory_size),
    handler_counts: List.filled(members.size * handler_count, 0),
    starts: Recording(starts),
    intake: Intake(members.size),
  }

  var states = List<State>(), frames = List<Frame>()
  states.reserve_exact(members.size)
  frames.reserve_exact(2 * members.size)
  for index, member in take members {
    invariant common.is_sound() and common.today() == now and states.size == index
    invariant every done, state in states {
      state.index == done
        and common.owns(state)
        and state.normal_ended == now
        and state.urgent_ended == now
    }

    invariant every context in 2 * index..2 * common.core_count {
      common.inboxes.queues[context] == Queue()
    }

    var state = State {
      cycles: [member.report.normal_cycles, member.report.urgent_cycles],
      messages_sent: member.report.messages_sent,
      counts_at: u32(index * handler_count),
      id: u16(index + first_core),
      index: u16(index),
      has_handler: [member.frames[0] is not none, member.frames[1] is not none],
      normal_ended: proof_only(now),
      urgent_ended: proof_only(now),
    }

    common.handler_counts.chunk(index, handler_count).copy_from(member.report.handler_counts)
    for frame in member.frames { frames.push(frame else Frame {}) }
    spec (blank, before) = (state, common)
    for message in member.messages {
      invariant common.is_sound() and common.owns(state) and state.has_handlers_of(blank)
      invariant common.spares_all_but(state.index, before)

      common.hand_over(edit state, message)
    }

    states.push(state)
  }

  Cores { states, frames, common }
}

// Whether any of them has a handler that hasn't ended, or a message that hasn't started one.
pub fn Cores.has_work(self) -> Bool {
  @common.inboxes.size > 0 or @states.any(state => state.has_handler.has(true))
}

pub fn Cores.into_members(take self) -> List<Core> {
  proved require @is_sound()
  claim result.size == old @states.size

  var hand = @begin_delivery(end_of_time)
  loop {
    if @deliver_next(edit hand, end_of_time) is none { break }
  }

  blank = Core { report: CoreReport { memory: [], handler_counts: [] }, messages: [] }
  var members = List.filled(@states.size, blank)
  for index, edit state in @states {
    invariant every later in index..@states.size {
      @states[later].index == later and @common.owns(@states[later])
    }

    edit member = members[index]
    for level, priority in Priority.all {
      if state.has_handler[level] {
        member.frames[level] = @frames[context_of(state.index, priority)]
      }
    }

    @common.take_all(edit state, :normal, edit member.messages)
    @common.take_all(edit state, :urgent, edit member.messages)
  }

  for index, report in take @into_reports() { members[index].report = report }
  members
}

fn Common.take_all(edit self, edit state: State, priority: Priority, edit messages: List<Message>) {
  proved require @inboxes.is_sound() and @owns(state)
  claim @inboxes.is_sound() and @owns(state) and @spares_all_but(state.index, old self)

  while not state.queues[Int(priority)].is_empty() {
    context = context_of(state.index, priority)
    messages.push(@inboxes.take_first(edit state.queues[Int(priority)], context, state.id))
  }
}

// A memory here may leave out zeros at its end.
pub fn Cores.into_reports(take self) -> List<CoreReport> {
  Cores { states, common, .. } = take self
  var starts = (take common.starts).into_lists(), prefixes = (take common.memories).into_prefixes()
  handler_count = common.handler_counts.size / states.size
  states.map(state => {
    CoreReport {
      memory: prefixes[state.index].take(),
      handler_counts: common.handler_counts.chunk(state.index, handler_count),
      normal_cycles: state.cycles[Int(Priority.normal)],
      urgent_cycles: state.cycles[Int(Priority.urgent)],
      messages_sent: state.messages_sent,
      starts: starts[state.index].take(),
    }
  })
}

// Begins to queue the messages that arrive before `until`, so that cores may run up to it. Returns
// the `hand` that `deliver_next` keeps its place in.
pub inline fn Cores.begin_delivery(self, _until: Cycle) -> u32 {
  proved require @is_sound() and _until >= @common.today()
  claim @is_delivering(_until, result)

  no_message
}

// Queues one message, and returns its context and whether that queue was empty. The delivery isn't
// over until this has returned none.
pub inline fn Cores.deliver_next(edit self, edit hand: u32, until: Cycle) -> (Context, Bool)? {
  proved require @is_delivering(until, hand)
  claim if result is some((context, was_empty)) {
    @is_delivering(until, hand) and @has_delivered_to(context, was_empty, old @states)
  } else {
    @is_sound() and @common.today() == until and @states == old @states
  }

  edit inboxes = @common.inboxes
  if hand == no_message {
    hand = inboxes.next_chain(until)
    if hand == no_message {
      inboxes.end_delivery()
      return none
    }
  }

  (context, following) = inboxes.label(hand)
  edit queue = @states[core_of(context)].queues[level_of(context)]
  was_empty = queue.is_empty()
  inboxes.deliver(edit queue, context, hand, until)
  hand = following
  (context, was_empty)
}

// Takes a core's first message of this priority, whose handler starts in the cycle `now`.
pub inline fn Common.start_first(
  edit self,
  edit state: State,
  setup: Setup,
  priority: Priority,
  now: Cycle,
) -> Message {
  proved require @is_sound() and @owns(state) and @is_next(state, priority, now)
  proved require state.is_on_time(now, @inboxes.waiting) and state.has_ended_by(now)
  claim @is_sound() and @owns(state) and @spares_all_but(state.index, old self)
  claim every letter in @inboxes.waiting { (old @inboxes.waiting).has(letter) }
  claim state.has_started(priority, old state) and state.is_on_time(now, @inboxes.waiting)
  claim state.queues[1 - Int(priority)] == old state.queues[1 - Int(priority)]
  claim state.queues[Int(priority)].is_empty() == (old state.queues[Int(priority)]).has_just_one()

  proof queues_show_earliest(self, state)
  spec before = @inboxes.waiting
  message = @inboxes.take_first(
    edit state.queues[Int(priority)],
    context_of(state.index, priority),
    state.id,
  )
  prove every letter in @inboxes.waiting { before.has(letter) }
  @ledger.note_start(now)
  @begin_handler(edit state, setup, message, now)
  message
}

// Starts a hop: a message from a lone handler that starts the next one as it arrives, and so is
// never filed. It `is_repeat` if it leaves the machine as many pending as an earlier hop did.
pub inline fn Common.start_hop(
  edit self,
  edit state: State,
  setup: Setup,
  message: Message,
  is_repeat: Bool,
) {
  proved require message.receiver == state.id
  proved require state.may_start(
    letter_of(context_of(state.index, message.priority), message),
    message.arrival,
    @inboxes.waiting,
  )
  claim state.has_started(message.priority, old state) and state.queues == old state.queues

  if is_repeat {
    @ledger.skip_hop()
  } else {
    @ledger.note_sends(message.sent, 1)
    @ledger.note_start(message.arrival)
  }

  @begin_handler(edit state, setup, message, message.arrival)
}

// What `start_first` and `start_hop` both do, once they've told the ledger. Every handler starts by
// one of those two, whichever way its core is being run.
inline fn Common.begin_handler(
  edit self,
  edit state: State,
  setup: Setup,
  message: Message,
  now: Cycle,
) {
  // A message is never handled before its arrival cycle.
  require message.arrival <= now

  // It starts at its core's first chance, and ahead of no message that should go before it.
  proved require message.receiver == state.id
  proved require state.may_start(
    letter_of(context_of(state.index, message.priority), message),
    now,
    @inboxes.waiting,
  )
  claim state.has_started(message.priority, old state) and state.queues == old state.queues

  Message { handler, priority, sender, arrival, .. } = message
  state.has_handler[Int(priority)] = true
  @handler_counts[Int(state.counts_at) + handler] += 1
  if setup.records_starts {
    sent = if sender == setup.core_count { arrival } else { message.sent }
    start = HandlerStart { cycle: now, handler, priority, sender, sent, arrival }
    @starts.add(state.index, start, setup.max_starts)
  }
}

// A core's message to itself may arrive inside the turn in which it's sent.
pub inline fn Common.send(edit self, edit sender: State, message: Message) {
  proved require @is_sound() and @owns(sender) and message.sender == sender.id
  proved require message.receiver == message.sender or @can_post(message)
  claim @is_sound() and @owns(sender) and sender.has_handlers_of(old sender)
  claim @has_posted(message, old self) and @spares_all_but(sender.index, old self)

  @ledger.note_sends(message.sent, 1)
  if message.receiver == message.sender { @hand_over(edit sender, message) } else { @post(message) }
}

// Sends a message that doesn't arrive before the calendar's `today`.
pub inline fn Common.post(edit self, message: Message) {
  proved require @is_sound() and @can_post(message)
  claim @is_sound() and @has_posted(message, old self) and @today() == (old self).today()

  if message.arrival < @outbox_from { @receive(message) } else { @outbox.push(message) }
}

// The same, for a message to one of these cores.
pub inline fn Common.receive(edit self, message: Message) {
  proved require @is_sound() and @has_core(message.receiver) and message.arrival >= @today()
  claim @is_sound() and @has_posted(message, old self) and @today() == (old self).today()

  core = message.receiver - @first_core
  if @inboxes.is_large() { @intake.note(core) }
  @file(context_of(core, message.priority), message)
}

inline fn Common.file(edit self, context: Context, message: Message) {
  proved require @is_sound()
    and context < 2 * @core_count
    and priority_of(context) == message.priority

  // Rule 4: no core has been let run through the cycle in which it arrives.
  proved require message.arrival >= @today()
  claim @is_sound() and @today() == (old self).today()
  claim @inboxes.waiting == old @inboxes.waiting + [letter_of(context, message)]

  if message.priority == :urgent {
    @last_urgent_arrival = max(@last_urgent_arrival, message.arrival)
  }

  @inboxes.file(context, message)
}

// Gives a core a message that may be due already, if it hasn't missed its chance to start it.
pub fn Common.hand_over(edit self, edit state: State, message: Message) {
  proved require @is_sound() and @owns(state)
  claim @is_sound() and @owns(state) and state.has_handlers_of(old state)
  claim @spares_all_but(state.index, old self)
  claim @inboxes.waiting
    == old @inboxes.waiting + [letter_of(context_of(state.index, message.priority), message)]

  context = context_of(state.index, message.priority)
  if message.arrival >= @inboxes.calendar.today { return @file(context, message) }
  @inboxes.insert(edit state.queues[Int(message.priority)], context, message)
}

pub fn Common.note_fault(edit self, cycle: Cycle, core: u16, position: Int, cause: Cause) {
  @fault = Fault { cycle, core, position, cause }.or_earlier(@fault)
}

// The message that a send instruction makes in the cycle `now`.
pub inline fn compose(
  _network: Links,
  step: Instruction,
  now: Cycle,
  sender: u16,
  receiver: u16,
  delay: u32,
  hold: u32,
  words: [u32; 4],
) -> Message {
  proved require _network.has_delay(sender, receiver, delay)
  claim (result.sender, result.receiver, result.sent) == (sender, receiver, now)
  claim result.arrival == now + _network.rows[sender][receiver] + hold
  claim result.handler == step.number and result.words == words

  // In MACHINE.md, `urgent` is opcode 27.
  claim (result.priority == :urgent) == (Int(step.operation) == 27)

  // No message reaches another core sooner than the shortest delay after it was sent.
  claim receiver == sender or result.arrival >= now + _network.shortest_delay

  Message {
    arrival: now + (Int(delay) + hold),
    sent: now,
    words,
    sender,
    receiver,
    handler: u16(step.number),
    priority: if step.operation == :send_urgent { :urgent } else { :normal },
  }
}
