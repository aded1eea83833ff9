// Advances a group's cores one after another, each through the same window of cycles. This suits a
// machine whose busy cores are few, or are all at different instructions.

import ./calendar { Cycle, end_of_time }
import ./core { Cores, Setup }
import ./inbox { Priority, context_of, core_of }
import ./interpreter
import ./links { Delay }

// A turn is no longer than this, even if every delay is. That bounds the search for the place of a
// message that a core sends itself.
const longest_turn = 128

pub fn turn_length(setup: Setup) -> Delay {
  claim result <= setup.delays.links.shortest_delay

  min(setup.delays.links.shortest_delay, longest_turn)
}

// The cycle after the last one of the window that begins at `start`.
pub fn window_end(start: Cycle, shortest_delay: Delay, limit: Cycle) -> Cycle {
  require start < limit
  claim start < result <= limit and result - start <= shortest_delay

  min(start + shortest_delay, limit)
}

pub type Turns {
  // The first `awake_count` of these include every core that has a handler or a queued message.
  awake: List<u32>,
  awake_count: Size,
  is_awake: List<Bool>,
}

pub fn Turns.new(cores: Cores) -> Turns {
  // The spare item lets a core be added without a branch.
  awake = List.filled_by(cores.count() + 1, core => u32(core))
  Turns { awake, awake_count: cores.count(), is_awake: List.filled(cores.count(), true) }
}

pub fn Turns.is_idle(self) -> Bool { @awake_count == 0 }

// Runs from the cycle `from` until `until`, a fault, or the tally reaches `effort`. Returns the
// first cycle that's left to run, or an earlier one if the cores have been idle since then.
pub fn Turns.run(
  edit self,
  edit cores: Cores,
  setup: Setup,
  from: Cycle,
  until: Cycle,
  effort: Int,
) -> Cycle {
  turn = turn_length(setup)
  var clock = from
  while cores.tally.effort() < effort and cores.fault is none {
    start = if @is_idle() { cores.inboxes.next_delivery() } else { clock }
    if start >= until { break }

    clock = window_end(start, turn, until)
    @advance(edit cores, setup, start, clock)
    cores.tally.cycles += clock - start
  }

  clock
}

// Runs the cycles in `from..until`, which are too few for a message to pass between two cores.
inline fn Turns.advance(edit self, edit cores: Cores, setup: Setup, from: Cycle, until: Cycle) {
  edit awake = @awake[..]
  edit is_awake = @is_awake[..]
  var count = @awake_count
  cores.inboxes.deliver(until, (context, _) => {
    awake[count] = core_of(context)
    count += Int(not replace(edit is_awake[core_of(context)], true))
  })

  var kept = 0
  for index in 0..count {
    core = awake[index]
    has_work = take_turn(edit cores, setup, core, from, until)
    is_awake[core] = has_work
    awake[kept] = core
    kept += Int(has_work)
  }

  @awake_count = kept
  cores.tally.turns += count
}

// A stretch of cycles in which a core runs its handler of one priority.
type Stretch { priority: Priority, from: Cycle, until: Cycle }

// The dispatch rule. Each priority is ready from the cycle in which its first message arrives, or
// at once if it has a handler.
inline fn next_stretch(now: Cycle, normal_ready: Cycle, urgent_ready: Cycle) -> Stretch {
  // Nothing runs before it's ready, and the core isn't idle while anything is.
  claim result.from >= if result.priority == :urgent { urgent_ready } else { normal_ready }
  claim result.from == max(now, min(normal_ready, urgent_ready))

  // A normal handler runs only until an urgent one is ready, and nothing interrupts that.
  claim if result.priority == :normal {
    result.from < result.until and result.until == urgent_ready
  }

  claim if result.priority == :urgent { result.until == end_of_time }

  from = max(now, min(normal_ready, urgent_ready))
  if urgent_ready <= from {
    Stretch { priority: :urgent, from, until: end_of_time }
  } else {
    Stretch { priority: :normal, from, until: urgent_ready }
  }
}

// Returns whether the core still has a handler or a queued message.
inline fn take_turn(edit cores: Cores, setup: Setup, core: u32, from: Cycle, until: Cycle) -> Bool {
  var now = from
  loop {
    stretch = next_stretch(now, ready_from(cores, core, :normal), ready_from(cores, core, :urgent))
    if stretch.from >= until { return stretch.from != end_of_time }

    context = context_of(core, stretch.priority)
    if not cores.activities[context].has_handler {
      interpreter.start(edit cores, setup, context, cores.inboxes.take_first(context), stretch.from)
    }

    stop = min(stretch.until, until)
    now = interpreter.run(edit cores, setup, context, stretch.from, stop, (edit group, message) => {
      // A core's message to itself may arrive inside this window, and interrupt it.
      if message.receiver == message.sender {
        group.inboxes.add_directly(message)
      } else {
        group.post(message)
      }

      message.arrival
    })

    cores.tally.turn_instructions += now - stretch.from
    cores.busy_until = max(cores.busy_until, now)
  }
}

inline fn ready_from(cores: Cores, core: u32, priority: Priority) -> Cycle {
  context = context_of(core, priority)
  if cores.activities[context].has_handler { 0 } else { cores.inboxes.first_arrival(context) }
}
