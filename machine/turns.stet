// Advances a group's cores one after another, each through the same window of cycles. This suits a
// machine whose busy cores are few, or are all at different instructions.

import ./calendar { Cycle, end_of_time }
import ./core { Cores, Frame, Setup, Common, State }
import ./inbox { Priority, context_of, core_of }
import ./interpreter
import ./links { Delay }
import ./solo

// A turn is no longer than this, even if every delay is. That bounds the search for the place of a
// message that a core sends itself.
const longest_turn = 128

// Following a lone handler for fewer cycles than this saves no time.
const shortest_solo = 8

pub fn turn_length(setup: Setup) -> Delay {
  claim result <= setup.delays.links.shortest_delay

  min(setup.delays.links.shortest_delay, longest_turn)
}

// The cycle after the last one of the window that begins at `start`.
pub fn window_end(start: Cycle, shortest_delay: Delay, limit: Cycle) -> Cycle {
  require start < limit
  claim start < result <= limit and result - start <= shortest_delay

  min(start + shortest_delay, limit)
}

pub type Turns {
  // The first `awake_count` of these include every core that has a handler or a queued message.
  awake: List<u16>,
  awake_count: Size,
}

pub fn Turns.new(edit cores: Cores) -> Turns {
  // The spare item lets a core be added without a branch.
  var awake = List<u16>.filled(cores.states.size + 1, 0)
  for index, edit state in cores.states { (awake[index], state.is_awake) = (state.index, true) }
  Turns { awake, awake_count: cores.states.size }
}

pub fn Turns.is_idle(self) -> Bool { @awake_count == 0 }

// Runs from the cycle `from` until `until`, a fault, or the tally reaches `effort`. Returns the
// first cycle that's left to run, or an earlier one if the cores have been idle since then.
pub fn Turns.run(
  edit self,
  edit cores: Cores,
  setup: Setup,
  from: Cycle,
  until: Cycle,
  effort: Int,
) -> Cycle {
  turn = turn_length(setup)
  var clock = from
  while cores.common.tally.effort() < effort and cores.common.fault is none {
    start = if @is_idle() { cores.common.inboxes.next_arrival() } else { clock }
    if start >= until { break }

    clock = window_end(start, turn, until)
    cores.common.tally.cycles += clock - start
    @deliver(edit cores, clock)
    reached = if @awake_count == 1 { @try_solo(edit cores, setup, start, until) } else { start }
    clock = max(clock, reached)
    @advance(edit cores, setup, reached, clock)
  }

  clock
}

inline fn Turns.deliver(edit self, edit cores: Cores, until: Cycle) {
  edit awake = @awake[..]
  var count = @awake_count
  cores.deliver(until, (edit state, _, _) => {
    awake[count] = state.index
    count += Int(not replace(edit state.is_awake, true))
  })

  @awake_count = count
}

// Follows the one core that's awake, if it has just one thing to do and nothing else is due soon.
// Returns the cycle that was reached.
inline fn Turns.try_solo(
  edit self,
  edit cores: Cores,
  setup: Setup,
  from: Cycle,
  until: Cycle,
) -> Cycle {
  first = @awake[0]
  priority = solo.only_task(cores.states[first]) else return from
  due = min(cores.common.inboxes.next_arrival(), until)
  if due - cores.common.inboxes.calendar.today < shortest_solo { return from }

  cores.states[first].is_awake = false
  (last, reached) = solo.follow(edit cores, setup, first, priority, from, due)
  (@awake[0], cores.states[last].is_awake) = (last, true)
  reached
}

// Runs the cycles in `from..until`, which are too few for a message to pass between two cores.
inline fn Turns.advance(edit self, edit cores: Cores, setup: Setup, from: Cycle, until: Cycle) {
  require until <= cores.common.inboxes.calendar.today

  edit awake = @awake[..]
  count = @awake_count
  var kept = 0
  for index in 0..count {
    edit state = cores.states[awake[index]]
    state.is_awake = take_turn(edit cores.common, edit state, edit cores.frames, setup, from, until)
    awake[kept] = state.index
    kept += Int(state.is_awake)
  }

  @awake_count = kept
  cores.common.tally.turns += count
}

// A stretch of cycles in which a core runs its handler of one priority.
type Stretch { priority: Priority, from: Cycle, until: Cycle }

// The dispatch rule. Each priority is ready from the cycle in which its first message arrives, or
// at once if it has a handler.
inline fn next_stretch(now: Cycle, normal_ready: Cycle, urgent_ready: Cycle) -> Stretch {
  // Nothing runs before it's ready, and the core isn't idle while anything is.
  claim result.from >= if result.priority == :urgent { urgent_ready } else { normal_ready }
  claim result.from == max(now, min(normal_ready, urgent_ready))

  // A normal handler runs only until an urgent one is ready, and nothing interrupts that.
  claim if result.priority == :normal {
    result.from < result.until and result.until == urgent_ready
  }

  claim if result.priority == :urgent { result.until == end_of_time }

  from = max(now, min(normal_ready, urgent_ready))
  if urgent_ready <= from {
    Stretch { priority: :urgent, from, until: end_of_time }
  } else {
    Stretch { priority: :normal, from, until: urgent_ready }
  }
}

// Returns whether the core still has a handler or a queued message.
inline fn take_turn(
  edit common: Common,
  edit state: State,
  edit frames: [Frame],
  setup: Setup,
  from: Cycle,
  until: Cycle,
) -> Bool {
  var now = from
  loop {
    normal_ready = ready_from(common, state, :normal)

    // The usual case is written apart, so that it's compiled for one priority.
    if not state.has_work(:urgent) {
      stretch = next_stretch(now, normal_ready, end_of_time)
      if stretch.from >= until { return stretch.from != end_of_time }
      now = run_stretch(edit common, edit state, edit frames, setup, :normal, stretch.from, until)
    } else {
      stretch = next_stretch(now, normal_ready, ready_from(common, state, :urgent))
      if stretch.from >= until { return true }
      stop = min(stretch.until, until)
      now = run_stretch(
        edit common,
        edit state,
        edit frames,
        setup,
        stretch.priority,
        stretch.from,
        stop,
      )
    }
  }
}

// Starts a handler if there's none of this priority, and runs it. Returns the cycle that it
// reached.
inline fn run_stretch(
  edit common: Common,
  edit state: State,
  edit frames: [Frame],
  setup: Setup,
  priority: Priority,
  from: Cycle,
  until: Cycle,
) -> Cycle {
  edit frame = frames[context_of(state.index, priority)]
  if not state.has_handler[Int(priority)] {
    interpreter.start(edit frame, setup, common.start_first(edit state, setup, priority, from))
  }

  (now, _) = interpreter.run(
    edit common,
    edit state,
    edit frame,
    setup,
    priority,
    from,
    until,
    is_alone: false,
  )

  common.tally.turn_instructions += now - from
  common.busy_until = max(common.busy_until, now)
  now
}

inline fn ready_from(common: Common, state: State, priority: Priority) -> Cycle {
  if state.has_handler[Int(priority)] { return 0 }
  common.inboxes.first_arrival(state.queues[Int(priority)])
}
