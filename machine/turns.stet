// Advances a group's cores one after another, each taking a turn of the same few cycles. This suits
// a machine whose busy cores are few, or are all at different instructions.

import ./calendar { Cycle, end_of_time, span_end }
import ./core { Cores, Frame, Setup, Common, State, only_blocked_are_due, queues_show_earliest }
import ./inbox { Priority, context_of, core_of }
import ./interpreter
import ./links { Delay }
import ./solo

// A turn is no longer than this, even if every delay is. That bounds the search for the place of a
// message that a core sends itself.
const longest_turn = 128

// That isn't enough if many messages arrive together. So a turn also ends with the cycle by which
// there have been this many more ties than awake cores, each of which then needs another turn.
const spare_ties = 128

// With no more messages than this for each core, the ties aren't worth watching.
const few_messages = 4

// Following a lone handler for fewer cycles than this saves no time.
const shortest_solo = 8

pub fn turn_length(setup: Setup) -> Delay {
  claim result <= setup.delays.links.shortest_delay

  min(setup.delays.links.shortest_delay, longest_turn)
}

pub type Turns {
  // The first `awake_count` of these include every core that has a handler or a queued message.
  awake: List<u16>,
  awake_count: Size,
}

// Each core that has work is listed for a turn, and none is listed twice.
pub spec fn Turns.lists(self, states: [State]) -> Bool {
  @awake_count <= @awake.size and are_awake(@awake[..@awake_count], states)
}

spec fn are_awake(listed: [u16], states: [State]) -> Bool {
  every core in listed { core < states.size } and every state in states {
    listed.count_of(state.index) == Int(state.is_awake) and (state.is_awake or not state.is_busy())
  }
}

pub fn Turns.new(edit cores: Cores) -> Turns {
  proved require cores.is_at(cores.common.today())
  claim cores.is_like(old cores) and result.lists(cores.states)

  // The spare item lets a core be added without a branch.
  var awake = List<u16>.filled(cores.states.size + 1, 0)
  for index, edit state in cores.states {
    invariant cores.is_like(old cores) and awake.size == cores.states.size + 1
    invariant every done in 0..index { awake[done] == done and cores.states[done].is_awake }

    (awake[index], state.is_awake) = (state.index, true)
  }

  Turns { awake, awake_count: cores.states.size }
}

pub fn Turns.is_idle(self) -> Bool { @awake_count == 0 }

// Runs from the cycle `from` until `until`, a fault, the messages need counting, or the tally
// reaches `effort`. Returns the first cycle that's left to run, or an earlier one if the cores have
// been idle since then.
pub fn Turns.run(
  edit self,
  edit cores: Cores,
  setup: Setup,
  from: Cycle,
  until: Cycle,
  effort: Int,
) -> Cycle {
  proved require cores.may_run(setup.delays.links, from, until) and @lists(cores.states)
  claim cores.is_at(result) and @lists(cores.states) and from <= result <= max(from, until)

  turn = turn_length(setup)
  var clock = from
  while cores.common.tally.effort() < effort and cores.common.fault is none {
    invariant cores.is_at(clock) and @lists(cores.states) and from <= clock <= max(from, until)

    proof if @is_idle() { only_blocked_are_due(cores) }

    start = if @is_idle() { cores.common.inboxes.next_arrival() } else { clock }
    if start >= until or cores.common.needs_counting() { break }

    prove cores.is_on_time(start)
    clock = span_end(start, turn, until)
    if cores.common.inboxes.size > few_messages * cores.states.size {
      clock = @deliver_until_many_ties(edit cores, start, clock)
    } else {
      @deliver(edit cores, clock)
    }

    cores.common.tally.cycles += clock - start
    reached = if @awake_count == 1 { @try_solo(edit cores, setup, start, until) } else { start }
    clock = max(clock, reached)
    @advance(edit cores, setup, reached, clock)
  }

  clock
}

inline fn Turns.deliver(edit self, edit cores: Cores, until: Cycle) {
  proved require cores.is_sound() and @lists(cores.states) and until >= cores.common.today()
  claim cores.is_sound() and @lists(cores.states) and cores.common.today() == until
  claim cores.has_handlers_of(old cores)

  edit awake = @awake[..]
  var count = @awake_count, hand = cores.begin_delivery(until)
  loop {
    invariant count <= awake.size and are_awake(awake[..count], cores.states)

    (context, _) = cores.deliver_next(edit hand, until) else break
    edit state = cores.states[core_of(context)]
    awake[count] = state.index
    count += Int(not replace(edit state.is_awake, true))
  }

  @awake_count = count
}

// Delivers a cycle at a time, until there have been too many ties. Returns where the turn ends.
fn Turns.deliver_until_many_ties(edit self, edit cores: Cores, from: Cycle, until: Cycle) -> Cycle {
  proved require cores.is_sound() and @lists(cores.states) and cores.common.today() <= from < until
  claim cores.is_sound() and @lists(cores.states) and cores.common.today() == result
  claim cores.has_handlers_of(old cores) and from < result <= until

  most_ties = cores.common.inboxes.ties + spare_ties + @awake_count
  var stop = from + 1
  loop {
    @deliver(edit cores, stop)
    if stop == until or cores.common.inboxes.ties > most_ties { return stop }
    stop = min(cores.common.inboxes.next_arrival(), until - 1) + 1
  }
}

// Follows the one core that's awake, if it has just one thing to do and nothing else is due soon.
// Returns the cycle that was reached.
inline fn Turns.try_solo(
  edit self,
  edit cores: Cores,
  setup: Setup,
  from: Cycle,
  until: Cycle,
) -> Cycle {
  proved require cores.is_ready_for_turn(setup.delays.links, from)
    and @lists(cores.states)
    and @awake_count == 1
  proved require from < cores.common.today() <= until <= cores.common.outbox_from
    and until < end_of_time
  claim cores.is_ready_for_turn(setup.delays.links, result)
    and @lists(cores.states)
    and from <= result <= until
  claim cores.common.today() == max(result, (old cores).common.today())

  first = @awake[0]
  priority = solo.only_task(cores.states[first]) else return from
  due = min(cores.common.inboxes.next_arrival(), until)
  if due - cores.common.inboxes.calendar.today < shortest_solo { return from }

  cores.states[first].is_awake = false
  (last, reached) = solo.follow(edit cores, setup, first, priority, from, due)
  (@awake[0], cores.states[last].is_awake) = (last, true)
  reached
}

// Runs the cycles in `from..until`, which are too few for a message to pass between two cores.
inline fn Turns.advance(edit self, edit cores: Cores, setup: Setup, from: Cycle, until: Cycle) {
  require until <= cores.common.inboxes.calendar.today
  proved require cores.is_ready_for_turn(setup.delays.links, from) and @lists(cores.states)
  proved require until == cores.common.today() < end_of_time
  claim cores.is_at(until) and @lists(cores.states)

  edit awake = @awake[..]
  count = @awake_count
  spec listed = awake[..count]
  prove every letter in cores.common.inboxes.waiting {
    cores.states[core_of(letter.context)].is_awake or letter.arrival >= until
  } by {
    queues_show_earliest(cores.common, cores.states[core_of(letter.context)])
  }

  var kept = 0
  for index in 0..count {
    // A core that has yet to take its turn is still at `from`.
    invariant cores.is_sound() and cores.common.today() == until
    invariant 0 <= kept <= index and count <= awake.size and awake[index..count] == listed[index..]
    invariant every core in awake[..kept] { core < cores.states.size }
    invariant every state in cores.states {
      turns_left = listed[index..].count_of(state.index)
      awake[..kept].count_of(state.index) + turns_left == Int(state.is_awake)
        and (state.is_awake or not state.is_busy())
        and state.has_ended_by(if turns_left > 0 { from } else { until })
    }

    invariant every letter in cores.common.inboxes.waiting {
      core = core_of(letter.context)
      cores.states[core].chance_for(letter)
        >= if listed[index..].count_of(core) > 0 { from } else { until }
    }

    spec done = awake[..kept]
    prove listed[index..] == [awake[index]] + listed[index + 1..]
    edit state = cores.states[awake[index]]
    state.is_awake = take_turn(edit cores.common, edit state, edit cores.frames, setup, from, until)
    awake[kept] = state.index
    kept += Int(state.is_awake)
    prove awake[..kept] == if state.is_awake { done + [state.index] } else { done }
  }

  @awake_count = kept
  cores.common.tally.turns += count
}

// A stretch of cycles in which a core runs its handler of one priority.
type Stretch { priority: Priority, from: Cycle, until: Cycle }

// The dispatch rule. Each priority is ready from the cycle in which its first message arrives, or
// at once if it has a handler.
inline fn next_stretch(now: Cycle, normal_ready: Cycle, urgent_ready: Cycle) -> Stretch {
  // Nothing runs before it's ready, and the core isn't idle while anything is.
  claim result.from >= if result.priority == :urgent { urgent_ready } else { normal_ready }
  claim result.from == max(now, min(normal_ready, urgent_ready))

  // A normal handler runs only until an urgent one is ready, and nothing interrupts that.
  claim if result.priority == :normal {
    result.from < result.until and result.until == urgent_ready
  }

  claim if result.priority == :urgent { result.until == end_of_time }

  from = max(now, min(normal_ready, urgent_ready))
  if urgent_ready <= from {
    Stretch { priority: :urgent, from, until: end_of_time }
  } else {
    Stretch { priority: :normal, from, until: urgent_ready }
  }
}

// Returns whether the core still has a handler or a queued message.
inline fn take_turn(
  edit common: Common,
  edit state: State,
  edit frames: [Frame],
  setup: Setup,
  from: Cycle,
  until: Cycle,
) -> Bool {
  proved require common.is_in_turn(state, setup.delays.links, from, until)
    and from <= until < end_of_time
  proved require state.is_on_time(from, common.inboxes.waiting) and state.has_ended_by(from)
  claim common.is_sound() and common.owns(state) and common.spares_all_but(state.index, old common)
  claim state.is_on_time(until, common.inboxes.waiting) and state.has_ended_by(until)
  claim state.index == old state.index and (result or not state.is_busy())

  var now = from
  loop {
    invariant state.is_on_time(now, common.inboxes.waiting) and state.has_ended_by(now)
    invariant state.index == old state.index and from <= now <= until

    proof queues_show_earliest(common, state)
    normal_ready = ready_from(common, state, :normal)

    // The usual case is written apart, so that it's compiled for one priority.
    if not state.has_work(:urgent) {
      stretch = next_stretch(now, normal_ready, end_of_time)
      if stretch.from >= until { return stretch.from != end_of_time }
      now = run_stretch(edit common, edit state, edit frames, setup, :normal, stretch.from, until)
    } else {
      stretch = next_stretch(now, normal_ready, ready_from(common, state, :urgent))
      if stretch.from >= until { return true }
      stop = min(stretch.until, until)
      now = run_stretch(
        edit common,
        edit state,
        edit frames,
        setup,
        stretch.priority,
        stretch.from,
        stop,
      )
    }
  }
}

// Starts a handler if there's none of this priority, and runs it. Returns the cycle that it
// reached.
inline fn run_stretch(
  edit common: Common,
  edit state: State,
  edit frames: [Frame],
  setup: Setup,
  priority: Priority,
  from: Cycle,
  until: Cycle,
) -> Cycle {
  proved require common.is_in_turn(state, setup.delays.links, from, until) and from < until
  proved require state.is_on_time(from, common.inboxes.waiting) and state.has_ended_by(from)
  proved require state.has_handler[Int(priority)] or common.is_next(state, priority, from)

  // A normal handler stops by the cycle in which an urgent message arrives.
  proved require priority == :urgent
    or (not state.has_handler[Int(Priority.urgent)]
      and until <= common.inboxes.front_of(state.queues[Int(Priority.urgent)]))
  claim common.is_sound() and common.owns(state) and common.spares_all_but(state.index, old common)
  claim state.is_on_time(result, common.inboxes.waiting) and state.has_ended_by(result)
  claim state.index == old state.index and from <= result <= until

  edit frame = frames[context_of(state.index, priority)]
  if not state.has_handler[Int(priority)] {
    interpreter.start(edit frame, setup, common.start_first(edit state, setup, priority, from))
  }

  proof queues_show_earliest(common, state)
  (now, _) = interpreter.run(
    edit common,
    edit state,
    edit frame,
    setup,
    priority,
    from,
    until,
    is_alone: false,
  )

  common.tally.turn_instructions += now - from
  common.busy_until = max(common.busy_until, now)
  now
}

inline fn ready_from(common: Common, state: State, priority: Priority) -> Cycle {
  if state.has_handler[Int(priority)] { return 0 }
  common.inboxes.first_arrival(state.queues[Int(priority)])
}
