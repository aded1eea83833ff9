// Advances a group's cores together, a cycle at a time, and runs each instruction once for all the
// cores that are at it. This suits a machine in which many cores are busy with the same code.

part lockstep_dispatch, lockstep_steps

import ./block { Block, compare, compute, lane_count }
import ./calendar { Cycle, end_of_time, span_end }
import ./cohorts { Cohorts, longest_wait }
import ./core {
  Cores, Frame, Setup, Common, State, are_alike, compose, only_blocked_are_due,
  queues_show_earliest,
}
import ./inbox { Context, Message, Priority, context_of, core_of, level_of, priority_of }
import ./instruction { Instruction }
import ./links { Links }
import ./liveness { each_register }
import ./program { Program }

pub type Lockstep {
  // Every handler that's running. One that has been interrupted is in its context's frame.
  //
  // While a handler is here, the cycle in which it came is subtracted from its core's `cycles`.
  cohorts: Cohorts,
  // The first `ready_count` of these may start or resume a handler in the next cycle.
  ready: List<Context>,
  ready_count: Size = 0,
  // Whether each instruction can be reached in more ways than from the one before it.
  is_meeting_place: List<Bool>,
  // Scratch space for one cycle.
  running: List<u32> = [],
  switches: List<Context>,
  scratch: block.Scratch,
}

// Each context that should start a handler in the next cycle is listed as ready.
pub spec fn Lockstep.lists(self, states: [State]) -> Bool {
  @ready_count <= @ready.size and are_ready(@ready[..@ready_count], states)
}

spec fn are_ready(listed: [Context], states: [State]) -> Bool {
  every state in states {
    is_listed(listed, state, :normal) and is_listed(listed, state, :urgent)
  }
}

spec fn is_listed(listed: [Context], state: State, priority: Priority) -> Bool {
  not state.wants_start(priority) or listed.has(context_of(state.index, priority))
}

// Rule 4 for cohorts, which may run from the cycle `now` up to `horizon`: no urgent message that's
// on its way arrives in between, and no core can send another any message that does.
spec fn may_run_ahead(common: Common, network: Links, now: Int, horizon: Int) -> Bool {
  now < horizon <= min(now + network.shortest_delay, common.outbox_from)
    and every letter in common.inboxes.waiting {
      priority_of(letter.context) == :normal or letter.arrival <= now or letter.arrival >= horizon
    }
}

// Whether the handlers of the cycle `now` have started.
spec fn Lockstep.has_dispatched(self, cores: Cores, network: Links, now: Int) -> Bool {
  cores.is_at(now + 1) and cores.common.is_sealed(network, now) and @lists(cores.states)
}

// Takes over cores that have run every cycle before `now`, and been given no later message.
pub fn Lockstep.new(edit cores: Cores, setup: Setup, now: Cycle) -> Lockstep {
  require cores.common.inboxes.calendar.today == now
  claim are_alike(cores.states, old cores.states) and result.lists(cores.states)

  // The spare item of `ready` lets a context be added without a branch.
  var lockstep = Lockstep {
    cohorts: Cohorts(cores.states.size, setup.live),
    ready: List.filled(cores.frames.size + 1, 0),
    is_meeting_place: meeting_places(setup.program),
    switches: List.filled(cores.frames.size + 1, 0),
    scratch: block.Scratch(cores.states.size),
  }

  for index, edit state in cores.states {
    invariant are_alike(cores.states, old cores.states) and lockstep.lists(cores.states[..index])

    lockstep.take_over(edit state, cores.frames, now)
  }

  lockstep
}

fn Lockstep.take_over(edit self, edit state: State, frames: [Frame], now: Cycle) {
  proved require @ready_count <= @ready.size
  claim state.is_like(old state) and @lists([state])
  claim every context in old @ready[..@ready_count] { @ready[..@ready_count].has(context) }

  if state.has_handler[Int(Priority.urgent)] {
    @resume(edit state, frames, :urgent, now)
  } else if state.has_handler[Int(Priority.normal)] {
    @resume(edit state, frames, :normal, now)
  }

  for priority in [Priority.urgent, :normal] {
    if state.has_work(priority) and not state.has_handler[Int(priority)] {
      add_if(true, edit @ready, edit @ready_count, context_of(state.index, priority))
    }
  }
}

// Adds a context after the first `count` of a list, or doesn't, without a branch.
inline fn add_if(is_wanted: Bool, edit list: [Context], edit count: Size, context: Context) {
  claim count <= list.size
    and list[..count] == (old list)[..old count] + if is_wanted { [context] } else { [] }
  claim count == old count + Int(is_wanted) and list == (old list).with_item_at(old count, context)

  list[count] = context
  count += Int(is_wanted)
}

fn meeting_places(program: Program) -> List<Bool> {
  var places = List.filled(program.code.size, false)
  for entry in program.entries { places[entry] = true }
  for step in program.code {
    if step.has(:target) { places[step.number] = true }
  }

  places
}

// Puts every handler back in its context's frame.
pub fn Lockstep.finish(edit self, edit cores: Cores, now: Cycle) {
  claim are_alike(cores.states, old cores.states)

  @cohorts.gather(now)
  for edit state in cores.states {
    for priority in Priority.all {
      if state.is_in_cohort[Int(priority)] {
        @suspend(edit state, edit cores.frames, priority, now)
      }
    }
  }
}

pub fn Lockstep.is_idle(self) -> Bool { @cohorts.is_empty() and @ready_count == 0 }

pub fn Lockstep.trim(edit self) { @cohorts.trim() }

// Runs as `Turns.run` does.
pub fn Lockstep.run(
  edit self,
  edit cores: Cores,
  setup: Setup,
  from: Cycle,
  until: Cycle,
  effort: Int,
) -> Cycle {
  proved require cores.may_run(setup.delays.links, from, until) and @lists(cores.states)
  claim cores.is_at(result) and @lists(cores.states) and from <= result <= max(from, until)

  stride = min(setup.delays.links.shortest_delay, longest_wait)
  var clock = from, last = until
  loop {
    invariant cores.is_at(clock)
      and @lists(cores.states)
      and from <= clock <= max(from, until)
      and last <= until

    proof if @is_idle() { only_blocked_are_due(cores) }

    now = if @is_idle() { cores.common.inboxes.next_arrival() } else { clock }
    if now >= last { return clock }

    @cohorts.gather(now)
    if not cores.common.inboxes.pass_if_empty(now) { @deliver(edit cores, now) }
    prove cores.is_sound()
      and cores.is_on_time(now)
      and cores.has_ended_by(now)
      and @lists(cores.states)
    if @ready_count > 0 { @dispatch(edit cores, setup, now) }
    proof only_blocked_are_due(cores)

    // A cohort may run a whole stride ahead, unless one of its handlers might be interrupted in it.
    horizon = span_end(now, if cores.common.last_urgent_arrival > now { 1 } else { stride }, last)
    @run_cohorts(edit cores, setup, now, horizon)
    clock = now + 1
    cores.common.tally.cycles += 1
    cores.common.tally.moves += replace(edit @cohorts.moves, 0)

    // Before it stops, the cohorts that are behind catch up with those that went on.
    if cores.common.tally.effort() >= effort
        or cores.common.fault is not none
        or cores.common.needs_counting() {
      last = min(last, now + stride)
    }
  }
}
