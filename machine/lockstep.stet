// Advances a group's cores together, a cycle at a time, and runs each instruction once for all the
// cores that are at it. This suits a machine in which many cores are busy with the same code.

part lockstep_dispatch, lockstep_steps

import ./block { Block, compare, compute, lane_count }
import ./calendar { Cycle }
import ./cohorts { Cohorts, longest_wait }
import ./core { Cores, Frame, Setup, Common, State, compose }
import ./inbox { Context, Priority, context_of, core_of, level_of, priority_of }
import ./instruction { Instruction }
import ./liveness { each_register }
import ./program { Program }
import ./turns { window_end }

pub type Lockstep {
  // Every handler that's running. One that has been interrupted is in its context's frame.
  //
  // While a handler is here, the cycle in which it came is subtracted from its core's `cycles`.
  cohorts: Cohorts,
  // The first `ready_count` of these may start or resume a handler in the next cycle.
  ready: List<Context>,
  ready_count: Size = 0,
  // Whether each instruction can be reached in more ways than from the one before it.
  is_meeting_place: List<Bool>,
  // Scratch space for one cycle.
  running: List<u32> = [],
  switches: List<Context>,
  scratch: block.Scratch,
}

// Takes over cores that have run every cycle before `now`, and been given no later message.
pub fn Lockstep.new(edit cores: Cores, setup: Setup, now: Cycle) -> Lockstep {
  require cores.common.inboxes.calendar.today == now

  // The spare item of `ready` lets a context be added without a branch.
  var lockstep = Lockstep {
    cohorts: Cohorts(cores.states.size, setup.live),
    ready: List.filled(cores.frames.size + 1, 0),
    is_meeting_place: meeting_places(setup.program),
    switches: List.filled(cores.frames.size + 1, 0),
    scratch: block.Scratch(cores.states.size),
  }

  for edit state in cores.states {
    var is_interrupted = false
    for priority in [Priority.urgent, :normal] {
      if state.has_handler[Int(priority)] {
        if not is_interrupted { lockstep.resume(edit state, cores.frames, priority, now) }
        is_interrupted = true
      } else if state.has_work(priority) {
        lockstep.ready[lockstep.ready_count] = context_of(state.index, priority)
        lockstep.ready_count += 1
      }
    }
  }

  lockstep
}

fn meeting_places(program: Program) -> List<Bool> {
  var places = List.filled(program.code.size, false)
  for entry in program.entries { places[entry] = true }
  for step in program.code {
    if step.has(:target) { places[step.number] = true }
  }

  places
}

// Puts every handler back in its context's frame.
pub fn Lockstep.finish(edit self, edit cores: Cores, now: Cycle) {
  @cohorts.gather(now)
  for edit state in cores.states {
    for priority in Priority.all {
      if state.is_in_cohort[Int(priority)] {
        @suspend(edit state, edit cores.frames, priority, now)
      }
    }
  }
}

pub fn Lockstep.is_idle(self) -> Bool { @cohorts.is_empty() and @ready_count == 0 }

pub fn Lockstep.trim(edit self) { @cohorts.trim() }

// Runs as `Turns.run` does.
pub fn Lockstep.run(
  edit self,
  edit cores: Cores,
  setup: Setup,
  from: Cycle,
  until: Cycle,
  effort: Int,
) -> Cycle {
  stride = min(setup.delays.links.shortest_delay, longest_wait)
  var clock = from, last = until
  loop {
    now = if @is_idle() { cores.common.inboxes.next_arrival() } else { clock }
    if now >= last { return clock }

    @cohorts.gather(now)
    if not cores.common.inboxes.pass_if_empty(now) { @deliver(edit cores, now) }
    if @ready_count > 0 { @dispatch(edit cores, setup, now) }

    // A cohort may go on through a window, unless one of its handlers might be interrupted in it.
    horizon = window_end(now, if cores.common.last_urgent_arrival > now { 1 } else { stride }, last)
    @run_cohorts(edit cores, setup, now, horizon)
    clock = now + 1
    cores.common.tally.cycles += 1
    cores.common.tally.moves += replace(edit @cohorts.moves, 0)

    // Before it stops, the cohorts that are behind catch up with those that went on.
    if cores.common.tally.effort() >= effort or cores.common.fault is not none {
      last = min(last, now + stride)
    }
  }
}
