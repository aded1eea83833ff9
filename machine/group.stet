// The cores that one host thread advances. Groups share nothing but the mail between windows.

import ./calendar { Cycle, end_of_time }
import ./core { Core, Cores, Setup }
import ./inbox { Message }
import ./layout { Layout }
import ./lockstep { Lockstep }
import ./report { Fault }
import ./tally { Tally, Workload }
import ./turns { Turns, turn_length }

// What one group sent in one window, with a list for each group that it's going to.
pub type Mail = List<List<Message>>

pub fn empty_mail(layout: Layout) -> Mail { List.filled(layout.group_count, []) }

const most_patience = 256

type Engine = turns(Turns) | lockstep(Lockstep)

pub type Group {
  index: Size,
  cores: Cores,
  engine: Engine,
  // Lockstep is tried less often each time that it turns out to be slower.
  patience: Int = 1,
  // Its cores have run every cycle before this one.
  clock: Cycle,
  outgoing: Mail,
  // What it has done since this was last cleared.
  pub workload: Workload = Workload {},
  // The first cycle in which one of these cores is busy, or a message that they just sent arrives.
  pub readonly next_event: Cycle,
}

pub fn Group.new(
  index: Size,
  layout: Layout,
  take members: List<Core>,
  setup: Setup,
  now: Cycle,
) -> Group {
  var cores = Cores(u16(layout.first_core(index)), members, setup, now)
  engine = Engine.turns(Turns(edit cores))
  Group { index, cores, engine, clock: now, outgoing: empty_mail(layout), next_event: now }
}

pub fn Group.into_cores(take self) -> Cores {
  if edit @engine is :lockstep(lockstep) { lockstep.finish(edit @cores, @clock) }
  take @cores
}

pub fn Group.fault(self) -> Fault? { @cores.common.fault }

// Roughly the bytes that would be copied if these cores were put in other groups.
pub fn Group.footprint(self) -> Int {
  200 * @cores.states.size
    + 40 * @cores.common.inboxes.peak_size()
    + @cores.common.memories.packed.size
    + 8 * @cores.common.handler_counts.size
}

// Gives these cores their share of what every group sent in the last window.
pub fn Group.collect(edit self, posted: [Mail]) {
  for mail in posted {
    for message in mail[@index] { @cores.common.receive(message) }
  }
}

// Runs these cores through every cycle before `until`. After a fault they all still run through its
// cycle, so that the fault which is reported doesn't depend on which ran first.
pub fn Group.advance(edit self, setup: Setup, layout: Layout, until: Cycle) {
  @cores.common.outbox_from = until
  @next_event = @next_busy_cycle()
  while @next_event < until and @cores.common.fault is none { @run_stint(setup, until) }
  for message in @cores.common.outbox {
    @next_event = min(@next_event, message.arrival)
    @outgoing[layout.group_of[message.receiver]].push(message)
  }

  @cores.common.outbox.clear()
}

// Runs up to `until`, or for long enough to judge the engine and to pay for changing it.
pub fn Group.run_stint(edit self, setup: Setup, until: Cycle) {
  patience = if @engine is :turns(_) { @patience } else { 1 }
  effort = 200 * patience * (@cores.states.size + setup.program.code.size)
  before = @cores.common.tally
  @clock = match edit @engine {
    :turns(turns) => turns.run(edit @cores, setup, @clock, until, effort)
    :lockstep(lockstep) => lockstep.run(edit @cores, setup, @clock, until, effort)
  }

  @next_event = @next_busy_cycle()
  @workload.effort += @cores.common.tally.divisible_effort() - before.divisible_effort()
  @workload.busy_cycles += @cores.common.tally.cycles - before.cycles
  if @cores.common.tally.effort() >= effort and @cores.common.fault is none {
    @choose_engine(setup)
  }
}

fn Group.choose_engine(edit self, setup: Setup) {
  tally = replace(edit @cores.common.tally, Tally {})
  if edit @engine is :lockstep(lockstep) and tally.beats_turns(turn_length(setup)) {
    lockstep.trim()
    @patience = 1
  } else if @engine is :lockstep(_) {
    @patience = min(2 * @patience, most_patience)
    @change_engine(setup)
  } else if tally.is_crowded() {
    @change_engine(setup)
  }
}

pub fn Group.change_engine(edit self, setup: Setup) {
  if edit @engine is :lockstep(lockstep) {
    lockstep.finish(edit @cores, @clock)
    @engine = :turns(Turns(edit @cores))
  } else {
    @engine = :lockstep(Lockstep(edit @cores, setup, @clock))
  }
}

fn Group.next_busy_cycle(self) -> Cycle {
  is_idle = match @engine {
    :turns(turns) => turns.is_idle()
    :lockstep(lockstep) => lockstep.is_idle()
  }

  if is_idle { @cores.common.inboxes.next_arrival() } else { @clock }
}

// Puts what was just sent in the place of the last window's mail, which every group has collected.
pub fn Group.post(edit self, edit slot: Mail) {
  swap(edit @outgoing, edit slot)
  for edit collected in @outgoing { collected.clear() }
}
