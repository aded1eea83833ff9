// The cores that one host thread advances. Groups share nothing but the mail between windows.

import ./calendar { Cycle, end_of_time }
import ./core { Core, Cores, Setup }
import ./inbox { Message }
import ./lockstep { Lockstep }
import ./report { Fault }
import ./tally { Tally }
import ./turns { Turns, turn_length }

// What one group sent in one window, with a list for each group that it's going to.
pub type Mail = List<List<Message>>

// How the cores are divided: into runs of consecutive numbers, whose sizes differ by at most one.
pub type Layout { pub readonly group_count: Size, group_of: List<u8> }

pub fn Layout.new(core_count: Size, group_count: Size) -> Layout {
  require 1 <= group_count <= core_count

  group_of = List.filled_by(core_count, id => u8(id * group_count / core_count))
  Layout { group_count, group_of }
}

pub fn Layout.empty_mail(self) -> Mail { List.filled(@group_count, []) }

pub fn Layout.first_core(self, group: Int) -> Int {
  @group_of.partition_point(each => each < group)
}

const most_patience = 256

type Engine = turns(Turns) | lockstep(Lockstep)

pub type Group {
  index: Size,
  cores: Cores,
  engine: Engine,
  // Lockstep is tried less often each time that it turns out to be slower.
  patience: Int = 1,
  // Its cores have run every cycle before this one.
  clock: Cycle,
  outgoing: Mail,
  // The first cycle in which one of these cores is busy, or a message that they just sent arrives.
  pub readonly next_event: Cycle,
}

pub fn Group.new(
  index: Size,
  layout: Layout,
  take members: List<Core>,
  setup: Setup,
  now: Cycle,
) -> Group {
  cores = Cores(u16(layout.first_core(index)), members, setup, now)
  engine = Engine.turns(Turns(cores))
  Group { index, cores, engine, clock: now, outgoing: layout.empty_mail(), next_event: now }
}

pub fn Group.into_members(take self) -> List<Core> {
  if edit @engine is :lockstep(lockstep) { lockstep.finish(edit @cores, @clock) }
  (take @cores).into_members()
}

pub fn Group.fault(self) -> Fault? { @cores.fault }

pub fn Group.busy_until(self) -> Cycle { @cores.busy_until }

// Gives these cores their share of what every group sent in the last window.
pub fn Group.collect(edit self, posted: [Mail]) {
  for mail in posted {
    for message in mail[@index] { @cores.inboxes.add(message) }
  }
}

// Runs these cores through every cycle before `until`. After a fault they all still run through its
// cycle, so that the fault which is reported doesn't depend on which ran first.
pub fn Group.advance(edit self, setup: Setup, layout: Layout, until: Cycle) {
  if layout.group_count > 1 { @cores.outbox_from = until }
  while @next_busy_cycle() < until and @cores.fault is none { @run_stint(setup, until) }

  var now = @next_busy_cycle()
  for message in @cores.outbox {
    now = min(now, message.arrival)
    @outgoing[layout.group_of[message.receiver]].push(message)
  }

  @cores.outbox.clear()
  @next_event = now
}

// Runs up to `until`, or for long enough to judge the engine and to pay for changing it.
fn Group.run_stint(edit self, setup: Setup, until: Cycle) {
  patience = if @engine is :turns(_) { @patience } else { 1 }
  effort = 200 * patience * (@cores.count() + setup.program.code.size)
  @clock = match edit @engine {
    :turns(turns) => turns.run(edit @cores, setup, @clock, until, effort)
    :lockstep(lockstep) => lockstep.run(edit @cores, setup, @clock, until, effort)
  }

  if @cores.tally.effort() >= effort and @cores.fault is none { @choose_engine(setup) }
}

fn Group.choose_engine(edit self, setup: Setup) {
  tally = replace(edit @cores.tally, Tally {})
  if edit @engine is :lockstep(lockstep) and tally.beats_turns(turn_length(setup)) {
    lockstep.trim()
    @patience = 1
  } else if @engine is :lockstep(_) {
    @patience = min(2 * @patience, most_patience)
    @change_engine(setup)
  } else if tally.is_crowded() {
    @change_engine(setup)
  }
}

pub fn Group.change_engine(edit self, setup: Setup) {
  if edit @engine is :lockstep(lockstep) {
    lockstep.finish(edit @cores, @clock)
    @engine = :turns(Turns(@cores))
  } else {
    @engine = :lockstep(Lockstep(edit @cores, setup, @clock))
  }
}

fn Group.next_busy_cycle(self) -> Cycle {
  is_idle = match @engine {
    :turns(turns) => turns.is_idle()
    :lockstep(lockstep) => lockstep.is_idle()
  }

  if is_idle { @cores.inboxes.next_delivery() } else { @clock }
}

// Puts what was just sent in the place of the last window's mail, which every group has collected.
pub fn Group.post(edit self, edit slot: Mail) {
  swap(edit @outgoing, edit slot)
  for edit collected in @outgoing { collected.clear() }
}
