// The cores that one host thread advances. Groups share nothing but the mail between windows.

import ./calendar { Cycle, end_of_time }
import ./core { Core, Cores, Setup }
import ./inbox { Message }
import ./links { Delay }
import ./report { Fault }
import ./turns { Turns }

// What one group sent in one window, with a list for each group that it's going to.
pub type Mail = List<List<Message>>

// How the cores are divided: into runs of consecutive numbers, whose sizes differ by at most one.
pub type Layout { pub readonly group_count: Size, group_of: List<u8> }

pub fn Layout.new(core_count: Size, group_count: Size) -> Layout {
  require 1 <= group_count <= core_count

  group_of = List.filled_by(core_count, id => u8(id * group_count / core_count))
  Layout { group_count, group_of }
}

pub fn Layout.empty_mail(self) -> Mail { List.filled(@group_count, []) }

pub fn Layout.first_core(self, group: Int) -> Int {
  @group_of.partition_point(each => each < group)
}

// A turn is no longer than this, even if every delay is. That bounds the search for the place of a
// message that a core sends itself.
const longest_turn = 128

pub type Group {
  index: Size,
  cores: Cores,
  turns: Turns,
  // Its cores have run every cycle before this one.
  clock: Cycle,
  outgoing: Mail,
  // The first cycle in which one of these cores is busy, or a message that they just sent arrives.
  pub readonly next_event: Cycle,
}

pub fn Group.new(
  index: Size,
  layout: Layout,
  take members: List<Core>,
  setup: Setup,
  now: Cycle,
) -> Group {
  cores = Cores(u16(layout.first_core(index)), members, setup, now)
  turns = Turns(cores)
  Group { index, cores, turns, clock: now, outgoing: layout.empty_mail(), next_event: now }
}

pub fn Group.into_members(take self) -> List<Core> { (take @cores).into_members() }

pub fn Group.fault(self) -> Fault? { @cores.fault }

pub fn Group.busy_until(self) -> Cycle { @cores.busy_until }

// Gives these cores their share of what every group sent in the last window.
pub fn Group.collect(edit self, posted: [Mail]) {
  for mail in posted {
    for message in mail[@index] { @cores.inboxes.add(message) }
  }
}

// Runs these cores through every cycle before `until`. After a fault they all still run through its
// cycle, so that the fault which is reported doesn't depend on which ran first.
pub fn Group.advance(edit self, setup: Setup, layout: Layout, until: Cycle) {
  if layout.group_count > 1 { @cores.outbox_from = until }
  turn = min(setup.delays.links.shortest_delay, longest_turn)
  var now = @next_busy_cycle()
  while now < until and @cores.fault is none {
    @clock = window_end(now, turn, until)
    @turns.advance(edit @cores, setup, now, @clock)
    now = @next_busy_cycle()
  }

  for message in @cores.outbox {
    now = min(now, message.arrival)
    @outgoing[layout.group_of[message.receiver]].push(message)
  }

  @cores.outbox.clear()
  @next_event = now
}

inline fn Group.next_busy_cycle(self) -> Cycle {
  if @turns.is_idle() { @cores.inboxes.next_delivery() } else { @clock }
}

// Puts what was just sent in the place of the last window's mail, which every group has collected.
pub fn Group.post(edit self, edit slot: Mail) {
  swap(edit @outgoing, edit slot)
  for edit collected in @outgoing { collected.clear() }
}

// The cycle after the last one of the window that begins at `start`.
pub fn window_end(start: Cycle, shortest_delay: Delay, limit: Cycle) -> Cycle {
  require start < limit
  claim start < result <= limit and result - start <= shortest_delay

  min(start + shortest_delay, limit)
}
