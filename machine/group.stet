// The cores that one host thread advances. Groups share nothing but the mail between windows.

import ./calendar { Cycle, end_of_time }
import ./core { Core, Cores, Setup, only_blocked_are_due }
import ./inbox { Message, context_of, letter_of }
import ./layout { Layout }
import ./ledger { Ledger }
import ./lockstep { Lockstep }
import ./recording { Recording, Starts }
import ./report { Fault }
import ./tally { Tally, Workload }
import ./turns { Turns, turn_length }

// What one group sent in one window, with a list for each group that it's going to.
pub type Mail = List<List<Message>>

pub fn empty_mail(layout: Layout) -> Mail { List.filled(layout.group_count, []) }

pub spec fn is_blank(mail: Mail) -> Bool {
  every list in mail { list.size == 0 }
}

// Whether each message is in the list for its receiver's group, and none arrives before this cycle.
pub spec fn is_in_time(mail: Mail, layout: Layout, cycle: Int) -> Bool {
  every index, list in mail {
    every message in list {
      message.arrival >= cycle
        and message.receiver < layout.group_of.size
        and layout.group_of[message.receiver] == index
    }
  }
}

// All the groups' outboxes together keep storage for about this many messages between windows, and
// so does their mail. Otherwise each list would keep enough for the most that it ever held.
const kept_storage = 1 << 17

// Empties one of `list_count` lists that share that storage.
fn recycle(edit list: List<Message>, list_count: Int) {
  claim list.size == 0

  if list.size * list_count > kept_storage { list = [] } else { list.clear() }
}

const most_patience = 256

// Changing engines goes through every core and every instruction, and moving a core is about 20 of
// effort. A stint has ten times that for each, so changes take a small part of a run.
const stint_effort = 200

// What each core and each message adds to a group's footprint, in bytes. A core's is about that of
// its state and its two frames.
const core_footprint = 200
const message_footprint = 40

type Engine = turns(Turns) | lockstep(Lockstep)

pub type Group {
  index: Size,
  cores: Cores,
  engine: Engine,
  // Lockstep is tried less often each time that it turns out to be slower.
  patience: Int = 1,
  // Its cores have run every cycle before this one.
  clock: Cycle,
  outgoing: Mail,
  // What it has done since this was last cleared.
  pub workload: Workload = Workload {},
  // The first cycle in which one of these cores is busy, or a message that they just sent arrives.
  pub readonly next_event: Cycle,
}

spec fn Group.is_sound(self) -> Bool {
  @cores.is_at(@clock) and match @engine {
    :turns(turns) => turns.lists(@cores.states)
    :lockstep(lockstep) => lockstep.lists(@cores.states)
  }
}

// Whether it has just the cores that the layout gives the group of this index.
pub spec fn Group.fits(self, layout: Layout, index: Int) -> Bool {
  @index == index
    and every id, group in layout.group_of { @cores.common.has_core(id) == (group == index) }
    and if layout.group_count == 1 {
      @cores.common.outbox_from == end_of_time
    } else {
      @cores.common.outbox.size == 0
    }
}

// Whether it hasn't run this cycle or any later one, and has nothing to start before it.
pub spec fn Group.waits_for(self, cycle: Int) -> Bool {
  @is_sound() and @clock <= cycle and @cores.is_on_time(cycle)
}

// Whether it has run no further than `until`, and has nothing to start before its `next_event`.
pub spec fn Group.has_stopped_by(self, until: Int) -> Bool {
  @is_sound() and @clock <= until and @cores.is_on_time(@next_event)
}

// Whether this message is waiting for one of its cores.
pub spec fn Group.holds(self, message: Message) -> Bool {
  common = @cores.common
  common.has_core(message.receiver)
    and common.first_core <= message.receiver
    and common.inboxes.waiting.has(
      letter_of(context_of(message.receiver - common.first_core, message.priority), message)
    )
}

pub spec fn Group.mail(self) -> Mail { @outgoing }

pub fn Group.new(
  index: Size,
  layout: Layout,
  take members: List<Core>,
  setup: Setup,
  now: Cycle,
) -> Group {
  proved require members.size == layout.first_core(index + 1) - layout.first_core(index)
  claim result.fits(layout, index) and result.waits_for(now) and is_blank(result.mail())

  Group.of(Cores(u16(layout.first_core(index)), members, setup, now), index, layout, now)
}

fn Group.of(take cores: Cores, index: Size, layout: Layout, now: Cycle) -> Group {
  proved require cores.is_at(now)

  engine = Engine.turns(Turns(edit cores))
  Group { index, cores, engine, clock: now, outgoing: empty_mail(layout), next_event: now }
}

pub fn Group.into_cores(take self) -> Cores {
  proved require @is_sound()
  claim result.is_sound() and result.states.size == old @cores.states.size

  if edit @engine is :lockstep(lockstep) { lockstep.finish(edit @cores, @clock) }
  take @cores
}

pub fn Group.fault(self) -> Fault? { @cores.common.fault }

// The messages that it holds for its own cores.
pub fn Group.pending(self) -> Int { @cores.common.inboxes.size }

pub fn Group.ledger(self) -> read Ledger { @cores.common.ledger }

// How many recorded starts it holds.
pub fn Group.recorded(self) -> Int { @cores.common.starts.size }

// Gives up its cores' recorded starts, until they're put back.
pub fn Group.take_starts(edit self) -> List<Starts> {
  replace(edit @cores.common.starts, Recording([])).into_lists()
}

pub fn Group.put_starts(edit self, take lists: List<Starts>) {
  @cores.common.starts = Recording(lists)
}

// Says how its messages are watched in the window that begins at `from`.
pub fn Group.prepare(edit self, most_messages: Int, keeps_ledger: Bool, from: Cycle) {
  @cores.common.most_messages = most_messages
  @cores.common.ledger.reset(keeps_ledger, from)
}

// How many messages its inboxes have storage for.
pub fn Group.storage(self) -> Size { @cores.common.inboxes.peak_size() }

// Roughly the bytes that would be copied if these cores were put in other groups.
pub fn Group.footprint(self) -> Int {
  core_footprint * @cores.states.size
    + message_footprint * @storage()
    + @cores.common.memories.packed.size
    + 8 * @cores.common.handler_counts.size
}

// Whether compacting it would free more than it copied.
pub fn Group.is_mostly_spare(self) -> Bool {
  2 * message_footprint * (@storage() - @pending()) > @footprint()
}

// The same cores, with storage for just the messages that they have.
pub fn Group.compacted(take self, layout: Layout, setup: Setup, now: Cycle) -> Group {
  proved require @fits(layout, @index) and @waits_for(now)
  claim result.fits(layout, old @index) and result.waits_for(now) and is_blank(result.mail())

  (index, first_core) = (@index, @cores.common.first_core)
  Group.of(Cores(first_core, @into_cores().into_members(), setup, now), index, layout, now)
}

// Gives these cores their share of what every group sent in the last window.
pub fn Group.collect(edit self, posted: [Mail], _layout: Layout, _now: Cycle) {
  proved require @fits(_layout, @index) and @waits_for(_now)
  proved require every mail in posted { is_in_time(mail, _layout, _now) }
  claim @fits(_layout, @index) and @waits_for(_now)

  for mail in posted {
    invariant @waits_for(_now) and @cores.common.outbox == old @cores.common.outbox

    for message in mail[@index] { @cores.common.receive(message) }
  }
}

// Gives one of these cores a message from the host.
pub fn Group.admit(edit self, message: Message, _now: Cycle) {
  proved require @waits_for(_now) and @cores.common.has_core(message.receiver)

  // Rule 2: none of them has run the cycle in which it arrives.
  proved require message.arrival >= _now
  claim @waits_for(_now) and @cores.common.outbox == old @cores.common.outbox
  claim @pending() == (old self).pending() + 1 and @holds(message)
  claim every other: Message {
    if (old self).holds(other) { @holds(other) }
  }

  @cores.common.receive(message)
}

// Runs these cores through the cycles in `from..until`. After a fault they all still run through
// its cycle, so that the fault which is reported doesn't depend on which ran first.
pub fn Group.advance(edit self, setup: Setup, layout: Layout, from: Cycle, until: Cycle) {
  proved require layout.suits(setup.delays.links) and layout.group_count > 1
  proved require from < until <= from + layout.window and until < end_of_time
  proved require @fits(layout, @index) and @waits_for(from) and is_blank(@outgoing)
  claim @fits(layout, @index) and @has_stopped_by(until)
  claim @fault() is not none or @next_event >= until

  // Rule 4: nothing that it sent to another group arrives in this window.
  claim is_in_time(@outgoing, layout, max(until, @next_event))

  // A group that has been idle is behind.
  @cores.common.inboxes.skip_to(from)
  (@clock, @cores.common.outbox_from) = (from, until)
  prove @cores.common.is_sealed(setup.delays.links, from)
  @next_event = @next_busy_cycle()
  while @next_event < until and @cores.common.fault is none {
    // Nothing is sent before `from`, so nothing for another group arrives before `until`.
    invariant @has_stopped_by(until) and @clock >= from

    @run_stint(setup, until)
  }

  for message in @cores.common.outbox {
    @next_event = min(@next_event, message.arrival)
    @outgoing[layout.group_of[message.receiver]].push(message)
  }

  recycle(edit @cores.common.outbox, layout.group_count)
}

// Runs a group that has all the cores, and so needs no window, for a while.
pub fn Group.advance_alone(edit self, setup: Setup, _layout: Layout, limit: Cycle) {
  proved require _layout.suits(setup.delays.links) and _layout.group_count == 1
  proved require @fits(_layout, 0) and @is_sound() and @clock <= limit and limit < end_of_time
  claim @fits(_layout, 0) and @has_stopped_by(min(limit, @next_event))

  @run_stint(setup, limit)
}

// Runs up to `until`, or for long enough to judge the engine and to pay for changing it.
fn Group.run_stint(edit self, setup: Setup, until: Cycle) {
  proved require @is_sound()
    and @cores.may_run(setup.delays.links, @clock, until)
    and @clock <= until
  claim @has_stopped_by(min(until, @next_event)) and @clock >= old @clock

  patience = if @engine is :turns(_) { @patience } else { 1 }
  effort = stint_effort * patience * (@cores.states.size + setup.program.code.size)
  before = @cores.common.tally
  @clock = match edit @engine {
    :turns(turns) => turns.run(edit @cores, setup, @clock, until, effort)
    :lockstep(lockstep) => lockstep.run(edit @cores, setup, @clock, until, effort)
  }

  @next_event = @next_busy_cycle()
  @workload.effort += @cores.common.tally.divisible_effort() - before.divisible_effort()
  @workload.busy_cycles += @cores.common.tally.cycles - before.cycles
  @workload.crowding += @cores.common.intake.take_crowding()
  if @cores.common.tally.effort() >= effort and @cores.common.fault is none {
    @choose_engine(setup)
  }
}

fn Group.choose_engine(edit self, setup: Setup) {
  proved require @is_sound()
  claim @is_sound() and @cores.is_like(old @cores)

  tally = replace(edit @cores.common.tally, Tally {})
  if edit @engine is :lockstep(lockstep) and tally.beats_turns(turn_length(setup)) {
    lockstep.trim()
    @patience = 1
  } else if @engine is :lockstep(_) {
    @patience = min(2 * @patience, most_patience)
    @change_engine(setup)
  } else if tally.fills_vectors() {
    @change_engine(setup)
  }
}

pub fn Group.change_engine(edit self, setup: Setup) {
  proved require @is_sound()
  claim @is_sound() and @cores.is_like(old @cores)

  if edit @engine is :lockstep(lockstep) {
    lockstep.finish(edit @cores, @clock)
    @engine = :turns(Turns(edit @cores))
  } else {
    @engine = :lockstep(Lockstep(edit @cores, setup, @clock))
  }
}

fn Group.next_busy_cycle(self) -> Cycle {
  proved require @is_sound()
  claim result >= @clock and @cores.is_on_time(result)

  is_idle = match @engine {
    :turns(turns) => turns.is_idle()
    :lockstep(lockstep) => lockstep.is_idle()
  }

  proof if is_idle { only_blocked_are_due(@cores) }
  if is_idle { @cores.common.inboxes.next_arrival() } else { @clock }
}

// Puts what was just sent in the place of the last window's mail, which every group has collected.
pub fn Group.post(edit self, edit slot: Mail) {
  claim slot == old @outgoing and is_blank(@outgoing)

  swap(edit @outgoing, edit slot)
  for edit collected in @outgoing { recycle(edit collected, slot.size * slot.size) }
}
