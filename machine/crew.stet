// Advances groups of cores on the host's threads, one window of cycles at a time.
//
// A window starts at the first cycle in which any core is busy, and is no longer than the shortest
// delay from one group to another. So nothing that they send each other in a window can arrive in
// it, and they can run through it in any order. Messages change hands between windows.
//
// Between windows, `prepare_window` also drops old starts, frees spare storage and gives the groups
// the host's messages. No window goes past one of those that they lack.

import ./calendar { Cycle, end_of_time, span_end }
import ./core { Core, Cores, Setup }
import ./group { Group, Mail, is_blank, is_in_time }
import ./input { Input }
import ./layout { Layout }
import ./ledger { Ledger }
import ./links { Links }
import ./memory
import ./recording { StartCount, Starts }
import ./report { CoreReport, Fault, Report, ending_of, has_right_ending }
import ./trace { Trace }
import ./turns { turn_length }

// A host message is handed to its group up to this many cycles early. With fewer, windows would be
// cut short. With more, it wouldn't fit in a lap of the calendar, and an urgent one would keep
// cohorts from running ahead for longer.
const host_lead = 1000

// Storage for this many messages isn't worth looking at in every window.
const trifling_storage = 100_000

pub type Crew {
  pub readonly layout: Layout,
  pub groups: List<Group>,
  // What each group sent in the last window.
  posted: List<Mail>,
  pub readonly trace: Trace,
  // The next cycle in which any core is busy, or `end_of_time` if the run has finished.
  pub readonly next_event: Cycle,
  // How many messages have been sent, start a core or have come from the host, and haven't had
  // their handlers started.
  pub readonly pending: Int = 0,
  // The most host messages that can arrive in the next window.
  pub readonly host_surge: Int = 0,
  // The most messages that have been pending between two windows.
  peak_pending: Int = 0,
}

// What holds between windows: no group has run the cycle `next_event`, none has anything to start
// before it, and no message that has yet to change hands arrives before it, even from the host.
spec fn Crew.is_between_windows(self) -> Bool {
  @groups.size == @layout.group_count
    and @posted.size == @groups.size
    and @next_event <= @trace.next_arrival()
    and every index, each in @groups {
      each.fits(@layout, index) and each.waits_for(@next_event) and is_blank(each.mail())
    }
    and every mail in @posted {
      is_in_time(mail, @layout, @next_event) and (@groups.size > 1 or is_blank(mail))
    }
}

pub spec fn Crew.is_sound(self, network: Links) -> Bool {
  @layout.suits(network) and @is_between_windows()
}

// Whether, between windows, no group has run this cycle or a later one.
pub spec fn Crew.has_stopped_by(self, limit: Int) -> Bool {
  @next_event <= limit or every each in @groups { each.has_stopped_by(limit) }
}

// A machine in its first cycle. The input has to have been checked.
pub fn Crew.new(take layout: Layout, setup: Setup, input: Input = Input {}) -> Crew {
  proved require layout.suits(setup.delays.links)
  claim result.is_sound(setup.delays.links)

  var cores = List.filled_by(setup.core_count, id => Core(u16(id), setup.program))
  for load in input.loads {
    memory.write(edit cores[load.core].report.memory, setup.memory_size, load.address, load.bytes)
  }

  Crew.of(cores, Trace(input.messages, setup.core_count), layout, setup, 0)
}

// Takes cores that have run every cycle before `now`.
fn Crew.of(
  take cores: List<Core>,
  take trace: Trace,
  take layout: Layout,
  setup: Setup,
  now: Cycle,
) -> Crew {
  require cores.size == layout.group_of.size
  proved require layout.suits(setup.delays.links) and now <= trace.next_arrival()
  claim result.is_sound(setup.delays.links) and result.next_event == now

  var groups = List<Group>()
  for index in reverse 0..layout.group_count {
    invariant cores.size == layout.first_core(index) and groups.size == layout.group_count - index
    invariant every done, each in groups {
      each.fits(layout, layout.group_count - 1 - done)
        and each.waits_for(now)
        and is_blank(each.mail())
    }

    members = if index == 0 { cores.take() } else { cores.split_off(layout.first_core(index)) }
    groups.push(Group(index, layout, members, setup, now))
  }

  groups.reverse()
  posted = List.filled(layout.group_count, group.empty_mail(layout))
  var team = Crew { layout, groups, posted, trace, next_event: now }
  team.count_messages()
  team
}

// The most messages that the cores can send before a group can be stopped. One that has all
// the cores can stop after any turn, and others have to finish their window.
pub fn Crew.largest_surge(self, setup: Setup) -> Int {
  Int(setup.core_count) * if @groups.size == 1 { turn_length(setup) } else { @layout.window }
}

// Runs one window, which ends by `limit`. A group that has all the cores needs none, and runs for a
// while instead. It also stops once it holds more than `most_messages`.
pub fn Crew.advance(edit self, setup: Setup, limit: Cycle, most_messages: Int = Int.max_value())
    fails Fault {
  proved require @is_sound(setup.delays.links) and @next_event < limit < end_of_time
  claim if succeeds { @is_sound(setup.delays.links) and @has_stopped_by(limit) }
  claim fails == @groups.any(each => each.fault() is not none)

  @prepare_window(setup, most_messages, keeps_ledger: false)
  @run_window(setup, limit)
}

// The same, but it returns the window's sends and starts, and any fault. A host message counts as
// sent when it arrives. After a fault, the ledger is only right for the cycles before the fault's.
pub fn Crew.advance_with_ledger(
  edit self,
  setup: Setup,
  limit: Cycle,
  most_messages: Int = Int.max_value(),
) -> (Ledger, Fault?) {
  proved require @is_sound(setup.delays.links) and @next_event < limit < end_of_time
  claim if result.1 is none { @is_sound(setup.delays.links) and @has_stopped_by(limit) }
  claim (result.1 is not none) == @groups.any(each => each.fault() is not none)

  var whole = Ledger(is_open: true, from: @next_event), fault: Fault? = none
  @prepare_window(setup, most_messages, keeps_ledger: true)
  @run_window(setup, limit) catch found { fault = found }
  for message in @trace.between(whole.from, @next_event) { whole.note_sends(message.arrival, 1) }
  for each in @groups { whole.add(each.ledger()) }
  (whole, fault)
}

// All that one thread does for the groups before a window.
fn Crew.prepare_window(edit self, setup: Setup, most_messages: Int, keeps_ledger: Bool) {
  proved require @is_between_windows()
  claim @is_between_windows() and @next_event < @trace.next_arrival()

  @limit_starts(setup)
  @admit_host_messages()
  @free_spare_storage(setup)

  // This comes last, since a group that has been compacted is a new one.
  most_each = if @groups.size == 1 { most_messages } else { Int.max_value() }
  for edit each in @groups { each.prepare(most_each, keeps_ledger, @next_event) }
}

// Gives the groups the host messages that arrive soon.
fn Crew.admit_host_messages(edit self) {
  proved require @is_between_windows()
  claim @is_between_windows() and @next_event < @trace.next_arrival()

  // Each message that leaves the trace goes to its core's group, and nothing else does.
  claim every message in @trace.messages[old @trace.handed..@trace.handed] {
    any each in @groups { each.holds(message) }
  }

  claim @groups.sum(each => each.pending()) - @trace.handed
    == old (@groups.sum(each => each.pending()) - @trace.handed)

  first = @trace.handed
  @trace.hand_out(@next_event + host_lead)

  // The calendar gives out the newest of a cycle's messages first, so these then need no sorting.
  for index in reverse first..@trace.handed {
    invariant @is_between_windows()
    invariant every message in @trace.messages[index..@trace.handed] {
      any each in @groups { each.holds(message) }
    }

    message = @trace.messages[index]
    @groups[@layout.group_of[message.receiver]].admit(message, @next_event)
  }
}

// Each group only keeps its own starts near `max_starts`, so many groups would hold many times
// that.
fn Crew.limit_starts(edit self, setup: Setup) {
  proved require @is_between_windows()
  claim @is_between_windows()

  limit = setup.max_starts else return
  if @groups.sum(each => each.recorded()) > recording.most_held(limit, setup.core_count) {
    @keep_latest_starts(limit)
  }
}

// Drops all but the latest `limit` of the whole machine's recorded starts.
fn Crew.keep_latest_starts(edit self, limit: StartCount) {
  var lists = List<Starts>()
  for edit each in @groups { lists.append(each.take_starts()) }
  recording.keep_latest(edit lists, limit)
  for index, edit each in reverse @groups {
    each.put_starts(lists.split_off(@layout.first_core(index)))
  }
}

// Each group keeps storage for its own largest backlog, so backlogs that move from group to group
// would add up. Storage is left alone while the whole machine may need it again.
fn Crew.free_spare_storage(edit self, setup: Setup) {
  proved require @is_between_windows()
  claim @is_between_windows()

  if @groups.size == 1 or @peak_pending * @groups.size < trifling_storage { return }
  if @groups.sum(each => each.storage()) <= 2 * @peak_pending { return }
  for edit each in @groups {
    if each.is_mostly_spare() { each = each.compacted(@layout, setup, @next_event) }
  }
}

fn Crew.run_window(edit self, setup: Setup, limit: Cycle) fails Fault {
  proved require @is_sound(setup.delays.links) and @next_event < limit < end_of_time
  claim if succeeds { @is_sound(setup.delays.links) and @has_stopped_by(limit) }

  // A fault ends the run, before the other groups have gone far without knowing of it. The 4,096
  // is README.md's figure, written out so that raising `longest_window` can't loosen the claim.
  claim fails == @groups.any(each => each.fault() is not none)
  claim if @groups.size > 1 {
    every each in @groups { each.has_stopped_by(old @next_event + 4096) }
  }

  stop = min(limit, @trace.next_arrival())
  if @groups.size == 1 {
    @groups[0].advance_alone(setup, @layout, stop)
    @post_mail(min(stop, @groups[0].next_event))
  } else {
    (posted, layout, from) = (@posted[..], @layout, @next_event)
    until = span_end(from, layout.window, stop)
    @groups.parallel_each((index, edit each) => {
      invariant every done in 0..index { has_run(@groups[done], layout, done, until) }

      each.collect(posted, layout, from)
      each.advance(setup, layout, from, until)
    })

    @post_mail(until)
  }
}

// Whether a group has run its share of a window that ends at `until`, or has had a fault in it.
spec fn has_run(each: Group, layout: Layout, index: Int, until: Int) -> Bool {
  each.fits(layout, index)
    and each.has_stopped_by(until)
    and (each.fault() is not none or each.next_event >= until)
    and is_in_time(each.mail(), layout, max(until, each.next_event))
    and (layout.group_count > 1 or is_blank(each.mail()))
}

// Ends a window, and finds where the next one starts.
fn Crew.post_mail(edit self, _until: Cycle) fails Fault {
  proved require @groups.size == @layout.group_count and @posted.size == @groups.size
  proved require every index, each in @groups { has_run(each, @layout, index, _until) }

  // Rule 2: no group has run the cycle of a host message that it hasn't been handed.
  proved require _until <= @trace.next_arrival()
  claim if succeeds { @is_between_windows() }
  claim fails == @groups.any(each => each.fault() is not none)
  claim every each in @groups { each.has_stopped_by(_until) }

  var first_fault: Fault? = none
  @next_event = @trace.next_arrival()
  for index, edit each in @groups {
    invariant @next_event <= @trace.next_arrival()
    invariant @posted.size == @groups.size and (first_fault is not none or @next_event >= _until)
    invariant every done in 0..index {
      @groups[done].fits(@layout, done)
        and @groups[done].has_stopped_by(_until)
        and @next_event <= @groups[done].next_event
        and is_blank(@groups[done].mail())
        and is_in_time(@posted[done], @layout, @groups[done].next_event)
        and (@groups.size > 1 or is_blank(@posted[done]))
    }

    each.post(edit @posted[index])
    @next_event = min(@next_event, each.next_event)
    if each.fault() is some(found) { first_fault = found.or_earlier(first_fault) }
  }

  if first_fault is some(fault) { fail fault }
  @count_messages()
}

fn Crew.count_messages(edit self) {
  in_the_mail = @posted.sum(mail => mail.sum(list => list.size))
  early = @trace.early(@next_event)
  @pending = @groups.sum(each => each.pending()) + in_the_mail - early
  @host_surge = early + @trace.due_within(host_lead, @next_event)
  @peak_pending = max(@peak_pending, @pending)
}

// Divides the same cores in another way.
pub fn Crew.regroup(take self, take layout: Layout, setup: Setup) -> Crew {
  proved require @is_sound(setup.delays.links) and layout.suits(setup.delays.links)
  claim result.is_sound(setup.delays.links) and result.next_event == @next_event

  (now, trace) = (@next_event, replace(edit @trace, Trace([], 0)))
  var members = List<Core>()
  members.reserve_exact(setup.core_count)
  for cores in take @into_cores(setup) { members.append(cores.into_members()) }
  Crew.of(members, trace, layout, setup, now)
}

// Reports on a run that has finished or reached `max_cycles`, which is where too many messages stop
// it as well.
pub fn Crew.into_report(take self, setup: Setup, max_cycles: Cycle, max_pending: Int) -> Report {
  proved require @is_sound(setup.delays.links)

  // Nothing is left to start before `max_cycles`, and no group has gone past it.
  proved require @next_event >= max_cycles and @has_stopped_by(max_cycles)
  claim has_right_ending(result, max_pending)
  claim result.host_messages_left == (old @trace).messages.count(each => each.arrival >= max_cycles)
  claim if result.host_messages_left > 0 {
    result.ending != :finished and result.cycles == max_cycles
  }

  if setup.max_starts is some(limit) { @keep_latest_starts(limit) }

  (messages_pending, host_messages_left) = (@pending, @trace.left(max_cycles))
  var has_work_left = host_messages_left > 0, busy_until: Cycle = 0
  var reports = List<CoreReport>()
  for cores in take @into_cores(setup) {
    if cores.has_work() { has_work_left = true }
    busy_until = max(busy_until, cores.common.busy_until)
    reports.append(cores.into_reports())
  }

  // The memories are only filled out now, when they can have the storage that the groups took.
  var handler_counts = List.filled(setup.entries.size, 0)
  for edit core in reports {
    core.memory = memory.pad(core.memory.take(), setup.memory_size)
    for handler, count in core.handler_counts { handler_counts[handler] += count }
  }

  cycles = if has_work_left { max_cycles } else { busy_until }
  kept_starts = reports.sum(core => core.starts.size)
  Report {
    ending: ending_of(has_work_left, cycles, messages_pending, max_pending),
    cycles,
    handler_counts,
    messages_pending,
    host_messages_left,
    starts_dropped: if setup.records_starts { handler_counts.sum() - kept_starts } else { 0 },
    cores: reports,
  }
}

// The last window's mail is still pending, so each group collects it first.
fn Crew.into_cores(take self, _setup: Setup) -> List<Cores> {
  proved require @is_sound(_setup.delays.links)
  claim every cores in result { cores.is_sound() }

  var groups = take @groups, cores = List<Cores>()
  for each in take groups {
    var last = each
    last.collect(@posted, @layout, @next_event)
    cores.push(last.into_cores())
  }

  cores
}
