// Advances groups of cores on the host's threads, one window of cycles at a time.
//
// A window starts at the first cycle in which any core is busy, and is as long as the shortest
// delay from one group to another. So nothing that they send each other in a window can arrive in
// it, and they can run through it in any order. Messages change hands between windows.

import ./calendar { Cycle, end_of_time }
import ./core { Core, Cores, Setup }
import ./group { Group, Mail }
import ./layout { Layout }
import ./memory
import ./report { Fault, Report }
import ./turns { window_end }

pub type Crew {
  pub readonly layout: Layout,
  pub groups: List<Group>,
  // What each group sent in the last window.
  posted: List<Mail>,
  // The next cycle in which any core is busy, or `end_of_time` if the run has finished.
  pub readonly next_event: Cycle,
}

// A machine in its first cycle.
pub fn Crew.new(take layout: Layout, setup: Setup) -> Crew {
  Crew.of(List.filled_by(setup.core_count, id => Core(u16(id), setup.program)), layout, setup, 0)
}

// Takes cores that have run every cycle before `now`.
fn Crew.of(take cores: List<Core>, take layout: Layout, setup: Setup, now: Cycle) -> Crew {
  var groups = List<Group>()
  for index in reverse 0..layout.group_count {
    members = if index == 0 { cores.take() } else { cores.split_off(layout.first_core(index)) }
    groups.push(Group(index, layout, members, setup, now))
  }

  groups.reverse()
  posted = List.filled(layout.group_count, group.empty_mail(layout))
  Crew { layout, groups, posted, next_event: now }
}

// Runs one window. A group that has all the cores needs none, and runs for a while instead.
pub fn Crew.advance(edit self, setup: Setup, limit: Cycle) fails Fault {
  if @groups.size == 1 {
    @groups[0].run_stint(setup, limit)
  } else {
    (posted, layout) = (@posted[..], @layout)
    until = window_end(@next_event, layout.window, limit)
    @groups.parallel_each((_, edit each) => {
      each.collect(posted)
      each.advance(setup, layout, until)
    })
  }

  var first_fault: Fault? = none
  @next_event = end_of_time
  for index, edit each in @groups {
    each.post(edit @posted[index])
    @next_event = min(@next_event, each.next_event)
    if each.fault() is some(found) { first_fault = found.or_earlier(first_fault) }
  }

  if first_fault is some(fault) { fail fault }
}

// Divides the same cores in another way.
pub fn Crew.regroup(take self, take layout: Layout, setup: Setup) -> Crew {
  now = @next_event
  var members = List<Core>()
  members.reserve_exact(setup.core_count)
  for cores in take @into_cores() { members.append(cores.into_members()) }
  Crew.of(members, layout, setup, now)
}

// Reports on a run that has finished or reached `max_cycles`.
pub fn Crew.into_report(take self, setup: Setup, max_cycles: Cycle) -> Report {
  var summary = Report {
    ending: :finished,
    cycles: 0,
    handler_counts: List.filled(setup.entries.size, 0),
    messages_pending: 0,
    cores: [],
  }

  for cores in take @into_cores() {
    pending = cores.common.inboxes.size()
    if pending > 0 or cores.states.any(state => state.has_handler.has(true)) {
      summary.ending = :cycle_limit
    }

    summary.messages_pending += pending
    summary.cycles = max(summary.cycles, cores.common.busy_until)
    summary.cores.append(cores.into_reports())
  }

  // The memories are only filled out now, when they can have the room that the groups took.
  for edit result in summary.cores {
    result.memory = memory.pad(result.memory.take(), setup.memory_size)
    for handler, count in result.handler_counts { summary.handler_counts[handler] += count }
  }

  if summary.ending == :cycle_limit { summary.cycles = max_cycles }
  summary
}

// The last window's mail is still pending, so each group collects it first.
fn Crew.into_cores(take self) -> List<Cores> {
  var groups = take @groups, cores = List<Cores>()
  for edit each in groups { each.collect(@posted) }
  for each in take groups { cores.push(each.into_cores()) }
  cores
}
