// Advances groups of cores on the host's threads, one window of cycles at a time.
//
// A window starts at the first cycle in which any core is busy, and is as long as the shortest
// delay between two cores. So nothing that one core sends another in a window can arrive in it, and
// the cores can run through it in any order. Messages change hands between windows.

import ./core { Core, Setup }
import ./group { Group, Layout }
import ./inbox { end_of_time }
import ./links { Delay }
import ./report { Fault, Report }

// This leaves room in an Int for the arrival of a message that's sent in the last cycle.
pub const most_cycles = 1 << 62

pub type CycleCount = Int where 0 <= it <= most_cycles

// The runtime starts no more threads than this, and each pair of groups costs time in every window.
const most_groups = 256

pub fn run(setup: Setup, memory_size: Size, max_cycles: CycleCount, threads: Int) -> Report
    fails Fault {
  require threads >= 1

  core_count = setup.links.core_count()
  layout = Layout(core_count, min(min(threads, most_groups), core_count))
  var groups = List.filled_by(layout.group_count, index => Group(index, layout, setup, memory_size))
  var posted = List.filled(layout.group_count, layout.empty_mail())
  var start = 0
  while start < max_cycles {
    until = window_end(start, setup.links.shortest_delay, max_cycles)
    groups.parallel_each((_, edit group) => {
      group.collect(posted)
      group.advance(setup, layout, until)
    })

    if first_fault(groups) is some(fault) { fail fault }
    start = end_of_time
    for index, edit group in groups {
      group.post(edit posted[index])
      start = min(start, group.next_event)
    }
  }

  // If the run was stopped, the last window's mail is still pending.
  for edit group in groups { group.collect(posted) }
  var cores = List<Core>()
  for group in take groups { cores.append(group.into_cores()) }
  summarize(cores, setup.program.entries.size, max_cycles)
}

// The cycle after the last one of the window that begins at `start`.
fn window_end(start: Int, shortest_delay: Delay, max_cycles: CycleCount) -> Int {
  require start < max_cycles
  claim start < result <= max_cycles and result - start <= shortest_delay

  min(start + shortest_delay, max_cycles)
}

fn first_fault(groups: [Group]) -> Fault? {
  var first: Fault? = none
  for group in groups {
    if group.fault is some(found) { first = found.or_earlier(first) }
  }

  first
}

fn summarize(take cores: List<Core>, handler_count: Size, max_cycles: Int) -> Report {
  var summary = Report {
    ending: :finished,
    cycles: 0,
    handler_counts: List.filled(handler_count, 0),
    messages_pending: 0,
    cores: [],
  }

  for each in take cores {
    if each.next_busy_cycle() != end_of_time { summary.ending = :cycle_limit }
    summary.cycles = max(summary.cycles, each.clock)
    summary.messages_pending += each.messages_pending()
    result = each.into_report()
    for handler, count in result.handler_counts { summary.handler_counts[handler] += count }
    summary.cores.push(result)
  }

  if summary.ending == :cycle_limit { summary.cycles = max_cycles }
  summary
}
