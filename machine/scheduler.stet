// Advances groups of cores on the host's threads, one window of cycles at a time.
//
// A window starts at the first cycle in which any core is busy, and is as long as the shortest
// delay between two cores. So nothing that one core sends another in a window can arrive in it, and
// the cores can run through it in any order. Messages change hands between windows.

import ./calendar { Cycle, end_of_time }
import ./core { Core, Setup }
import ./group { Group, Layout }
import ./memory
import ./report { Fault, Report }
import ./turns { window_end }

// This leaves room in an Int for the arrival of a message that's sent in the last cycle.
pub const most_cycles = 1 << 62

pub type CycleCount = Int where 0 <= it <= most_cycles

// The runtime starts no more threads than this, and each pair of groups costs time in every window.
const most_groups = 256

pub fn run(setup: Setup, max_cycles: CycleCount, threads: Int) -> Report fails Fault {
  require threads >= 1

  layout = Layout(setup.core_count, min(min(threads, most_groups), setup.core_count))
  var groups = List.filled_by(layout.group_count, index => {
    first = layout.first_core(index)
    size = layout.first_core(index + 1) - first
    members = List.filled_by(size, offset => Core(u16(first + offset), setup.program))
    Group(index, layout, members, setup, 0)
  })

  var posted = List.filled(layout.group_count, layout.empty_mail())
  var start = 0
  while start < max_cycles {
    // A group that has all the cores keeps to its windows by itself.
    until = if layout.group_count == 1 {
      max_cycles
    } else {
      window_end(start, setup.delays.links.shortest_delay, max_cycles)
    }

    groups.parallel_each((_, edit group) => {
      group.collect(posted)
      group.advance(setup, layout, until)
    })

    if first_fault(groups) is some(fault) { fail fault }
    start = end_of_time
    for index, edit group in groups {
      group.post(edit posted[index])
      start = min(start, group.next_event)
    }
  }

  // If the run was stopped, the last window's mail is still pending.
  for edit group in groups { group.collect(posted) }
  var cores = List<Core>(), busy_until = 0
  for group in take groups {
    busy_until = max(busy_until, group.busy_until())
    cores.append(group.into_members())
  }

  summarize(cores, setup, busy_until, max_cycles)
}

fn first_fault(groups: [Group]) -> Fault? {
  var first: Fault? = none
  for group in groups {
    if group.fault() is some(found) { first = found.or_earlier(first) }
  }

  first
}

fn summarize(take cores: List<Core>, setup: Setup, busy_until: Cycle, max_cycles: Int) -> Report {
  has_work = cores.any(each => each.has_work())
  var summary = Report {
    ending: if has_work { :cycle_limit } else { :finished },
    cycles: if has_work { max_cycles } else { busy_until },
    handler_counts: List.filled(setup.program.entries.size, 0),
    messages_pending: cores.sum(each => each.messages.size),
    cores: [],
  }

  for each in take cores {
    var result = take each.report
    result.memory = memory.pad(result.memory.take(), setup.memory_size)
    for handler, count in result.handler_counts { summary.handler_counts[handler] += count }
    summary.cores.push(result)
  }

  summary
}
