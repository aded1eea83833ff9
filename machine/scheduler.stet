// Advances all the cores, one window of cycles at a time.
//
// A window starts at the first cycle in which any core is busy, and is as long as the shortest
// delay between two cores. So nothing that one core sends another in a window can arrive in it, and
// the cores can run through it in any order. Messages change hands between windows.

import ./core { Core, Setup }
import ./inbox { Message, end_of_time }
import ./links { Delay }
import ./report { Fault, Report }

// This leaves room in an Int for the arrival of a message that's sent in the last cycle.
pub const most_cycles = 1 << 62

pub type CycleCount = Int where 0 <= it <= most_cycles

pub fn run(setup: Setup, memory_size: Size, max_cycles: CycleCount) -> Report fails Fault {
  var cores =
    List.filled_by(setup.links.core_count(), id => Core(u16(id), setup.program, memory_size))
  var mail = List<Message>(), start = 0
  while start < max_cycles {
    until = window_end(start, setup.links.shortest_delay, max_cycles)
    var fault: Fault? = none
    for edit each in cores {
      each.advance(setup, until, edit mail) catch found { fault = earlier(fault, found) }
    }

    if fault is some(first) { fail first }
    for message in mail { cores[message.receiver].receive(message) }
    mail.clear()
    start = end_of_time
    for each in cores { start = min(start, each.next_busy_cycle()) }
  }

  summarize(cores, setup.program.entries.size, max_cycles)
}

// The cycle after the last one of the window that begins at `start`.
fn window_end(start: Int, shortest_delay: Delay, max_cycles: CycleCount) -> Int {
  require start < max_cycles

  min(start + shortest_delay, max_cycles)
}

// Every core runs to the end of the window even if another has a fault, so the one that's reported
// doesn't depend on which ran first.
fn earlier(known: Fault?, found: Fault) -> Fault {
  if known is some(other) and (other.cycle, other.core) < (found.cycle, found.core) {
    other
  } else {
    found
  }
}

fn summarize(take cores: List<Core>, handler_count: Size, max_cycles: Int) -> Report {
  var summary = Report {
    ending: :finished,
    cycles: 0,
    handler_counts: List.filled(handler_count, 0),
    messages_pending: 0,
    cores: [],
  }

  for each in take cores {
    if each.next_busy_cycle() != end_of_time { summary.ending = :cycle_limit }
    summary.cycles = max(summary.cycles, each.clock)
    summary.messages_pending += each.messages_pending()
    result = each.into_report()
    for handler, count in result.handler_counts { summary.handler_counts[handler] += count }
    summary.cores.push(result)
  }

  if summary.ending == :cycle_limit { summary.cycles = max_cycles }
  summary
}
