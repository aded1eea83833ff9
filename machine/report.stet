// What a run gives back. None of it depends on the host.

import ./inbox { Priority }

pub data Report {
  ending: Ending,
  // How long the run took on the simulated machine.
  cycles: Int,
  // How many times each handler started, on all cores together.
  handler_counts: List<Int>,
  // Messages whose handlers hadn't started. There are none if the run finished.
  messages_pending: Int,
  // Host messages whose cycles the run didn't reach. They aren't pending.
  host_messages_left: Int = 0,
  // Recorded starts that later ones pushed out, because of `max_starts`.
  starts_dropped: Int = 0,
  cores: List<CoreReport>,
}

// Whether the machine ran out of work, was stopped at `max_cycles` with some left, or was stopped
// because more than `max_pending` messages were pending.
pub type Ending = finished | cycle_limit | message_limit

// How a run ends, if it stopped after this many cycles. The messages are judged at the end of each
// cycle, so they can't be to blame before the first.
pub fn ending_of(has_work_left: Bool, cycles: Int, pending: Int, max_pending: Int) -> Ending {
  if cycles > 0 and pending > max_pending {
    :message_limit
  } else if has_work_left {
    :cycle_limit
  } else {
    :finished
  }
}

// Whether it blames the messages just if a cycle has run and there are too many.
pub spec fn has_right_ending(report: Report, max_pending: Int) -> Bool {
  (report.ending == :message_limit) == (report.cycles > 0 and report.messages_pending > max_pending)
}

pub data CoreReport {
  memory: List<u8>,
  // How many times each handler started, by its number.
  handler_counts: List<Int>,
  // The cycles spent in handlers of each priority. In the rest, the core was idle.
  normal_cycles: Int = 0,
  urgent_cycles: Int = 0,
  messages_sent: Int = 0,
  // Its handlers' starts, in order, but for those that `max_starts` dropped. It's empty unless the
  // run was asked to record them.
  starts: List<HandlerStart> = [],
}

// The cycles that all cores together spent in handlers, which is also how many instructions ran.
pub fn Report.busy_cycles(self) -> Int {
  @cores.sum(core => core.normal_cycles + core.urgent_cycles)
}

// The cycle in which a handler started, and the message that started it. If that came from the
// host, `sender` is the number of cores, and `sent` is its `arrival`.
pub data HandlerStart {
  cycle: Int,
  handler: Int,
  priority: Priority,
  sender: Int,
  sent: Int,
  arrival: Int,
}

// An instruction that a core couldn't carry out.
pub data Fault { cycle: Int, core: Int, position: Int, cause: Cause }

pub type Cause = bad_address(u32) | division_by_zero | no_such_core(u32) | bad_return(u32)

// Of two faults, the one that a run reports.
pub fn Fault.or_earlier(self, known: Fault?) -> Fault {
  if known is some(other) and (other.cycle, other.core) < (@cycle, @core) { other } else { self }
}

Fault is Shown {
  fn text(self) -> Text {
    what = match @cause {
      :bad_address(address) => "reached outside its memory, from address {address}"
      :division_by_zero => "divided by zero"
      :no_such_core(core) => "sent to core {core}, which doesn't exist"
      :bad_return(position) => "returned to instruction {position}, which doesn't exist"
    }

    "in cycle {@cycle}, at instruction {@position}, core {@core} {what}"
  }
}
