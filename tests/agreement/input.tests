// Runs with loads and host messages.

import kilocore { HostMessage, Input, Priority, Report }
import ../experiments { Experiment }
import ../outcomes { outcome }
import ./helpers { CoreCount, expect_agreement, expect_agreement_at_limits }

// This is about the harm, so it looks only at the input and the report.
fn expect_each_handled_once(report: Report, listed: [HostMessage]) {
  for id, core in report.cores {
    from_host = core.starts.filter(start => start.sender == report.cores.size)
    expect from_host.all(start => start.cycle >= start.arrival and start.sent == start.arrival)
    for priority in Priority.all {
      wanted = listed.filter(each => each.core == id and each.priority == priority)
      found = from_host.filter(start => start.priority == priority)
      expect found.map(start => (start.arrival, start.handler))
        == wanted.map(each => (Int(each.cycle), each.handler)).sorted_by(each => each.0)
    }
  }
}

test "loads agree with the plain machine, in memories of any size" {
  set_time_limit(120s)
  for seed in 0..40 {
    _ = expect_agreement(Experiment.random(seed, 1 + seed % 9).with_loads(seed), 100, seed)
    _ = expect_agreement(Experiment.sprawl(seed, 1 + seed % 5).with_loads(seed), 300, seed)
  }
}

test "host messages agree with the plain machine" (seed: u32, cores: CoreCount, limit: u8) {
  _ = expect_agreement(Experiment.random(seed, cores).with_trace(seed, 200), limit, seed)
  _ = expect_agreement(Experiment.tangle(seed, 3 * cores).with_trace(seed, 80), 80, seed)
  _ = expect_agreement(Experiment.relay(seed, cores).with_trace(seed, 400, 3), 400, seed)
}

test "host messages stop a run just when they stop the plain machine" {
  set_time_limit(120s)
  var stopped = 0, within = 0, faulted = 0
  for seed in 0..100 {
    cores = 1 + seed % 7
    (experiment, span) = match seed % 4 {
      0 => (Experiment.random(seed, cores), 300)
      1 => (Experiment.burst(seed, cores), 100)
      2 => (Experiment.listeners(seed, cores), 300)
      else => (Experiment.listeners(seed, cores).with_long_delays(seed), 2500)
    }

    (last, count) = expect_agreement_at_limits(experiment.with_trace(seed, span), seed, span)
    stopped += count
    match last {
      :ran(report) => within += Int(report.ending != :message_limit)
      :faulted(_) => faulted += 1
    }
  }

  expect stopped >= 400 and within >= 20 and faulted >= 3
}

test "each message of a long trace is handled once, and changes nothing before its cycle" {
  set_time_limit(120s)
  for seed in 0..40 {
    program = Experiment.listeners(seed, 1 + seed % 6)
    quiet = if seed % 2 == 0 { program } else { program.with_long_delays(seed) }
    experiment = quiet.with_trace(seed, 6000)
    listed = experiment.input.messages
    :ran(report) = expect_agreement(experiment, 1 << 20, seed) else panic("it has no fault")
    expect (report.ending, report.host_messages_left) == (:finished, 0)
    expect_each_handled_once(report, listed)

    cycle = listed[0].cycle
    earlier = Input { messages: listed.filter(each => each.cycle < cycle) }
    :ran(whole) = expect_agreement(experiment, cycle, seed) else panic("it has no fault")
    :ran(part) = outcome(Experiment { ..quiet, input: earlier }, cycle, 1) else panic("nor this")
    expect whole.cores == part.cores and whole.messages_pending == part.messages_pending
    expect whole.host_messages_left == listed.size - earlier.messages.size
  }
}
