// Runs that `max_pending` stops, or nearly does.

import ../experiments { Experiment }
import ./helpers { CoreCount, expect_agreement, expect_agreement_at_limits }

test "a run stops for its messages just when the plain machine does" {
  set_time_limit(120s)
  var stopped = 0, within = 0, faulted = 0
  for seed in 0..120 {
    cores = 1 + seed % 7
    experiment = match seed % 4 {
      0 => Experiment.random(seed, cores)
      1 => Experiment.relay(seed, cores)
      2 => Experiment.tangle(seed, 3 * cores)
      else => Experiment.burst(seed, cores)
    }

    (last, count) = expect_agreement_at_limits(experiment, seed)
    stopped += count
    match last {
      :ran(report) => within += Int(report.ending != :message_limit)
      :faulted(_) => faulted += 1
    }
  }

  expect stopped >= 500 and within >= 20 and faulted >= 5
}

test "the steepest flood is stopped in the right cycle" (seed: u32, cores: CoreCount, limit: u8) {
  _ = expect_agreement(
    Experiment { ..Experiment.burst(seed, cores), max_pending: limit },
    300,
    seed,
  )
}

test "a flood is stopped inside a window that's longer than a turn" {
  set_time_limit(120s)
  var stopped = 0
  for seed in 0..60 {
    burst = Experiment.burst(seed, 3 + seed % 6).with_long_delays(seed)
    result = expect_agreement(Experiment { ..burst, max_pending: 10 + seed }, 1200, seed)
    if result is :ran(report) and report.ending == :message_limit { stopped += 1 }
  }

  expect stopped >= 20
}
