// What the tests in this folder share. They compare whole reports with those of the plain machine
// in tests/model.stet.

import random
import ../experiments { Experiment }
import ../outcomes { Outcome, outcome, plain_outcome }
import ../restless { run_restlessly }

pub type CoreCount = Int where 1 <= it <= 9

// Tries the scheduler and a restless run, with and without recording starts.
pub fn expect_agreement(experiment: Experiment, max_cycles: Size, seed: Int) -> Outcome {
  expected = plain_outcome(experiment, max_cycles)
  for records_starts in [true, false] {
    wanted = if records_starts { expected } else { expected.without_starts() }
    expect outcome(experiment, max_cycles, 4, records_starts) == wanted
    for groups in [1, 3] {
      expect run_restlessly(experiment, max_cycles, groups, seed, records_starts) == wanted
    }
  }

  expected
}

// Tries a limit of 0, and then each time one that's just enough for an earlier run's messages or
// one too few. So the limits follow the experiment's own peaks. Returns the last outcome, and how
// many runs were stopped.
pub fn expect_agreement_at_limits(
  take experiment: Experiment,
  seed: Int,
  max_cycles: Size = 300,
) -> (Outcome, Int) {
  var rng = random.new(seed), stopped = 0
  experiment.max_pending = 0
  loop {
    result = expect_agreement(experiment, max_cycles, seed + stopped)
    :ran(report) = result else return (result, stopped)
    if report.ending != :message_limit or stopped == 12 { return (result, stopped) }

    stopped += 1
    pending = report.messages_pending
    experiment.max_pending = pending + [-1, 0, 0, rng.below(2 * pending)][rng.below(4)]
  }
}
