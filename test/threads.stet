// Runs random thousand-core experiments on real host threads, which the other tests don't get, and
// compares each outcome with that of one thread.

import ../tests/experiments { Experiment }
import ../tests/outcomes { outcome }
import ../tests/restless { run_restlessly }

fn main() -> u8 {
  for seed in 0..18 {
    var experiment = Experiment.random(seed, 1000)
    if seed >= 12 {
      experiment = experiment.with_loads(seed).with_trace(seed, 1200, clumps: 500)
    }

    expected = outcome(experiment, 1000, 1)
    for threads in [2, 3, 4, 7, 64] {
      if outcome(experiment, 1000, threads) != expected
          or run_restlessly(experiment, 1000, threads, seed) != expected {
        Log.line("experiment {seed} came out differently on {threads} threads")
        return 1
      }
    }
  }

  0
}
