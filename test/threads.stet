// Runs random thousand-core experiments on real host threads, which the other tests don't get, and
// compares each outcome with that of one thread.

import kilocore { Fault, Links, Options, Report }
import ../tests/experiments { Experiment, memory_size }
import ../tests/restless { Outcome, run_restlessly }

fn outcome(bytes: [u8], links: Links, threads: Int) -> Outcome {
  options = Options { threads, memory_size, max_cycles: 1000, records_starts: true }
  :ran(kilocore.run(bytes, links, options) catch Fault(fault) { return :faulted(fault) })
}

fn main() -> u8 {
  for seed in 0..12 {
    experiment = Experiment.random(seed, 1000)
    links = Links.from_table(experiment.delays)
    expected = outcome(experiment.bytes, links, 1)
    for threads in [2, 3, 4, 7, 64] {
      if outcome(experiment.bytes, links, threads) != expected
          or run_restlessly(experiment, 1000, threads, seed) != expected {
        Log.line("experiment {seed} came out differently on {threads} threads")
        return 1
      }
    }
  }

  0
}
