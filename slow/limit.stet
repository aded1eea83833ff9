// Times runs with a `max_pending` that they never approach, against the same with the default.

import kilocore { Options }
import ../bench/batch { Machine }
import ../tests/costs { Summary, Trial, is_within, ticking }

fn is_unaffected(trial: Trial, max_pending: Int, threads: Int, expected: Summary) -> Bool {
  options = Options { ..trial.options, max_pending }
  limited = Trial { ..trial, name: "{trial.name}, limited to {max_pending}", options }
  is_within(115, limited.time(threads, expected), trial.time(threads, expected))
}

fn main() -> u8 {
  (links, options) = (Machine.slow_mesh.links(), Options { max_cycles: 400_000_000 })
  ring = Trial { name: "one message on a ring", source: batch.ring, links, options }
  verdicts = [
    is_unaffected(ticking(), 100_000, 4, (:cycle_limit, 1_500_000, 1000, [500_000_000])),
    is_unaffected(ring, 10_000, 1, (:cycle_limit, 400_000_000, 1, [1000, 14_287_759])),
  ]

  if verdicts.has(false) { 1 } else { 0 }
}
