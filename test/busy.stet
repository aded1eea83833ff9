// Checks the reports of the runs that slow/ times.

import kilocore { Links, Options }
import ../tests/costs { Trial, exchange, far_links, gather, gathers_twin, long_gather, ticking }

fn ticking_within(max_pending: Int) -> Trial {
  trial = ticking()
  Trial { ..trial, options: Options { ..trial.options, max_pending } }
}

fn main() -> u8 {
  gathered: List<Int> = [1000, 39_000, 40_000_000]
  exchanged: List<Int> = [1000, 99_000, 100_000_000]
  mesh = Links.mesh(40, 25, base: 20, per_hop: 2)
  verdicts = [
    gather("far links", far_links(128)).gives(1, (:finished, 43_940_199, 0, gathered)),
    gather("the mesh", mesh).gives(4, (:finished, 43_940_940, 0, gathered)),
    gathers_twin(40).gives(4, (:finished, 42_941_319, 0, gathered)),
    [1, 4, 64].all(
      threads => long_gather().gives(threads, (:finished, 9_009_001, 0, [1000, 9_000_000]))
    ),
    ticking_within(100_000).gives(4, (:cycle_limit, 1_500_000, 1000, [500_000_000])),
    ticking_within(999).gives(4, (:message_limit, 2, 1000, [1000])),
    exchange(100, 1030, Options {}.max_pending).gives(4, (:finished, 403_598, 0, exchanged)),
  ]

  if verdicts.has(false) { 1 } else { 0 }
}
