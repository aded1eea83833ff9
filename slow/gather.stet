// Times gathers at core 0, against as many messages between neighbours and against one thread.

import kilocore { Links }
import ../tests/costs { Summary, far_links, gather, gathers_twin, is_within, long_gather }

fn main() -> u8 {
  var verdicts = List<Bool>()
  counts: List<Int> = [1000, 39_000, 40_000_000]
  twin = gathers_twin(40).time(1, (:finished, 42_941_319, 0, counts))
  for (trial, cycles) in [
    (gather("far links", far_links(128)), 43_940_199),
    (gather("the mesh", Links.mesh(40, 25, base: 20, per_hop: 2)), 43_940_940),
  ] {
    for threads in [1, 4] {
      verdicts.push(is_within(400, trial.time(threads, (:finished, cycles, 0, counts)), twin))
    }
  }

  once = long_gather()
  expected: Summary = (:finished, 9_009_001, 0, [1000, 9_000_000])
  alone = once.time(1, expected)
  verdicts.push(is_within(150, once.time(4, expected), alone))
  verdicts.push(is_within(200, once.time(64, expected), alone))
  if verdicts.has(false) { 1 } else { 0 }
}
