// Times gathers at core 0, against as many messages between neighbours and against one thread.

import kilocore { Links }
import ../tests/costs { Summary, Trial, far_links, gathers_twin, in_rounds, is_within }

fn main() -> u8 {
  var verdicts = List<Bool>()
  counts: List<Int> = [1000, 39_000, 40_000_000]
  twin = gathers_twin(40).time(1, (:finished, 42_941_319, 0, counts))
  for (name, links, cycles) in [
    ("a gather on far links", far_links(128), 43_940_199),
    ("a gather on the mesh", Links.mesh(40, 25, base: 20, per_hop: 2), 43_940_940),
  ] {
    gather = Trial { name, source: in_rounds(40, "send r0, take /".repeat(1000)), links }
    for threads in [1, 4] {
      verdicts.push(is_within(400, gather.time(threads, (:finished, cycles, 0, counts)), twin))
    }
  }

  source = "handler boot / {"send r0, take /".repeat(9000)} handler take / end"
  once = Trial { name: "one long gather", source, links: far_links(128) }
  expected: Summary = (:finished, 9_009_001, 0, [1000, 9_000_000])
  alone = once.time(1, expected)
  verdicts.push(is_within(150, once.time(4, expected), alone))
  verdicts.push(is_within(200, once.time(64, expected), alone))
  if verdicts.has(false) { 1 } else { 0 }
}
