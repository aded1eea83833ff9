// Draws gathers of many shapes. None may take over four times as long as the same number of
// messages between neighbours, and threads mustn't slow one by more than README.md says.

import kilocore { Links }
import random { Rng }
import ../tests/costs { Summary, Trial, far_links, gathers_twin, in_rounds, is_within }

const rounds = 8

fn draw_links(edit rng: Rng) -> (Text, Links) {
  delay = 2 + rng.below([30, 900][rng.below(2)])
  match rng.below(4) {
    0 => ("far links of {delay}", far_links(delay))
    1 => ("delays of {delay}", Links.uniform(1000, delay))
    2 => ("a mesh of base {delay}", Links.mesh(40, 25, base: u32(delay), per_hop: 1))
    else =>
      ("chips", Links.from_function(1000, (from, to) => if from / 50 == to / 50 { 4 } else { 100 }))
  }
}

// The cores may work first, for long enough that they're spread over threads when they gather.
fn draw_gather(edit rng: Rng) -> Trial {
  (first, targets, work) = (rng.below(997), 1 + rng.below(2) * rng.below(4), 10_000 * rng.below(2))
  send = "{["send", "urgent"][rng.below(2)]} r9, take /"
  in_a_row = [1, 10, 1000][rng.below(3)]
  sends = """
    set r8, {work} / work: / sub r8, r8, 1 / bge r8, r0, work
    core r9 / rem r9, r9, {targets} / add r9, r9, {first} / set r8, {1000 / in_a_row}
    more: / {send.repeat(in_a_row)} sub r8, r8, 1 / bne r8, r0, more /
    """

  (machine, links) = draw_links(edit rng)
  name = "{in_a_row} x {send} to {targets} from core {first}, after {work} steps, on {machine}"
  Trial { name, source: in_rounds(rounds, sends), links }
}

fn main() -> u8 {
  counts: List<Int> = [1000, 1000 * (rounds - 1), 1_000_000 * rounds]
  twin = gathers_twin(rounds).time(1, (:finished, 7_709_063, 0, counts))
  var rng = random.new(1)
  for _ in 0..24 {
    gather = draw_gather(edit rng)
    expected: Summary = (:finished, gather.run(1).cycles, 0, counts)
    alone = gather.time(1, expected)
    if not is_within(400, alone, twin)
        or not is_within(150, gather.time(4, expected), alone)
        or not is_within(200, gather.time(64, expected), alone) {
      return 1
    }
  }

  0
}
