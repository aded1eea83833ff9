// Draws gathers of many shapes. None may take over four times as long as the same number of
// messages between neighbours, and threads mustn't slow one by more than README.md says.

import kilocore { Links }
import random { Rng }
import ../bench/batch { Machine }
import ../tests/costs { is_within, time }
import ../tests/sources { bytes_of }
import ../tests/trials { Trial, Twin, after_rounds, far_links, in_rounds }

const rounds = Twin.short.rounds

fn draw_links(edit rng: Rng) -> (Text, Links) {
  delay = 2 + rng.below([30, 900][rng.below(2)])
  match rng.below(4) {
    0 => ("far links of {delay}", far_links(delay))
    1 => ("delays of {delay}", Links.uniform(1000, delay))
    2 => ("a mesh of base {delay}", Links.mesh(40, 25, base: u32(delay), per_hop: 1))
    else => ("chips", Machine.chips.links())
  }
}

// The cores may work first, for long enough that they're spread over threads when they gather.
fn draw_gather(edit rng: Rng) -> Trial {
  (first, targets, work) = (rng.below(997), 1 + rng.below(2) * rng.below(4), 10_000 * rng.below(2))
  send = "{["send", "urgent"][rng.below(2)]} r9, take /"
  in_a_row = [1, 10, 1000][rng.below(3)]
  sends = """
    set r8, {work} / work: / sub r8, r8, 1 / bge r8, r0, work
    core r9 / rem r9, r9, {targets} / add r9, r9, {first} / set r8, {1000 / in_a_row}
    more: / {send.repeat(in_a_row)} sub r8, r8, 1 / bne r8, r0, more /
    """

  (machine, links) = draw_links(edit rng)
  name = "{in_a_row} x {send} to {targets} from core {first}, after {work} steps, on {machine}"
  source = in_rounds(rounds, sends)

  // Its length isn't known beforehand, so it's taken from a run on one thread.
  expected = after_rounds(rounds, kilocore.run(bytes_of(source), links).cycles)
  Trial { name, source, links, expected }
}

fn main() -> u8 {
  twin = time(Twin.short.trial(), threads: 1)
  var rng = random.new(1)
  for _ in 0..24 {
    gather = draw_gather(edit rng)
    alone = time(gather, threads: 1)
    if not is_within(400, alone, twin)
        or not is_within(150, time(gather, threads: 4), alone)
        or not is_within(200, time(gather, threads: 64), alone) {
      return 1
    }
  }

  0
}
