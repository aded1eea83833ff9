// Runs a thousand cores into `max_pending`, on real threads and at the limit's full default size.

import kilocore { Links }
import ../bench/batch { Machine }
import ../tests/trials { Trial, far_links }

// Every message is pending for just one cycle, in the middle of a long window.
fn spike() -> Trial {
  source = """
    handler boot / set r1, 10000 / work: / sub r1, r1, 1 / bne r1, r0, work / send r5, done
    handler done / end
    """

  Trial {
    name: "a spike",
    source,
    links: far_links(5000),
    expected: (:finished, 20_004, 0, [1000, 1000]),
  }
}

// It forgets to check whether it has already seen a message.
fn gossip() -> Trial {
  source = """
    handler boot / core r6 / cores r7
    add r8, r6, 1 / rem r8, r8, r7 / send r8, boot
    add r8, r6, 40 / rem r8, r8, r7 / send r8, boot / end
    """

  Trial {
    name: "gossip",
    source,
    links: Machine.slow_mesh.links(),
    expected: (:message_limit, 90_024, 10_000_557, [9_999_734]),
  }
}

// Each core sends in every other cycle, so the 10,001st sends are in cycle 20,000.
fn shouting() -> Trial {
  Trial {
    name: "shouting",
    source: "handler boot / send r0, boot / jump boot",
    links: Links.uniform(1000, 0xffff_ffff),
    expected: (:message_limit, 20_001, 10_001_000, [1000]),
  }
}

// Each core sends 9,999 held messages by cycle 30,000, and works for 200,000 cycles. Then it sends
// in cycles 230,001 and 230,002, and the second of those is too many.
fn lingering() -> Trial {
  source = """
    handler boot / set r7, -1 / core r6 / set r1, 9999
    fill: / send r6, boot, r7 / sub r1, r1, 1 / bne r1, r0, fill
    set r1, 100000 / work: / sub r1, r1, 1 / bne r1, r0, work
    flood: / send r6, boot, r7 / send r6, boot, r7 / jump flood
    """

  Trial {
    name: "lingering",
    source,
    links: far_links(5000),
    expected: (:message_limit, 230_003, 10_001_000, [1000]),
  }
}

fn main() -> u8 {
  floods = [
    spike().within(1000),
    spike().stopped_by(999, (:message_limit, 20_002, 1000, [1000, 0])),
    gossip(),
    shouting(),
    lingering(),
  ]

  verdicts = floods.map(flood => [1, 2, 4, 9].all(threads => flood.passes(threads)))
  if verdicts.has(false) { 1 } else { 0 }
}
