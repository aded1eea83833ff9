// Runs a thousand cores into `max_pending`, on real threads and at the limit's full default size.

import kilocore { Ending, Links, Options }
import ../tests/sources { bytes_of }

// In `source`, a slash separates lines. `expected` is the ending, the cycles, the messages that are
// pending and the handler counts.
fn gives(
  source: Str,
  links: Links,
  options: Options,
  expected: (Ending, Int, Int, List<Int>),
) -> Bool {
  bytes = bytes_of(source)
  [1, 2, 4, 9].all(threads => {
    report = kilocore.run(bytes, links, Options { ..options, threads })
    found = (report.ending, report.cycles, report.messages_pending, report.handler_counts)
    if found != expected {
      Log.line("expected {expected}, but {threads} threads gave {found}")
    }

    found == expected
  })
}

// Every message is pending for just one cycle, in the middle of a long window.
const spike = """
  handler boot / set r1, 10000 / work: / sub r1, r1, 1 / bne r1, r0, work / send r5, done
  handler done / end
  """

// It forgets to check whether it has already seen a message.
const gossip = """
  handler boot / core r6 / cores r7
  add r8, r6, 1 / rem r8, r8, r7 / send r8, boot
  add r8, r6, 40 / rem r8, r8, r7 / send r8, boot / end
  """

// Each core sends in every other cycle, so the 10,001st sends are in cycle 20,000.
const shouting = "handler boot / send r0, boot / jump boot"

// Each core sends 9,999 held messages by cycle 30,000, and works for 200,000 cycles. Then it sends
// in cycles 230,001 and 230,002, and the second of those is too many.
const lingering = """
  handler boot / set r7, -1 / core r6 / set r1, 9999
  fill: / send r6, boot, r7 / sub r1, r1, 1 / bne r1, r0, fill
  set r1, 100000 / work: / sub r1, r1, 1 / bne r1, r0, work
  flood: / send r6, boot, r7 / send r6, boot, r7 / jump flood
  """

fn main() -> u8 {
  mesh = Links.mesh(40, 25, base: 20, per_hop: 2)
  distant = Links.from_function(1000, (from, to) => if from == to { 1 } else { 5000 })
  slowest = Links.uniform(1000, 0xffff_ffff)
  verdicts = [
    gives(spike, distant, Options { max_pending: 1000 }, (:finished, 20_004, 0, [1000, 1000])),
    gives(spike, distant, Options { max_pending: 999 }, (:message_limit, 20_002, 1000, [1000, 0])),
    gives(gossip, mesh, Options {}, (:message_limit, 90_024, 10_000_557, [9_999_734])),
    gives(shouting, slowest, Options {}, (:message_limit, 20_001, 10_001_000, [1000])),
    gives(lingering, distant, Options {}, (:message_limit, 230_003, 10_001_000, [1000])),
  ]

  if verdicts.has(false) { 1 } else { 0 }
}
