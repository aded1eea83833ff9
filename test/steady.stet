// Draws steady traffic whose senders and receivers move from round to round, and checks that the
// host's memory stays within README.md's allowance for messages.

import kilocore { Links, Options, Report }
import random { Rng }
import ../tests/costs { has_stayed_under }
import ../tests/sources { bytes_of }

const cores = 256
const rounds = 60

// Each round's messages are handled before the next, and each core has one more to begin that.
const max_pending = cores * 1001
const allowance = 160 * (max_pending + 4096 * cores)

// In each round, `senders` consecutive cores send 1,000 messages each, to `receivers` others.
// Returns a name for the run, and its report.
fn run_traffic(edit rng: Rng, senders: Int, receivers: Int, threads: Int) -> (Text, Report) {
  delay = [100, 1000, 1000, 4000][rng.below(4)]
  (sender_step, receiver_step) = (rng.below(cores), 1 + 2 * rng.below(cores / 2))
  period = 4000 + delay + 1000 * senders.ceil_div(receivers)
  source = """
    handler boot / core r2 / rem r3, r2, {receivers}
    handler round / add r2, r2, {sender_step} / rem r2, r2, {cores}
    add r3, r3, {receiver_step} / rem r3, r3, {cores} / set r8, {senders} / bge r2, r8, rest
    set r8, 1000 / more: / send r3, take / sub r8, r8, 1 / bne r8, r0, more
    rest: / add r1, r1, 1 / set r8, {rounds} / beq r1, r8, take
    mul r7, r1, {period} / cycle r8 / sub r7, r7, r8 / sub r7, r7, {delay}
    core r6 / send r6, round, r7
    handler take / end
    """

  name = "{senders} senders and {receivers} receivers with delays of {delay}"
  options = Options { threads, max_pending }
  (name, kilocore.run(bytes_of(source), Links.uniform(cores, delay), options))
}

fn main() -> u8 {
  var rng = random.new(1)
  for (senders, receivers) in [(256, 8), (256, 32), (256, 256), (64, 1), (16, 256)] {
    for threads in [3, 16, 64, 256] {
      (name, report) = run_traffic(edit rng, senders, receivers, threads)
      if (report.ending, report.handler_counts[2]) != (:finished, rounds * senders * 1000) {
        Log.line("{name} didn't handle every message within the limit")
        return 1
      }

      if not has_stayed_under(allowance, "{name} on {threads} threads") { return 1 }
    }
  }

  0
}
