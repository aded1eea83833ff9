// Runs a gather whose target moves, and checks that each target takes its messages in order.

import kilocore { Links }
import ../tests/summaries { summary_of }
import ../tests/trials { Trial }

// In each of ten rounds, every core sends 200 messages to core 0, then to core 100, and so on. The
// target mixes each sender's number into its first word.
fn moving_gather() -> Trial {
  source = """
    handler boot / set r8, 200 / more: / send r1, take / sub r8, r8, 1 / bne r8, r0, more
    set r8, 20000 / work: / sub r8, r8, 1 / bne r8, r0, work
    add r1, r1, 100 / set r7, 1000 / beq r1, r7, done
    core r6 / set r7, 1100000 / send r6, boot, r7 / done: / end
    handler take / load r7, 0 / mul r7, r7, 31 / add r7, r7, r5 / store r7, 0 / end
    """

  Trial {
    name: "a moving gather",
    source,
    links: Links.uniform(1000, 500),
    expected: (:finished, 11_310_569, 0, [10_000, 2_000_000]),
  }
}

fn keeps_its_order(gather: Trial, threads: Int) -> Bool {
  report = gather.run(threads)
  is_right = summary_of(report) == gather.expected
    and report.cores.map(core => core.memory.load_le32(0))
      == List.filled_by(1000, core => if core % 100 == 0 { u32(1_040_701_088) } else { 0 })
  if not is_right {
    Log.line("{gather.name} gave a wrong report on {threads} threads")
  }

  is_right
}

fn main() -> u8 {
  whole = moving_gather().within(201_000)
  stopped = moving_gather().stopped_by(200_999, (:message_limit, 40_608, 201_000, [1000, 0]))
  is_right =
    [1, 2, 4, 9, 64].all(threads => keeps_its_order(whole, threads) and stopped.passes(threads))
  if is_right { 0 } else { 1 }
}
