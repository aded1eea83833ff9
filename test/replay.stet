// Replays a million host messages on a thousand cores, on real threads.

import kilocore { HostMessage, Input, Links, Load, Options, Report }
import ../bench/batch { Machine }
import ../tests/summaries { summary_of }

const source = """
  handler boot
    end
  handler add_up
    load r2, 0
    add r2, r2, r1
    store r2, 0
    end
  """

// Message k goes to core k mod 1000, and they're listed from the last to the first.
fn trace(cycle_of: fn(Int) -> Int) -> List<HostMessage> {
  List.filled_by(1_000_000, position => {
    k = 999_999 - position
    HostMessage { cycle: cycle_of(k), core: k % 1000, handler: 1, words: [u32(k), 0, 0, 0] }
  })
}

// Whether each core adds up its messages in this many cycles, and the report is always the same.
fn gives(name: Str, input: Input, limits: [Int], cycles: Int, first_word: u32 = 0) -> Bool {
  (bytes, mesh) = (kilocore.assemble(source), Machine.slow_mesh.links())
  report = kilocore.run(bytes, mesh, input: input)
  is_right = has_sums(report, first_word)
    and summary_of(report) == (:finished, cycles, 0, [1000, 1_000_000])
    and limits.all(max_pending => [1, 2, 4, 9].all(threads => {
      kilocore.run(bytes, mesh, Options { threads, max_pending }, input) == report
    }))

  if not is_right { Log.line("the {name} trace gave a wrong report") }
  is_right
}

fn has_sums(report: Report, first_word: u32) -> Bool {
  report.cores.map(core => core.memory.load_le32(0))
    == List.filled_by(1000, core => first_word + 499_500_000 + 1000 * u32(core))
}

// The host is only asked for the pages that are written, so this takes little memory.
fn loads_the_last_address() -> Bool {
  loads = List.filled_by(2, core => Load { core, address: (1 << 32) - 1, bytes: [u8(core + 1)] })
  bytes = kilocore.assemble("handler boot\nloadb r1, -1\nstore r1, 0\nend")
  report =
    kilocore.run(bytes, Links.uniform(2, 1), Options { memory_size: 1 << 32 }, Input { loads })
  is_right = report.cores.map(core => core.memory[0]) == [1, 2]
  if not is_right { Log.line("the last address wasn't loaded") }
  is_right
}

fn main() -> u8 {
  loads = List.filled_by(1000, core => Load { core, address: 0, bytes: List.filled(4096, 1) })
  verdicts = [
    gives("dense", Input { messages: trace(k => 10 + k / 100) }, [10_000_000, 0], 10_013),
    gives("sparse", Input { messages: trace(k => (k + 1) << 40) }, [0], (1_000_000 << 40) + 4),
    gives("sudden", Input { loads, messages: trace(_ => 5000) }, [999_000], 9000, 0x0101_0101),
    loads_the_last_address(),
  ]

  if verdicts.has(false) { 1 } else { 0 }
}
