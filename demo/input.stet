// Gives each of a thousand cores its own number, and has the host ask two of them for it.

import kilocore { HostMessage, Input, Links, Load, Options }

// A core that's asked sends its number times the first word to core 0, which adds them up.
const source = """
  handler boot
    end
  handler ask
    load r2, 4
    mul r1, r1, r2
    send r0, add_up
    end
  handler add_up
    load r2, 0
    add r2, r2, r1
    store r2, 0
    end
  """

fn main() {
  input = Input {
    loads: List.filled_by(1000, core => Load { core, address: 4, bytes: [u8(core % 100)] }),
    messages: [
      HostMessage { cycle: 500, core: 7, handler: 1, words: [100, 0, 0, 0] },
      HostMessage { cycle: 90_000, core: 942, handler: 1, priority: :urgent, words: [1, 0, 0, 0] },
    ],
  }

  links = Links.mesh(40, 25, base: 20, per_hop: 2)
  report = kilocore.run(kilocore.assemble(source), links, Options { threads: 4 }, input)
  total = report.cores[0].memory.load_le32(0)
  Console.print("{report.ending}: {total} in {report.cycles} cycles, {report.handler_counts}")
}
