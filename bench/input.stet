// Times a million host messages and a 4 KB load for each of a thousand cores, against the same run
// with no input. Arguments narrow the batch by program, trace and threads, as in `idle burst 4`.

import kilocore { CycleCount, HostMessage, Input, Load, Options, Priority }
import random
import ./batch { Machine, hotspot, primes, relaxation, ring, storm }

const message_count = 1_000_000

// The messages are spread at random over this many cycles and cores.
table Trace | span: Int | cores: Int | priority: Priority {
  burst     | 1         | 1          | :normal
  dense     | 10_000    | 1000       | :normal
  steady    | 400_000   | 1000       | :normal
  urgent    | 400_000   | 1000       | :urgent
  sparse    | 1 << 50   | 1000       | :normal
}

const programs: [(Str, Str, CycleCount)] = [
  ("idle", "handler boot\nend", 1 << 62),
  ("relaxation", relaxation, 1_000_000),
  ("primes", primes, 1 << 62),
  ("storm", storm, 400_000),
  ("hotspot", hotspot, 10_000_000),
  ("ring", ring, 400_000_000),
]

// The host's messages go to a handler that's added to each program.
const listener = "handler listen\nload r2, 4000\nadd r2, r2, r1\nstore r2, 4000\nend"

fn Trace.input(self, handler: Int) -> Input {
  var rng = random.new(1)
  loads = List.filled_by(1000, core => Load { core, address: 0, bytes: List.filled(4096, 0) })
  messages = List.filled_by(message_count, _ => {
    (cycle, core) = (5000 + rng.below(@span), rng.below(@cores))
    HostMessage { cycle, core, handler, priority: @priority }
  })

  Input { loads, messages }
}

fn time(program: [u8], options: Options, input: Input) -> Text {
  start = Clock.monotonic()
  _ = kilocore.run(program, Machine.slow_mesh.links(), options, input)
  "{(Clock.monotonic() - start).ms()}".pad_start(6)
}

fn main() {
  wanted = Env.args()
  for (name, source, max_cycles) in programs {
    program = kilocore.assemble("{source}\n{listener}")
    for trace in Trace.all {
      input = trace.input(handler: Int(program.load_le32(4)) - 1)
      for threads in [1, 4, 9] {
        if not wanted.all(word => word == name or word == trace.name or word == "{threads}") {
          continue
        }

        options = Options { threads, max_cycles }
        (with_input, without) = (time(program, options, input), time(program, options, Input {}))
        Console.print(
          "{"{name} {trace.name} {threads}".pad_end(24)}{with_input} ms, {without} without"
        )
      }
    }
  }
}
