// Times a batch of experiments on a thousand cores, from making the links to getting the report.
// Arguments narrow the batch by program, machine and threads, as in `storm chips 4`.

import kilocore { CycleCount, Options }
import ./batch { Machine, fingerprint, hotspot, primes, relaxation, ring, storm }

const compute: Str = embed "compute.asm"

data Load { name: Str, source: Text, max_cycles: CycleCount, repeats: Int = 1 }

// Every core is at a different instruction of one long loop.
fn scattered() -> Text {
  body = "add r1, r1, r6\nstore r1, 8\nxor r2, r2, r1\nload r3, 4\n".repeat(250)
  "handler boot\ncore r6\nadd r7, r6, 3\nret r7\nagain:\n{body}jump again"
}

// The last two are unlike the partner's five, and show what tuning for those costs other programs.
fn loads() -> List<Load> {
  [
    Load { name: "relaxation", source: relaxation, max_cycles: 1_000_000 },
    Load { name: "primes", source: primes, max_cycles: 1_000_000, repeats: 3 },
    Load { name: "storm", source: storm, max_cycles: 400_000 },
    Load { name: "hotspot", source: hotspot, max_cycles: 30_000_000 },
    Load { name: "ring", source: ring, max_cycles: 400_000_000 },
    Load { name: "compute", source: compute, max_cycles: 300_000 },
    Load { name: "scattered", source: scattered(), max_cycles: 200_000 },
  ]
}

fn time(load: Load, machine: Machine, threads: Int) {
  program = kilocore.assemble(load.source)
  options = Options { threads, max_cycles: load.max_cycles }
  var elapsed = 0s, summary = ""
  for _ in 0..load.repeats {
    start = Clock.monotonic()
    report = kilocore.run(program, machine.links(), options)
    elapsed += Clock.monotonic() - start
    work = "{report.busy_cycles()} instructions, {report.handler_counts.sum()} handlers"
    summary = "{load.repeats} x ({work}), report {fingerprint(report).hex(8)}"
  }

  name = "{load.name} {machine} {threads}"
  Console.print("{name.pad_end(24)}{"{elapsed.ms()}".pad_start(6)} ms  {summary}")
}

fn main() {
  wanted = Env.args()
  for load in loads() {
    for machine in Machine.all {
      for threads in [1, 4] {
        if wanted.all(word => word == load.name or word == machine.name or word == "{threads}") {
          time(load, machine, threads)
        }
      }
    }
  }
}
