// Counts the primes below a million on a mesh of a thousand cores, on one host thread and on four.

import kilocore { Links, Options }

const source: Str = embed "primes.asm"

fn main() {
  program = kilocore.assemble(source)
  links = Links.mesh(40, 25, base: 20, per_hop: 2)
  report = kilocore.run(program, links, Options { threads: 4, records_starts: true })

  memory = report.cores[0].memory
  Console.print("{memory.load_le32(0)} primes, in {report.cycles} cycles")
  Console.print("Handler counts: {report.handler_counts}")
  Console.print("The cores were busy for {report.busy_cycles()} cycles in all")
  for start in report.cores[999].starts {
    Console.print("Core 999 started handler {start.handler} in cycle {start.cycle}")
  }

  Console.print("When it was interrupted, it had got to {memory.load_le32(8)}")

  alone = kilocore.run(program, links, Options { threads: 1, records_starts: true })
  Console.print("One thread gives the same report: {alone == report}")
}
