// Runs the demo's program at its full size, against figures that didn't come from the emulator.

import kilocore { Options }
import ../bench/batch { Machine, primes }

fn main() -> u8 {
  links = Machine.slow_mesh.links()
  report =
    kilocore.run(kilocore.assemble(primes), links, Options { threads: 4, records_starts: true })

  // The urgent message is sent in cycle 5, crosses 63 hops and is held for 10,000 cycles. The busy
  // cycles were counted from the program's loops.
  found =
    (report.cores[0].memory.load_le32(0), report.cores[999].starts[1].cycle, report.busy_cycles())
  expected = (u32(78_498), 5 + 20 + 63 * 2 + 10_000, 343_870_011)
  if found == expected { return 0 }

  Log.line("expected {expected}, but found {found}")
  1
}
