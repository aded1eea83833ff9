// Runs the partner's batch on a thousand cores, for long enough that the scheduler uses real
// threads. The fingerprints came from the first version of the emulator, which had a heap of
// messages for each core and no vector code.

import kilocore { CycleCount, Options }
import ../bench/batch { Machine, fingerprint }

// Each program and its limit, with its fingerprint on each machine. The primes don't depend on the
// delays until their counts are sent, so they're also run to the end.
const expected: [(Str, CycleCount, [u32; 3])] = [
  (batch.relaxation, 50_000, [0xdbb4_fa87, 0x0f24_46cc, 0xc865_d1a4]),
  (batch.primes, 50_000, [0x5d6e_aaf2, 0x5d6e_aaf2, 0x5d6e_aaf2]),
  (batch.primes, 1_000_000, [0xcf9f_26f1, 0x77d8_d87b, 0xa9ed_c354]),
  (batch.storm, 50_000, [0x14ea_7d94, 0x5b69_8f54, 0xb915_4203]),
  (batch.hotspot, 50_000, [0x1f90_0f6a, 0xdb11_9c34, 0x8675_ae45]),
  (batch.ring, 50_000, [0xd311_9fdd, 0x581d_b514, 0x1557_bad2]),
]

fn main() -> u8 {
  var status: u8 = 0
  for index, (source, max_cycles, fingerprints) in expected {
    for machine in Machine.all {
      for threads in [1, 4] {
        options = Options { threads, max_cycles }
        found = fingerprint(kilocore.run(kilocore.assemble(source), machine.links(), options))
        if found != fingerprints[Int(machine)] {
          Log.line("case {index} on {machine} and {threads} threads gave {found}")
          status = 1
        }
      }
    }
  }

  status
}
