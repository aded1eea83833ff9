// Runs the partner's batch on a thousand cores, for long enough that the scheduler uses real
// threads. The fingerprints came from the first version of the emulator, which had a heap of
// messages for each core and no vector code.

import kilocore { Options }
import ../bench/batch { Machine, fingerprint }

// Each program, with its fingerprint on each machine.
const expected: [(Str, [u32; 3])] = [
  (batch.relaxation, [0xdbb4_fa87, 0x0f24_46cc, 0xc865_d1a4]),
  (batch.primes, [0x5d6e_aaf2, 0x5d6e_aaf2, 0x5d6e_aaf2]),
  (batch.storm, [0x14ea_7d94, 0x5b69_8f54, 0xb915_4203]),
  (batch.hotspot, [0x1f90_0f6a, 0xdb11_9c34, 0x8675_ae45]),
  (batch.ring, [0xd311_9fdd, 0x581d_b514, 0x1557_bad2]),
]

fn main() -> u8 {
  var status: u8 = 0
  for index, (source, fingerprints) in expected {
    for machine in Machine.all {
      for threads in [1, 4] {
        options = Options { threads, max_cycles: 50_000 }
        found = fingerprint(kilocore.run(kilocore.assemble(source), machine.links(), options))
        if found != fingerprints[Int(machine)] {
          Log.line("program {index} on {machine} and {threads} threads gave {found}")
          status = 1
        }
      }
    }
  }

  status
}
