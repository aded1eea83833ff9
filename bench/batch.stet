// A partner's five programs and three machines.

import kilocore { Links, Report }

pub const relaxation: Str = embed "relaxation.asm"
pub const primes: Str = embed "../demo/primes.asm"
pub const storm: Str = embed "storm.asm"
pub const hotspot: Str = embed "hotspot.asm"
pub const ring: Str = embed "ring.asm"

pub type Machine = slow_mesh | fast_mesh | chips

pub fn Machine.links(self) -> Links {
  match self {
    :slow_mesh => Links.mesh(40, 25, base: 20, per_hop: 2)
    :fast_mesh => Links.mesh(40, 25, base: 2, per_hop: 1)
    :chips => Links.from_function(1000, (from, to) => if from / 50 == to / 50 { 4 } else { 100 })
  }
}

// A number that tells whether two builds gave the same report.
pub fn fingerprint(report: Report) -> u32 {
  var numbers: List<Int> = [report.cycles, report.messages_pending]
  for core in report.cores {
    numbers.extend([core.normal_cycles, core.urgent_cycles, core.messages_sent])
    numbers.extend(core.handler_counts)
    numbers.push(mix(core.memory.map(byte => Int(byte))))
  }

  mix(numbers)
}

fn mix(numbers: [Int]) -> u32 {
  var hash: u32 = 0
  for number in numbers {
    hash = (hash.rotate_left(5) ^ u32.wrap(number)) *% 0x9e37_79b1
  }

  hash
}
