// Times gathers at core 0, against as many messages between neighbours and against one thread.

import ../tests/costs { is_within, time }
import ../tests/trials { Twin, far_gather, long_gather, mesh_gather }

fn main() -> u8 {
  var verdicts = List<Bool>()
  twin = time(Twin.full.trial(), threads: 1)
  for trial in [far_gather(), mesh_gather()] {
    for threads in [1, 4] { verdicts.push(is_within(400, time(trial, threads), twin)) }
  }

  once = long_gather()
  alone = time(once, threads: 1)
  verdicts.push(is_within(150, time(once, threads: 4), alone))
  verdicts.push(is_within(200, time(once, threads: 64), alone))
  if verdicts.has(false) { 1 } else { 0 }
}
