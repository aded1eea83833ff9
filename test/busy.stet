// Checks the reports of the runs that slow/ times.

import ../tests/trials {
  Exchange, Twin, far_gather, long_gather, mesh_gather, stopped_ticking, ticking,
}

fn main() -> u8 {
  verdicts = [
    far_gather().passes(threads: 1),
    mesh_gather().passes(threads: 4),
    Twin.full.trial().passes(threads: 4),
    [1, 4, 64].all(threads => long_gather().passes(threads)),
    ticking().within(100_000).passes(threads: 4),
    stopped_ticking().passes(threads: 4),
    Exchange.past_a_lap.trial().passes(threads: 4),
  ]

  if verdicts.has(false) { 1 } else { 0 }
}
