// Times runs with a `max_pending` that they never approach, against the same with the default.

import ../tests/costs { is_within, time }
import ../tests/trials { Trial, ring, ticking }

fn is_unaffected(trial: Trial, max_pending: Int, threads: Int) -> Bool {
  is_within(115, time(trial.within(max_pending), threads), time(trial, threads))
}

fn main() -> u8 {
  verdicts = [
    is_unaffected(ticking(), max_pending: 100_000, threads: 4),
    is_unaffected(ring(), max_pending: 10_000, threads: 1),
  ]

  if verdicts.has(false) { 1 } else { 0 }
}
