// Runs longer exchanges than test/exchange.stet does, and on more numbers of threads.

import ../tests/costs { exchange, has_stayed_under }

fn main() -> u8 {
  for (rounds, delay, cycles) in [
    (100, 4000, 700_598),
    (250, 4000, 1_751_498),
    (100, 1000, 400_801),
  ] {
    trial = exchange(rounds, delay, max_pending: 1_001_000)
    for threads in [1, 4, 16, 64] {
      if not trial.gives(
        threads,
        (:finished, cycles, 0, [1000, 1000 * (rounds - 1), 1_000_000 * rounds]),
      ) or not has_stayed_under(1_000_000_000, "{trial.name} on {threads} threads") {
        return 1
      }
    }
  }

  0
}
