// Runs longer exchanges than test/exchange.stet does, and on more numbers of threads.

import ../tests/costs { has_stayed_under }
import ../tests/trials { Exchange, exchange_peak }

fn main() -> u8 {
  for exchange in [Exchange.distant, :prolonged, :within_a_lap] {
    trial = exchange.trial().within(exchange_peak)
    for threads in [1, 4, 16, 64] {
      if not trial.passes(threads)
          or not has_stayed_under(1_000_000_000, "{trial.name} on {threads} threads") {
        return 1
      }
    }
  }

  0
}
