// Runs an exchange with changing partners on many threads, and checks the host's memory.

import ../tests/costs { has_stayed_under }
import ../tests/trials { Exchange, exchange_peak, stopped_exchange }

fn main() -> u8 {
  verdicts = [
    stopped_exchange().passes(threads: 64),
    Exchange.distant.trial().within(exchange_peak).passes(threads: 64),
    Exchange.within_a_lap.trial().within(exchange_peak).passes(threads: 16),
    has_stayed_under(1_000_000_000, "an exchange"),
  ]

  if verdicts.has(false) { 1 } else { 0 }
}
