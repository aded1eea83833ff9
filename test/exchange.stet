// Runs an exchange with changing partners on many threads, and checks the host's memory.

import ../tests/costs { exchange, has_stayed_under }

fn main() -> u8 {
  counts: List<Int> = [1000, 99_000, 100_000_000]
  verdicts = [
    exchange(100, 4000, 1_000_999).gives(64, (:message_limit, 3010, 1_001_000, [1000, 0, 0])),
    exchange(100, 4000, 1_001_000).gives(64, (:finished, 700_598, 0, counts)),
    exchange(100, 1000, 1_001_000).gives(16, (:finished, 400_801, 0, counts)),
    has_stayed_under(1_000_000_000, "an exchange"),
  ]

  if verdicts.has(false) { 1 } else { 0 }
}
