// Measures the time and the memory that runs take on the host.

import unix { Process }
import ./trials { Trial }

// The shortest of three runs. It's a panic if one gives the wrong report.
pub fn time(trial: Trial, threads: Int) -> Duration {
  var shortest = 24h
  for _ in 0..3 {
    start = Clock.monotonic()
    if not trial.passes(threads) { panic("the report is wrong") }
    shortest = min(shortest, Clock.monotonic() - start)
  }

  Console.print("{shortest.ms()} ms on {threads.with_noun("thread", "threads")}: {trial.name}")
  shortest
}

// Whether `time` is no more than this many hundredths of `usual`.
pub fn is_within(percent: Int, time: Duration, usual: Duration) -> Bool {
  found = 100 * time.micros() / usual.micros()
  if found > percent {
    Log.line("that's {found}% of {usual.ms()} ms, and {percent}% is allowed")
  }

  found <= percent
}

// Whether this process has never had more memory than this.
pub fn has_stayed_under(bytes: Int, name: Str) -> Bool {
  :ok(_, _, peak) =
    Process.resource_usage() else panic("the host can't say how much memory is used")
  if peak >= bytes {
    Log.line("{name} took {peak / 1_000_000} MB, of {bytes / 1_000_000}")
  }

  peak < bytes
}
