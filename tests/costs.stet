// Programs whose messages are hard on the host, and ways to measure what they cost it.

import kilocore { Ending, Links, Options, Report }
import unix { Process }
import ./sources { bytes_of }

// A report's ending, cycles, pending messages and handler counts.
pub type Summary = (Ending, Int, Int, List<Int>)

// In `source`, a slash separates lines.
pub data Trial { name: Text, source: Text, links: Links, options: Options = Options {} }

pub fn Trial.run(self, threads: Int) -> Report {
  kilocore.run(bytes_of(@source), @links, Options { ..@options, threads })
}

pub fn Trial.gives(self, threads: Int, expected: Summary) -> Bool {
  report = @run(threads)
  found = (report.ending, report.cycles, report.messages_pending, report.handler_counts)
  if found != expected {
    Log.line("{@name}: expected {expected}, but {threads} threads gave {found}")
  }

  found == expected
}

// The shortest of three runs. It's a panic if one gives the wrong report.
pub fn Trial.time(self, threads: Int, expected: Summary) -> Duration {
  var shortest = 24h
  for _ in 0..3 {
    start = Clock.monotonic()
    if not @gives(threads, expected) { panic("the report is wrong") }
    shortest = min(shortest, Clock.monotonic() - start)
  }

  Console.print("{shortest.ms()} ms on {threads.with_noun("thread", "threads")}: {@name}")
  shortest
}

// Whether `time` is no more than this many hundredths of `usual`.
pub fn is_within(percent: Int, time: Duration, usual: Duration) -> Bool {
  found = 100 * time.micros() / usual.micros()
  if found > percent {
    Log.line("that's {found}% of {usual.ms()} ms, and {percent}% is allowed")
  }

  found <= percent
}

// Whether this process has never had more memory than this.
pub fn has_stayed_under(bytes: Int, name: Str) -> Bool {
  :ok(_, _, peak) =
    Process.resource_usage() else panic("the host can't say how much memory is used")
  if peak >= bytes {
    Log.line("{name} took {peak / 1_000_000} MB, of {bytes / 1_000_000}")
  }

  peak < bytes
}

// A thousand cores, each of which can reach itself in one cycle.
pub fn far_links(delay: Int) -> Links {
  Links.from_function(1000, (from, to) => if from == to { 1 } else { delay })
}

// Each core runs `sends` in each round, and then waits for long enough that one core could handle
// a million messages.
pub fn in_rounds(rounds: Int, sends: Str) -> Text {
  """
    handler boot / set r1, {rounds} / handler round / {sends}
    sub r1, r1, 1 / beq r1, r0, take / core r6 / set r7, 1100000 / send r6, round, r7
    handler take / end
    """
}

// Each core sends 1,000 messages to core 0 in each of 40 rounds.
pub fn gather(machine: Str, take links: Links) -> Trial {
  Trial {
    name: "a gather on {machine}",
    source: in_rounds(40, "send r0, take /".repeat(1000)),
    links,
  }
}

pub fn long_gather() -> Trial {
  source = "handler boot / {"send r0, take /".repeat(9000)} handler take / end"
  Trial { name: "one long gather", source, links: far_links(128) }
}

// Each core sends 1,000 messages to its neighbour in each round.
pub fn gathers_twin(rounds: Int) -> Trial {
  sends = "core r9 / add r9, r9, 1 / rem r9, r9, 1000 / {"send r9, take /".repeat(1000)}"
  Trial { name: "a gather's twin", source: in_rounds(rounds, sends), links: far_links(128) }
}

// In each round, each of a thousand cores sends 1,000 messages to a new partner.
pub fn exchange(rounds: Int, delay: Int, max_pending: Int) -> Trial {
  source = """
    handler boot / core r2 / add r2, r2, 500 / set r1, {rounds}
    handler round / add r2, r2, 10 / rem r2, r2, 1000 / set r8, 1000
    more: / send r2, take / sub r8, r8, 1 / bne r8, r0, more
    sub r1, r1, 1 / beq r1, r0, take / core r6 / send r6, round
    handler take / end
    """

  name = "an exchange of {rounds} rounds with delays of {delay}"
  Trial { name, source, links: Links.uniform(1000, delay), options: Options { max_pending } }
}

// Each of a thousand cores keeps sending itself one message.
pub fn ticking() -> Trial {
  (source, links) = ("handler boot / core r6 / send r6, boot / end", far_links(5000))
  Trial { name: "ticking", source, links, options: Options { max_cycles: 1_500_000 } }
}
