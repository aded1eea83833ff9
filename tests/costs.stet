// Programs whose messages are hard on the host, and ways to measure what they cost it.

import kilocore { Ending, Links, Options, Report }
import unix { Process }

// A report's ending, cycles, pending messages and handler counts.
pub type Summary = (Ending, Int, Int, List<Int>)

// In `source`, a slash separates lines.
pub data Trial { name: Text, source: Text, links: Links, options: Options = Options {} }

pub fn Trial.run(self, threads: Int) -> Report {
  program = kilocore.assemble(@source.replace("/", "\n"))
  kilocore.run(program, @links, Options { ..@options, threads })
}

pub fn Trial.gives(self, threads: Int, expected: Summary) -> Bool {
  report = @run(threads)
  found = (report.ending, report.cycles, report.messages_pending, report.handler_counts)
  if found != expected {
    Log.line("{@name}: expected {expected}, but {threads} threads gave {found}")
  }

  found == expected
}

// Whether this process has never had more memory than this.
pub fn has_stayed_under(bytes: Int, name: Str) -> Bool {
  :ok(_, _, peak) =
    Process.resource_usage() else panic("the host can't say how much memory is used")
  if peak >= bytes {
    Log.line("{name} took {peak / 1_000_000} MB, of {bytes / 1_000_000}")
  }

  peak < bytes
}

// In each round, each of a thousand cores sends 1,000 messages to a new partner.
pub fn exchange(rounds: Int, delay: Int, max_pending: Int) -> Trial {
  source = """
    handler boot / core r2 / add r2, r2, 500 / set r1, {rounds}
    handler round / add r2, r2, 10 / rem r2, r2, 1000 / set r8, 1000
    more: / send r2, take / sub r8, r8, 1 / bne r8, r0, more
    sub r1, r1, 1 / beq r1, r0, take / core r6 / send r6, round
    handler take / end
    """

  name = "an exchange of {rounds} rounds with delays of {delay}"
  Trial { name, source, links: Links.uniform(1000, delay), options: Options { max_pending } }
}
