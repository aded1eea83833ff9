// What the tests in this folder share. Their figures were worked out by hand from MACHINE.md.

import kilocore { Input, Links, Options, Report }
import ../sources { bytes_of }

// Every core sends its number to core 0, which adds them up.
pub const summing = """
  handler boot / core r1 / send r0, add_up / end
  handler add_up / load r2, 0 / add r2, r2, r1 / store r2, 0 / end
  """

// Each message leads to two more.
pub const doubling = "handler boot / send r0, boot / send r0, boot / end"

// Runs a program with its starts recorded. The test is repeated for each number of threads.
pub fn try_out(
  source: Str,
  network: Links,
  options: Options = Options {},
  input: Input = Input {},
) -> Report {
  threads = each(1, 2, 3, 4, 9, 64)
  kilocore.run(
    bytes_of(source),
    network,
    Options { ..options, threads, records_starts: true },
    input,
  )
}

pub fn start_cycles(result: Report, id: Int) -> List<Int> {
  result.cores[id].starts.map(start => start.cycle)
}
