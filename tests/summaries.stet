// The figures by which most tests know a run.

import kilocore { Ending, Report }

// A report's ending, cycles, pending messages and handler counts.
pub type Summary = (Ending, Int, Int, List<Int>)

pub fn summary_of(report: Report) -> Summary {
  (report.ending, report.cycles, report.messages_pending, report.handler_counts)
}
