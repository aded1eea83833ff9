// How an experiment ends, on the emulator and on the plain machine.

import kilocore { CycleCount, Fault, Links, Options, Report, ThreadCount }
import ./experiments { Experiment }
import ./model { run_plainly }

pub type Outcome = ran(Report) | faulted(Fault)

// What a run that doesn't record starts should give.
pub fn Outcome.without_starts(take self) -> Outcome {
  if edit self is :ran(report) {
    for edit core in report.cores { core.starts.clear() }
    report.starts_dropped = 0
  }

  self
}

pub fn plain_outcome(experiment: Experiment, max_cycles: Int) -> Outcome {
  Experiment { bytes, delays, memory_size, max_pending, max_starts, input } = experiment
  :ran(
    run_plainly(
      bytes, delays, memory_size, max_cycles, max_pending, input, max_starts,
    ) catch Fault(fault) {
      return :faulted(fault)
    }
  )
}

pub fn outcome(
  experiment: Experiment,
  max_cycles: CycleCount,
  threads: ThreadCount,
  records_starts: Bool = true,
) -> Outcome {
  Experiment { memory_size, max_pending, max_starts, .. } = experiment
  options = Options { threads, memory_size, max_cycles, max_pending, records_starts, max_starts }
  links = Links.from_table(experiment.delays)
  :ran(kilocore.run(experiment.bytes, links, options, experiment.input) catch Fault(fault) {
    return :faulted(fault)
  })
}
