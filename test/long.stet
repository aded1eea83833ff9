// Compares runs that are too long or too large for the unoptimized tests with the plain machine.
// They're long enough for the scheduler to change engines and to use real threads by itself.

import kilocore { CycleCount, Links }
import ../bench/batch
import ../tests/experiments { Experiment }
import ../tests/outcomes { outcome, plain_outcome }
import ../tests/restless { run_restlessly }

// Starts aren't recorded, as by default.
fn agrees(name: Str, experiment: Experiment, max_cycles: CycleCount, seed: Size) -> Bool {
  expected = plain_outcome(experiment, max_cycles).without_starts()
  is_same = [1, 4].all(threads => outcome(experiment, max_cycles, threads, false) == expected)
    and run_restlessly(experiment, max_cycles, 3, seed, false) == expected
  if not is_same { Log.line("{name} {seed} differs from the plain machine") }
  is_same
}

// Finds the most messages that are ever pending, and tries a limit of just that and of one fewer.
fn agrees_at_peak(
  name: Str,
  take experiment: Experiment,
  max_cycles: CycleCount,
  seed: Size,
) -> Bool {
  var low = 0, high = 1 << 20
  while low < high {
    experiment.max_pending = (low + high) / 2
    if outcome(experiment, max_cycles, 1, false) is :ran(report)
        and report.ending == :message_limit {
      low = experiment.max_pending + 1
    } else {
      high = experiment.max_pending
    }
  }

  // A light trace may never leave a message pending, and no limit is below 0.
  [max(low - 1, 0), low].all(max_pending => {
    experiment.max_pending = max_pending
    agrees(name, experiment, max_cycles, seed)
  })
}

fn main() -> u8 {
  var verdicts = List<Bool>()
  chips = List.filled_by(200, from => {
    List.filled_by(200, to => if from / 50 == to / 50 { 4 } else { 1100 })
  })

  mesh = Links.mesh(20, 10, base: 20, per_hop: 2).rows.map(row => row.map(delay => Int(delay)))
  for index, source in [batch.relaxation, batch.primes, batch.storm, batch.hotspot, batch.ring] {
    for delays in [copy mesh, copy chips] {
      experiment = Experiment { bytes: kilocore.assemble(source), delays, memory_size: 4096 }
      verdicts.push(agrees("the partner's program", experiment, 20_000, index))
      verdicts.push(agrees_at_peak("the partner's limited program", experiment, 10_000, index))

      fed = experiment.with_loads(index).with_trace(index, 10_000, clumps: 200)
      verdicts.push(agrees("the partner's program with input", fed, 10_000, index))
    }
  }

  for seed in 0..12 {
    sprawl = Experiment.sprawl(seed, 200)
    verdicts.push(agrees("sprawl", sprawl, 3000, seed))
    verdicts.push(agrees_at_peak("limited sprawl", sprawl, 3000, seed))
    verdicts.push(agrees("slow sprawl", sprawl.with_long_delays(seed), 3000, seed))
    verdicts.push(agrees("relay", Experiment.relay(seed, 8).with_long_delays(seed), 200_000, seed))
    verdicts.push(agrees_at_peak("limited relay", Experiment.relay(seed, 8), 50_000, seed))

    replay = Experiment.listeners(seed, 200).with_trace(seed, 8000, clumps: 1000)
    verdicts.push(agrees_at_peak("limited replay", replay, 8000, seed))
    verdicts.push(agrees_at_peak("slow replay", replay.with_long_delays(seed), 8000, seed))
  }

  // These have backlogs that are large enough for the unused numbers to be sorted afterward.
  for seed in 0..4 {
    verdicts.push(agrees("gather", Experiment.gather(seed, 40, stream: 500), 500_000, seed))
  }

  for seed in 0..3000 {
    verdicts.push(agrees("noise", Experiment.noise(seed, 1 + seed % 40), 300, seed))
    noise = Experiment.noise(seed, 1 + seed % 40).with_loads(seed).with_trace(seed, 300)
    verdicts.push(agrees("noise with input", noise, 300, seed))
  }

  if verdicts.has(false) { 1 } else { 0 }
}
