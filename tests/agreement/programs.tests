// Random programs and the partner's five, with no input and no limit but `max_cycles`.

import kilocore { Links, Options }
import ../../bench/batch
import ../experiments { Experiment }
import ../model { run_plainly }
import ../outcomes { outcome, plain_outcome }
import ../restless { run_restlessly }
import ./helpers { CoreCount, expect_agreement }

test "a random experiment agrees with the plain machine" (seed: u32, cores: CoreCount, limit: u8) {
  experiment = Experiment.random(seed, cores)
  expected = plain_outcome(experiment, limit)
  for threads in 1..=cores + 1 {
    expect outcome(experiment, limit, threads) == expected
    expect run_restlessly(experiment, limit, threads, seed) == expected
  }
}

test "a message among idle cores agrees with the plain machine" (seed: u32, cores: CoreCount) {
  experiment = Experiment.relay(seed, cores)
  limit = 300 + seed % 1200
  expected = plain_outcome(experiment, limit)
  expect outcome(experiment, limit, 1) == expected
  for groups in [1, 2] {
    expect run_restlessly(experiment, limit, groups, seed) == expected
  }
}

test "a tangled program agrees with the plain machine" (seed: u32, limit: u8) {
  experiment = Experiment.tangle(seed, 1 + seed % 40)
  expected = plain_outcome(experiment, limit)
  for groups in [1, 2] {
    expect run_restlessly(experiment, limit, groups, seed) == expected
  }
}

test "a run that doesn't record starts agrees with the plain machine" (
  seed: u32,
  cores: CoreCount,
) {
  _ = expect_agreement(Experiment.random(seed, cores), 200, seed)
  _ = expect_agreement(Experiment.tangle(seed, 4 * cores), 100, seed)
  _ = expect_agreement(Experiment.relay(seed, cores), 500, seed)
}

test "memories that spread out during a run agree with the plain machine" {
  set_time_limit(120s)
  var beyond_packed = 0, faulted = 0
  for seed in 0..30 {
    match expect_agreement(Experiment.sprawl(seed, 1 + seed * 7 % 20), 1200, seed) {
      :ran(report) => beyond_packed += report.cores.count(core => {
        core.memory.size > 4200 and core.memory[4200..].any(byte => byte != 0)
      })
      :faulted(_) => faulted += 1
    }
  }

  expect beyond_packed >= 20 and faulted >= 1
}

test "the partner's programs agree with the plain machine" {
  set_time_limit(120s)
  source = each(batch.relaxation, batch.primes, batch.storm, batch.hotspot, batch.ring)
  delays =
    Links.mesh(8, 6, base: each(2, 20), per_hop: 1).rows.map(row => row.map(delay => Int(delay)))
  bytes = kilocore.assemble(source)
  options = Options { memory_size: 272, max_cycles: 1500, records_starts: true }
  expect kilocore.run(bytes, Links.from_table(delays), options)
    == run_plainly(bytes, delays, options.memory_size, options.max_cycles, options.max_pending)
}

test "a thousand cores agree with the plain machine" {
  set_time_limit(120s)
  for seed in 0..8 {
    experiment = Experiment.random(seed, 1000)
    expected = plain_outcome(experiment, 250)
    for threads in [1, 7, 1000] { expect outcome(experiment, 250, threads) == expected }
    for groups in [1, 7, 256] {
      expect run_restlessly(experiment, 250, groups, seed) == expected
    }
  }
}
