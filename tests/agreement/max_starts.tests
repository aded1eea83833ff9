// Recordings that `max_starts` limits.

import kilocore { Report }
import random
import ../experiments { Experiment }
import ../outcomes { outcome }
import ./helpers { expect_agreement }

// This is about the harm, so it looks only at two reports, with and without `max_starts`. Returns
// whether one cycle had both a start that was kept and one that was dropped.
fn expect_only_oldest_lost(limited: Report, whole: Report, max_starts: Int) -> Bool {
  var kept = List<Int>(), dropped = List<Int>(), restored = copy limited
  for id, core in whole.cores {
    lost = core.starts.size - limited.cores[id].starts.size
    expect limited.cores[id].starts == core.starts[lost..]
    dropped.extend(core.starts[..lost].map(start => start.cycle))
    kept.extend(core.starts[lost..].map(start => start.cycle))
    restored.cores[id].starts = core.starts
  }

  expect kept.size == min(max_starts, whole.handler_counts.sum())
  expect limited.starts_dropped == dropped.size
  expect Report { ..restored, starts_dropped: 0 } == whole

  last_dropped = dropped.max() else return false
  first_kept = kept.min() else return false
  expect last_dropped <= first_kept
  last_dropped == first_kept
}

test "a limit on starts agrees with the plain machine, and loses only the oldest" {
  set_time_limit(120s)
  var endings = List<Text>(), ties = 0
  for seed in 0..120 {
    cores = 1 + seed % 7
    (experiment, span) = match seed % 5 {
      0 => (Experiment.random(seed, cores), 600)
      1 => (Experiment.relay(seed, cores), 3000)
      2 => (Experiment.tangle(seed, 3 * cores), 200)
      3 => (Experiment { ..Experiment.burst(seed, cores), max_pending: 3 * seed }, 600)
      else => (Experiment.listeners(seed, cores).with_trace(seed, 600, clumps: 40), 3000)
    }

    whole = outcome(experiment, span, 1)
    count = if whole is :ran(report) { report.handler_counts.sum() } else { 9 }
    for limit in [seed % 4, random.new(seed).below(count), count - 1 + seed % 3] {
      limited = expect_agreement(Experiment { ..experiment, max_starts: limit }, span, seed)
      if limited is :ran(found) and whole is :ran(report) {
        ties += Int(expect_only_oldest_lost(found, report, limit))
        endings.push(found.ending.name)
      } else {
        expect limited == whole
        endings.push("fault")
      }
    }
  }

  expect ties >= 30
  for ending in ["finished", "cycle_limit", "message_limit", "fault"] {
    expect endings.count(each => each == ending) >= 20
  }
}
