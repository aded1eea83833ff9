// Messages that tie, pile up or travel for long.

import kilocore { Report }
import ../experiments { Experiment }
import ../outcomes { outcome, plain_outcome }
import ../restless { run_restlessly }
import ../sources { bytes_of }
import ./helpers { expect_agreement }

// This is about the harm, so it looks only at the report, and not at the plain machine.
fn expect_fair_starts(report: Report, delays: [List<Int>]) {
  sent = report.cores.size + report.cores.sum(core => core.messages_sent)
  expect report.handler_counts.sum() + report.messages_pending == sent

  for id, core in report.cores {
    for index, start in core.starts {
      expect start.cycle >= start.arrival
      if start.arrival > 0 {
        expect start.arrival >= start.sent + delays[start.sender][id]
      }

      // No message that had to wait for this one should have gone before it.
      for later in core.starts[index + 1..] {
        expect later.cycle > start.cycle
        if later.priority == start.priority {
          expect (start.arrival, start.sender, start.sent)
            < (later.arrival, later.sender, later.sent)
        } else if later.priority == :urgent {
          expect later.arrival > start.cycle
        }
      }
    }
  }
}

test "longer experiments agree too, handle each message in its turn, and reach the hard cases" {
  set_time_limit(120s)
  var finished = 0, stopped = 0, faulted = 0, sender_ties = 0, order_ties = 0
  for seed in 0..200 {
    experiment = Experiment.random(seed, 1 + seed % 9)
    result = outcome(experiment, 600, threads: 1 + seed % 5)
    expect result == plain_outcome(experiment, 600)
    expect result == run_restlessly(experiment, 600, 1 + seed % 5, seed)
    :ran(report) = result else {
      faulted += 1
      continue
    }

    expect_fair_starts(report, experiment.delays)
    if report.ending == :finished { finished += 1 } else { stopped += 1 }
    for core in report.cores {
      for index in 1..core.starts.size {
        (first, second) = (core.starts[index - 1], core.starts[index])
        if first.arrival != second.arrival or first.priority != second.priority { continue }
        if first.sender == second.sender { order_ties += 1 } else { sender_ties += 1 }
      }
    }
  }

  expect finished >= 10
  expect stopped >= 10
  expect faulted >= 10
  expect sender_ties >= 100 and order_ties >= 100
}

test "streams to one core agree with the plain machine" {
  set_time_limit(120s)
  for seed in 0..12 {
    gather = Experiment.gather(seed, 10 + 3 * seed, stream: 20)
    _ = expect_agreement(
      if seed % 2 == 0 { gather } else { gather.with_long_delays(seed) },
      9000,
      seed,
    )
  }
}

test "delays longer than a turn or a lap of the calendar agree with the plain machine" {
  set_time_limit(120s)
  var past_a_turn = 0, past_a_lap = 0
  for seed in 0..60 {
    program = if seed % 3 == 0 {
      Experiment.relay(seed, 2 + seed % 5)
    } else {
      Experiment.random(seed, 2 + seed % 5)
    }

    experiment = program.with_long_delays(seed)
    :ran(report) = expect_agreement(experiment, 5000, seed) else continue
    for id, core in report.cores {
      past_a_turn += core.starts.count(start => 128 < experiment.delays[start.sender][id] < 1024)
      past_a_lap += core.starts.count(start => start.arrival - start.sent > 1024)
    }
  }

  expect past_a_turn >= 100 and past_a_lap >= 100
}

// The plain machine can't skip cycles, so these were worked out by hand.
test "the last handler, the longest hold and a cycle past 32 bits are the same in every engine" {
  fillers = List.filled_by(65_534, number => "handler h{number}\n").join("")
  source = """
    handler boot / core r6 / xor r6, r6, 1 / set r7, -1 / send r6, last, r7 / {fillers} end
    handler last / cycle r1 / store r1, 0 / end
    """

  bytes = bytes_of(source)
  experiment = Experiment { bytes, delays: [[1, 0xffff_ffff], [0xffff_ffff, 1]], memory_size: 4 }
  expected = outcome(experiment, 1 << 40, 1)
  :ran(report) = expected else panic("the program has no fault")
  expect (report.ending, report.cycles) == (:finished, (1 << 33) + 4)
  expect report.handler_counts[65_535] == 2
  expect report.cores.all(core => core.memory == [1, 0, 0, 0])
  for seed in 0..10 {
    expect run_restlessly(experiment, 1 << 40, 2, seed) == expected
  }
}
