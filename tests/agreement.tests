import kilocore { BadProgram, HostMessage, Input, Links, Options, Priority, Report }
import random
import ../bench/batch
import ./experiments { Experiment }
import ./model { is_program, run_plainly }
import ./outcomes { Outcome, outcome, plain_outcome }
import ./restless { run_restlessly }
import ./sources { bytes_of }

type CoreCount = Int where 1 <= it <= 9

test "a random experiment agrees with the plain machine" (seed: u32, cores: CoreCount, limit: u8) {
  experiment = Experiment.random(seed, cores)
  expected = plain_outcome(experiment, limit)
  for threads in 1..=cores + 1 {
    expect outcome(experiment, limit, threads) == expected
    expect run_restlessly(experiment, limit, threads, seed) == expected
  }
}

test "a message among idle cores agrees with the plain machine" (seed: u32, cores: CoreCount) {
  experiment = Experiment.relay(seed, cores)
  limit = 300 + seed % 1200
  expected = plain_outcome(experiment, limit)
  expect outcome(experiment, limit, 1) == expected
  for groups in [1, 2] {
    expect run_restlessly(experiment, limit, groups, seed) == expected
  }
}

test "a tangled program agrees with the plain machine" (seed: u32, limit: u8) {
  experiment = Experiment.tangle(seed, 1 + seed % 40)
  expected = plain_outcome(experiment, limit)
  for groups in [1, 2] {
    expect run_restlessly(experiment, limit, groups, seed) == expected
  }
}

// Tries the scheduler and a restless run, with and without recording starts.
fn expect_agreement(experiment: Experiment, max_cycles: Size, seed: Int) -> Outcome {
  expected = plain_outcome(experiment, max_cycles)
  for records_starts in [true, false] {
    wanted = if records_starts { expected } else { expected.without_starts() }
    expect outcome(experiment, max_cycles, 4, records_starts) == wanted
    for groups in [1, 3] {
      expect run_restlessly(experiment, max_cycles, groups, seed, records_starts) == wanted
    }
  }

  expected
}

test "a run that doesn't record starts agrees with the plain machine" (
  seed: u32,
  cores: CoreCount,
) {
  _ = expect_agreement(Experiment.random(seed, cores), 200, seed)
  _ = expect_agreement(Experiment.tangle(seed, 4 * cores), 100, seed)
  _ = expect_agreement(Experiment.relay(seed, cores), 500, seed)
}

test "any program that's accepted runs as on the plain machine, or has the same fault" {
  set_time_limit(120s)
  var ran = 0, faulted = 0
  for seed in 0..300 {
    result = expect_agreement(Experiment.noise(seed, 1 + seed % 19), 120, seed)
    if result is :ran(_) { ran += 1 } else { faulted += 1 }
  }

  expect ran >= 50 and faulted >= 50
}

test "damaged program bytes are refused just when MACHINE.md says so" {
  set_time_limit(120s)
  links = Links.uniform(1, 1)
  var accepted = 0, refused = 0
  for seed in 0..3 {
    sample = Experiment.noise(seed, 1).bytes
    for at in 0..sample.size {
      for byte in [u8(0), 1, 4, 15, 16, 24, 26, 30, 31] {
        var bytes = copy sample
        bytes[at] = byte
        if is_program(bytes) {
          expect kilocore.run(bytes, links, Options { max_cycles: 0 }) succeeds
          accepted += 1
        } else {
          expect kilocore.run(bytes, links, Options { max_cycles: 0 }) fails BadProgram(_)
          refused += 1
        }
      }
    }
  }

  expect accepted >= 500 and refused >= 500
}

test "any byte that's allowed in a register field runs as on the plain machine" (
  seed: u32,
  byte: u8,
) {
  var experiment = Experiment.noise(seed, 3)
  code_start = 16 + 4 * Int(experiment.bytes.load_le32(4))
  for start in code_start..experiment.bytes.size by 8 {
    for at in start + 1..start + 4 {
      before = replace(edit experiment.bytes[at], byte | 16)
      if not is_program(experiment.bytes) { experiment.bytes[at] = before }
    }
  }

  expect outcome(experiment, 100, 1) == plain_outcome(experiment, 100)
}

test "memories that spread out during a run agree with the plain machine" {
  set_time_limit(120s)
  var beyond_packed = 0, faulted = 0
  for seed in 0..30 {
    match expect_agreement(Experiment.sprawl(seed, 1 + seed * 7 % 20), 1200, seed) {
      :ran(report) => beyond_packed += report.cores.count(core => {
        core.memory.size > 4200 and core.memory[4200..].any(byte => byte != 0)
      })
      :faulted(_) => faulted += 1
    }
  }

  expect beyond_packed >= 20 and faulted >= 1
}

test "loads agree with the plain machine, in memories of any size" {
  set_time_limit(120s)
  for seed in 0..40 {
    _ = expect_agreement(Experiment.random(seed, 1 + seed % 9).with_loads(seed), 100, seed)
    _ = expect_agreement(Experiment.sprawl(seed, 1 + seed % 5).with_loads(seed), 300, seed)
  }
}

test "delays longer than a turn or a lap of the calendar agree with the plain machine" {
  set_time_limit(120s)
  var past_a_turn = 0, past_a_lap = 0
  for seed in 0..60 {
    program = if seed % 3 == 0 {
      Experiment.relay(seed, 2 + seed % 5)
    } else {
      Experiment.random(seed, 2 + seed % 5)
    }

    experiment = program.with_long_delays(seed)
    :ran(report) = expect_agreement(experiment, 5000, seed) else continue
    for id, core in report.cores {
      past_a_turn += core.starts.count(start => 128 < experiment.delays[start.sender][id] < 1024)
      past_a_lap += core.starts.count(start => start.arrival - start.sent > 1024)
    }
  }

  expect past_a_turn >= 100 and past_a_lap >= 100
}

test "streams to one core agree with the plain machine" {
  set_time_limit(120s)
  for seed in 0..12 {
    gather = Experiment.gather(seed, 10 + 3 * seed, stream: 20)
    _ = expect_agreement(
      if seed % 2 == 0 { gather } else { gather.with_long_delays(seed) },
      9000,
      seed,
    )
  }
}

// Tries a limit of 0, and then each time one that's just enough for an earlier run's messages or
// one too few. So the limits follow the experiment's own peaks. Returns the last outcome, and how
// many runs were stopped.
fn expect_agreement_at_limits(
  take experiment: Experiment,
  seed: Int,
  max_cycles: Size = 300,
) -> (Outcome, Int) {
  var rng = random.new(seed), stopped = 0
  experiment.max_pending = 0
  loop {
    result = expect_agreement(experiment, max_cycles, seed + stopped)
    :ran(report) = result else return (result, stopped)
    if report.ending != :message_limit or stopped == 12 { return (result, stopped) }

    stopped += 1
    pending = report.messages_pending
    experiment.max_pending = pending + [-1, 0, 0, rng.below(2 * pending)][rng.below(4)]
  }
}

test "a run stops for its messages just when the plain machine does" {
  set_time_limit(120s)
  var stopped = 0, within = 0, faulted = 0
  for seed in 0..120 {
    cores = 1 + seed % 7
    experiment = match seed % 4 {
      0 => Experiment.random(seed, cores)
      1 => Experiment.relay(seed, cores)
      2 => Experiment.tangle(seed, 3 * cores)
      else => Experiment.burst(seed, cores)
    }

    (last, count) = expect_agreement_at_limits(experiment, seed)
    stopped += count
    match last {
      :ran(report) => within += Int(report.ending != :message_limit)
      :faulted(_) => faulted += 1
    }
  }

  expect stopped >= 500 and within >= 20 and faulted >= 5
}

test "host messages agree with the plain machine" (seed: u32, cores: CoreCount, limit: u8) {
  _ = expect_agreement(Experiment.random(seed, cores).with_trace(seed, 200), limit, seed)
  _ = expect_agreement(Experiment.tangle(seed, 3 * cores).with_trace(seed, 80), 80, seed)
  _ = expect_agreement(Experiment.relay(seed, cores).with_trace(seed, 400, 3), 400, seed)
}

test "host messages stop a run just when they stop the plain machine" {
  set_time_limit(120s)
  var stopped = 0, within = 0, faulted = 0
  for seed in 0..100 {
    cores = 1 + seed % 7
    (experiment, span) = match seed % 4 {
      0 => (Experiment.random(seed, cores), 300)
      1 => (Experiment.burst(seed, cores), 100)
      2 => (Experiment.listeners(seed, cores), 300)
      else => (Experiment.listeners(seed, cores).with_long_delays(seed), 2500)
    }

    (last, count) = expect_agreement_at_limits(experiment.with_trace(seed, span), seed, span)
    stopped += count
    match last {
      :ran(report) => within += Int(report.ending != :message_limit)
      :faulted(_) => faulted += 1
    }
  }

  expect stopped >= 400 and within >= 20 and faulted >= 3
}

// This is about the harm, so it looks only at the input and the report.
fn expect_each_handled_once(report: Report, listed: [HostMessage]) {
  for id, core in report.cores {
    from_host = core.starts.filter(start => start.sender == report.cores.size)
    expect from_host.all(start => start.cycle >= start.arrival and start.sent == start.arrival)
    for priority in Priority.all {
      wanted = listed.filter(each => each.core == id and each.priority == priority)
      found = from_host.filter(start => start.priority == priority)
      expect found.map(start => (start.arrival, start.handler))
        == wanted.map(each => (Int(each.cycle), each.handler)).sorted_by(each => each.0)
    }
  }
}

test "each message of a long trace is handled once, and changes nothing before its cycle" {
  set_time_limit(120s)
  for seed in 0..40 {
    program = Experiment.listeners(seed, 1 + seed % 6)
    quiet = if seed % 2 == 0 { program } else { program.with_long_delays(seed) }
    experiment = quiet.with_trace(seed, 6000)
    listed = experiment.input.messages
    :ran(report) = expect_agreement(experiment, 1 << 20, seed) else panic("it has no fault")
    expect (report.ending, report.host_messages_left) == (:finished, 0)
    expect_each_handled_once(report, listed)

    cycle = listed[0].cycle
    earlier = Input { messages: listed.filter(each => each.cycle < cycle) }
    :ran(whole) = expect_agreement(experiment, cycle, seed) else panic("it has no fault")
    :ran(part) = outcome(Experiment { ..quiet, input: earlier }, cycle, 1) else panic("nor this")
    expect whole.cores == part.cores and whole.messages_pending == part.messages_pending
    expect whole.host_messages_left == listed.size - earlier.messages.size
  }
}

test "the steepest flood is stopped in the right cycle" (seed: u32, cores: CoreCount, limit: u8) {
  _ = expect_agreement(
    Experiment { ..Experiment.burst(seed, cores), max_pending: limit },
    300,
    seed,
  )
}

test "a flood is stopped inside a window that's longer than a turn" {
  set_time_limit(120s)
  var stopped = 0
  for seed in 0..60 {
    burst = Experiment.burst(seed, 3 + seed % 6).with_long_delays(seed)
    result = expect_agreement(Experiment { ..burst, max_pending: 10 + seed }, 1200, seed)
    if result is :ran(report) and report.ending == :message_limit { stopped += 1 }
  }

  expect stopped >= 20
}

// This is about the harm, so it looks only at two reports, with and without `max_starts`. Returns
// whether one cycle had both a start that was kept and one that was dropped.
fn expect_only_oldest_lost(limited: Report, whole: Report, max_starts: Int) -> Bool {
  var kept = List<Int>(), dropped = List<Int>(), restored = copy limited
  for id, core in whole.cores {
    lost = core.starts.size - limited.cores[id].starts.size
    expect limited.cores[id].starts == core.starts[lost..]
    dropped.extend(core.starts[..lost].map(start => start.cycle))
    kept.extend(core.starts[lost..].map(start => start.cycle))
    restored.cores[id].starts = core.starts
  }

  expect kept.size == min(max_starts, whole.handler_counts.sum())
  expect limited.starts_dropped == dropped.size
  expect Report { ..restored, starts_dropped: 0 } == whole

  last_dropped = dropped.max() else return false
  first_kept = kept.min() else return false
  expect last_dropped <= first_kept
  last_dropped == first_kept
}

test "a limit on starts agrees with the plain machine, and loses only the oldest" {
  set_time_limit(120s)
  var endings = List<Text>(), ties = 0
  for seed in 0..120 {
    cores = 1 + seed % 7
    (experiment, span) = match seed % 5 {
      0 => (Experiment.random(seed, cores), 600)
      1 => (Experiment.relay(seed, cores), 3000)
      2 => (Experiment.tangle(seed, 3 * cores), 200)
      3 => (Experiment { ..Experiment.burst(seed, cores), max_pending: 3 * seed }, 600)
      else => (Experiment.listeners(seed, cores).with_trace(seed, 600, clumps: 40), 3000)
    }

    whole = outcome(experiment, span, 1)
    count = if whole is :ran(report) { report.handler_counts.sum() } else { 9 }
    for limit in [seed % 4, random.new(seed).below(count), count - 1 + seed % 3] {
      limited = expect_agreement(Experiment { ..experiment, max_starts: limit }, span, seed)
      if limited is :ran(found) and whole is :ran(report) {
        ties += Int(expect_only_oldest_lost(found, report, limit))
        endings.push(found.ending.name)
      } else {
        expect limited == whole
        endings.push("fault")
      }
    }
  }

  expect ties >= 30
  for ending in ["finished", "cycle_limit", "message_limit", "fault"] {
    expect endings.count(each => each == ending) >= 20
  }
}

// The plain machine can't skip cycles, so these were worked out by hand.
test "the last handler, the longest hold and a cycle past 32 bits are the same in every engine" {
  fillers = List.filled_by(65_534, number => "handler h{number}\n").join("")
  source = """
    handler boot / core r6 / xor r6, r6, 1 / set r7, -1 / send r6, last, r7 / {fillers} end
    handler last / cycle r1 / store r1, 0 / end
    """

  bytes = bytes_of(source)
  experiment = Experiment { bytes, delays: [[1, 0xffff_ffff], [0xffff_ffff, 1]], memory_size: 4 }
  expected = outcome(experiment, 1 << 40, 1)
  :ran(report) = expected else panic("the program has no fault")
  expect (report.ending, report.cycles) == (:finished, (1 << 33) + 4)
  expect report.handler_counts[65_535] == 2
  expect report.cores.all(core => core.memory == [1, 0, 0, 0])
  for seed in 0..10 {
    expect run_restlessly(experiment, 1 << 40, 2, seed) == expected
  }
}

test "the partner's programs agree with the plain machine" {
  set_time_limit(120s)
  source = each(batch.relaxation, batch.primes, batch.storm, batch.hotspot, batch.ring)
  delays =
    Links.mesh(8, 6, base: each(2, 20), per_hop: 1).rows.map(row => row.map(delay => Int(delay)))
  bytes = kilocore.assemble(source)
  options = Options { memory_size: 272, max_cycles: 1500, records_starts: true }
  expect kilocore.run(bytes, Links.from_table(delays), options)
    == run_plainly(bytes, delays, options.memory_size, options.max_cycles, options.max_pending)
}

test "a thousand cores agree with the plain machine" {
  set_time_limit(120s)
  for seed in 0..8 {
    experiment = Experiment.random(seed, 1000)
    expected = plain_outcome(experiment, 250)
    for threads in [1, 7, 1000] { expect outcome(experiment, 250, threads) == expected }
    for groups in [1, 7, 256] {
      expect run_restlessly(experiment, 250, groups, seed) == expected
    }
  }
}

// This is about the harm, so it looks only at the report, and not at the plain machine.
fn expect_fair_starts(report: Report, delays: [List<Int>]) {
  sent = report.cores.size + report.cores.sum(core => core.messages_sent)
  expect report.handler_counts.sum() + report.messages_pending == sent

  for id, core in report.cores {
    for index, start in core.starts {
      expect start.cycle >= start.arrival
      if start.arrival > 0 {
        expect start.arrival >= start.sent + delays[start.sender][id]
      }

      // No message that had to wait for this one should have gone before it.
      for later in core.starts[index + 1..] {
        expect later.cycle > start.cycle
        if later.priority == start.priority {
          expect (start.arrival, start.sender, start.sent)
            < (later.arrival, later.sender, later.sent)
        } else if later.priority == :urgent {
          expect later.arrival > start.cycle
        }
      }
    }
  }
}

test "longer experiments agree too, handle each message in its turn, and reach the hard cases" {
  set_time_limit(120s)
  var finished = 0, stopped = 0, faulted = 0, sender_ties = 0, order_ties = 0
  for seed in 0..200 {
    experiment = Experiment.random(seed, 1 + seed % 9)
    result = outcome(experiment, 600, threads: 1 + seed % 5)
    expect result == plain_outcome(experiment, 600)
    expect result == run_restlessly(experiment, 600, 1 + seed % 5, seed)
    :ran(report) = result else {
      faulted += 1
      continue
    }

    expect_fair_starts(report, experiment.delays)
    if report.ending == :finished { finished += 1 } else { stopped += 1 }
    for core in report.cores {
      for index in 1..core.starts.size {
        (first, second) = (core.starts[index - 1], core.starts[index])
        if first.arrival != second.arrival or first.priority != second.priority { continue }
        if first.sender == second.sender { order_ties += 1 } else { sender_ties += 1 }
      }
    }
  }

  expect finished >= 10
  expect stopped >= 10
  expect faulted >= 10
  expect sender_ties >= 100 and order_ties >= 100
}
