// Runs on a thousand cores whose messages are hard on the host, each with its right answer. The
// scripts in test/ check those answers, and the ones in slow/ also time the runs.

import kilocore { Links, Options, PendingCount, Report }
import ../bench/batch { Machine }
import ./sources { bytes_of }
import ./summaries { Summary, summary_of }

pub data Trial {
  name: Text,
  source: Text,
  links: Links,
  options: Options = Options {},
  expected: Summary,
}

pub fn Trial.run(self, threads: Int) -> Report {
  kilocore.run(bytes_of(@source), @links, Options { ..@options, threads })
}

// Whether it gives its answer on this many threads.
pub fn Trial.passes(self, threads: Int) -> Bool {
  found = summary_of(@run(threads))
  if found != @expected {
    Log.line("{@name}: expected {@expected}, but {threads} threads gave {found}")
  }

  found == @expected
}

// The same trial, with a limit that it stays within.
pub fn Trial.within(self, max_pending: PendingCount) -> Trial {
  options = Options { ..@options, max_pending }
  Trial { ..self, name: "{@name}, limited to {max_pending}", options }
}

// The same trial, with a limit that stops it and so gives another answer.
pub fn Trial.stopped_by(self, max_pending: PendingCount, take expected: Summary) -> Trial {
  Trial { ..@within(max_pending), expected }
}

// A thousand cores, each of which can reach itself in one cycle.
pub fn far_links(delay: Int) -> Links {
  Links.from_function(1000, (from, to) => if from == to { 1 } else { delay })
}

// Each core runs `sends` in each round, and then waits for long enough that one core could handle
// a million messages.
pub fn in_rounds(rounds: Int, sends: Str) -> Text {
  """
    handler boot / set r1, {rounds} / handler round / {sends}
    sub r1, r1, 1 / beq r1, r0, take / core r6 / set r7, 1100000 / send r6, round, r7
    handler take / end
    """
}

// The answer of a run in which each core sends 1,000 messages in each round.
pub fn after_rounds(rounds: Int, cycles: Int) -> Summary {
  (:finished, cycles, 0, [1000, 1000 * (rounds - 1), 1_000_000 * rounds])
}

// Each core sends 1,000 messages to core 0 in each of 40 rounds.
fn gather(machine: Str, take links: Links, cycles: Int) -> Trial {
  source = in_rounds(40, "send r0, take /".repeat(1000))
  Trial { name: "a gather on {machine}", source, links, expected: after_rounds(40, cycles) }
}

pub fn far_gather() -> Trial { gather("far links", far_links(128), cycles: 43_940_199) }

pub fn mesh_gather() -> Trial {
  gather("the mesh", Machine.slow_mesh.links(), cycles: 43_940_940)
}

pub fn long_gather() -> Trial {
  Trial {
    name: "one long gather",
    source: "handler boot / {"send r0, take /".repeat(9000)} handler take / end",
    links: far_links(128),
    expected: (:finished, 9_009_001, 0, [1000, 9_000_000]),
  }
}

// A gather's twin, in which each core sends 1,000 messages to its neighbour in each round.
pub table Twin | rounds: Int | cycles: Int {
  short        | 8           | 7_709_063
  full         | 40          | 42_941_319
}

pub fn Twin.trial(self) -> Trial {
  sends = "core r9 / add r9, r9, 1 / rem r9, r9, 1000 / {"send r9, take /".repeat(1000)}"
  Trial {
    name: "a gather's twin",
    source: in_rounds(@rounds, sends),
    links: far_links(128),
    expected: after_rounds(@rounds, @cycles),
  }
}

// In each round, each core sends 1,000 messages to a new partner. A lap of the calendar is 1,024
// cycles.
pub table Exchange | rounds: Int | delay: Int | cycles: Int {
  within_a_lap     | 100         | 1000       | 400_801
  past_a_lap       | 100         | 1030       | 403_598
  distant          | 100         | 4000       | 700_598
  prolonged        | 250         | 4000       | 1_751_498
}

// The most messages that an exchange has pending.
pub const exchange_peak = 1_001_000

pub fn Exchange.trial(self) -> Trial {
  source = """
    handler boot / core r2 / add r2, r2, 500 / set r1, {@rounds}
    handler round / add r2, r2, 10 / rem r2, r2, 1000 / set r8, 1000
    more: / send r2, take / sub r8, r8, 1 / bne r8, r0, more
    sub r1, r1, 1 / beq r1, r0, take / core r6 / send r6, round
    handler take / end
    """

  Trial {
    name: "an exchange of {@rounds} rounds with delays of {@delay}",
    source,
    links: Links.uniform(1000, @delay),
    expected: after_rounds(@rounds, @cycles),
  }
}

pub fn stopped_exchange() -> Trial {
  Exchange.distant.trial().stopped_by(1_000_999, (:message_limit, 3010, 1_001_000, [1000, 0, 0]))
}

// Each core keeps sending itself one message.
pub fn ticking() -> Trial {
  Trial {
    name: "ticking",
    source: "handler boot / core r6 / send r6, boot / end",
    links: far_links(5000),
    options: Options { max_cycles: 1_500_000 },
    expected: (:cycle_limit, 1_500_000, 1000, [500_000_000]),
  }
}

pub fn stopped_ticking() -> Trial { ticking().stopped_by(999, (:message_limit, 2, 1000, [1000])) }

pub fn ring() -> Trial {
  Trial {
    name: "one message on a ring",
    source: batch.ring,
    links: Machine.slow_mesh.links(),
    options: Options { max_cycles: 400_000_000 },
    expected: (:cycle_limit, 400_000_000, 1, [1000, 14_287_759]),
  }
}
