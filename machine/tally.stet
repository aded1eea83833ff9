// Counts the host's work, to choose how to go on. These choices change how long a run takes, and
// nothing in its report.
//
// Effort is an estimate in nanoseconds, from timing bench/. The clock isn't read, so that the
// package needs no permissions.

import ./block { lane_count }

// What a message takes, from being filed to the start of its handler.
const message_effort = 40

pub data Tally {
  // The simulated cycles that weren't skipped.
  cycles: Int = 0,
  // While cores take turns.
  turns: Int = 0,
  turn_instructions: Int = 0,
  // While they're in lockstep. A step is taking up a cohort, or running one of its instructions.
  steps: Int = 0,
  lane_instructions: Int = 0,
  moves: Int = 0,
  dispatches: Int = 0,
}

pub inline fn Tally.effort(self) -> Int { @divisible_effort() + 10 * @steps }

// The part that threads would share. Each of them would have a cohort at nearly every instruction.
pub inline fn Tally.divisible_effort(self) -> Int {
  25 * @turns
    + 2 * @turn_instructions
    + @lane_instructions / 2
    + 20 * @moves
    + message_effort * @dispatches
}

// Whether cores that took turns were busy enough to fill a vector.
pub fn Tally.fills_vectors(self) -> Bool { @turn_instructions >= lane_count * @cycles }

// Whether cores in lockstep were faster than they'd have been in turns of this many cycles.
pub fn Tally.beats_turns(self, turn: Int) -> Bool {
  turns = @lane_instructions / turn + 2 * @dispatches
  @effort() < Tally { turns, turn_instructions: @lane_instructions }.effort()
}

// Counts the messages that are sent to each of a group's cores.
pub type Intake { by_core: List<Int>, total: Int = 0 }

pub fn Intake.new(core_count: Size) -> Intake { Intake { by_core: List.filled(core_count, 0) } }

pub inline fn Intake.note(edit self, core: u16) {
  @by_core[core] += 1
  @total += 1
}

// The effort of what the busiest core has been sent beyond its share, since that was last taken.
pub fn Intake.take_crowding(edit self) -> Int {
  // A few messages aren't worth a pass over the cores, and are left for later.
  if @total <= @by_core.size { return 0 }

  most = @by_core.max() else panic("a message was sent to some core")
  @by_core.fill(0)
  message_effort * (most - replace(edit @total, 0) / @by_core.size)
}

// What a machine did over a stretch of cycles.
pub data Workload {
  // The part of the effort that threads would share.
  effort: Int = 0,
  // The cycles that weren't skipped, which each group counts for itself.
  busy_cycles: Int = 0,
  elapsed_cycles: Int = 0,
  // The effort of the messages that were crowded on one core, which threads can't share.
  crowding: Int = 0,
}

// Adds what was done after this.
pub fn Workload.add(edit self, later: Workload) {
  @effort += later.effort
  @busy_cycles += later.busy_cycles
  @elapsed_cycles += later.elapsed_cycles
  @crowding += later.crowding
}

// Adds what another group did in the same cycles. Its crowding overlaps this one's, since they're
// on different threads.
pub fn Workload.add_alongside(edit self, other: Workload) {
  @effort += other.effort
  @busy_cycles += other.busy_cycles
  @elapsed_cycles = max(@elapsed_cycles, other.elapsed_cycles)
  @crowding = max(@crowding, other.crowding)
}

// Whether a window of this work would keep this many threads busy for longer than they take to
// meet.
pub fn Workload.is_worth(self, threads: Int, window: Int) -> Bool {
  windows = 1 + min(@elapsed_cycles / window, @busy_cycles)
  (@effort - @crowding) / windows >= meeting_effort(threads)
}

// What it takes for this many threads to meet after a window.
pub fn meeting_effort(threads: Int) -> Int {
  if threads == 1 { 0 } else { 2000 + 500 * threads + 50 * threads * threads }
}
