// Counts the host's work, to choose how to go on. These choices change how long a run takes, and
// nothing in its report.
//
// Effort is an estimate in nanoseconds, from timing bench/. The clock isn't read, so that the
// package needs no permissions.

pub data Tally {
  // The simulated cycles that weren't skipped.
  cycles: Int = 0,
  // While cores take turns.
  turns: Int = 0,
  turn_instructions: Int = 0,
  // While they're in lockstep. A step is one instruction of a whole cohort.
  steps: Int = 0,
  lane_instructions: Int = 0,
  moves: Int = 0,
  dispatches: Int = 0,
}

pub fn Tally.effort(self) -> Int { @divisible_effort() + 20 * @steps }

// The part that threads would share. Each of them would have a cohort at nearly every instruction.
pub fn Tally.divisible_effort(self) -> Int {
  25 * @turns + 2 * @turn_instructions + @lane_instructions / 2 + 20 * @moves + 40 * @dispatches
}

// Whether cores that took turns were busy enough to fill a vector.
pub fn Tally.is_crowded(self) -> Bool { @turn_instructions >= 16 * @cycles }

// Whether cores in lockstep were faster than they'd have been in turns of this many cycles.
pub fn Tally.beats_turns(self, turn: Int) -> Bool {
  turns = @lane_instructions / turn + 2 * @dispatches
  @effort() < Tally { turns, turn_instructions: @lane_instructions }.effort()
}
