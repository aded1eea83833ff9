// Stops a run after the first cycle that leaves more than `max_pending` messages pending.
//
// Within a window the cores are at different cycles, so the count is only known between windows.
// But a core sends at most one message in a cycle. So far from the limit a window can't pass it,
// and near it a window is cut short, so that only its last cycle can.

import ./calendar { Cycle }
import ./core { Setup }
import ./crew { Crew }
import ./report { Fault, Report }

// This leaves room in an Int for the arrival of a message that's sent in the last cycle.
pub const most_cycles = 1 << 62

pub type CycleCount = Int where 0 <= it <= most_cycles
pub type PendingCount = Int where 0 <= it <= 4_000_000_000

pub type Watch {
  // This is brought forward when there are too many messages.
  pub readonly max_cycles: CycleCount,
  max_pending: PendingCount,
}

pub fn Watch.new(max_cycles: CycleCount, max_pending: PendingCount) -> Watch {
  Watch { max_cycles, max_pending }
}

// Runs one window, which ends by `limit`.
pub fn Watch.advance(edit self, edit team: Crew, setup: Setup, limit: Cycle) fails Fault {
  proved require team.is_sound(setup.delays.links)
  proved require team.next_event < limit <= @max_cycles
  claim if succeeds {
    team.is_sound(setup.delays.links) and team.has_stopped_by(@max_cycles)
  }

  (room, surge) = (@max_pending - team.pending(), team.largest_surge(setup))
  if room >= surge {
    team.pause_above(@max_pending - surge)
    return team.advance(setup, limit)
  }

  until = min(team.next_event + cycles_to_pass(room, setup.core_count), limit)
  team.pause_above(Int.max_value())
  team.advance(setup, until)
  if team.pending() > @max_pending { @max_cycles = until }
}

// The fewest cycles in which these cores could send more than `room` messages. The messages that
// start them can make that negative, and those aren't judged until a cycle has run.
fn cycles_to_pass(room: Int, core_count: Int) -> Int {
  require core_count >= 1

  if room < 0 { 1 } else { room / core_count + 1 }
}

// Reports on a run that has finished or reached `max_cycles`.
pub fn Watch.report(self, take team: Crew, setup: Setup) -> Report {
  proved require team.is_sound(setup.delays.links)
  proved require team.next_event >= @max_cycles and team.has_stopped_by(@max_cycles)

  var summary = team.into_report(setup, @max_cycles)
  if summary.cycles > 0 and summary.messages_pending > @max_pending {
    summary.ending = :message_limit
  }

  summary
}
