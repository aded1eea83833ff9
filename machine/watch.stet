// Stops a run after the first cycle that leaves more than `max_pending` messages pending.
//
// Within a window the cores are at different cycles, so the count is only known between windows.
// But a core sends at most one message in a cycle. So far from the limit a window can't pass it,
// and near it a window is cut short, so that only its last cycle can. The host messages that may
// arrive in it are allowed for as if they all arrived at once.
//
// Short windows are slow, so a run that lingers near the limit goes back to whole ones, and keeps a
// ledger of each. If that shows that it passed the limit partway through one, it's run again.

import ./calendar { Cycle, most_cycles }
import ./core { Setup }
import ./crew { Crew }
import ./report { Fault }

pub type CycleCount = Int where 0 <= it <= most_cycles
pub type PendingCount = Int where 0 <= it <= 4_000_000_000

// This is enough for a flood to close in on the limit, and takes less time than the default limit's
// messages take to send. A window counts once for each group, since more take longer to meet.
const most_short_windows = 4096

// A group with all the cores has its ledger read once it holds this many more messages than it
// began the window with, so that a flood doesn't go far past the limit.
const most_growth = 2048

// The cores have gone past the cycle that left too many messages, and can't go back. The run has to
// begin again, with this for its `max_cycles`.
pub data Overrun { cycles: CycleCount }

pub type Watch {
  // This is brought forward when there are too many messages.
  pub readonly max_cycles: CycleCount,
  pub readonly max_pending: PendingCount,
  short_windows_left: Size,
}

pub fn Watch.new(
  max_cycles: CycleCount,
  max_pending: PendingCount,
  short_windows: Size = most_short_windows,
) -> Watch {
  Watch { max_cycles, max_pending, short_windows_left: short_windows }
}

// Has the crew run one window, which ends by `limit`, in a way that can't miss an excess.
pub fn Watch.advance(edit self, edit team: Crew, setup: Setup, limit: Cycle) fails Fault | Overrun {
  proved require team.is_sound(setup.delays.links)
  proved require team.next_event < limit <= @max_cycles
  claim if succeeds {
    team.is_sound(setup.delays.links) and team.has_stopped_by(@max_cycles)
  }

  // The headroom is how many more messages may be pending.
  headroom = @max_pending - team.pending
  if headroom < 0 and team.next_event > 0 { panic("a run went on with too many messages") }

  (left_for_cores, surge) = (headroom - team.host_surge, team.largest_surge(setup))
  if left_for_cores >= surge {
    team.advance(setup, limit, most_messages: @max_pending - surge)
  } else if @short_windows_left >= team.groups.size {
    @short_windows_left -= team.groups.size
    until = min(team.next_event + cycles_to_pass(left_for_cores, setup.core_count), limit)
    team.advance(setup, until)
    if team.pending > @max_pending { @max_cycles = until }
  } else {
    most_messages = team.pending + team.host_surge + most_growth
    (ledger, fault) = team.advance_with_ledger(setup, limit, most_messages)
    @judge(ledger.first_excess(headroom), fault, limit)
  }
}

// Acts on a window that had a ledger. `excess` is its first cycle that left too many messages.
fn Watch.judge(edit self, excess: Cycle?, fault: Fault?, limit: CycleCount) fails Fault | Overrun {
  claim if succeeds {
    fault is none and (@max_cycles == old @max_cycles or @max_cycles == limit)
  }

  if fault is some(found) {
    if excess is some(cycle) and cycle < found.cycle { fail Overrun { cycles: cycle + 1 } }
    fail found
  }

  cycle = excess else return
  if cycle + 1 != limit { fail Overrun { cycles: cycle + 1 } }
  @max_cycles = limit
}

// The fewest cycles in which these cores could send more than `headroom` messages. The messages
// that start them and the host's can make that negative, and those aren't judged until a cycle has
// run.
fn cycles_to_pass(headroom: Int, core_count: Int) -> Int {
  require core_count >= 1
  claim result >= 1 and result * core_count > headroom

  // Even if they all send in every cycle, they can't pass it before the last of them.
  claim result == 1 or (result - 1) * core_count <= headroom

  if headroom < 0 { 1 } else { headroom / core_count + 1 }
}
