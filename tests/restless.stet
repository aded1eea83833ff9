// The scheduler would run a small experiment in one group, with its cores taking turns. This takes
// its place, and changes and compacts the groups and their engines at random, so that tests reach
// all of them. It also chooses how soon a run that's near `max_pending` begins to keep a ledger.

import random
import ../machine/core { Core, Setup }
import ../machine/crew { Crew }
import ../machine/layout { Layout }
import ../machine/links { Links }
import ../machine/program { Program }
import ../machine/report { Fault }
import ../machine/watch { CycleCount, Overrun, Watch }
import ./experiments { Experiment }
import ./outcomes { Outcome }

// The run begins with `groups` groups, if it has that many cores, and never has more.
pub fn run_restlessly(
  experiment: Experiment,
  max_cycles: CycleCount,
  groups: Size,
  seed: Int,
  records_starts: Bool = true,
) -> Outcome {
  var rng = random.new(seed + groups)
  network = Links.from_table(experiment.delays)
  program = Program.decode(experiment.bytes)
  setup = Setup(program, network, experiment.memory_size, records_starts, experiment.max_starts)
  most = min(groups, network.core_count())
  var team = Crew(Layout(setup.delays.links, most), setup, experiment.input)
  var limits =
    Watch(max_cycles, experiment.max_pending, short_windows: [0, 5, 1 << 40][rng.below(3)])
  while team.next_event < limits.max_cycles {
    invariant team.is_sound(setup.delays.links) and team.has_stopped_by(limits.max_cycles)

    now = team.next_event
    if now > 0 and rng.below(10) == 0 {
      team = team.regroup(Layout(setup.delays.links, 1 + rng.below(most)), setup)
    }

    for edit group in team.groups {
      if rng.below(10) == 0 { group = group.compacted(team.layout, setup, now) }
      if rng.below(3) == 0 { group.change_engine(setup) }
    }

    limit = min(now + 1 + rng.below(100), limits.max_cycles)
    limits.advance(edit team, setup, limit) catch problem {
      return match problem {
        Fault(fault) => :faulted(fault)
        // allow(may-not-terminate): a second run ends with the cycle that passed the limit.
        Overrun { cycles } => run_restlessly(experiment, cycles, groups, seed + 1, records_starts)
      }
    }
  }

  :ran(team.into_report(setup, limits.max_cycles, limits.max_pending))
}
