// The scheduler would run a small experiment in one group, with its cores taking turns. This takes
// its place, and changes the groups and their engines at random, so that tests reach all of them.

import random
import ../machine/core { Core, Setup }
import ../machine/crew { Crew }
import ../machine/layout { Layout }
import ../machine/links { Links }
import ../machine/program { Program }
import ../machine/report { Fault, Report }
import ../machine/scheduler
import ./experiments { Experiment, memory_size }

pub type Outcome = ran(Report) | faulted(Fault)

// The run begins with `groups` groups, if it has that many cores, and never has more.
pub fn run_restlessly(
  experiment: Experiment,
  max_cycles: Size,
  groups: Size,
  seed: Int,
) -> Outcome {
  var rng = random.new(seed + groups)
  network = Links.from_table(experiment.delays)
  setup = Setup(Program.decode(experiment.bytes), network, memory_size, true)
  most = min(groups, network.core_count())
  cores = List.filled_by(network.core_count(), id => Core(u16(id), setup.program))
  var team = Crew(cores, Layout(network, most), setup, 0)
  while team.next_event < max_cycles {
    now = team.next_event
    if now > 0 and rng.below(10) == 0 {
      team = Crew(team.into_cores(), Layout(network, 1 + rng.below(most)), setup, now)
    }

    for edit group in team.groups {
      if rng.below(3) == 0 { group.change_engine(setup) }
    }

    limit = min(now + 1 + rng.below(100), max_cycles)
    team.advance(setup, limit) catch fault { return :faulted(fault) }
  }

  :ran(scheduler.summarize(team, setup, max_cycles))
}
