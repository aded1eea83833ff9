// Runs a whole machine, on as many threads as its work is worth.
//
// Threads meet after every window, which takes longer than the window does if few cores are busy.
// So a run begins with one group, and its cores are divided again as their work grows and shrinks.

import ./core { Setup }
import ./crew { Crew }
import ./input { Input }
import ./layout { Layout, most_groups }
import ./report { Fault, Report, has_right_ending }
import ./tally { Workload, meeting_effort }
import ./watch { CycleCount, Overrun, PendingCount, Watch }

// However a program's work varies, regrouping soon takes no more than one part in this many.
const most_patience = 32

// Regrouping is allowed this much effort even if there's little to copy, so that a small machine's
// layout isn't judged again after every window.
const least_regrouping_effort = 100_000

pub fn run(
  setup: Setup,
  input: Input,
  max_cycles: CycleCount,
  max_pending: PendingCount,
  threads: Int,
) -> Report fails Fault {
  require threads >= 1
  claim if succeeds { has_right_ending(result, max_pending) }

  var cycles = max_cycles
  loop {
    return attempt(setup, input, cycles, max_pending, threads) catch Overrun(overrun) {
      cycles = overrun.cycles
      continue
    }
  }
}

fn attempt(
  setup: Setup,
  input: Input,
  max_cycles: CycleCount,
  max_pending: PendingCount,
  threads: Int,
) -> Report fails Fault | Overrun {
  claim if succeeds { has_right_ending(result, max_pending) }

  most = min(min(threads, most_groups), setup.core_count)
  var team = Crew(Layout(setup.delays.links, 1), setup, input)
  var limits = Watch(max_cycles, max_pending)
  var layouts = Map<Int, Layout>(), patience = 1
  loop {
    work = run_for(edit team, edit limits, setup, patience * regrouping_effort(team))
    if team.next_event >= limits.max_cycles { break }

    best = best_layout(edit layouts, setup, work, most)
    if best.group_count != team.layout.group_count {
      team = team.regroup(best, setup)
      patience = min(2 * patience, most_patience)
    }
  }

  team.into_report(setup, limits.max_cycles, max_pending)
}

// Runs until the cores' work or the threads' meetings have taken this much effort. A sparse trace
// is nearly all meetings. Crowding counts too, so that a gather's groups are merged before its
// backlog makes that dear. Stops sooner if the run finishes or reaches a limit.
fn run_for(edit team: Crew, edit limits: Watch, setup: Setup, effort: Int) -> Workload
    fails Fault | Overrun {
  proved require team.is_sound(setup.delays.links) and team.has_stopped_by(limits.max_cycles)
  claim if succeeds {
    team.is_sound(setup.delays.links) and team.has_stopped_by(limits.max_cycles)
  }

  var work = Workload {}, meetings = 0
  while team.next_event < limits.max_cycles
      and max(work.effort + work.crowding, meetings) < effort {
    // Without this, the proof needs a long search.
    invariant team.is_sound(setup.delays.links) and team.has_stopped_by(limits.max_cycles)

    from = team.next_event
    limits.advance(edit team, setup, limits.max_cycles)
    meetings += meeting_effort(team.groups.size)
    var window = Workload { elapsed_cycles: team.next_event - from }
    for edit group in team.groups {
      window.add_alongside(replace(edit group.workload, Workload {}))
    }

    work.add(window)
  }

  work
}

fn regrouping_effort(team: Crew) -> Int {
  least_regrouping_effort + team.groups.sum(group => group.footprint())
}

// `known` keeps the layouts that have been worked out, since each takes a pass over the delays.
fn best_layout(edit known: Map<Int, Layout>, setup: Setup, work: Workload, most: Size) -> Layout {
  proved require every _, each in known { each.suits(setup.delays.links) }
  claim result.suits(setup.delays.links)
    and every _, each in known { each.suits(setup.delays.links) }

  var count = most
  loop {
    invariant every _, each in known { each.suits(setup.delays.links) }

    candidate = known.get_or_insert_by(count, () => Layout(setup.delays.links, count))
    if count == 1 or work.is_worth(count, candidate.window) { return candidate }
    count /= 2
  }
}
