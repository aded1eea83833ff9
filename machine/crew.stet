// Advances groups of cores on the host's threads, one window of cycles at a time.
//
// A window starts at the first cycle in which any core is busy, and is as long as the shortest
// delay from one group to another. So nothing that they send each other in a window can arrive in
// it, and they can run through it in any order. Messages change hands between windows.

import ./calendar { Cycle, end_of_time }
import ./core { Core, Setup }
import ./group { Group, Mail }
import ./layout { Layout }
import ./report { Fault }
import ./turns { window_end }

pub type Crew {
  pub readonly layout: Layout,
  pub groups: List<Group>,
  // What each group sent in the last window.
  posted: List<Mail>,
  // The next cycle in which any core is busy, or `end_of_time` if the run has finished.
  pub readonly next_event: Cycle,
}

// Takes cores that have run every cycle before `now`.
pub fn Crew.new(take cores: List<Core>, take layout: Layout, setup: Setup, now: Cycle) -> Crew {
  var groups = List<Group>()
  for index in reverse 0..layout.group_count {
    groups.push(Group(index, layout, cores.split_off(layout.first_core(index)), setup, now))
  }

  groups.reverse()
  posted = List.filled(layout.group_count, group.empty_mail(layout))
  Crew { layout, groups, posted, next_event: now }
}

// Runs one window. A group that has all the cores needs none, and runs for a while instead.
pub fn Crew.advance(edit self, setup: Setup, limit: Cycle) fails Fault {
  if @groups.size == 1 {
    @groups[0].run_stint(setup, limit)
  } else {
    (posted, layout) = (@posted[..], @layout)
    until = window_end(@next_event, layout.window, limit)
    @groups.parallel_each((_, edit each) => {
      each.collect(posted)
      each.advance(setup, layout, until)
    })
  }

  var first_fault: Fault? = none
  @next_event = end_of_time
  for index, edit each in @groups {
    each.post(edit @posted[index])
    @next_event = min(@next_event, each.next_event)
    if each.fault() is some(found) { first_fault = found.or_earlier(first_fault) }
  }

  if first_fault is some(fault) { fail fault }
}

// The cycle after the last one in which this crew ran an instruction.
pub fn Crew.busy_until(self) -> Cycle { @groups.map(each => each.busy_until()).max() else 0 }

pub fn Crew.into_cores(take self) -> List<Core> {
  var groups = take @groups, cores = List<Core>()
  for edit each in groups { each.collect(@posted) }
  for each in take groups { cores.append(each.into_members()) }
  cores
}
