// Starts, interrupts, resumes and ends the handlers of cores that are in lockstep.

part of lockstep

fn Lockstep.deliver(edit self, edit cores: Cores, now: Cycle) {
  edit ready = @ready[..]
  var count = @ready_count, hand = cores.begin_delivery(now + 1)
  loop {
    (context, was_empty) = cores.deliver_next(edit hand, now + 1) else break
    ready[count] = context
    count += Int(was_empty & (not cores.states[core_of(context)].has_handler[level_of(context)]))
  }

  @ready_count = count
}

// A normal context that has to wait for the urgent one is made ready again when that one is done.
fn Lockstep.dispatch(edit self, edit cores: Cores, setup: Setup, now: Cycle) {
  cores.common.tally.dispatches += @ready_count
  edit ready = @ready[..replace(edit @ready_count, 0)]
  edit switches = @switches[..]

  // Which way each context goes is hard to predict, so they're sorted without a branch: into
  // those that start a handler, and those that interrupt or resume one.
  var start_count = 0, switch_count = 0
  for index in 0..ready.size {
    context = ready[index]
    state = cores.states[core_of(context)]
    is_urgent = priority_of(context) == :urgent
    is_free = not (is_urgent | state.has_work(:urgent))
    has_normal = state.has_handler[Int(Priority.normal)]
    (ready[start_count], switches[switch_count]) = (context, context)
    start_count += Int(is_urgent | (is_free & (not has_normal)))
    switch_count += Int(state.is_in_cohort[Int(Priority.normal)] | (is_free & has_normal))
  }

  for index in 0..switch_count {
    context = @switches[index]
    edit state = cores.states[core_of(context)]
    if priority_of(context) == :urgent {
      @suspend(edit state, edit cores.frames, :normal, now)
    } else {
      @resume(edit state, cores.frames, :normal, now)
    }
  }

  start_all(edit @cohorts, edit cores, setup, @ready[..start_count], now)
}

// Handlers that start together are usually the same one, so each run of them is added at once.
fn start_all(
  edit running: Cohorts,
  edit cores: Cores,
  setup: Setup,
  contexts: [Context],
  now: Cycle,
) {
  var done = 0
  while done < contexts.size {
    first = contexts[done]
    handler =
      cores.common.inboxes.first_handler(cores.states[core_of(first)].queues[level_of(first)])
    entry = setup.entries[handler]
    done += running.add(entry.position, now, contexts[done..], (context, edit joined, lane) => {
      edit state = cores.states[core_of(context)]
      if cores.common.inboxes.first_handler(state.queues[level_of(context)]) != handler {
        return false
      }

      message = cores.common.start_first(edit state, setup, priority_of(context), now)
      state.cycles[level_of(context)] -= now
      state.is_in_cohort[level_of(context)] = true
      for index in 0..4 { joined.registers[index + 1][lane] = message.words[index] }
      joined.registers[5][lane] = message.sender
      each_register(entry.to_clear, register => { joined.registers[register][lane] = 0 })
      true
    })
  }
}

fn Lockstep.resume(edit self, edit state: State, frames: [Frame], priority: Priority, now: Cycle) {
  context = context_of(state.index, priority)
  state.cycles[Int(priority)] -= now
  state.is_in_cohort[Int(priority)] = true
  @cohorts.add_frame(context, frames[context], now)
}

fn Lockstep.suspend(
  edit self,
  edit state: State,
  edit frames: [Frame],
  priority: Priority,
  now: Cycle,
) {
  context = context_of(state.index, priority)
  state.cycles[Int(priority)] += now
  state.is_in_cohort[Int(priority)] = false
  @cohorts.remove(context, edit frames[context], now)
}

// Adds the context that each core goes on with, if it has one, after the first `count` of `ready`.
// Returns the new count.
fn end(
  edit cores: Cores,
  blocks: [Block],
  size: Size,
  now: Cycle,
  edit ready: [Context],
  count: Size,
) -> Size {
  cores.common.busy_until = now + 1
  var total = count
  each_handler(blocks, size, (ended, lane) => {
    context = ended.contexts[lane]
    edit state = cores.states[core_of(context)]
    state.cycles[level_of(context)] += now + 1
    state.is_in_cohort[level_of(context)] = false
    state.end_handler(priority_of(context), now + 1)

    has_urgent = not state.queues[Int(Priority.urgent)].is_empty()
    ready[total] = context_of(state.index, if has_urgent { :urgent } else { :normal })
    total += Int(has_urgent | state.has_work(:normal))
  })

  total
}
