// Starts, interrupts, resumes and ends the handlers of cores that are in lockstep.

part of lockstep

fn Lockstep.deliver(edit self, edit cores: Cores, now: Cycle) {
  proved require cores.is_sound() and @lists(cores.states) and now >= cores.common.today()
  claim cores.is_sound() and @lists(cores.states) and cores.common.today() == now + 1
  claim cores.has_handlers_of(old cores)

  edit ready = @ready[..]
  var count = @ready_count, hand = cores.begin_delivery(now + 1)
  loop {
    (context, was_empty) = cores.deliver_next(edit hand, now + 1) else break
    has_handler = cores.states[core_of(context)].has_handler[level_of(context)]
    add_if(was_empty & (not has_handler), edit ready, edit count, context)
  }

  @ready_count = count
}

// A normal context that has to wait for the urgent one is made ready again when that one is done.
fn Lockstep.dispatch(edit self, edit cores: Cores, setup: Setup, now: Cycle) {
  proved require is_dispatching(cores, now) and @lists(cores.states)
  claim is_dispatching(cores, now) and @lists(cores.states) and cores.wants_no_start()

  cores.common.tally.dispatches += @ready_count
  edit ready = @ready[..replace(edit @ready_count, 0)]
  edit switches = @switches[..]
  spec listed = ready[..]

  // Which way each context goes is hard to predict, so they're sorted without a branch: into
  // those that start a handler, and those that interrupt or resume one.
  var start_count: Size = 0, switch_count: Size = 0
  for index in 0..ready.size {
    invariant start_count <= index and ready[index..] == listed[index..]
    invariant are_unblocked(ready[..start_count], cores.states)
    invariant are_ready(ready[..start_count] + listed[index..], cores.states)

    context = ready[index]
    prove listed[index..] == [context] + listed[index + 1..]
    state = cores.states[core_of(context)]
    is_urgent = priority_of(context) == :urgent
    is_free = not (is_urgent | state.has_work(:urgent))
    has_normal = state.has_handler[Int(Priority.normal)]
    is_switch = state.is_in_cohort[Int(Priority.normal)] | (is_free & has_normal)
    add_if(is_urgent | (is_free & (not has_normal)), edit ready, edit start_count, context)
    add_if(is_switch, edit switches, edit switch_count, context)
  }

  spec sorted = cores.states
  prove are_ready(ready[..start_count], sorted)
  for index in 0..switch_count {
    invariant are_alike(cores.states, sorted)

    context = @switches[index]
    edit state = cores.states[core_of(context)]
    if priority_of(context) == :urgent {
      @suspend(edit state, edit cores.frames, :normal, now)
    } else {
      @resume(edit state, cores.frames, :normal, now)
    }
  }

  start_all(edit @cohorts, edit cores, setup, @ready[..start_count], now)
}

// Whether the cores have run every cycle before `now`, and been given that cycle's messages.
spec fn is_dispatching(cores: Cores, now: Int) -> Bool {
  cores.is_sound()
    and cores.common.today() == now + 1
    and cores.is_on_time(now)
    and cores.has_ended_by(now)
}

// Whether none of these contexts has to wait for an urgent one.
spec fn are_unblocked(contexts: [Context], states: [State]) -> Bool {
  every context in contexts {
    core_of(context) < states.size
      and (priority_of(context) == :urgent or not states[core_of(context)].has_work(:urgent))
  }
}

// Handlers that start together are usually the same one, so each run of them is added at once.
fn start_all(
  edit running: Cohorts,
  edit cores: Cores,
  setup: Setup,
  contexts: [Context],
  now: Cycle,
) {
  proved require is_starting(cores, contexts, 0, now)
  claim is_dispatching(cores, now) and cores.wants_no_start()

  var done = 0
  while done < contexts.size {
    invariant is_starting(cores, contexts, done, now)

    first = contexts[done]
    handler =
      cores.common.inboxes.first_handler(cores.states[core_of(first)].queues[level_of(first)])
    entry = setup.entries[handler]
    spec var started = done
    done += running.add(entry.position, now, contexts[done..], (context, edit joined, lane) => {
      invariant is_starting(cores, contexts, started, now)

      queue = cores.states[core_of(context)].queues[level_of(context)]
      if cores.common.inboxes.first_handler(queue) != handler { return false }

      message = start_one(edit cores, setup, context, now)
      spec started += 1
      for index in 0..4 { joined.registers[index + 1][lane] = message.words[index] }
      joined.registers[5][lane] = message.sender
      each_register(entry.to_clear, register => { joined.registers[register][lane] = 0 })
      true
    })
  }
}

// Whether `contexts[done..]` may all start a handler now, and no other context should.
spec fn is_starting(cores: Cores, contexts: [Context], done: Int, now: Int) -> Bool {
  0 <= done <= contexts.size
    and is_dispatching(cores, now)
    and are_unblocked(contexts[done..], cores.states)
    and are_ready(contexts[done..], cores.states)
}

inline fn start_one(edit cores: Cores, setup: Setup, context: Context, now: Cycle) -> Message {
  spec core = core_of(context)
  spec level = level_of(context)

  proved require is_dispatching(cores, now) and are_unblocked([context], cores.states)
  claim is_dispatching(cores, now)
    and cores.states == (old cores.states).with_item_at(core, cores.states[core])
  claim cores.states[core].has_started(priority_of(context), old cores.states[core])
  claim cores.states[core].queues[1 - level] == old cores.states[core].queues[1 - level]
  claim (old cores.states[core]).has_work(priority_of(context))

  edit state = cores.states[core_of(context)]
  if state.has_handler[level_of(context)] or state.queues[level_of(context)].is_empty() {
    panic("a context is only made ready once for each message")
  }

  message = cores.common.start_first(edit state, setup, priority_of(context), now)
  state.cycles[level_of(context)] -= now
  state.is_in_cohort[level_of(context)] = true
  message
}

fn Lockstep.resume(edit self, edit state: State, frames: [Frame], priority: Priority, now: Cycle) {
  claim state.is_like(old state)

  context = context_of(state.index, priority)
  state.cycles[Int(priority)] -= now
  state.is_in_cohort[Int(priority)] = true
  @cohorts.add_frame(context, frames[context], now)
}

fn Lockstep.suspend(
  edit self,
  edit state: State,
  edit frames: [Frame],
  priority: Priority,
  now: Cycle,
) {
  claim state.is_like(old state)

  context = context_of(state.index, priority)
  state.cycles[Int(priority)] += now
  state.is_in_cohort[Int(priority)] = false
  @cohorts.remove(context, edit frames[context], now)
}

// Adds the context that each core goes on with, if it has one, after the first `count` of `ready`.
// Returns the new count.
fn end(
  edit cores: Cores,
  blocks: [Block],
  size: Size,
  now: Cycle,
  edit ready: [Context],
  count: Size,
) -> Size {
  proved require cores.is_at(now + 1)
    and count <= ready.size
    and are_ready(ready[..count], cores.states)
  claim cores.is_at(now + 1) and result <= ready.size and are_ready(ready[..result], cores.states)

  cores.common.busy_until = now + 1
  var total = count
  each_handler(blocks, size, (ended, lane) => {
    // This holds whichever contexts are here, so it doesn't depend on the cohorts being right.
    invariant cores.is_at(now + 1)
      and total <= ready.size
      and are_ready(ready[..total], cores.states)

    context = ended.contexts[lane]
    edit state = cores.states[core_of(context)]
    state.cycles[level_of(context)] += now + 1
    state.is_in_cohort[level_of(context)] = false
    state.end_handler(priority_of(context), now + 1)

    has_urgent = not state.queues[Int(Priority.urgent)].is_empty()
    next = context_of(state.index, if has_urgent { :urgent } else { :normal })
    add_if(has_urgent | state.has_work(:normal), edit ready, edit total, next)
  })

  total
}
