// Follows a lone handler, and the handlers that it leads to, without a calendar or a queue.
//
// While nothing else is running or due, the only messages that could arrive are those that this
// handler sends. So it may run until the first of them does.

import ./calendar { Cycle }
import ./core { Cores, Setup, State }
import ./inbox { Message, Priority, context_of }
import ./interpreter

// The priority of a core's one handler or queued message, or none if it has more or fewer.
pub inline fn only_task(state: State) -> Priority? {
  priority: Priority = if state.has_work(:urgent) { :urgent } else { :normal }
  queue = state.queues[Int(priority)]
  is_one = if state.has_handler[Int(priority)] { queue.is_empty() } else { queue.has_just_one() }
  if is_one and (priority == :normal or not state.has_work(:normal)) { priority } else { none }
}

// Runs a core's only task, from the cycle `from`. No other core may have any, and no message may be
// due before `until`. Returns the core that ran last, and the cycle that it reached.
pub fn follow(
  edit cores: Cores,
  setup: Setup,
  first: u16,
  first_priority: Priority,
  from: Cycle,
  until: Cycle,
) -> (u16, Cycle) {
  var core = first, priority = first_priority, now = from
  var frame = copy cores.frames[context_of(core, priority)]
  if not cores.states[core].has_handler[Int(priority)] {
    edit state = cores.states[core]
    now = max(now, cores.common.inboxes.first_arrival(state.queues[Int(priority)]))
    interpreter.start(edit frame, setup, cores.common.start_first(edit state, setup, priority, now))
  }

  var sent: Message? = none, second: Message? = none
  loop {
    edit state = cores.states[core]
    (now, sent) = interpreter.run(
      edit cores.common,
      edit state,
      edit frame,
      setup,
      priority,
      now,
      until,
      is_alone: true,
    )
    message = sent else break
    stop = min(message.arrival, until)
    (now, second) = interpreter.run(
      edit cores.common,
      edit state,
      edit frame,
      setup,
      priority,
      now,
      stop,
      is_alone: true,
    )
    is_done = not state.has_handler[Int(priority)] and cores.common.fault is none
    if not is_done or second is not none or message.arrival >= until { break }

    (core, priority, now) =
      (message.receiver - cores.common.first_core, message.priority, message.arrival)
    cores.common.note_start(edit cores.states[core], setup, message, now)
    interpreter.start(edit frame, setup, message)
  }

  cores.frames[context_of(core, priority)] = frame
  cores.common.busy_until = now

  cores.common.inboxes.skip_to(max(now, cores.common.inboxes.calendar.today))
  for unsent in [sent, second] {
    if unsent is some(message) { cores.common.send(edit cores.states[core], message) }
  }

  (core, now)
}
