// Follows a lone handler, and the handlers that it leads to, without a calendar or a queue.
//
// While nothing else is running or due, the only messages that could arrive are those that this
// handler sends. So it may run until the first of them does.

import ./calendar { Cycle, end_of_time }
import ./core { Cores, Setup, State, is_sent_by, queues_show_earliest }
import ./inbox { Message, Priority, context_of, core_of }
import ./interpreter

pub spec fn has_only(state: State, priority: Priority) -> Bool {
  queue = state.queues[Int(priority)]
  (if state.has_handler[Int(priority)] { queue.is_empty() } else { queue.has_just_one() })
    and not state.has_work(if priority == :urgent { :normal } else { :urgent })
}

// Whether one handler is all that there is to do before `until`.
spec fn is_alone(cores: Cores, core: u16, priority: Priority, until: Int) -> Bool {
  core < cores.states.size
    and every state in cores.states {
      state.queues[0].is_empty()
        and state.queues[1].is_empty()
        and state.has_handler[Int(priority)] == (state.index == core)
        and not state.has_handler[1 - Int(priority)]
    }
    and every letter in cores.common.inboxes.waiting { letter.arrival >= until }
}

// The priority of a core's one handler or queued message, or none if it has more or fewer.
pub inline fn only_task(state: State) -> Priority? {
  claim if result is some(priority) { has_only(state, priority) }

  priority: Priority = if state.has_work(:urgent) { :urgent } else { :normal }
  queue = state.queues[Int(priority)]
  is_one = if state.has_handler[Int(priority)] { queue.is_empty() } else { queue.has_just_one() }
  if is_one and (priority == :normal or not state.has_work(:normal)) { priority } else { none }
}

// Runs a core's only task, from the cycle `from`. No other core may have any, and no message may be
// due before `until`. Returns the core that ran last, and the cycle that it reached.
pub fn follow(
  edit cores: Cores,
  setup: Setup,
  first: u16,
  first_priority: Priority,
  from: Cycle,
  until: Cycle,
) -> (u16, Cycle) {
  proved require cores.is_ready_for_turn(setup.delays.links, from)
  proved require from < cores.common.today() <= until <= cores.common.outbox_from
    and until < end_of_time
  proved require first < cores.states.size and has_only(cores.states[first], first_priority)
  proved require every state in cores.states { state.index == first or not state.is_busy() }
  proved require every letter in cores.common.inboxes.waiting {
    letter.arrival < cores.common.today() or letter.arrival >= until
  }

  // It stops before `until`, and before any message that it leaves behind could have started.
  claim from <= result.1 <= until and cores.is_ready_for_turn(setup.delays.links, result.1)
  claim cores.common.today() == max(result.1, (old cores).common.today())
  claim result.0 < cores.states.size == old cores.states.size
  claim every index, state in cores.states {
    state.is_awake == (old cores.states)[index].is_awake
      and (index == result.0 or not state.is_busy())
  }

  proof queues_show_earliest(cores.common, cores.states[first])
  var core = first, priority = first_priority, now = from
  var frame = copy cores.frames[context_of(core, priority)]
  if not cores.states[core].has_handler[Int(priority)] {
    edit state = cores.states[core]
    now = max(now, cores.common.inboxes.first_arrival(state.queues[Int(priority)]))
    interpreter.start(edit frame, setup, cores.common.start_first(edit state, setup, priority, now))
  }

  prove every letter in cores.common.inboxes.waiting { letter.arrival >= until } by {
    queues_show_earliest(cores.common, cores.states[core_of(letter.context)])
  }

  has_all_cores = cores.states.size == setup.core_count
  var sent: Message? = none, second: Message? = none, is_repeat = false
  loop {
    invariant cores.is_sound()
      and is_alone(cores, core, priority, until)
      and cores.has_ended_by(now)
    invariant from <= now <= until
      and second is none
      and cores.common.today() == (old cores).common.today()
    invariant cores.states.size == old cores.states.size
    invariant every index, state in cores.states {
      state.is_awake == (old cores.states)[index].is_awake
    }

    edit state = cores.states[core]
    (now, sent) = interpreter.run(
      edit cores.common,
      edit state,
      edit frame,
      setup,
      priority,
      now,
      until,
      is_alone: true,
    )
    message = sent else break
    stop = min(message.arrival, until)
    (now, second) = interpreter.run(
      edit cores.common,
      edit state,
      edit frame,
      setup,
      priority,
      now,
      stop,
      is_alone: true,
    )
    is_done = not state.has_handler[Int(priority)] and cores.common.fault is none
    if not is_done or second is not none or message.arrival >= until { break }
    if cores.common.ledger.is_due() { break }

    (core, priority, now) =
      (message.receiver - cores.common.first_core, message.priority, message.arrival)
    cores.common.start_hop(edit cores.states[core], setup, message, is_repeat)
    interpreter.start(edit frame, setup, message)

    // If no other group can send or start anything, every hop leaves as many pending as the first.
    is_repeat = has_all_cores
  }

  prove cores.is_sound() and cores.has_ended_by(now) and from <= now <= until
  prove every letter in cores.common.inboxes.waiting { letter.arrival >= until }
  prove core < cores.states.size and every index, state in cores.states {
    state.is_awake == (old cores.states)[index].is_awake and (index == core or not state.is_busy())
  }

  prove if sent is some(message) {
    is_sent_by(message, cores.states[core].id, setup.delays.links, from, now)
      and message.arrival >= now
  }

  prove if second is some(message) {
    is_sent_by(message, cores.states[core].id, setup.delays.links, from, now)
      and message.arrival >= now
  }

  cores.frames[context_of(core, priority)] = frame
  cores.common.busy_until = now

  cores.common.inboxes.skip_to(max(now, cores.common.inboxes.calendar.today))
  if sent is some(message) { send_late(edit cores, core, message, now) }
  if second is some(message) { send_late(edit cores, core, message, now) }

  (core, now)
}

// Sends a message that was kept back, and that doesn't arrive before the cycle `now`.
inline fn send_late(edit cores: Cores, core: u16, message: Message, _now: Cycle) {
  proved require cores.is_sound() and cores.is_on_time(_now) and message.arrival >= _now
  proved require core < cores.states.size and message.sender == cores.states[core].id
  proved require message.receiver == message.sender or cores.common.can_post(message)
  claim cores.is_sound()
    and cores.is_on_time(_now)
    and cores.common.today() == (old cores).common.today()
  claim cores.states == (old cores.states).with_item_at(core, cores.states[core])
  claim cores.states[core].has_handlers_of(old cores.states[core])

  cores.common.send(edit cores.states[core], message)
}
