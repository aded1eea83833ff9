// The dispatch rule, and what every engine keeps true of its cores. Nothing here is compiled.

part of core

// The first cycle from which this core has been free to start a handler of this priority, or
// `end_of_time` if it isn't now.
pub spec fn State.free_from(self, priority: Priority) -> Int {
  (normal, urgent) = (Int(Priority.normal), Int(Priority.urgent))
  if @has_handler[urgent] { return end_of_time }
  if priority == :urgent { return @urgent_ended }
  if @has_handler[normal] { end_of_time } else { max(@normal_ended, @urgent_ended) }
}

// The first cycle in which it could take this message, as things stand.
pub spec fn State.chance_for(self, letter: Letter) -> Int {
  max(letter.arrival, @free_from(priority_of(letter.context)))
}

// Rules 2 and 3, for a message that's about to start. `waiting` has every other message that the
// group holds, including those that are still on their way.
pub spec fn State.may_start(self, letter: Letter, now: Int, waiting: [Letter]) -> Bool {
  (normal, urgent) = (context_of(@index, :normal), context_of(@index, :urgent))
  (letter.context == normal or letter.context == urgent)
    and now == @chance_for(letter) < end_of_time
    and every other in waiting {
      (other.context != letter.context or letter.place() <= other.place())
        and (letter.context == urgent or other.context != urgent or other.arrival > now)
    }
}

// Whether it has let no chance go by before this cycle.
pub spec fn State.is_on_time(self, cycle: Int, waiting: [Letter]) -> Bool {
  every letter in waiting {
    core_of(letter.context) != @index or @chance_for(letter) >= cycle
  }
}

// Whether the handlers that have ended did so before this cycle.
pub spec fn State.has_ended_by(self, cycle: Int) -> Bool {
  max(@normal_ended, @urgent_ended) <= cycle
}

// Whether a queued message of this priority is the next thing that the core should take up.
pub spec fn State.wants_start(self, priority: Priority) -> Bool {
  not @has_handler[Int(priority)]
    and not @queues[Int(priority)].is_empty()
    and (priority == :urgent or not @has_work(:urgent))
}

pub spec fn State.is_busy(self) -> Bool { @has_work(:normal) or @has_work(:urgent) }

// Whether the two have the same handlers, and have had for as long.
pub spec fn State.has_handlers_of(self, before: State) -> Bool {
  (@id, @index, @is_awake) == (before.id, before.index, before.is_awake)
    and @has_handler == before.has_handler
    and (@normal_ended, @urgent_ended) == (before.normal_ended, before.urgent_ended)
}

// The same, but that one of this priority has started.
pub spec fn State.has_started(self, priority: Priority, before: State) -> Bool {
  (@id, @index, @is_awake) == (before.id, before.index, before.is_awake)
    and @has_handler[Int(priority)]
    and @has_handler[1 - Int(priority)] == before.has_handler[1 - Int(priority)]
    and (@normal_ended, @urgent_ended) == (before.normal_ended, before.urgent_ended)
}

// The same, but that the one of this priority may have ended, just before the cycle `then`.
pub spec fn State.has_run(self, priority: Priority, then: Int, before: State) -> Bool {
  is_over = not @has_handler[Int(priority)]
  (@id, @index, @is_awake) == (before.id, before.index, before.is_awake)
    and @has_handler[1 - Int(priority)] == before.has_handler[1 - Int(priority)]
    and @normal_ended == (if is_over and priority == :normal { then } else { before.normal_ended })
    and @urgent_ended == (if is_over and priority == :urgent { then } else { before.urgent_ended })
}

// Whether the two are the same, but for their totals and for how they're being run.
pub spec fn State.is_like(self, before: State) -> Bool {
  (@id, @index, @queues, @has_handler)
      == (before.id, before.index, before.queues, before.has_handler)
    and (@normal_ended, @urgent_ended) == (before.normal_ended, before.urgent_ended)
}

pub spec fn Common.is_sound(self) -> Bool { @inboxes.is_sound() and @has_bounds() }

spec fn Common.has_bounds(self) -> Bool {
  @inboxes.queues.size == 2 * @core_count
    and @core_count <= max_cores
    and every letter in @inboxes.waiting {
      letter.context < 2 * @core_count
        and (priority_of(letter.context) == :normal
          or letter.arrival < @today()
          or letter.arrival <= @last_urgent_arrival)
    }
    and every message in @outbox { message.arrival >= @outbox_from }
}

// Every message that arrives before this cycle has been delivered.
pub spec fn Common.today(self) -> Int { @inboxes.calendar.today }

pub spec fn Common.has_core(self, id: Int) -> Bool { @first_core <= id < @first_core + @core_count }

// Whether this is one of these cores, with the queues that the inboxes expect of it.
pub spec fn Common.owns(self, state: State) -> Bool {
  state.id == @first_core + state.index
    and @inboxes.has_queue(context_of(state.index, :normal), state.queues[Int(Priority.normal)])
    and @inboxes.has_queue(context_of(state.index, :urgent), state.queues[Int(Priority.urgent)])
}

// Whether the core is free to start the front of this queue now, and no urgent message should go
// first.
pub spec fn Common.is_next(self, state: State, priority: Priority, now: Int) -> Bool {
  state.free_from(priority) < end_of_time
    and now < @today()
    and @inboxes.front_of(state.queues[Int(priority)]) <= now
    and (priority == :urgent or @inboxes.front_of(state.queues[Int(Priority.urgent)]) > now)
}

// Whether a message that one of these cores has made can go to its receiver in time.
pub spec fn Common.can_post(self, message: Message) -> Bool {
  message.arrival >= @today() and (message.arrival >= @outbox_from or @has_core(message.receiver))
}

// Whether this message has been filed, or put in the outbox, and nothing else has changed.
pub spec fn Common.has_posted(self, message: Message, before: Common) -> Bool {
  if @outbox == before.outbox {
    @has_core(message.receiver)
      and @inboxes.waiting
        == before.inboxes.waiting
          + [letter_of(context_of(u16(message.receiver - @first_core), message.priority), message)]
  } else {
    @outbox == before.outbox + [message] and @inboxes.waiting == before.inboxes.waiting
  }
}

// Rule 4 between groups: whatever these cores send to others from this cycle on goes in the outbox.
pub spec fn Common.is_sealed(self, network: Links, from: Int) -> Bool {
  every sender in 0..network.rows.size {
    every receiver in 0..network.rows[sender].size {
      not @has_core(sender)
        or @has_core(receiver)
        or from + network.rows[sender][receiver] >= @outbox_from
    }
  }
}

// Whether this core sent this message, in a cycle of `from..until`, with at least its link's delay.
pub spec fn is_sent_by(message: Message, id: Int, network: Links, from: Int, until: Int) -> Bool {
  message.sender == id
    and from <= message.sent < until
    and message.sender < network.rows.size
    and message.receiver < network.rows[message.sender].size
    and message.arrival >= message.sent + network.rows[message.sender][message.receiver]
}

// Rule 4 within a group: this core may run the cycles in `from..until` while the others wait, since
// it has been given their messages for those cycles, and can't send them any that arrive so soon.
pub spec fn Common.is_in_turn(self, state: State, network: Links, from: Int, until: Int) -> Bool {
  @is_sound()
    and @owns(state)
    and @is_sealed(network, from)
    and until <= @today() <= from + network.shortest_delay
}

pub spec fn Common.has_mail_of(self, before: Common) -> Bool {
  identical(@inboxes, before.inboxes)
    and @outbox == before.outbox
    and @last_urgent_arrival == before.last_urgent_arrival
}

// Whether one core's turn has left the others alone, apart from filing messages for them.
pub spec fn Common.spares_all_but(self, index: u16, before: Common) -> Bool {
  @today() == before.today()
    and @inboxes.queues.size == before.inboxes.queues.size
    and every context, queue in @inboxes.queues {
      context / 2 == index or queue == before.inboxes.queues[context]
    }
    and every letter in @inboxes.waiting {
      core_of(letter.context) == index
        or letter.arrival >= @today()
        or before.inboxes.waiting.has(letter)
    }
}

pub spec fn Cores.is_sound(self) -> Bool { @common.is_sound() and @has_own_queues() }

pub spec fn Cores.is_delivering(self, until: Int, hand: u32) -> Bool {
  @common.inboxes.is_delivering(until)
    and @common.inboxes.hand == hand
    and @common.has_bounds()
    and @has_own_queues()
}

spec fn Cores.has_own_queues(self) -> Bool {
  @states.size == @common.core_count
    and every index, state in @states { state.index == index and @common.owns(state) }
}

// Whether all that has happened to the states is that this context has been given a message.
pub spec fn Cores.has_delivered_to(
  self,
  context: Context,
  was_empty: Bool,
  before: [State],
) -> Bool {
  (core, level) = (core_of(context), level_of(context))
  core < before.size
    and @states.size == before.size
    and every index, state in @states { index == core or state == before[index] }
    and @states[core].has_handlers_of(before[core])
    and @states[core].queues[1 - level] == before[core].queues[1 - level]
    and not @states[core].queues[level].is_empty()
    and was_empty == before[core].queues[level].is_empty()
}

// Rule 2: no core could have started any of the waiting messages before this cycle.
pub spec fn Cores.is_on_time(self, cycle: Int) -> Bool {
  every letter in @common.inboxes.waiting {
    core_of(letter.context) < @states.size
      and @states[core_of(letter.context)].chance_for(letter) >= cycle
  }
}

pub spec fn Cores.has_ended_by(self, cycle: Int) -> Bool {
  every state in @states { state.has_ended_by(cycle) }
}

// Whether these cores have run every cycle before this one, and been given no later message.
pub spec fn Cores.is_at(self, clock: Int) -> Bool {
  @is_sound() and @common.today() == clock and @is_on_time(clock) and @has_ended_by(clock)
}

pub spec fn Cores.is_like(self, before: Cores) -> Bool {
  @common.has_mail_of(before.common) and are_alike(@states, before.states)
}

// Whether no handler has started or ended, and no message has come or gone.
pub spec fn Cores.has_handlers_of(self, before: Cores) -> Bool {
  @common.inboxes.waiting == before.common.inboxes.waiting
    and @states.size == before.states.size
    and every index, state in @states {
      was = before.states[index]
      (state.has_handler, state.normal_ended, state.urgent_ended)
        == (was.has_handler, was.normal_ended, was.urgent_ended)
    }
}

pub spec fn are_alike(states: [State], before: [State]) -> Bool {
  states.size == before.size and every index, state in states { state.is_like(before[index]) }
}

// Whether they've run every cycle before `from`, and been given the messages of a turn from then.
pub spec fn Cores.is_ready_for_turn(self, network: Links, from: Int) -> Bool {
  @is_sound()
    and @is_on_time(from)
    and @has_ended_by(from)
    and @common.is_sealed(network, from)
    and from <= @common.today() <= from + network.shortest_delay
}

// Whether an engine may run these cores from `clock`, and up to `until`.
pub spec fn Cores.may_run(self, network: Links, clock: Int, until: Int) -> Bool {
  @is_at(clock)
    and @common.is_sealed(network, clock)
    and until <= @common.outbox_from
    and until < end_of_time
}

pub spec fn Cores.wants_no_start(self) -> Bool {
  every state in @states {
    not state.wants_start(:normal) and not state.wants_start(:urgent)
  }
}

// What a core's two queues say about the messages that wait for it.
pub proof fn queues_show_earliest(common: Common, state: State) {
  require common.is_sound() and common.owns(state)

  spec (normal, urgent) = (state.queues[Int(Priority.normal)], state.queues[Int(Priority.urgent)])
  spec inboxes = common.inboxes
  claim if normal.is_empty() {
    inboxes.front_of(normal) == end_of_time
  } else {
    inboxes.front_of(normal) < common.today() and any letter in inboxes.waiting {
      letter.context == context_of(state.index, :normal)
        and letter.arrival == inboxes.front_of(normal)
    }
  }

  claim if urgent.is_empty() {
    inboxes.front_of(urgent) == end_of_time
  } else {
    inboxes.front_of(urgent) < common.today() and any letter in inboxes.waiting {
      letter.context == context_of(state.index, :urgent)
        and letter.arrival == inboxes.front_of(urgent)
    }
  }

  claim every letter in inboxes.waiting {
    core_of(letter.context) != state.index
      or letter.arrival >= min(
        common.today(),
        inboxes.front_of(if priority_of(letter.context) == :urgent { urgent } else { normal }),
      )
  }

  inbox.queue_shows_earliest(inboxes, context_of(state.index, :normal), normal)
  inbox.queue_shows_earliest(inboxes, context_of(state.index, :urgent), urgent)
}

// If no core wants to start a queued message, then each message that's due is blocked by a handler.
pub proof fn only_blocked_are_due(cores: Cores) {
  require cores.is_sound() and cores.wants_no_start()
  claim every letter in cores.common.inboxes.waiting {
    letter.arrival >= cores.common.today()
      or cores.states[core_of(letter.context)].chance_for(letter) >= end_of_time
  } by {
    queues_show_earliest(cores.common, cores.states[core_of(letter.context)])
  }
}

// The harm that the dispatch rule is there to prevent, in a partner's words. `rival` is any other
// message that's waiting for the same core.
pub proof fn no_start_is_unfair(
  state: State,
  started: Letter,
  now: Cycle,
  waiting: [Letter],
  rival: Letter,
) {
  require state.may_start(started, now, waiting)
  require waiting.has(rival) and core_of(rival.context) == state.index

  spec is_urgent = priority_of(started.context) == :urgent

  // It has arrived, and it replaces no handler. Only an urgent one starts over a normal one.
  claim started.arrival <= now
  claim not state.has_handler[Int(Priority.urgent)]
  claim is_urgent or not state.has_handler[Int(Priority.normal)]

  // If it had to wait, then a handler ran or its group was formed just before.
  claim now == started.arrival
    or now == state.urgent_ended
    or (not is_urgent and now == state.normal_ended)

  // Nobody who's there is passed over.
  claim if rival.arrival <= now and not is_urgent { priority_of(rival.context) == :normal }
  claim if rival.context == started.context and rival.arrival <= started.arrival {
    rival.arrival == started.arrival
      and rival.contents.sender >= started.contents.sender
      and (rival.contents.sender > started.contents.sender
        or rival.contents.sent >= started.contents.sent)
  }
}
