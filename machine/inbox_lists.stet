// What's true of the inboxes' links between any two steps. Nothing here is compiled.
//
// Every message's number is on exactly one list, which is its home. Its rank is its place there.

part of inbox

spec type Home =
  | nowhere  // `no_message`, or a number that's between two lists.
  | unused
  | slot(Int)     // Holds the cycle.
  | distant(Int)  // Holds the number itself.
  | hand          // The chain that's being delivered.
  | queue(Context)

spec data Tag { home: Home, rank: Int }

spec fn Inboxes.home(self, id: Int) -> Home {
  if 0 <= id < @tags.size { @tags[id].home } else { :nowhere }
}

spec fn Inboxes.rank(self, id: Int) -> Int {
  if 0 <= id < @tags.size { @tags[id].rank } else { 0 }
}

spec fn Inboxes.head(self, home: Home) -> Int {
  match home {
    :nowhere => no_message
    :unused => @unused
    :slot(cycle) => @calendar.chain_at(cycle)
    :distant(id) => id
    :hand => @hand
    :queue(context) => if context < @queues.size { @queues[context].first } else { no_message }
  }
}

// Everything but the order within each queue. Queued messages arrive before `until`.
spec fn Inboxes.is_intact(self, until: Int) -> Bool {
  @has_sizes()
    and @links[no_message].arrival == end_of_time
    and @home(no_message) == :nowhere
    and @stored[no_message] is none
    and @home(@loose) == :nowhere
    and @loose < @links.size
    and @calendar.today <= until <= end_of_time
    and @is_linked()
    and @has_heads()
    and @has_messages_at_home(until)
    and @has_ties_marked()
    and every letter: Letter { @stored.count_of(some(letter)) == @waiting.count_of(letter) }
}

spec fn Inboxes.has_sizes(self) -> Bool {
  1 <= @links.size <= 1 << 32
    and @contents.size == @links.size
    and @tags.size == @links.size
    and @stored.size == @links.size
}

// Following `next` from the head of a list visits each of its members, by rank.
spec fn Inboxes.is_linked(self) -> Bool {
  require @has_sizes()

  every id in 1..@links.size {
    (home, next) = (@home(id), @links[id].next)
    home == :nowhere
      or (@head(home) != no_message
        and @rank(@head(home)) <= @rank(id)
        and (next == no_message or (@home(next) == home and @rank(next) == @rank(id) + 1)))
  }
    and every a in 1..@links.size {
      every b in 1..@links.size {
        if a != b and @home(a) == @home(b) and @home(a) != :nowhere {
          @rank(a) != @rank(b) and (@rank(a) > @rank(b) or @links[a].next != no_message)
        }
      }
    }
}

// Whether the unused numbers from `first` on are chained in order, and nothing else has changed.
spec fn Inboxes.has_sorted_from(self, first: Int, before: Inboxes) -> Bool {
  require @has_sizes() and before.has_sizes() and @links.size == before.links.size

  (@unused == no_message or (@unused >= first and @home(@unused) == :unused))
    and every id in 0..@links.size {
      next = @links[id].next
      @home(id) == before.home(id)
        and @links[id].arrival == before.links[id].arrival
        and if id >= first and @home(id) == :unused {
          @unused != no_message
            and @rank(@unused) <= @rank(id)
            and (next == no_message
              or (@home(next) == :unused and next >= first and @rank(next) == @rank(id) + 1))
        } else {
          @links[id] == before.links[id] and @rank(id) == before.rank(id)
        }
    }
    and every a in first..@links.size {
      every b in a + 1..@links.size {
        if @home(a) == :unused and @home(b) == :unused {
          @rank(a) < @rank(b) and @links[a].next != no_message
        }
      }
    }
}

// Whatever names the end of a list names one of its members.
spec fn Inboxes.has_heads(self) -> Bool {
  require @has_sizes()

  (@unused == no_message or @home(@unused) == :unused)
    and (@hand == no_message or @home(@hand) == :hand)
    and every cycle: Cycle {
      @calendar.chain_at(cycle) == no_message or @home(@calendar.chain_at(cycle)) == :slot(cycle)
    }
    and every id: u32 {
      every cycle: Cycle {
        @calendar.times_distant(id, cycle)
          == if @home(id) == :distant(id) and @links[id].arrival == cycle { 1 } else { 0 }
      }
    }
    and every context: Context {
      queue = @queues.get(context) else Queue {}
      if queue.last == no_message {
        queue.first == no_message
      } else {
        @home(queue.first) == :queue(context)
          and @home(queue.last) == :queue(context)
          and @links[queue.last].next == no_message
      }
    }
}

spec fn Inboxes.has_messages_at_home(self, until: Int) -> Bool {
  require @has_sizes()

  every id in 1..@links.size {
    Link { arrival, previous, .. } = @links[id]
    match @home(id) {
      :nowhere => id == @loose
      :unused => @stored[id] is none and arrival == end_of_time
      :slot(cycle) => @holds(id, previous) and arrival == cycle
      :distant(own) => @holds(id, previous) and own == id
      :hand => @holds(id, previous) and arrival == @calendar.today and arrival < until
      :queue(context) => @holds(id, context)
        and arrival <= @calendar.today
        and arrival < until
        and (id == @queues[context].first
          or (@home(previous) == :queue(context) and @rank(previous) == @rank(id) - 1))
    }
  }
}

// Whether this number has a message for this context.
spec fn Inboxes.holds(self, id: Int, context: u32) -> Bool {
  require @has_sizes() and 0 <= id < @links.size

  context < @queues.size
    and @stored[id] is some(letter)
    and letter.context == context
    and letter.arrival == @links[id].arrival < end_of_time
    and letter.contents == @contents[id]
}

spec fn Inboxes.has_ties_marked(self) -> Bool {
  require @has_sizes()

  every tie, first in @unsorted { @begins_tie(first, tie.0, tie.1) }
}

spec fn Inboxes.is_in_tie(self, id: Int, context: Context, arrival: Int) -> Bool {
  require @has_sizes()

  @home(id) == :queue(context) and @links[id].arrival == arrival
}

spec fn Inboxes.begins_tie(self, first: Int, context: Context, arrival: Int) -> Bool {
  require @has_sizes()

  @is_in_tie(first, context, arrival) and every id in 1..@links.size {
    if @is_in_tie(id, context, arrival) { @rank(first) <= @rank(id) }
  }
}

// Whether `members` are all the messages of a tie, from first to last.
spec fn Inboxes.is_tie(self, members: [u32], context: Context, arrival: Int) -> Bool {
  require @has_sizes()

  members.size > 0
    and every index, id in members {
      @is_in_tie(id, context, arrival) and @rank(id) == @rank(members[0]) + index
    }
    and every id in 1..@links.size {
      index = @rank(id) - @rank(members[0])
      if @is_in_tie(id, context, arrival) { 0 <= index < members.size and members[index] == id }
    }
}

// Each queue is in order, except within unsorted ties, and for one message that's too far back.
spec fn Inboxes.is_ordered_but(self, misplaced: Int) -> Bool {
  require @has_sizes()

  every a in 1..@links.size {
    every b in 1..@links.size {
      if @home(a) is :queue(context)
          and @home(b) == @home(a)
          and @rank(a) < @rank(b)
          and b != misplaced {
        @links[a].arrival < @links[b].arrival
          or (@links[a].arrival == @links[b].arrival
            and (@unsorted.has((context, @links[b].arrival))
              or not goes_first(@contents[b], @contents[a])))
      }
    }
  }
}

spec fn goes_first(a: Contents, b: Contents) -> Bool { (a.sender, a.sent) < (b.sender, b.sent) }

spec fn Inboxes.is_by_arrival(self, context: Context) -> Bool {
  require @has_sizes()

  every a in 1..@links.size {
    every b in 1..@links.size {
      if @home(a) == :queue(context) and @home(b) == @home(a) and @rank(a) < @rank(b) {
        @links[a].arrival <= @links[b].arrival
      }
    }
  }
}

// The tags, once the list at `home` has been taken in hand.
spec fn taken_in_hand(tags: [Tag], home: Home) -> [Tag] {
  tags.map(tag => if tag.home == home { Tag { home: :hand, rank: tag.rank } } else { tag })
}

// A message that waits is either queued, or filed for a cycle that hasn't been given out.
proof fn is_somewhere(inboxes: Inboxes, letter: Letter) {
  require inboxes.is_sound() and inboxes.waiting.has(letter)
  claim any id in 1..inboxes.stored.size { inboxes.stored[id] == some(letter) }
}

proof fn front_goes_first(inboxes: Inboxes, front: Letter, id: u32) {
  require inboxes.is_sound() and id != no_message and inboxes.head(:queue(front.context)) == id
  require inboxes.stored.get(id) is some(found) and found == some(front)
  claim every letter in inboxes.waiting {
    letter.context != front.context or front.place() <= letter.place()
  } by {
    is_somewhere(inboxes, letter)
    unfold inboxes.is_sound()
  }
}
