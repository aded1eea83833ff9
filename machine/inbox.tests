import random

// The messages of two cores.
type Post { inboxes: Inboxes, queues: [Queue; 4] }

fn Post.new(today: Cycle) -> Post { Post { inboxes: Inboxes(today, 4), queues: [Queue(); 4] } }

fn Post.add(edit self, added: Message) {
  context = context_of(added.receiver, added.priority)
  if added.arrival >= @inboxes.calendar.today {
    @inboxes.file(context, added)
  } else {
    @inboxes.insert(edit @queues[context], context, added)
  }
}

fn Post.deliver(edit self, until: Cycle) {
  edit inboxes = @inboxes
  edit queues = @queues
  loop {
    var id = inboxes.next_chain(until)
    if id == no_message { break }
    while id != no_message {
      (context, following) = inboxes.label(id)
      inboxes.deliver(edit queues[context], context, replace(edit id, following), until)
    }
  }

  inboxes.end_delivery()
}

fn Post.take_first(edit self, core: u16, priority: Priority) -> Message? {
  edit queue = @queues[context_of(core, priority)]
  if queue.is_empty() {
    none
  } else {
    @inboxes.take_first(edit queue, context_of(core, priority), core)
  }
}

fn message(priority: Priority, arrival: Int, sender: u32 = 0, sent: Int = 0) -> Message {
  Message { arrival, sent, words: [0; 4], sender, receiver: 0, handler: 0, priority }
}

test "a message waits for its arrival cycle" {
  waiting = message(each(Priority.all), arrival: 7)
  context = context_of(0, waiting.priority)
  var post = Post(0)
  post.add(waiting)
  post.deliver(7)
  expect post.take_first(0, waiting.priority) is none
  post.deliver(8)
  expect post.inboxes.first_arrival(post.queues[context]) == 7
  expect post.take_first(0, waiting.priority) == waiting
  expect post.inboxes.first_arrival(post.queues[context]) == end_of_time
}

test "a queue's order is by arrival, sender and send, however the messages were added" {
  ordered = [
    message(:urgent, arrival: 8, sender: 5),
    message(:urgent, arrival: 9, sender: 4),
    message(:normal, arrival: 5, sender: 9, sent: 4),
    message(:normal, arrival: 6, sender: 1, sent: 3),
    message(:normal, arrival: 6, sender: 2, sent: 1),
    message(:normal, arrival: 6, sender: 2, sent: 2),
    message(:normal, arrival: 7, sender: 0, sent: 0),
  ]

  (first, stride) = (each(0..7), each(1..7))
  var post = Post(each(0, 7, 10))
  for count in 0..7 { post.add(ordered[(first + count * stride) % 7]) }
  post.deliver(10)
  for next in ordered { expect post.take_first(0, next.priority) == next }
}

test "the host of the largest machine comes after every core" {
  ordered = [0, max_cores - 1, max_cores].map(sender => message(:normal, 6, u32(sender)))
  var post = Post(each(0, 7))
  for added in each(ordered, ordered.reversed()) { post.add(added) }
  post.deliver(7)
  for next in ordered { expect post.take_first(0, :normal) == next }
}

test "each queue gives out its first delivered message, and none is lost or repeated" (seed: u32) {
  var rng = random.new(seed), post = Post(0), plain = List<Message>()
  (spread, deliveries) = ([2, 20, 3000][rng.below(3)], [8, 100][rng.below(2)])
  for sent in 0..200 {
    if rng.below(deliveries) == 0 {
      post.deliver(post.inboxes.calendar.today + rng.below(spread + 1))
    }

    today = post.inboxes.calendar.today
    (core, priority) = (u16(rng.below(2)), Priority.all[rng.below(2)])
    if rng.below(3) > 0 {
      arrival = max(0, today + rng.below(3) * rng.below(spread) - rng.below(8) / 6)
      blank = message(priority, arrival, u16(rng.below(20)), sent)
      added = Message { ..blank, receiver: core, words: [u32(sent), 1, 2, 3], handler: 7 }
      post.add(added)
      plain.push(added)
      plain.sort_by(each => (each.arrival, each.sender, each.sent))
    } else {
      first = plain.find_where(each => {
        (each.receiver, each.priority) == (core, priority) and each.arrival < today
      })

      expect post.take_first(core, priority) == first.map(index => plain.remove(index))
    }
  }

  expect post.inboxes.size == plain.size
  post.deliver(end_of_time)
  for left in plain { expect post.take_first(left.receiver, left.priority) == left }
  expect post.queues.all(queue => queue.is_empty())
}

test "a long tie is sorted, and leaves the messages around it in their places" {
  var post = Post(0)
  post.add(message(:normal, arrival: 1, sender: 99))
  for count in 0..100 {
    post.add(message(:normal, 2 + count % 2, u16(count * 37 % 100)))
  }

  post.deliver(4)
  found =
    List.filled_by(101, _ => post.take_first(0, :normal).map(each => (each.arrival, each.sender)))
  expect Set.of(found).size == 101 and found.filter_map(each => each).is_sorted()
  expect not found.has(none)
}

test "once a large backlog has gone, the next is stored in order, around the messages that stayed" {
  var post = Post(0)
  staying = [message(:urgent, arrival: 5), message(:urgent, 500), message(:urgent, 50_000)]
  for sent in 0..2 * most_cached {
    post.add(message(:normal, arrival: sent * 37 % 100, sent: sent))
    if sent % 1000 == 0 and staying.get(sent / 1000) is some(added) { post.add(added) }
  }

  post.deliver(100)
  for _ in 0..2 * most_cached { expect post.take_first(0, :normal) is not none }
  post.deliver(101)

  var numbers = List<u32>()
  for sent in 0..2 * most_cached {
    numbers.push(post.inboxes.unused)
    post.add(message(:normal, arrival: 200, sent: sent))
  }

  expect numbers.is_sorted() and post.inboxes.peak_size() == 2 * most_cached + 3
  post.deliver(end_of_time)
  for next in staying { expect post.take_first(0, :urgent) == next }
  for sent in 0..2 * most_cached { expect post.take_first(0, :normal)?.sent == sent }
}
