import random

fn message(priority: Priority, arrival: Int, sender: u16 = 0, sent: Int = 0) -> Message {
  Message { arrival, sent, words: [0; 4], sender, receiver: 0, handler: 0, priority }
}

test "a message waits for its arrival cycle" {
  waiting = message(each(Priority.all), arrival: 7)
  context = context_of(0, waiting.priority)
  var inboxes = Inboxes(0, 1, 0)
  inboxes.add(waiting)
  expect inboxes.next_delivery() == 7
  inboxes.deliver(7, (_, _) => {})
  expect not inboxes.has_queued(context)
  inboxes.deliver(8, (_, _) => {})
  expect inboxes.first_arrival(context) == 7 and inboxes.take_first(context) == waiting
  expect inboxes.first_arrival(context) == end_of_time and inboxes.next_delivery() == end_of_time
}

test "a queue's order is by arrival, sender and send, however the messages were added" {
  ordered = [
    message(:urgent, arrival: 8, sender: 5),
    message(:urgent, arrival: 9, sender: 4),
    message(:normal, arrival: 5, sender: 9, sent: 4),
    message(:normal, arrival: 6, sender: 1, sent: 3),
    message(:normal, arrival: 6, sender: 2, sent: 1),
    message(:normal, arrival: 6, sender: 2, sent: 2),
    message(:normal, arrival: 7, sender: 0, sent: 0),
  ]

  (first, stride) = (each(0..7), each(1..7))
  var inboxes = Inboxes(0, 1, each(0, 7, 10))
  for count in 0..7 { inboxes.add_directly(ordered[(first + count * stride) % 7]) }
  inboxes.deliver(10, (_, _) => {})
  for next in ordered {
    expect inboxes.take_first(context_of(0, next.priority)) == next
  }
}

test "each queue gives out its first delivered message, and none is lost or repeated" (seed: u32) {
  var rng = random.new(seed), inboxes = Inboxes(10, 2, 0), plain = List<Message>()
  spread = [2, 20, 3000][rng.below(3)]
  for sent in 0..200 {
    today = inboxes.delivered_until()
    (core, priority) = (u16(rng.below(2)), Priority.all[rng.below(2)])
    match rng.below(8) {
      0 => inboxes.deliver(today + rng.below(spread), (_, _) => {})
      1..=4 => {
        arrival = max(0, today - 1 + rng.below(4) * rng.below(spread))
        blank = message(priority, arrival, u16(rng.below(4)), sent)
        added = Message { ..blank, receiver: 10 + core, words: [u32(sent), 1, 2, 3], handler: 7 }
        inboxes.add_directly(added)
        plain.push(added)
        plain.sort_by(each => (each.arrival, each.sender, each.sent))
      }
      else => {
        first = plain.find_where(each => {
          (each.receiver, each.priority) == (10 + core, priority) and each.arrival < today
        })

        context = context_of(core, priority)
        expect inboxes.has_queued(context) == (first is not none)
        if first is some(index) { expect inboxes.take_first(context) == plain.remove(index) }
      }
    }
  }

  inboxes.deliver(end_of_time, (_, _) => {})
  for left in plain { expect inboxes.take_first(inboxes.context_for(left)) == left }
  for context in 0..4 { expect not inboxes.has_queued(u32(context)) }
}
