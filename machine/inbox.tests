fn message(priority: Priority, arrival: Int, sender: u16 = 0, sent: Int = 0) -> Message {
  Message { arrival, sent, words: [0; 4], sender, receiver: 0, handler: 0, priority }
}

test "a message waits for its arrival cycle" {
  waiting = message(each(Priority.all), arrival: 7)
  var inbox = Inbox()
  inbox.add(waiting)
  expect inbox.next_start(none) == 7
  expect inbox.dispatch(6, none) is none
  expect inbox.dispatch(7, none) == waiting
  expect inbox.size() == 0 and inbox.next_start(none) == end_of_time
}

test "the order is by priority, arrival, sender and send, however the messages were added" {
  ordered = [
    message(:urgent, arrival: 8, sender: 5),
    message(:urgent, arrival: 9, sender: 4),
    message(:normal, arrival: 5, sender: 9, sent: 4),
    message(:normal, arrival: 6, sender: 1, sent: 3),
    message(:normal, arrival: 6, sender: 2, sent: 1),
    message(:normal, arrival: 6, sender: 2, sent: 2),
    message(:normal, arrival: 7, sender: 0, sent: 0),
  ]

  (first, stride) = (each(0..7), each(1..7))
  var inbox = Inbox()
  for count in 0..7 { inbox.add(ordered[(first + count * stride) % 7]) }
  for next in ordered { expect inbox.dispatch(9, none) == next }
}

test "an urgent message that's still on its way doesn't hold up a normal one" {
  var inbox = Inbox()
  inbox.add(message(:urgent, arrival: 4))
  inbox.add(message(:normal, arrival: 3))
  expect inbox.dispatch(3, none) == message(:normal, arrival: 3)
}

test "only an urgent message interrupts, and only a normal handler" {
  var inbox = Inbox()
  inbox.add(message(:normal, arrival: 1))
  expect inbox.dispatch(5, :normal) is none

  inbox.add(message(:urgent, arrival: 2))
  expect inbox.next_start(:urgent) == end_of_time and inbox.dispatch(5, :urgent) is none
  expect inbox.next_start(:normal) == 2
  expect inbox.dispatch(5, :normal) == message(:urgent, arrival: 2)
}
