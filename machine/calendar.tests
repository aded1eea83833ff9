// A number of cycles, which may be more than there are slots.
type Wait = Int where 0 <= it <= 3 * slot_count

type Step = add(Wait) | pass(Wait)

fn follow(steps: [Step]) {
  var calendar = Calendar(0), links: List<u32> = [no_message], filed = List<(Int, u32)>()
  for step in steps {
    match step {
      :add(wait) => {
        (message, arrival) = (u32(links.size), calendar.today + wait)
        links.push(calendar.add(message, arrival))
        filed.push((arrival, message))
      }
      :pass(wait) => {
        until = calendar.today + wait
        var given = List<(Int, u32)>()
        loop {
          var message = calendar.take_next(until)
          if message == no_message { break }
          while message != no_message {
            given.push(filed.first_where(each => each.1 == message) else panic("it was filed"))
            message = links[message]
          }
        }

        expect given.is_sorted_by(each => each.0)
        expect given.sorted() == filed.filter(each => each.0 < until).sorted()
        filed.retain(each => each.0 >= until)
      }
    }

    expect calendar.next_arrival() == (filed.map(each => each.0).min() else end_of_time)
  }
}

test "each message is given out once, in its cycle" (steps: List<Step>) { follow(steps) }

test "a slot isn't mistaken for the same slot a lap earlier or later" {
  wait = each(0, 63, 64, slot_count - 1, slot_count, slot_count + 1)
  stride = each(1, 64, slot_count - 1, slot_count, 2 * slot_count)
  follow([
    :pass(each(0, 1, 63, slot_count - 1)),
    :add(wait),
    :add(wait),
    :add(0),
    :pass(stride),
    :add(slot_count - 1),
    :add(1),
    :pass(stride),
    :pass(3 * slot_count),
  ])
}
