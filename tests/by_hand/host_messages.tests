// When host messages are handled, and when they count as pending.

import kilocore { Ending, Fault, HostMessage, Input, Links, Options, Report }
import ../summaries { summary_of }
import ./helpers { start_cycles, try_out }

// Urgent host messages reach the one core in cycles 0 and 3.
fn poke_twice(options: Options) -> Report {
  source = """
    handler boot / cycle r6 / cycle r7 / store r6, 0 / store r7, 4 / end
    handler poke / store r4, 8 / end
    """

  messages: List<HostMessage> = [
    HostMessage { cycle: 0, core: 0, handler: 1, priority: :urgent, words: [0, 0, 0, 7] },
    HostMessage { cycle: 3, core: 0, handler: 1, priority: :urgent, words: [0, 0, 0, 9] },
  ]

  try_out(source, Links.uniform(1, 1), options, Input { messages })
}

test "among equal arrivals, host messages come after the cores', and in the order listed" {
  source = """
    handler boot / core r1 / add r1, r1, 1 / send r0, note / end
    handler note / load r6, 0 / mul r6, r6, 10 / add r6, r6, r1 / store r6, 0 / end
    """

  messages: List<HostMessage> = [
    HostMessage { cycle: 10, core: 0, handler: 1, words: [4, 0, 0, 0] },
    HostMessage { cycle: 10, core: 0, handler: 1, words: [3, 0, 0, 0] },
    HostMessage { cycle: 10, core: 0, handler: 1, priority: :urgent, words: [5, 0, 0, 0] },
    HostMessage { cycle: 4, core: 0, handler: 1, words: [6, 0, 0, 0] },
  ]

  result = try_out(source, Links.uniform(2, 8), Options { max_cycles: 1000 }, Input { messages })
  expect summary_of(result) == (:finished, 35, 0, [2, 6])
  expect result.cores[0].memory.load_le32(0) == 651_243
  expect start_cycles(result, 0) == [0, 4, 10, 15, 20, 25, 30]
  starts = result.cores[0].starts
  expect starts.map(start => start.sender) == [0, 2, 2, 0, 1, 2, 2]
  expect (starts[6].sent, starts[6].arrival) == (10, 10)
  expect result.cores.map(core => core.messages_sent) == [1, 1]
}

test "an urgent host message goes before the one that starts its core, and interrupts it" {
  result = poke_twice(Options {})
  expect summary_of(result) == (:finished, 9, 0, [1, 2])
  expect (result.cores[0].normal_cycles, result.cores[0].urgent_cycles) == (5, 4)
  expect [0, 4, 8].map(address => result.cores[0].memory.load_le32(address)) == [2, 5, 9]
}

test "an idle machine waits for a distant host message, and isn't finished until then" {
  (cycle, last) = ((1 << 40) + 5, (1 << 62) - 1)
  (arrival, max_cycles, ending, cycles, left, stored) = each(
    (cycle, 1 << 62, Ending.finished, cycle + 3, 0, 5),
    (cycle, cycle, Ending.cycle_limit, cycle, 1, 0),
    (cycle, cycle + 1, Ending.cycle_limit, cycle + 1, 0, 0),
    (last, 1 << 62, Ending.cycle_limit, 1 << 62, 0, 0),
    // The group has been handed this one, but it isn't pending.
    (50, 50, Ending.cycle_limit, 50, 1, 0),
  )

  source = "handler boot / end / handler late / cycle r6 / store r6, 0 / end"
  input = Input { messages: [HostMessage { cycle: arrival, core: 1, handler: 1 }] }
  result = try_out(source, Links.uniform(2, 1), Options { max_cycles }, input)
  expect summary_of(result) == (ending, cycles, 0, [2, 1 - left])
  expect result.host_messages_left == left and result.cores[1].memory.load_le32(0) == stored
}

test "the message that starts a core is pending while an urgent host message keeps it waiting" {
  result = poke_twice(Options { max_pending: 0 })
  expect summary_of(result) == (:message_limit, 1, 1, [0, 1]) and result.host_messages_left == 1
}

test "a host message is pending from its cycle, and not before" {
  (max_pending, expected, left) =
    each((4, (Ending.finished, 202, 0, 8), 0), (3, (Ending.message_limit, 101, 4, 2), 2))

  messages =
    [100, 100, 100, 100, 100, 200, 200].map(cycle => { HostMessage { cycle, core: 0, handler: 0 } })

  options = Options { max_pending }
  result = try_out("handler boot / end", Links.uniform(1, 1), options, Input { messages })
  expect summary_of(result) == (expected.0, expected.1, expected.2, [expected.3])
  expect result.host_messages_left == left
}

test "a reply to the host is a fault" {
  source = "handler boot / end / handler reply / send r5, boot / end"
  input = Input { messages: [HostMessage { cycle: 50, core: 2, handler: 1 }] }
  expect try_out(source, Links.uniform(3, 1), input: input) fails Fault {
    cycle: 50,
    core: 2,
    position: 1,
    cause: :no_such_core(3),
  }
}
