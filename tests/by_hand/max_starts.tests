// Which recorded starts `max_starts` keeps.

import kilocore { HandlerStart, HostMessage, Input, Links, Options, Report, StartCount }
import ../../bench/batch { Machine }
import ../sources { bytes_of }
import ../summaries { summary_of }
import ./helpers { doubling, start_cycles, summing, try_out }

// One message makes five hops around three cores.
const five_hops = """
  handler boot / core r6 / bne r6, r0, done / set r1, 5 / send r0, hop / done: / end
  handler hop / sub r1, r1, 1 / beq r1, r0, done / core r6 / add r6, r6, 1 / rem r6, r6, 3
  send r6, hop / end
  """

// Each core's kept starts, by their cycles, and how many were dropped.
fn recording_of(result: Report) -> (List<List<Int>>, Int) {
  (List.filled_by(result.cores.size, id => start_cycles(result, id)), result.starts_dropped)
}

test "only the latest starts are kept, whichever cores they were on" {
  all: List<List<Int>> = [[0, 13, 58], [0, 28, 73], [0, 43]]
  cases: List<(StartCount?, List<List<Int>>, Int)> = [
    (none, all, 0),
    (8, all, 0),
    (4_000_000_000, all, 0),
    (5, [[13, 58], [28, 73], [43]], 3),
    (2, [[58], [73], []], 6),
    (0, [[], [], []], 8),
    // Of the starts in one cycle, the lowest-numbered core's is the oldest.
    (7, [[13, 58], [0, 28, 73], [0, 43]], 1),
    (6, [[13, 58], [28, 73], [0, 43]], 2),
  ]

  (max_starts, cycles, dropped) = cases[each(0..8)]
  result = try_out(five_hops, Links.uniform(3, 10), Options { max_starts })
  expect summary_of(result) == (:finished, 76, 0, [3, 5])
  expect recording_of(result) == (cycles, dropped)
}

test "a limit on starts doesn't turn recording on" {
  result = kilocore.run(bytes_of(five_hops), Links.uniform(3, 10), Options { max_starts: 2 })
  expect summary_of(result) == (:finished, 76, 0, [3, 5])
  expect recording_of(result) == ([[], [], []], 0)
}

test "a start that a run didn't reach pushes none out" {
  max_cycles = each(43, 44)
  result = try_out(five_hops, Links.uniform(3, 10), Options { max_cycles, max_starts: 2 })
  expect result.ending == :cycle_limit
  if max_cycles == 43 {
    expect recording_of(result) == ([[13], [28], []], 3)
  } else {
    expect recording_of(result) == ([[], [28], [43]], 4)
  }
}

test "a start's age doesn't go by its message's arrival or priority" {
  source = "handler boot / set r6, 1 / set r6, 2 / set r6, 3 / end / handler poke / end"
  messages: List<HostMessage> = [
    HostMessage { cycle: 1, core: 0, handler: 1 },
    HostMessage { cycle: 2, core: 0, handler: 1, priority: :urgent },
    HostMessage { cycle: 3, core: 0, handler: 1, priority: :urgent },
  ]

  result = try_out(source, Links.uniform(1, 1), Options { max_starts: 2 }, Input { messages })
  expect (result.ending, result.cycles, result.starts_dropped) == (:finished, 7, 2)
  expect result.cores[0].starts == [
    HandlerStart { cycle: 3, handler: 1, priority: :urgent, sender: 1, sent: 3, arrival: 3 },
    HandlerStart { cycle: 6, handler: 1, priority: :normal, sender: 1, sent: 1, arrival: 1 },
  ]
}

test "the starts just before a flood was stopped are kept" {
  result = try_out(doubling, Links.uniform(1, 1), Options { max_pending: 3, max_starts: 1 })
  expect summary_of(result) == (:message_limit, 8, 4, [3]) and result.starts_dropped == 2
  expect result.cores[0].starts.map(start => (start.cycle, start.sent, start.arrival))
    == [(6, 1, 2)]
}

test "a run that max_pending stops between two host messages keeps its latest starts" {
  messages: List<HostMessage> = [
    HostMessage { cycle: 4, core: 0, handler: 0, priority: :urgent },
    HostMessage { cycle: 50, core: 0, handler: 0 },
  ]

  options = Options { max_pending: 3, max_starts: 2 }
  result = try_out(doubling, Links.uniform(1, 1), options, Input { messages })
  expect summary_of(result) == (:message_limit, 6, 4, [3])
  expect (result.host_messages_left, result.starts_dropped) == (1, 1)
  expect result.cores[0].messages_sent == 5
  expect result.cores[0].starts.map(start => (start.cycle, start.sender)) == [(3, 0), (4, 1)]
}

test "one core of a thousand may have all the starts that are kept" {
  set_time_limit(120s)
  result = try_out(summing, Machine.slow_mesh.links(), Options { max_starts: 3 })
  expect (result.ending, result.cycles, result.starts_dropped) == (:finished, 4021, 1997)
  expect result.cores[0].starts.map(start => (start.cycle, start.sender))
    == [(4009, 959), (4013, 998), (4017, 999)]
  expect result.cores[1..].all(core => core.starts.is_empty())
}
