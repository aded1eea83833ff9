// The expected cycles here were worked out by hand from MACHINE.md.

import ./bench/batch { Machine }
import ./tests/sources { bytes_of }
import ./tests/summaries { summary_of }

// In `source`, a slash separates lines. The test is run for each number of threads.
fn try_out(
  source: Str,
  network: Links,
  options: Options = Options {},
  input: Input = Input {},
) -> Report {
  run(
    bytes_of(source),
    network,
    Options { ..options, threads: each(1, 2, 3, 4, 9, 64), records_starts: true },
    input,
  )
}

fn start_cycles(result: Report, id: Int) -> List<Int> {
  result.cores[id].starts.map(start => start.cycle)
}

// Core 0 sends a count to core 1, and it goes back and forth until it's 3.
const ping_pong = """
  handler boot / core r6 / bne r6, r0, done / set r6, 1 / send r6, ball
  done: / end
  handler ball / add r1, r1, 1 / store r1, 0 / set r6, 3 / beq r1, r6, done / send r5, ball / end
  """

test "a run returns memories, handler counts and cycle totals" {
  options = Options { memory_size: 4, max_cycles: 1000 }
  result = try_out(ping_pong, Links.from_table([[1, 10], [20, 1]]), options)
  expect start_cycles(result, 0) == [0, 37] and start_cycles(result, 1) == [0, 13, 51]
  expect (result.ending, result.cycles, result.messages_pending) == (:finished, 56, 0)
  expect result.cores.map(each => each.memory) == [[2, 0, 0, 0], [3, 0, 0, 0]]
  expect result.cores.map(each => each.handler_counts) == [[1, 1], [1, 2]]
  expect result.handler_counts == [2, 3] and result.busy_cycles() == 25
}

test "a run stops at exactly its limit, even inside a handler" {
  (max_cycles, ending, cycles, pending, stored) = each(
    (0, Ending.cycle_limit, 0, 2, 0),
    (13, Ending.cycle_limit, 13, 1, 0),
    (14, Ending.cycle_limit, 14, 0, 0),
    (15, Ending.cycle_limit, 15, 0, 1),
    (55, Ending.cycle_limit, 55, 0, 3),
    (56, Ending.finished, 56, 0, 3),
    (57, Ending.finished, 56, 0, 3),
  )

  result = try_out(ping_pong, Links.from_table([[1, 10], [20, 1]]), Options { max_cycles })
  expect (result.ending, result.cycles, result.messages_pending) == (ending, cycles, pending)
  expect result.cores[1].memory[0] == stored
}

test "equal arrivals go urgent first, then by sender, then by sending order" {
  // Everything reaches core 0 in cycle 20, and higher cores send theirs with longer holds.
  source = """
    handler boot / core r6 / beq r6, r0, done
    add r7, r6, 3 / add r8, r6, 2 / add r9, r6, 1
    send r0, note, r7 / send r0, note, r8 / urgent r0, note, r9
    handler note / done: / end
    """

  result = try_out(source, Links.from_function(3, (sender, _) => 12 - sender))
  starts = result.cores[0].starts[1..]
  expect starts.all(start => start.arrival == 20)
  expect starts.map(start => (start.cycle, start.priority, start.sender, start.sent)) == [
    (20, :urgent, 1, 7),
    (21, :urgent, 2, 7),
    (22, :normal, 1, 5),
    (23, :normal, 1, 6),
    (24, :normal, 2, 5),
    (25, :normal, 2, 6),
  ]
}

test "an urgent message interrupts a core that's spinning, in its arrival cycle" {
  source = """
    handler boot / core r6 / bne r6, r0, other
    spin: / load r1, 0 / beq r1, r0, spin / end
    other: / urgent r0, release / end
    handler release / store r5, 0 / end
    """

  delay = each(1, 2, 7, 100)
  result = try_out(source, Links.uniform(2, delay), Options { max_cycles: 1000 })
  expect start_cycles(result, 0) == [0, 2 + delay] and result.ending == :finished
}

test "long idle stretches are skipped, and cycles are counted past 32 bits" {
  source = "handler boot / set r6, -1 / send r0, late, r6 / end / handler late / end"
  result = try_out(source, Links.uniform(each(1, 3), 0xffff_ffff))
  expect start_cycles(result, 0)[1] == (1 << 33) - 1
}

test "a message wakes each of many idle cores in its arrival cycle" {
  // Each core passes a message to the next in its handler's fifth cycle.
  source = """
    handler boot / core r6 / beq r6, r0, pass / done: / end
    handler pass / core r6 / add r6, r6, 1 / cores r7 / beq r6, r7, done / send r6, pass / end
    """

  result = try_out(source, Links.uniform(100, 6), Options { max_cycles: 2000 })
  for id in 1..100 { expect start_cycles(result, id) == [0, 2 + 10 * id] }
}

test "the fault that's reported is the earliest, and then the lowest core's" {
  // Cores 0 and 1 get there a cycle later than cores 2 and 3.
  source = """
    handler boot / core r6 / shr r6, r6, 1 / bne r6, r0, bad / set r1, 0
    bad: / div r1, r1, 0 / end
    """

  expect try_out(source, Links.uniform(4, each(1, 50))) fails Fault { cycle: 3, core: 2, .. }
  expect try_out(source, Links.uniform(4, 50), Options { max_cycles: 3 }) succeeds
}

test "a fault ends the run promptly, however long the delays between threads are" {
  // Core 0 works for long enough that the cores are divided among threads. The others never stop.
  source = """
    handler boot / core r6 / bne r6, r0, spin / set r1, 10000
    work: / sub r1, r1, 1 / bne r1, r0, work / div r1, r1, 0
    spin: / jump spin
    """

  expect try_out(source, Links.uniform(8, 0xffff_ffff)) fails Fault { cycle: 20_003, core: 0, .. }
}

test "a fault ends the run, even if its handler has sent the message for the next one" {
  source = "handler boot / send r5, boot / div r1, r1, 0 / end"
  expect try_out(source, Links.uniform(1, 50)) fails Fault { cycle: 1, .. }
}

const doubling = "handler boot / send r0, boot / send r0, boot / end"

test "a run stops after the first cycle that leaves too many messages pending" {
  options = each(Options { max_pending: 3 }, Options { max_pending: 3, max_cycles: 8 })
  result = try_out(doubling, Links.uniform(1, 1), options)
  expect summary_of(result) == (:message_limit, 8, 4, [3]) and result.cores[0].messages_sent == 6
  expect Report { ..result, ending: :cycle_limit }
    == try_out(doubling, Links.uniform(1, 1), Options { max_cycles: 8 })
}

test "max_cycles ends a run that hasn't passed max_pending, which isn't judged before cycle 0" {
  (max_cycles, max_pending, pending, started) = each((7, 3, 3, 3), (0, 0, 1, 0))
  result = try_out(doubling, Links.uniform(1, 1), Options { max_cycles, max_pending })
  expect summary_of(result) == (:cycle_limit, max_cycles, pending, [started])
}

test "exactly max_pending messages are allowed" {
  source = """
    handler boot / core r1 / send r0, add_up / end
    handler add_up / load r2, 0 / add r2, r2, r1 / store r2, 0 / end
    """

  mesh = Machine.slow_mesh.links()
  if each(true, false) {
    expect summary_of(try_out(source, mesh, Options { max_pending: 1000 }))
      == (:finished, 4021, 0, [1000, 1000])
  } else {
    expect summary_of(try_out(source, mesh, Options { max_pending: 999 }))
      == (:message_limit, 2, 1000, [1000, 0])
  }
}

test "a start makes room for a send in the same cycle, and not for one in the cycle before" {
  source = """
    handler boot / core r6 / bne r6, r0, done / set r6, 1
    send r6, done / send r6, done / send r6, done
    handler done / end
    """

  options = Options { max_pending: 1 }
  expect summary_of(try_out(source, Links.uniform(2, 1), options)) == (:finished, 7, 0, [2, 3])
  expect summary_of(try_out(source, Links.uniform(2, 2), options)) == (:message_limit, 5, 2, [2, 0])
}

test "a fault in the cycle that passes max_pending fails the run, and a later one doesn't" {
  source = "handler boot / core r6 / bne r6, r0, bad / urgent r0, boot / bad: / div r1, r1, 0 / end"
  options = Options { max_pending: 0 }
  expect summary_of(try_out(source, Links.uniform(1, 5), options)) == (:message_limit, 3, 1, [1])
  expect try_out(source, Links.uniform(2, 5), options) fails Fault {
    cycle: 2,
    core: 1,
    position: 3,
    cause: :division_by_zero,
  }
}

test "a run that has long been near max_pending is still stopped in the right cycle" {
  // Every core sends in cycle 20,001, and then has a fault.
  source = """
    handler boot / set r1, 10000 / work: / sub r1, r1, 1 / bne r1, r0, work
    send r5, boot / div r1, r1, 0 / end
    """

  network = Links.uniform(4, each(1, 5000))
  if each(true, false) {
    expect summary_of(try_out(source, network, Options { max_pending: 3 }))
      == (:message_limit, 20_002, 4, [4])
  } else {
    expect try_out(source, network, Options { max_pending: 4 }) fails Fault { cycle: 20_002, .. }
  }
}

test "each core can be loaded with its own data" {
  source = """
    handler boot / load r1, 4 / send r0, add_up / end
    handler add_up / load r2, 0 / add r2, r2, r1 / store r2, 0 / end
    """

  loads = List.filled_by(1000, core => {
    Load { core, address: 4, bytes: copy u32(core * core).le_bytes()[..] }
  })

  result = try_out(source, Machine.slow_mesh.links(), input: Input { loads })
  expect summary_of(result) == (:finished, 4021, 0, [1000, 1000])
  expect result.cores[0].memory.load_le32(0) == 332_833_500
}

const four_bytes = "handler boot / end / data 0x04030201"

const four_loads: List<Load> = [
  Load { core: 1, address: 2, bytes: [9, 9, 9, 9] },
  Load { core: 1, address: 5, bytes: [7, 7, 7] },
  Load { core: 0, address: 8, bytes: [] },
  Load { core: 1, address: 0, bytes: [0] },
]

test "loads are written over the program's data, in order, and take no cycles" {
  (max_cycles, ending, cycles) = each((1000, Ending.finished, 1), (0, Ending.cycle_limit, 0))
  options = Options { memory_size: 8, max_cycles }
  result = try_out(four_bytes, Links.uniform(2, 1), options, Input { loads: four_loads })
  expect (result.ending, result.cycles) == (ending, cycles)
  expect result.cores.map(core => core.memory)
    == [[1, 2, 3, 4, 0, 0, 0, 0], [0, 2, 9, 9, 9, 7, 7, 7]]
}

test "the first bad load is refused, for its core before its place" {
  (core, address, size, flaw) = each(
    (1, 6, 3, InputFlaw.outside_memory),
    (1, 9, 0, InputFlaw.outside_memory),
    (1, 0, 9, InputFlaw.outside_memory),
    (1, -1, 1, InputFlaw.outside_memory),
    (1, Int.max_value(), 1, InputFlaw.outside_memory),
    (2, 0, 0, InputFlaw.no_such_core),
    (-1, 0, 0, InputFlaw.no_such_core),
    (1 << 16, 9, 1, InputFlaw.no_such_core),
  )

  bad = Load { core, address, bytes: List.filled(size, 1) }
  input = Input { loads: four_loads + [bad, Load { core: 5, address: 0, bytes: [] }] }
  _ = try_out(
    four_bytes,
    Links.uniform(2, 1),
    Options { memory_size: 8 },
    input,
  ) catch BadInput(e) {
    expect e == :bad_load(4, flaw)
    return
  }

  expect false
}

test "the first bad message is refused, even if it's never reached, but a bad load comes first" {
  (network, options) = (Links.uniform(2, 1), Options { memory_size: 8, max_cycles: 0 })
  var input = Input {
    loads: four_loads,
    messages: [
      HostMessage { cycle: 5, core: 1, handler: 0 },
      HostMessage { cycle: 99, core: 0, handler: each(1, -1, 1 << 16) },
      HostMessage { cycle: 5, core: 2, handler: 0 },
    ],
  }

  expect try_out(four_bytes, network, options, input) fails BadInput.bad_message(
    1,
    :no_such_handler,
  )
  input.messages[1].core = each(2, -1)
  expect try_out(four_bytes, network, options, input) fails BadInput.bad_message(1, :no_such_core)
  input.loads.push(Load { core: 1, address: 6, bytes: [1, 2, 3] })
  expect try_out(four_bytes, network, options, input) fails BadInput.bad_load(4, :outside_memory)
}

test "among equal arrivals, host messages come after the cores', and in the order listed" {
  source = """
    handler boot / core r1 / add r1, r1, 1 / send r0, note / end
    handler note / load r6, 0 / mul r6, r6, 10 / add r6, r6, r1 / store r6, 0 / end
    """

  messages: List<HostMessage> = [
    HostMessage { cycle: 10, core: 0, handler: 1, words: [4, 0, 0, 0] },
    HostMessage { cycle: 10, core: 0, handler: 1, words: [3, 0, 0, 0] },
    HostMessage { cycle: 10, core: 0, handler: 1, priority: :urgent, words: [5, 0, 0, 0] },
    HostMessage { cycle: 4, core: 0, handler: 1, words: [6, 0, 0, 0] },
  ]

  result = try_out(source, Links.uniform(2, 8), Options { max_cycles: 1000 }, Input { messages })
  expect summary_of(result) == (:finished, 35, 0, [2, 6])
  expect result.cores[0].memory.load_le32(0) == 651_243
  expect start_cycles(result, 0) == [0, 4, 10, 15, 20, 25, 30]
  starts = result.cores[0].starts
  expect starts.map(start => start.sender) == [0, 2, 2, 0, 1, 2, 2]
  expect (starts[6].sent, starts[6].arrival) == (10, 10)
  expect result.cores.map(core => core.messages_sent) == [1, 1]
}

fn poke_twice(options: Options) -> Report {
  source = """
    handler boot / cycle r6 / cycle r7 / store r6, 0 / store r7, 4 / end
    handler poke / store r4, 8 / end
    """

  messages: List<HostMessage> = [
    HostMessage { cycle: 0, core: 0, handler: 1, priority: :urgent, words: [0, 0, 0, 7] },
    HostMessage { cycle: 3, core: 0, handler: 1, priority: :urgent, words: [0, 0, 0, 9] },
  ]

  try_out(source, Links.uniform(1, 1), options, Input { messages })
}

test "an urgent host message goes before the one that starts its core, and interrupts it" {
  result = poke_twice(Options {})
  expect summary_of(result) == (:finished, 9, 0, [1, 2])
  expect (result.cores[0].normal_cycles, result.cores[0].urgent_cycles) == (5, 4)
  expect [0, 4, 8].map(address => result.cores[0].memory.load_le32(address)) == [2, 5, 9]
}

test "an idle machine waits for a distant host message, and isn't finished until then" {
  (cycle, last) = ((1 << 40) + 5, (1 << 62) - 1)
  (arrival, max_cycles, ending, cycles, left, stored) = each(
    (cycle, 1 << 62, Ending.finished, cycle + 3, 0, 5),
    (cycle, cycle, Ending.cycle_limit, cycle, 1, 0),
    (cycle, cycle + 1, Ending.cycle_limit, cycle + 1, 0, 0),
    (last, 1 << 62, Ending.cycle_limit, 1 << 62, 0, 0),
    // The group has been handed this one, but it isn't pending.
    (50, 50, Ending.cycle_limit, 50, 1, 0),
  )

  source = "handler boot / end / handler late / cycle r6 / store r6, 0 / end"
  input = Input { messages: [HostMessage { cycle: arrival, core: 1, handler: 1 }] }
  result = try_out(source, Links.uniform(2, 1), Options { max_cycles }, input)
  expect summary_of(result) == (ending, cycles, 0, [2, 1 - left])
  expect result.host_messages_left == left and result.cores[1].memory.load_le32(0) == stored
}

test "the message that starts a core is pending while an urgent host message keeps it waiting" {
  result = poke_twice(Options { max_pending: 0 })
  expect summary_of(result) == (:message_limit, 1, 1, [0, 1]) and result.host_messages_left == 1
}

test "a host message is pending from its cycle, and not before" {
  (max_pending, expected, left) =
    each((4, (Ending.finished, 202, 0, 8), 0), (3, (Ending.message_limit, 101, 4, 2), 2))

  messages =
    [100, 100, 100, 100, 100, 200, 200].map(cycle => { HostMessage { cycle, core: 0, handler: 0 } })

  options = Options { max_pending }
  result = try_out("handler boot / end", Links.uniform(1, 1), options, Input { messages })
  expect summary_of(result) == (expected.0, expected.1, expected.2, [expected.3])
  expect result.host_messages_left == left
}

test "a reply to the host is a fault" {
  source = "handler boot / end / handler reply / send r5, boot / end"
  input = Input { messages: [HostMessage { cycle: 50, core: 2, handler: 1 }] }
  expect try_out(source, Links.uniform(3, 1), input: input) fails Fault {
    cycle: 50,
    core: 2,
    position: 1,
    cause: :no_such_core(3),
  }
}

// Each core's kept starts, by their cycles, and how many were dropped.
fn recording_of(result: Report) -> (List<List<Int>>, Int) {
  (List.filled_by(result.cores.size, id => start_cycles(result, id)), result.starts_dropped)
}

// One message makes five hops around three cores.
const five_hops = """
  handler boot / core r6 / bne r6, r0, done / set r1, 5 / send r0, hop / done: / end
  handler hop / sub r1, r1, 1 / beq r1, r0, done / core r6 / add r6, r6, 1 / rem r6, r6, 3
  send r6, hop / end
  """

test "only the latest starts are kept, whichever cores they were on" {
  all: List<List<Int>> = [[0, 13, 58], [0, 28, 73], [0, 43]]
  cases: List<(StartCount?, List<List<Int>>, Int)> = [
    (none, all, 0),
    (8, all, 0),
    (4_000_000_000, all, 0),
    (5, [[13, 58], [28, 73], [43]], 3),
    (2, [[58], [73], []], 6),
    (0, [[], [], []], 8),
    // Of the starts in one cycle, the lowest-numbered core's is the oldest.
    (7, [[13, 58], [0, 28, 73], [0, 43]], 1),
    (6, [[13, 58], [28, 73], [0, 43]], 2),
  ]

  (max_starts, cycles, dropped) = cases[each(0..8)]
  result = try_out(five_hops, Links.uniform(3, 10), Options { max_starts })
  expect summary_of(result) == (:finished, 76, 0, [3, 5])
  expect recording_of(result) == (cycles, dropped)
}

test "a limit on starts doesn't turn recording on" {
  result = run(bytes_of(five_hops), Links.uniform(3, 10), Options { max_starts: 2 })
  expect summary_of(result) == (:finished, 76, 0, [3, 5])
  expect recording_of(result) == ([[], [], []], 0)
}

test "a start that a run didn't reach pushes none out" {
  max_cycles = each(43, 44)
  result = try_out(five_hops, Links.uniform(3, 10), Options { max_cycles, max_starts: 2 })
  expect result.ending == :cycle_limit
  if max_cycles == 43 {
    expect recording_of(result) == ([[13], [28], []], 3)
  } else {
    expect recording_of(result) == ([[], [28], [43]], 4)
  }
}

test "a start's age doesn't go by its message's arrival or priority" {
  source = "handler boot / set r6, 1 / set r6, 2 / set r6, 3 / end / handler poke / end"
  messages: List<HostMessage> = [
    HostMessage { cycle: 1, core: 0, handler: 1 },
    HostMessage { cycle: 2, core: 0, handler: 1, priority: :urgent },
    HostMessage { cycle: 3, core: 0, handler: 1, priority: :urgent },
  ]

  result = try_out(source, Links.uniform(1, 1), Options { max_starts: 2 }, Input { messages })
  expect (result.ending, result.cycles, result.starts_dropped) == (:finished, 7, 2)
  expect result.cores[0].starts == [
    HandlerStart { cycle: 3, handler: 1, priority: :urgent, sender: 1, sent: 3, arrival: 3 },
    HandlerStart { cycle: 6, handler: 1, priority: :normal, sender: 1, sent: 1, arrival: 1 },
  ]
}

test "the starts just before a flood was stopped are kept" {
  source = "handler boot / send r0, boot / send r0, boot / end"
  result = try_out(source, Links.uniform(1, 1), Options { max_pending: 3, max_starts: 1 })
  expect summary_of(result) == (:message_limit, 8, 4, [3]) and result.starts_dropped == 2
  expect result.cores[0].starts.map(start => (start.cycle, start.sent, start.arrival))
    == [(6, 1, 2)]
}

test "one core of a thousand may have all the starts that are kept" {
  set_time_limit(120s)
  source = """
    handler boot / core r1 / send r0, add_up / end
    handler add_up / load r2, 0 / add r2, r2, r1 / store r2, 0 / end
    """

  result = try_out(source, Machine.slow_mesh.links(), Options { max_starts: 3 })
  expect (result.ending, result.cycles, result.starts_dropped) == (:finished, 4021, 1997)
  expect result.cores[0].starts.map(start => (start.cycle, start.sender))
    == [(4009, 959), (4013, 998), (4017, 999)]
  expect result.cores[1..].all(core => core.starts.is_empty())
}

test "bad bytes and data that doesn't fit are refused" {
  network = Links.uniform(1, 1)
  bytes = assemble("data 1, 2\nhandler boot\nend")
  expect run(bytes[1..], network) fails BadProgram.not_a_program
  expect run(bytes, network, Options { memory_size: 7 }) fails MemoryTooSmall { needed: 8 }
  expect run(bytes, network, Options { memory_size: 8 }) succeeds

  // Both come before bad input.
  input = Input { loads: [Load { core: 1, address: 0, bytes: [] }] }
  expect run(bytes[1..], network, input: input) fails BadProgram.not_a_program
  expect run(bytes, network, Options { memory_size: 7 }, input) fails MemoryTooSmall { needed: 8 }
}

test "failures say what went wrong, and where" {
  fault = Fault { cycle: 9, core: 4, position: 2, cause: :no_such_core(1000) }
  expect "{fault}" == "in cycle 9, at instruction 2, core 4 sent to core 1000, which doesn't exist"
  expect "{BadLinks.bad_delay(1, 2)}"
    == "the delay from core 1 to core 2 isn't from 1 to 4294967295 cycles"
  expect "{BadProgram.bad_instruction(3, :writes_r0)}"
    == "instruction 3 writes r0, which is always 0"
  expect "{MemoryTooSmall { needed: 8 }}" == "the program's data needs a memory_size of at least 8"
  expect "{BadInput.bad_load(4, :outside_memory)}" == "load 4 doesn't fit in a core's memory"
  expect "{BadInput.bad_message(1, :no_such_handler)}"
    == "host message 1 names a handler that doesn't exist"
}
