// What a run returns, and what it refuses. tests/by_hand/ has a file for each of the other
// subjects.

import ./tests/by_hand/helpers { start_cycles, try_out }
import ./tests/summaries { summary_of }

// Core 0 sends a count to core 1, and it goes back and forth until it's 3.
const ping_pong = """
  handler boot / core r6 / bne r6, r0, done / set r6, 1 / send r6, ball
  done: / end
  handler ball / add r1, r1, 1 / store r1, 0 / set r6, 3 / beq r1, r6, done / send r5, ball / end
  """

test "a run returns memories, handler counts and cycle totals" {
  options = Options { memory_size: 4, max_cycles: 1000 }
  result = try_out(ping_pong, Links.from_table([[1, 10], [20, 1]]), options)
  expect start_cycles(result, 0) == [0, 37] and start_cycles(result, 1) == [0, 13, 51]
  expect (result.ending, result.cycles, result.messages_pending) == (:finished, 56, 0)
  expect result.cores.map(each => each.memory) == [[2, 0, 0, 0], [3, 0, 0, 0]]
  expect result.cores.map(each => each.handler_counts) == [[1, 1], [1, 2]]
  expect result.handler_counts == [2, 3] and result.busy_cycles() == 25
}

test "a run stops at exactly its limit, even inside a handler" {
  (max_cycles, ending, cycles, pending, stored) = each(
    (0, Ending.cycle_limit, 0, 2, 0),
    (13, Ending.cycle_limit, 13, 1, 0),
    (14, Ending.cycle_limit, 14, 0, 0),
    (15, Ending.cycle_limit, 15, 0, 1),
    (55, Ending.cycle_limit, 55, 0, 3),
    (56, Ending.finished, 56, 0, 3),
    (57, Ending.finished, 56, 0, 3),
  )

  result = try_out(ping_pong, Links.from_table([[1, 10], [20, 1]]), Options { max_cycles })
  expect (result.ending, result.cycles, result.messages_pending) == (ending, cycles, pending)
  expect result.cores[1].memory[0] == stored
}

test "a run may stop while a handler is suspended" {
  source = """
    handler boot / urgent r0, alarm / set r1, 1 / store r1, 0 / end
    handler alarm / set r1, 2 / store r1, 4 / end
    """

  (max_cycles, ending, normal_cycles, urgent_cycles, first_word) = each(
    (4, Ending.cycle_limit, 2, 2, u32(0)),
    (5, Ending.cycle_limit, 2, 3, u32(0)),
    (7, Ending.finished, 4, 3, u32(1)),
  )

  result = try_out(source, Links.uniform(1, 2), Options { max_cycles })
  core = result.cores[0]
  expect summary_of(result) == (ending, max_cycles, 0, [1, 1])
  expect (core.normal_cycles, core.urgent_cycles) == (normal_cycles, urgent_cycles)
  expect (core.memory.load_le32(0), core.memory.load_le32(4)) == (first_word, 2)
}

test "a core may have no memory" {
  result = try_out("handler a / end", Links.uniform(2, 1), Options { memory_size: 0 })
  expect summary_of(result) == (:finished, 1, 0, [2])
  expect result.cores.all(core => core.memory.is_empty())
}

test "bad bytes and data that doesn't fit are refused" {
  network = Links.uniform(1, 1)
  bytes = assemble("data 1, 2\nhandler boot\nend")
  expect run(bytes[1..], network) fails BadProgram.not_a_program
  expect run(bytes, network, Options { memory_size: 7 }) fails MemoryTooSmall { needed: 8 }
  expect run(bytes, network, Options { memory_size: 8 }) succeeds

  // Both come before bad input.
  input = Input { loads: [Load { core: 1, address: 0, bytes: [] }] }
  expect run(bytes[1..], network, input: input) fails BadProgram.not_a_program
  expect run(bytes, network, Options { memory_size: 7 }, input) fails MemoryTooSmall { needed: 8 }
}

test "failures say what went wrong, and where" {
  fault = Fault { cycle: 9, core: 4, position: 2, cause: :no_such_core(1000) }
  expect "{fault}" == "in cycle 9, at instruction 2, core 4 sent to core 1000, which doesn't exist"
  expect "{BadLinks.bad_delay(1, 2)}"
    == "the delay from core 1 to core 2 isn't from 1 to 4294967295 cycles"
  expect "{BadProgram.bad_instruction(3, :writes_r0)}"
    == "instruction 3 writes r0, which is always 0"
  expect "{MemoryTooSmall { needed: 8 }}" == "the program's data needs a memory_size of at least 8"
  expect "{BadInput.bad_load(4, :outside_memory)}" == "load 4 doesn't fit in a core's memory"
  expect "{BadInput.bad_message(1, :no_such_handler)}"
    == "host message 1 names a handler that doesn't exist"
}
