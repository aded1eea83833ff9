// What loads write, and which input is refused.

import kilocore { BadInput, HostMessage, Ending, Input, InputFlaw, Links, Load, Options }
import ../../bench/batch { Machine }
import ../summaries { summary_of }
import ./helpers { try_out }

const four_bytes = "handler boot / end / data 0x04030201"

const four_loads: List<Load> = [
  Load { core: 1, address: 2, bytes: [9, 9, 9, 9] },
  Load { core: 1, address: 5, bytes: [7, 7, 7] },
  Load { core: 0, address: 8, bytes: [] },
  Load { core: 1, address: 0, bytes: [0] },
]

test "each core can be loaded with its own data" {
  source = """
    handler boot / load r1, 4 / send r0, add_up / end
    handler add_up / load r2, 0 / add r2, r2, r1 / store r2, 0 / end
    """

  loads = List.filled_by(1000, core => {
    Load { core, address: 4, bytes: copy u32(core * core).le_bytes()[..] }
  })

  result = try_out(source, Machine.slow_mesh.links(), input: Input { loads })
  expect summary_of(result) == (:finished, 4021, 0, [1000, 1000])
  expect result.cores[0].memory.load_le32(0) == 332_833_500
}

test "loads are written over the program's data, in order, and take no cycles" {
  (max_cycles, ending, cycles) = each((1000, Ending.finished, 1), (0, Ending.cycle_limit, 0))
  options = Options { memory_size: 8, max_cycles }
  result = try_out(four_bytes, Links.uniform(2, 1), options, Input { loads: four_loads })
  expect (result.ending, result.cycles) == (ending, cycles)
  expect result.cores.map(core => core.memory)
    == [[1, 2, 3, 4, 0, 0, 0, 0], [0, 2, 9, 9, 9, 7, 7, 7]]
}

test "the first bad load is refused, for its core before its place" {
  (core, address, size, flaw) = each(
    (1, 6, 3, InputFlaw.outside_memory),
    (1, 9, 0, InputFlaw.outside_memory),
    (1, 0, 9, InputFlaw.outside_memory),
    (1, -1, 1, InputFlaw.outside_memory),
    (1, Int.max_value(), 1, InputFlaw.outside_memory),
    (2, 0, 0, InputFlaw.no_such_core),
    (-1, 0, 0, InputFlaw.no_such_core),
    (1 << 16, 9, 1, InputFlaw.no_such_core),
  )

  bad = Load { core, address, bytes: List.filled(size, 1) }
  input = Input { loads: four_loads + [bad, Load { core: 5, address: 0, bytes: [] }] }
  _ = try_out(
    four_bytes,
    Links.uniform(2, 1),
    Options { memory_size: 8 },
    input,
  ) catch BadInput(e) {
    expect e == :bad_load(4, flaw)
    return
  }

  expect false
}

test "the first bad message is refused, even if it's never reached, but a bad load comes first" {
  (network, options) = (Links.uniform(2, 1), Options { memory_size: 8, max_cycles: 0 })
  var input = Input {
    loads: four_loads,
    messages: [
      HostMessage { cycle: 5, core: 1, handler: 0 },
      HostMessage { cycle: 99, core: 0, handler: each(1, -1, 1 << 16) },
      HostMessage { cycle: 5, core: 2, handler: 0 },
    ],
  }

  expect try_out(four_bytes, network, options, input) fails BadInput.bad_message(
    1,
    :no_such_handler,
  )
  input.messages[1].core = each(2, -1)
  expect try_out(four_bytes, network, options, input) fails BadInput.bad_message(1, :no_such_core)
  input.loads.push(Load { core: 1, address: 6, bytes: [1, 2, 3] })
  expect try_out(four_bytes, network, options, input) fails BadInput.bad_load(4, :outside_memory)
}
