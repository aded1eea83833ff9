// Which fault a run fails with, and how soon.

import kilocore { Fault, Links, Options }
import ./helpers { try_out }

test "the fault that's reported is the earliest, and then the lowest core's" {
  // Cores 0 and 1 get there a cycle later than cores 2 and 3.
  source = """
    handler boot / core r6 / shr r6, r6, 1 / bne r6, r0, bad / set r1, 0
    bad: / div r1, r1, 0 / end
    """

  expect try_out(source, Links.uniform(4, each(1, 50))) fails Fault { cycle: 3, core: 2, .. }
  expect try_out(source, Links.uniform(4, 50), Options { max_cycles: 3 }) succeeds
}

test "a fault ends the run promptly, however long the delays between threads are" {
  // Core 0 works for long enough that the cores are divided among threads. The others never stop.
  source = """
    handler boot / core r6 / bne r6, r0, spin / set r1, 10000
    work: / sub r1, r1, 1 / bne r1, r0, work / div r1, r1, 0
    spin: / jump spin
    """

  expect try_out(source, Links.uniform(8, 0xffff_ffff)) fails Fault { cycle: 20_003, core: 0, .. }
}

test "a fault ends the run, even if its handler has sent the message for the next one" {
  source = "handler boot / send r5, boot / div r1, r1, 0 / end"
  expect try_out(source, Links.uniform(1, 50)) fails Fault { cycle: 1, .. }
}

test "any address is bad for a core that has no memory" {
  (source, options) = ("handler a / loadb r1, 0 / end", Options { memory_size: 0 })
  expect try_out(source, Links.uniform(2, 1), options) fails Fault {
    cycle: 0,
    core: 0,
    position: 0,
    cause: :bad_address(0),
  }
}
