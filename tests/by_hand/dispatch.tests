// When handlers start, and in what order.

import kilocore { Links, Options }
import ../summaries { summary_of }
import ./helpers { start_cycles, try_out }

test "equal arrivals go urgent first, then by sender, then by sending order" {
  // Everything reaches core 0 in cycle 20, and higher cores send theirs with longer holds.
  source = """
    handler boot / core r6 / beq r6, r0, done
    add r7, r6, 3 / add r8, r6, 2 / add r9, r6, 1
    send r0, note, r7 / send r0, note, r8 / urgent r0, note, r9
    handler note / done: / end
    """

  result = try_out(source, Links.from_function(3, (sender, _) => 12 - sender))
  starts = result.cores[0].starts[1..]
  expect starts.all(start => start.arrival == 20)
  expect starts.map(start => (start.cycle, start.priority, start.sender, start.sent)) == [
    (20, :urgent, 1, 7),
    (21, :urgent, 2, 7),
    (22, :normal, 1, 5),
    (23, :normal, 1, 6),
    (24, :normal, 2, 5),
    (25, :normal, 2, 6),
  ]
}

test "a message that was held for long ties with a recent one by sender alone" {
  (branch, first_sent, second_sent) = each(("beq", 2003, 3), ("bne", 3, 2003))
  source = """
    handler boot / core r6 / {branch} r6, r0, other / set r7, 2000 / send r0, note, r7 / end
    other: / set r7, 1990 / send r6, late, r7 / end
    handler late / send r0, note / end
    handler note / load r6, 0 / mul r6, r6, 10 / add r6, r6, r5 + 1 / store r6, 0 / end
    """

  result = try_out(source, Links.uniform(2, 10))
  expect summary_of(result) == (:finished, 2023, 0, [2, 1, 2])
  expect result.cores[0].memory.load_le32(0) == 12
  notes = result.cores[0].starts.filter(start => start.handler == 2)
  expect notes.map(start => (start.sender, start.sent, start.arrival, start.cycle))
    == [(0, first_sent, 2013, 2013), (1, second_sent, 2013, 2018)]
}

test "an urgent message interrupts a core that's spinning, in its arrival cycle" {
  source = """
    handler boot / core r6 / bne r6, r0, other
    spin: / load r1, 0 / beq r1, r0, spin / end
    other: / urgent r0, release / end
    handler release / store r5, 0 / end
    """

  delay = each(1, 2, 7, 100)
  result = try_out(source, Links.uniform(2, delay), Options { max_cycles: 1000 })
  expect start_cycles(result, 0) == [0, 2 + delay] and result.ending == :finished
}

test "long idle stretches are skipped, and cycles are counted past 32 bits" {
  source = "handler boot / set r6, -1 / send r0, late, r6 / end / handler late / end"
  result = try_out(source, Links.uniform(each(1, 3), 0xffff_ffff))
  expect start_cycles(result, 0)[1] == (1 << 33) - 1
}

test "a message wakes each of many idle cores in its arrival cycle" {
  // Each core passes a message to the next in its handler's fifth cycle.
  source = """
    handler boot / core r6 / beq r6, r0, pass / done: / end
    handler pass / core r6 / add r6, r6, 1 / cores r7 / beq r6, r7, done / send r6, pass / end
    """

  result = try_out(source, Links.uniform(100, 6), Options { max_cycles: 2000 })
  for id in 1..100 { expect start_cycles(result, id) == [0, 2 + 10 * id] }
}

test "a handler may run on into the next one's instructions, which doesn't start that one" {
  result = try_out("handler a / set r1, 7 / handler b / store r1, 0 / end", Links.uniform(1, 1))
  expect summary_of(result) == (:finished, 3, 0, [1, 0])
  expect result.cores[0].memory.load_le32(0) == 7
}
