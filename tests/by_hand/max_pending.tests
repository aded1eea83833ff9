// Where `max_pending` stops a run.

import kilocore { Fault, Links, Options, Report }
import ../../bench/batch { Machine }
import ../summaries { summary_of }
import ./helpers { doubling, summing, try_out }

// Every core sends in cycle 20,001, and then has a fault.
const late_send = """
  handler boot / set r1, 10000 / work: / sub r1, r1, 1 / bne r1, r0, work
  send r5, boot / div r1, r1, 0 / end
  """

test "a run stops after the first cycle that leaves too many messages pending" {
  options = each(Options { max_pending: 3 }, Options { max_pending: 3, max_cycles: 8 })
  result = try_out(doubling, Links.uniform(1, 1), options)
  expect summary_of(result) == (:message_limit, 8, 4, [3]) and result.cores[0].messages_sent == 6
  expect Report { ..result, ending: :cycle_limit }
    == try_out(doubling, Links.uniform(1, 1), Options { max_cycles: 8 })
}

test "max_cycles ends a run that hasn't passed max_pending, which isn't judged before cycle 0" {
  (max_cycles, max_pending, pending, started) = each((7, 3, 3, 3), (0, 0, 1, 0))
  result = try_out(doubling, Links.uniform(1, 1), Options { max_cycles, max_pending })
  expect summary_of(result) == (:cycle_limit, max_cycles, pending, [started])
}

test "exactly max_pending messages are allowed" {
  result = try_out(summing, Machine.slow_mesh.links(), Options { max_pending: 1000 })
  expect summary_of(result) == (:finished, 4021, 0, [1000, 1000])
}

test "one message more than max_pending stops a run" {
  result = try_out(summing, Machine.slow_mesh.links(), Options { max_pending: 999 })
  expect summary_of(result) == (:message_limit, 2, 1000, [1000, 0])
}

test "a start cancels out a send in the same cycle, and not one in the cycle before" {
  source = """
    handler boot / core r6 / bne r6, r0, done / set r6, 1
    send r6, done / send r6, done / send r6, done
    handler done / end
    """

  options = Options { max_pending: 1 }
  expect summary_of(try_out(source, Links.uniform(2, 1), options)) == (:finished, 7, 0, [2, 3])
  expect summary_of(try_out(source, Links.uniform(2, 2), options)) == (:message_limit, 5, 2, [2, 0])
}

test "a fault in the cycle that passes max_pending fails the run, and a later one doesn't" {
  source = "handler boot / core r6 / bne r6, r0, bad / urgent r0, boot / bad: / div r1, r1, 0 / end"
  options = Options { max_pending: 0 }
  expect summary_of(try_out(source, Links.uniform(1, 5), options)) == (:message_limit, 3, 1, [1])
  expect try_out(source, Links.uniform(2, 5), options) fails Fault {
    cycle: 2,
    core: 1,
    position: 3,
    cause: :division_by_zero,
  }
}

test "a run that has long been near max_pending is still stopped in the right cycle" {
  result = try_out(late_send, Links.uniform(4, each(1, 5000)), Options { max_pending: 3 })
  expect summary_of(result) == (:message_limit, 20_002, 4, [4])
}

test "a run that has long been near max_pending, and stays within it, goes on to its fault" {
  network = Links.uniform(4, each(1, 5000))
  expect try_out(late_send, network, Options { max_pending: 4 }) fails Fault { cycle: 20_002, .. }
}
