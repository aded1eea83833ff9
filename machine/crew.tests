import ../tests/setups { crew_of }
import ./input { HostMessage }
import ./watch { Watch }

test "the messages that are pending include those that have yet to change hands" {
  // Each core sends to core 0 in cycles 0 and 1. In cycle 10 that starts one, and sends another.
  source = "handler boot / send r0, boot / urgent r0, boot / end"
  var (team, setup) = crew_of(source, Links.uniform(4, 10), groups: each(1, 2, 4))
  expect team.pending == 4
  for (limit, pending) in [(1, 4), (3, 8), (11, 8)] {
    team.advance(setup, limit)
    expect team.pending == pending
  }

  team = team.regroup(Layout(setup.delays.links, 3), setup)
  expect team.pending == 8
}

test "a long window stops at a host message that its group hasn't been handed" {
  messages =
    [host_lead - 1, host_lead + 500].map(cycle => HostMessage { cycle, core: 1, handler: 0 })
  var (team, setup) =
    crew_of("handler boot / jump boot", Links.uniform(2, 4000), 2, Input { messages })
  expect (team.pending, team.host_surge) == (2, 1)
  team.advance(setup, 10_000)
  expect (team.next_event, team.pending, team.trace.early(team.next_event))
    == (host_lead + 500, 1, 0)
  report = team.into_report(setup, host_lead + 500, max_pending: 1_000_000)
  expect report.busy_cycles() == 2 * (host_lead + 500)
}

test "the starts that are held stay near their limit, with a lone handler or many groups" {
  source = "handler boot / core r6 / send r6, boot / end"
  (core_count, group_count) = each((1, 1), (8, 1), (8, 8))
  var (team, setup) = crew_of(source, Links.uniform(core_count, 20), group_count, max_starts: 1000)
  var limits = Watch(105_000, max_pending: 1_000_000)
  while team.next_event < 105_000 {
    limits.advance(edit team, setup, limits.max_cycles)

    // Each core starts a handler every 21 cycles.
    started = core_count * team.next_event.ceil_div(21)
    expect min(started, 1000) <= team.groups.sum(each => each.recorded()) < 2600
  }

  report = team.into_report(setup, 105_000, limits.max_pending)
  expect report.starts_dropped == 5000 * core_count - 1000
  expect report.cores.all(core => core.starts[0].cycle == 105_000 - 21 * 1000 / core_count)
}

test "a backlog that moves from group to group doesn't leave storage in each" {
  // Every 25,000 cycles, all the cores send 2,000 messages to the next of them.
  source = """
    handler boot / set r8, 2000 / more: / send r1, take / sub r8, r8, 1 / bne r8, r0, more
    add r1, r1, 1 / cores r7 / beq r1, r7, take / core r6 / set r7, 17995 / send r6, boot, r7
    handler take / end
    """

  var (team, setup) = crew_of(source, Links.uniform(8, 1000), groups: 8)
  var limits = Watch(300_000, max_pending: 1_000_000)
  while team.next_event < 300_000 {
    limits.advance(edit team, setup, limits.max_cycles)
    expect team.groups.sum(each => each.storage()) <= 3 * 8 * 2001
  }

  expect team.into_report(setup, 300_000, limits.max_pending).handler_counts == [64, 8 * 8 * 2000]
}
