import ../tests/experiments { Experiment }
import ../tests/setups { crew_of }
import ./input { HostMessage, Input }
import ./layout { Layout }
import ./links { Links }
import ./program { Program }

test "a group with all the cores keeps its ledger short, even while it follows a lone handler" {
  var (team, setup) = crew_of("handler boot / send r0, boot / end", Links.uniform(1, 1000))
  var limits = Watch(100_000_000, max_pending: 1, short_windows: 0)
  limits.advance(edit team, setup, limits.max_cycles)
  expect 1000
    < team.into_report(setup, team.next_event, limits.max_pending).handler_counts[0]
    < 3000
}

test "host messages that have yet to arrive don't fill a ledger" {
  messages = List.filled(2 * most_growth, HostMessage { cycle: 500, core: 0, handler: 0 })
  var (team, setup) = crew_of("handler boot / end", Links.uniform(1, 1), input: Input { messages })
  var limits = Watch(400, max_pending: 0, short_windows: 0)
  limits.advance(edit team, setup, limits.max_cycles)
  expect team.next_event == 500
}

// One thread reads the ledger while the others wait.
test "a window's ledger has about one entry for each cycle, however busy the cores are" (
  seed: u32,
) {
  busy = if seed % 2 == 0 { Experiment.burst(seed, 12) } else { Experiment.random(seed, 12) }
  experiment = busy.with_long_delays(seed).with_trace(seed, 300)
  network = Links.from_table(experiment.delays)
  setup = Setup(Program.decode(experiment.bytes), network, experiment.memory_size, false)
  var team = Crew(Layout(setup.delays.links, 1 + seed % 5), setup, experiment.input)
  while team.next_event < 300 {
    from = team.next_event
    (ledger, fault) = team.advance_with_ledger(setup, 300)
    if fault is not none { return }
    expect ledger.size() <= min(team.next_event, 300) - from + 64
  }
}
