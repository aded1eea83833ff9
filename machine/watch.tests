import ./assembler { assemble }
import ./layout { Layout }
import ./links { Links }
import ./program { Program }

test "a group with all the cores keeps its ledger short, even while it follows a lone handler" {
  program = Program.decode(assemble("handler boot\nsend r0, boot\nend"))
  network = Links.uniform(1, 1000)
  setup = Setup(program, network, 0, false)
  var team = Crew(Layout(setup.delays.links, 1), setup)
  var limits = Watch(100_000_000, max_pending: 1, short_windows: 0)
  limits.advance(edit team, setup, limits.max_cycles)
  expect 1000 < team.ledger(0).sends.size < 3000
}
