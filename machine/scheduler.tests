import ./assembler { assemble }
import ./input { HostMessage }
import ./links { Links }
import ./program { Program }

test "many threads soon stop meeting for a sparse trace" {
  program = Program.decode(assemble("handler boot\nend"))
  network = Links.uniform(64, 4000)
  setup = Setup(program, network, 0, false)
  messages = List.filled_by(1000, index => HostMessage { cycle: index << 20, core: 0, handler: 0 })
  var team = Crew(Layout(setup.delays.links, 64), setup, Input { messages })
  var limits = Watch(1 << 40, max_pending: 1_000_000)
  work = run_for(edit team, edit limits, setup, effort: 10_000_000)
  expect team.trace.handed < 100 and not work.is_worth(2, team.layout.window)
}
