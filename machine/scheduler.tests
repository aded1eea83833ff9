import ./assembler { assemble }
import ./input { HostMessage }
import ./links { Links }
import ./program { Program }

test "many threads soon stop meeting for a sparse trace" {
  program = Program.decode(assemble("handler boot\nend"))
  network = Links.uniform(64, 4000)
  setup = Setup(program, network, 0, false)
  messages = List.filled_by(1000, index => HostMessage { cycle: index << 20, core: 0, handler: 0 })
  var team = Crew(Layout(setup.delays.links, 64), setup, Input { messages })
  var limits = Watch(1 << 40, max_pending: 1_000_000)
  work = run_for(edit team, edit limits, setup, effort: 10_000_000)
  expect team.trace.handed < 100 and not work.is_worth(2, team.layout.window)
}

test "threads are soon found not to be worth it for a gather, but are for its twin" {
  (mask, is_worth) = each((0, false), (-1, true))
  sends = "send r9, take\n".repeat(2000)
  source = "handler boot\ncore r9\nxor r9, r9, 1\nand r9, r9, {mask}\n{sends}handler take\nend"
  network = Links.uniform(64, 200)
  setup = Setup(Program.decode(assemble(source)), network, 0, false)
  var team = Crew(Layout(setup.delays.links, each(1, 2)), setup)
  var limits = Watch(2000, max_pending: 1_000_000)
  work = run_for(edit team, edit limits, setup, effort: 1_000_000)
  expect work.is_worth(2, window: 200) == is_worth

  // A group with all the cores only stops after a stint, and has no need to be merged.
  expect is_worth or team.groups.size == 1 or team.next_event <= 1000
}
