// Keeps the latest starts of long runs on a thousand cores, on real threads.

import kilocore { Links, Options }
import ../bench/batch { Machine }
import ../tests/summaries { summary_of }

// Every core starts a handler every 21 cycles, which makes fifty million in all.
fn keeps_two_each(mesh: Links, threads: Int) -> Bool {
  program = kilocore.assemble("handler boot\ncore r6\nsend r6, boot\nend")
  options = Options { threads, max_cycles: 1_050_000, records_starts: true, max_starts: 2000 }
  report = kilocore.run(program, mesh, options)
  summary_of(report) == (:cycle_limit, 1_050_000, 1000, [50_000_000])
    and report.starts_dropped == 49_998_000
    and report.cores.all(core => core.starts.map(start => start.cycle) == [1_049_958, 1_049_979])
}

// Whether a limit leaves the end of the whole recording, sorted by cycle and then by core.
fn keeps_the_end(source: Str, mesh: Links, max_cycles: Int) -> Bool {
  program = kilocore.assemble(source)
  options = Options { max_cycles, records_starts: true }
  whole = kilocore.run(program, mesh, options)
  var order = List<(Int, Int)>()
  for id, core in whole.cores { order.extend(core.starts.map(start => (start.cycle, id))) }
  order.sort()

  [1, 777, 100_000].all(max_starts => {
    var expected = copy whole
    expected.starts_dropped = max(order.size - max_starts, 0)
    first = order[expected.starts_dropped]
    for id, edit core in expected.cores { core.starts.retain(start => (start.cycle, id) >= first) }
    [1, 2, 4, 9].all(threads => {
      kilocore.run(program, mesh, Options { ..options, threads, max_starts }) == expected
    })
  })
}

fn main() -> u8 {
  mesh = Machine.slow_mesh.links()
  verdicts = [
    keeps_two_each(mesh, threads: 1),
    keeps_two_each(mesh, threads: 4),
    keeps_the_end(batch.relaxation, mesh, 50_000),
    keeps_the_end(batch.storm, mesh, 20_000),
    keeps_the_end(batch.hotspot, mesh, 500_000),
    keeps_the_end(batch.ring, mesh, 20_000_000),
  ]

  wrong = verdicts.find(false) else return 0
  Log.line("run {wrong} kept the wrong starts")
  1
}
