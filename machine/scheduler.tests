import ../tests/setups { crew_of }
import ./input { HostMessage }
import ./links { Links }

test "many threads soon stop meeting for a sparse trace" {
  messages = List.filled_by(1000, index => HostMessage { cycle: index << 20, core: 0, handler: 0 })
  var (team, setup) = crew_of("handler boot / end", Links.uniform(64, 4000), 64, Input { messages })
  var limits = Watch(1 << 40, max_pending: 1_000_000)
  work = run_for(edit team, edit limits, setup, effort: 10_000_000)
  expect team.trace.handed < 100 and not work.is_worth(2, team.layout.window)
}

test "threads are soon found not to be worth it for a gather, but are for its twin" {
  (mask, is_worth) = each((0, false), (-1, true))
  sends = "send r9, take /".repeat(2000)
  source =
    "handler boot / core r9 / xor r9, r9, 1 / and r9, r9, {mask} / {sends} handler take / end"
  var (team, setup) = crew_of(source, Links.uniform(64, 200), groups: each(1, 2))
  var limits = Watch(2000, max_pending: 1_000_000)
  work = run_for(edit team, edit limits, setup, effort: 1_000_000)
  expect work.is_worth(2, window: 200) == is_worth

  // A group with all the cores only stops after a stint, and has no need to be merged.
  expect is_worth or team.groups.size == 1 or team.next_event <= 1000
}
