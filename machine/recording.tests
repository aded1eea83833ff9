import random

fn start_in(cycle: Int) -> HandlerStart {
  HandlerStart { cycle, handler: 0, priority: :normal, sender: 0, sent: 0, arrival: 0 }
}

// Takes and returns the cycles of each core's starts.
fn kept(cycles: List<List<Int>>, limit: StartCount) -> List<List<Int>> {
  var lists = cycles.map(list => list.map(start_in))
  keep_latest(edit lists, limit)
  lists.map(list => list.map(start => start.cycle))
}

test kept {
  [[], []], 0                          => [[], []]
  [[0, 9], [4]], 0                     => [[], []]
  [[0, 9], [4]], 2                     => [[9], [4]]
  [[0, 9], [4]], 3                     => [[0, 9], [4]]
  [[1, 2, 3], [], [0]], 2              => [[2, 3], [], []]
  [[0, 0x3fff_ffff_ffff_ffff], [7]], 1 => [[0x3fff_ffff_ffff_ffff], []]
  // Within a cycle, the lower-numbered cores lose theirs first.
  [[5, 6], [4], [5], [5]], 3           => [[6], [], [5], [5]]
  [[5, 6], [4], [5], [5]], 2           => [[6], [], [], [5]]
}

test "dropping starts in batches keeps the ones that dropping them at the end does" (
  seed: u32,
  limit: u8,
) {
  var rng = random.new(seed), clocks = [0; 3]
  var all = List<Starts>.filled(3, []), limited = Recording(all)
  for _ in 0..2000 {
    // One core may be far ahead of another.
    core = rng.below(1 + rng.below(3))
    all[core].push(start_in(clocks[core]))
    limited.add(u16(core), start_in(clocks[core]), StartCount(limit))
    clocks[core] += 1 + rng.below(1 + 3 * core)
    expect limited.size == limited.lists.sum(list => list.size) <= 2 * Int(limit) + 192
  }

  keep_latest(edit all, limit)
  keep_latest(edit limited.lists, limit)
  expect limited.lists == all
}
