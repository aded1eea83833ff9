fn start_in(cycle: Int) -> HandlerStart {
  HandlerStart { cycle, handler: 0, priority: :normal, sender: 0, sent: 0, arrival: 0 }
}

// Takes and returns the cycles of each core's starts.
fn kept(cycles: List<List<Int>>, limit: StartCount) -> List<List<Int>> {
  var lists = cycles.map(list => list.map(start_in))
  keep_latest(edit lists, limit)
  lists.map(list => list.map(start => start.cycle))
}

test kept {
  [[], []], 0                          => [[], []]
  [[0, 9], [4]], 0                     => [[], []]
  [[0, 9], [4]], 2                     => [[9], [4]]
  [[0, 9], [4]], 3                     => [[0, 9], [4]]
  [[1, 2, 3], [], [0]], 2              => [[2, 3], [], []]
  [[0, 0x3fff_ffff_ffff_ffff], [7]], 1 => [[0x3fff_ffff_ffff_ffff], []]
  // Within a cycle, the lower-numbered cores lose theirs first.
  [[5, 6], [4], [5], [5]], 3           => [[6], [], [5], [5]]
  [[5, 6], [4], [5], [5]], 2           => [[6], [], [], [5]]
}
