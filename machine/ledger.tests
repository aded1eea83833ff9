fn first_excess(sends: [Cycle], starts: [Cycle], headroom: Int) -> Cycle? {
  var ledger = Ledger(is_open: true)
  for cycle in sends { ledger.note_sends(cycle, 1) }
  for cycle in starts { ledger.note_start(cycle) }
  ledger.first_excess(headroom)
}

test first_excess {
  [], [], 0                  => none
  [7, 5], [], 2              => none
  [7, 5], [], 1              => 7
  [7, 5], [7], 1             => none
  [7, 5], [8], 1             => 7
  [5, 5, 5], [5, 5], 0       => 5
  [1 << 62, 3], [1 << 40], 0 => 3
  // The totals end with cycle 4,095.
  [4095, 4096], [], 1        => 4096
  [4095, 4096], [4096], 1    => none
  [4095, 4096], [4096], 0    => 4095
  // The messages that start two cores are one too many, but they leave in cycle 0.
  [1], [0, 0], -1            => none
  [1, 0], [0, 0], -1         => 1
}

type Early = Int where 0 <= it < 12

test "it finds the cycle that counting them one by one does" (
  sends: List<Early>,
  starts: List<Early>,
  headroom: Early,
) {
  expected = List.filled_by(12, cycle => cycle).find_where(cycle => {
    sends.count(sent => sent <= cycle) - starts.count(started => started <= cycle) > headroom
  })

  // All, some or none of the cycles have totals.
  base = each(0, totals_step - 6, most_totals - 6, most_totals)
  (sent, started) =
    (sends.map(cycle => Cycle(base + cycle)), starts.map(cycle => Cycle(base + cycle)))
  expect first_excess(sent, started, headroom) == expected.map(cycle => base + cycle)
}

test "a ledger is due after enough listed starts and skipped hops, but not for totalled starts" {
  var ledger = Ledger(is_open: true)
  for _ in 0..2 * reading_interval { ledger.note_start(most_totals - 1) }
  for _ in 0..reading_interval / 2 {
    ledger.note_start(most_totals)
    ledger.skip_hop()
  }

  expect not ledger.is_due()
  ledger.skip_hop()
  expect ledger.is_due()
}

test "a ledger that isn't open stays empty" {
  var ledger = Ledger(is_open: true)
  for cycle in [1, most_totals] {
    ledger.note_sends(cycle, 1)
    ledger.note_start(cycle + 1)
  }

  ledger.skip_hop()
  ledger.reset(is_open: false, from: 0)
  ledger.skip_hop()
  ledger.note_sends(3, 2)
  ledger.note_start(4)
  expect ledger == Ledger()
}
