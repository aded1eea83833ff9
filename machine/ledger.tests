fn first_excess(sends: [Cycle], starts: [Cycle], room: Int) -> Cycle? {
  var ledger = Ledger { is_open: true }
  for cycle in sends { ledger.note_sends(cycle, 1) }
  for cycle in starts { ledger.note_start(cycle) }
  ledger.first_excess(room)
}

test first_excess {
  [], [], 0                  => none
  [7, 5], [], 2              => none
  [7, 5], [], 1              => 7
  [7, 5], [7], 1             => none
  [7, 5], [8], 1             => 7
  [5, 5, 5], [5, 5], 0       => 5
  [1 << 62, 3], [1 << 40], 0 => 3
  // The messages that start two cores are one too many, but they leave in cycle 0.
  [1], [0, 0], -1            => none
  [1, 0], [0, 0], -1         => 1
}

type Early = Int where 0 <= it < 12

test "it finds the cycle that counting them one by one does" (
  sends: List<Early>,
  starts: List<Early>,
  room: Early,
) {
  expected = List.filled_by(12, cycle => cycle).find_where(cycle => {
    sends.count(sent => sent <= cycle) - starts.count(started => started <= cycle) > room
  })

  expect first_excess(sends.map(cycle => Cycle(cycle)), starts.map(cycle => Cycle(cycle)), room)
    == expected
}

test "a ledger that isn't open stays empty" {
  var ledger = Ledger { is_open: true, sends: [1], starts: [2] }
  ledger.reset(is_open: false)
  ledger.note_sends(3, 2)
  ledger.note_start(4)
  expect ledger == Ledger {}
}
