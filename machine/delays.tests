type Side = u16 where 1 <= it <= 6

// Returns whether a pattern was found.
fn check(network: Links) -> Bool {
  delays = Delays.of(network)
  for sender, row in network.rows {
    for receiver, delay in row { expect delays.between(u16(sender), u16(receiver)) == delay }
  }

  delays.pattern is not none
}

// The same machine, with one link made a cycle slower.
fn with_flaw(network: Links, place: Int) -> Links {
  count = network.core_count()
  Links.from_function(count, (sender, receiver) => {
    Int(sender * count + receiver == place % (count * count)) + network.rows[sender][receiver]
  })
}

test "a mesh is a pattern, and one odd link isn't overlooked" (
  width: Side,
  height: Side,
  odd: u16,
) {
  mesh = Links.mesh(width + 1, height, base: 3, per_hop: 2)
  expect check(mesh)
  _ = check(with_flaw(mesh, odd))
}

test "chips are a pattern, and one odd link isn't overlooked" (odd: u16) {
  chips = Links.from_function(48, (from, to) => if from / 16 == to / 16 { 4 } else { 100 })
  expect check(chips)
  _ = check(with_flaw(chips, odd))
}

test "a one-way ring is a pattern, and an irregular machine uses its table" {
  expect check(Links.from_function(12, (from, to) => 1 + (to - from).floor_mod(12)))
  expect not check(Links.from_function(12, (from, to) => 1 + from * to))
}
