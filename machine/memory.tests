import random

// An address that's close to where something changes.
fn awkward_address(edit rng: random.Rng, size: Size) -> u32 {
  edges = strides.map(stride => Int(stride)) + [0, size]
  u32.wrap(edges[rng.below(edges.size)] + rng.below(10) - 5)
}

test "memories behave as plain lists of bytes, however they're packed" (seed: u32) {
  var rng = random.new(seed)
  size = [0, 3, 16, 100, 4096, most_packed, most_packed + 2, 5000][rng.below(8)]
  prefixes = List.filled_by(3, _ => List<u8>.filled(min(size, [0, 0, 5, 4500][rng.below(4)]), 7))
  var plain = prefixes.map(prefix => prefix + List<u8>.filled(size - prefix.size, 0))
  var memories = Memories(prefixes, size)
  for _ in 0..40 {
    (core, width) = (u16(rng.below(3)), [1, 4][rng.below(2)])
    address = awkward_address(edit rng, size)
    fits = address + width <= size
    match rng.below(9) {
      0 => memories = Memories(memories.into_prefixes(), size)
      1..=4 => {
        value = u32(rng.below(1 << 32))
        expect memories.store(core, address, width, value) == fits
        if fits {
          plain[core][address..][..width].copy_from(value.le_bytes()[..width])
        }
      }
      else => {
        found = memories.load(core, address, width)
        expect (found is not none) == fits
        if fits {
          expect found == (plain[core][address..][..width] + [0, 0, 0]).le32(0)
        }
      }
    }
  }

  expect memories.into_prefixes().map(prefix => pad(prefix, size)) == plain
}
