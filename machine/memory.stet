// The private memories of a group's cores.
//
// Most programs use only the start of each memory, and the host's caches do badly with a thousand
// small pieces that are a page apart. So the starts are packed side by side, and are spread out
// when a core reaches further.

// How far apart the starts may be. The larger ones are an odd number of cache lines, so that one
// address falls in a different cache set on each core.
const strides: [u32] = [16, 64, 192, 320, 576, 1088, 2112, most_packed]

const most_packed = 4160

pub type Stride = u32 where it <= most_packed

pub type Memories {
  // The bytes that each core has.
  size: Size,
  // Addresses below `reach` are at `packed[core * stride + address]`. It ends with a spare word.
  pub readonly reach: Stride = 0,
  pub readonly stride: Stride = 0,
  pub packed: List<u8> = [],
  // A core that has reached beyond `most_packed` has a whole memory here, for those addresses.
  whole: List<List<u8>>,
}

// Each core's memory begins with its prefix, and the rest is zero.
pub fn Memories.new(take prefixes: List<List<u8>>, size: Size) -> Memories {
  var memories = Memories { size, whole: List.filled(prefixes.size, []) }
  memories.spread(min(prefixes.map(prefix => prefix.size).max() else 0, most_packed))
  for core, prefix in take prefixes {
    start = prefix.first_items(most_packed)
    memories.packed[core * memories.stride..][..start.size].copy_from(start)
    if prefix.size > most_packed { memories.whole[core] = pad(prefix, size) }
  }

  memories
}

pub fn Memories.into_prefixes(take self) -> List<List<u8>> {
  var prefixes = take @whole
  for core, edit prefix in prefixes {
    prefix.grow_to(@reach, 0)
    prefix[..@reach].copy_from(@packed[core * @stride..][..@reach])
  }

  prefixes
}

// Makes a whole memory. A new list of zeros takes none of the host's pages until it's written.
pub fn pad(take prefix: List<u8>, size: Size) -> List<u8> {
  if prefix.size == size { return prefix }
  var whole = List<u8>.filled(size, 0)
  whole[..prefix.size].copy_from(prefix)
  whole
}

// Writes to a memory of `size` bytes that leaves out zeros at its end. Beyond what can be packed
// it's made whole, so that a high address doesn't cost the host all the pages below it.
pub fn write(edit prefix: List<u8>, size: Size, address: Size, bytes: [u8]) {
  claim every at in 0..size {
    (prefix.get(at) else 0)
      == if address <= at < address + bytes.size {
        bytes[at - address]
      } else {
        (old prefix).get(at) else 0
      }
  }

  end = address + bytes.size
  if bytes.is_empty() { return }
  if end > most_packed { prefix = pad(prefix.take(), size) } else { prefix.grow_to(end, 0) }
  prefix[address..end].copy_from(bytes)
}

// Returns the little-endian number in `width` bytes, which is 1 or 4, or none if one of them is
// outside the memory.
pub inline fn Memories.load(edit self, core: u16, address: u32, width: Size) -> u32? {
  @try_load(core, address, width) else @load_further(core, address, width)
}

// Returns false, and stores nothing, if one of the bytes is outside the memory.
pub inline fn Memories.store(edit self, core: u16, address: u32, width: Size, value: u32) -> Bool {
  @try_store(core, address, width, value) or @store_further(core, address, width, value)
}

// These two call nothing. They also give up if there's no storage for the bytes yet, or if only
// some of them are packed.
pub inline fn Memories.try_load(self, core: u16, address: u32, width: Size) -> u32? {
  if address + width <= @reach {
    return load_at(@packed, Int(core) * @stride + address, width)
  }

  if @is_in_whole(core, address, width) { load_at(@whole[core], address, width) } else { none }
}

pub inline fn Memories.try_store(
  edit self,
  core: u16,
  address: u32,
  width: Size,
  value: u32,
) -> Bool {
  if address + width <= @reach {
    store_at(edit @packed, Int(core) * @stride + address, width, value)
  } else if @is_in_whole(core, address, width) {
    store_at(edit @whole[core], address, width, value)
  } else {
    return false
  }

  true
}

inline fn Memories.is_in_whole(self, core: u16, address: u32, width: Size) -> Bool {
  address >= most_packed and address + width <= @whole[core].size
}

pub inline fn load_at(bytes: [u8], at: Int, width: Size) -> u32 {
  if width == 4 { bytes.load_le32(at) } else { bytes[at] }
}

pub inline fn store_at(edit bytes: [u8], at: Int, width: Size, value: u32) {
  if width == 4 { bytes.store_le32(at, value) } else { bytes[at] = u8.wrap(value) }
}

fn Memories.load_further(edit self, core: Size, address: Size, width: Size) -> u32? {
  if address + width > @size { return none }
  @reserve(core, address, width)
  var bytes = [u8(0); 4]
  for offset in 0..width { bytes[offset] = @byte(core, address + offset) }
  bytes.load_le32(0)
}

fn Memories.store_further(edit self, core: Size, address: Size, width: Size, value: u32) -> Bool {
  if address + width > @size { return false }
  @reserve(core, address, width)
  for offset in 0..width { @byte(core, address + offset) = value.le_bytes()[offset] }
  true
}

fn Memories.byte(self, core: Size, address: Size) -> edit u8 {
  if address < most_packed { @packed[core * @stride + address] } else { @whole[core][address] }
}

inline fn Memories.reserve(edit self, core: Size, address: Size, width: Size) {
  end = address + width
  if address < most_packed and @reach < most_packed { @spread(min(end, most_packed)) }
  if end > most_packed and @whole[core].is_empty() { @whole[core] = pad([], @size) }
}

fn Memories.spread(edit self, reach: Size) {
  stride = strides[strides.partition_point(each => each < reach)]
  var packed = List<u8>.filled(@whole.size * stride + 4, 0)
  for core in 0..@whole.size {
    packed[core * stride..][..@reach].copy_from(@packed[core * @stride..][..@reach])
  }

  (@packed, @stride, @reach) = (packed, stride, u32(min(stride, @size)))
}
