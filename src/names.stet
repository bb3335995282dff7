// Numbers names in the order that they're added. The usual short name is looked up as three words,
// with no loop over its bytes.

pub const max_key_size = 24

// A name of up to `max_key_size` bytes, none of which is 0, padded with zeros.
pub type Key { first: u64, second: u64, third: u64 }

const key_masks: List<Key> = List.filled_by(max_key_size + 1, size => Key {
  first: low_bytes(size),
  second: low_bytes(size - 8),
  third: low_bytes(size - 16),
})

fn low_bytes(count: Int) -> u64 {
  if count >= 8 { u64.max_value() } else { (u64(1) << (8 * max(count, 0))) - 1 }
}

// Returns the key of the name that's the first `size` bytes of the text, none of which may be 0.
pub inline fn Key.at_start(text: [u8], size: Int) -> Key {
  require text.size >= max_key_size, 0 <= size <= max_key_size

  mask = key_masks[size]
  Key {
    first: text.load_le64(0) & mask.first,
    second: text.load_le64(8) & mask.second,
    third: text.load_le64(16) & mask.third,
  }
}

fn Key.of(name: [u8]) -> Key? {
  if name.size > max_key_size or name.has(0) { return none }
  Key {
    first: name.load_le64_padded(),
    second: name[min(8, name.size)..].load_le64_padded(),
    third: name[min(16, name.size)..].load_le64_padded(),
  }
}

inline fn Key.hash(self) -> u64 {
  mixed = (@first *% 0x9e37_79b9_7f4a_7c15) ^ @second ^ (@third *% 0xc2b2_ae3d_27d4_eb4f)
  (mixed ^ (mixed >> 29)) *% 0xbf58_476d_1ce4_e5b9
}

// No name has this key, since it has a 0 before another byte.
const no_key = Key { first: 0, second: 0, third: 1 }

const min_slots = 256
const slots_per_name = 3

pub type Names {
  keys: List<Key> = [],  // by id, with `no_key` for the names that are in `others`
  others: Map<List<u8>, u32> = Map(),

  // A hash table with linear probing. Each slot has an id plus 1, or 0 if it's empty.
  slots: List<u32> = List.filled(min_slots, 0),
  shift: Int = 64 - min_slots.trailing_zeros(),
} where 0 <= shift < 64

pub fn Names.new() -> Names { Names {} }

pub fn Names.size(self) -> Int { @keys.size }

pub inline fn Names.find_key(self, key: Key) -> u32? {
  var slot = Int(key.hash() >> @shift)
  loop {
    entry = @slots[slot]
    if entry == 0 { return none }
    held = @keys[entry - 1]
    if (held.first ^ key.first) | (held.second ^ key.second) | (held.third ^ key.third) == 0 {
      return entry - 1
    }

    slot = (slot + 1) & (@slots.size - 1)
  }
}

pub fn Names.find(self, name: [u8]) -> u32? {
  if Key.of(name) is some(key) { @find_key(key) } else { @others.get(name) }
}

// Adds a name that isn't there, and returns its id.
pub fn Names.add(edit self, name: [u8]) -> u32 {
  id = u32(@keys.size)
  key = Key.of(name) else no_key
  if key == no_key { @others.put(copy name, id) }
  @push(key)
  id
}

// Adds the names that `later` has gained since this was a copy of it.
pub fn Names.catch_up(edit self, later: Names) {
  for key in later.keys[@keys.size..] { @push(key) }
  for at in @others.size..later.others.size {
    @others.put(later.others.key_at(at), later.others.value_at(at))
  }
}

fn Names.push(edit self, key: Key) {
  @keys.push(key)
  if @keys.size * slots_per_name <= @slots.size { return @index(@keys.size - 1) }

  @slots = List.filled(2 * @slots.size, 0)
  @shift -= 1
  for id in 0..@keys.size { @index(id) }
}

fn Names.index(edit self, id: Int) {
  if @keys[id] == no_key { return }
  var slot = Int(@keys[id].hash() >> @shift)
  while @slots[slot] != 0 { slot = (slot + 1) & (@slots.size - 1) }
  @slots[slot] = u32(id + 1)
}

// This searches the long names, so it only suits a few calls.
pub fn Names.name(self, id: u32) -> List<u8> {
  key = @keys[id]
  if key != no_key {
    bytes = concat([key.first.le_bytes(), key.second.le_bytes(), key.third.le_bytes()])
    return bytes[..bytes.find_or_end(0)]
  }

  for name, other in @others {
    if other == id { return name }
  }

  panic("a name without a key is among the others")
}
