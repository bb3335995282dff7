// Numbers names in the order that they're added. The usual short name is looked up as three words,
// with no loop over its bytes.

// A name of less than `key_size` bytes, then a space, and then zeros. No name has a space in it.
pub data Key { first: u64, second: u64, third: u64 }

const key_size = 24

// Takes the words at a name of `size` bytes that's followed by a space. If the name is too long,
// the key has no space, and so it matches nothing.
pub inline fn Key.of_words(first: u64, second: u64, third: u64, size: u64) -> Key {
  Key {
    first: through_byte(first, size, 0),
    second: through_byte(second, size, 8),
    third: through_byte(third, size, 16),
  }
}

// Clears the bytes after the one at `last`, in a word whose first byte is at `start`.
inline fn through_byte(word: u64, last: u64, start: u64) -> u64 {
  kept = word & (u64.max_value() >> ((56 -% 8 *% (min(last, start +% 7) -% start)) & 63))
  if last >= start { kept } else { 0 }
}

fn Key.of(name: [u8]) -> Key? {
  if name.size >= key_size { return none }
  Key { first: key_word(name, 0), second: key_word(name, 8), third: key_word(name, 16) }
}

inline fn key_word(name: [u8], start: Size) -> u64 {
  if name.size >= start + 8 { return name.load_le64(start) }
  if name.size < start { return 0 }
  name[start..].load_le64_padded() | (u64(' ') << (8 * (name.size - start)))
}

inline fn Key.hash(self) -> u64 {
  mixed = ((@first +% @third.rotate_left(27)) *% 0x9e37_79b9_7f4a_7c15) ^ @second
  (mixed ^ (mixed >> 32)) *% 0xbf58_476d_1ce4_e5b9
}

// No name has this key, since it has no space.
const no_key = Key { first: 0, second: 0, third: 0 }

const min_slots = 2048
const slots_per_name = 3

pub type Names {
  keys: List<Key> = [],  // by id, with `no_key` for the names that are in `others`
  others: Map<List<u8>, u32> = Map(),

  // A hash table with linear probing. Each slot has an id plus 1, or 0 if it's empty.
  slots: List<u32> = List.filled(min_slots, 0),
  shift: Int = 64 - min_slots.trailing_zeros(),
} where 0 <= shift < 64

pub fn Names.new() -> Names { Names {} }

pub fn Names.size(self) -> Int { @keys.size }

// Returns where the search for a key begins.
pub inline fn Names.first_slot(self, key: Key) -> u64 { key.hash() >> @shift }

pub inline fn Names.prefetch_slot(self, slot: u64) { @slots.prefetch(Int.wrap(slot)) }

pub inline fn Names.prefetch_key(self, slot: u64) { @keys.prefetch(Int(@slots[slot]) - 1) }

pub inline fn Names.find_from(self, first_slot: u64, key: Key) -> u32? {
  var slot = first_slot
  loop {
    entry = @slots[slot]
    if entry == 0 { return none }
    held = @keys[entry - 1]
    if (held.first ^ key.first) | (held.second ^ key.second) | (held.third ^ key.third) == 0 {
      return entry - 1
    }

    slot = (slot + 1) & u64(@slots.size - 1)
  }
}

pub fn Names.find(self, name: [u8]) -> u32? {
  if Key.of(name) is some(key) { @find_from(@first_slot(key), key) } else { @others.get(name) }
}

// Adds a name that isn't there, and returns its id.
pub fn Names.add(edit self, name: [u8]) -> u32 {
  id = u32(@keys.size)
  key = Key.of(name) else no_key
  if key == no_key { @others.put(copy name, id) }
  @push(key)
  id
}

// Adds the names that `later` has gained since this was a copy of it.
pub fn Names.catch_up(edit self, later: Names) {
  for key in later.keys[@keys.size..] { @push(key) }
  for at in @others.size..later.others.size {
    @others.put(later.others.key_at(at), later.others.value_at(at))
  }
}

fn Names.push(edit self, key: Key) {
  @keys.push(key)
  if @keys.size * slots_per_name <= @slots.size { return @index(@keys.size - 1) }

  @slots = List.filled(2 * @slots.size, 0)
  @shift -= 1
  for id in 0..@keys.size { @index(id) }
}

fn Names.index(edit self, id: Int) {
  if @keys[id] == no_key { return }
  var slot = Int(@first_slot(@keys[id]))
  while @slots[slot] != 0 { slot = (slot + 1) & (@slots.size - 1) }
  @slots[slot] = u32(id + 1)
}

// This searches the long names, so it only suits a few calls.
pub fn Names.name(self, id: u32) -> List<u8> {
  key = @keys[id]
  if key != no_key {
    bytes = concat([key.first.le_bytes(), key.second.le_bytes(), key.third.le_bytes()])
    return bytes[..bytes.find_or_end(' ')]
  }

  for name, other in @others {
    if other == id { return name }
  }

  panic("a name without a key is among the others")
}
