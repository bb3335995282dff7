// The search's replay, which only counts changes, and has no branch that depends on the trace.
//
// A probe is an access of one byte. An access is replaced by enough probes to touch each of its
// lines wherever its block is. Two may land on one line, which is harmless, since repeating an
// action changes nothing.
//
// A line's state is the union of the codes of the actions since it was last written, including that
// write. A thread's code is its number beside that number's complement, so the two halves of a
// union overlap if there were several threads. Changes are counted at the next write, or at the
// end, many at a time.
import ./heap { LineSize }
import ./ownership { Action }

const half_bits = 15
const low_half: u32 = (1 << half_bits) - 1
const written: u32 = 1 << 30
const ignored: u32 = 1 << 31  // A line keeps this bit for good, and its changes aren't counted.

pub const max_threads = Int(low_half)

inline fn code_of(action_bits: u32) -> u32 {
  number = action_bits >> 1
  number | ((~number & low_half) << half_bits) | ((action_bits & 1) << 30)
}

// A power of two would put the arrays 4 KB apart, where a store to one delays a load from another.
const batch_size = 368

const prefetch_distance = 1024

// Collects probes, in the order of the trace. A place has a block above a 32-bit offset.
pub type Builder { places: List<u64> = [], actions: List<u16> = [] }

pub fn Builder.new(expected_size: Int) -> Builder {
  var builder = Builder {}
  builder.places.reserve(expected_size)
  builder.actions.reserve(expected_size)
  builder
}

pub inline fn Builder.add(edit self, block: u32, offset: u32, action: Action) {
  @places.push((u64(block) << 32) | offset)
  @actions.push(u16(action.bits))
}

// A word has a block, above an offset without its low bits, above an action. Each takes the bits
// that the largest needs. If they don't all fit, the offsets or the actions have a list of
// their own, which is otherwise empty.
pub type Probes { words: List<u32>, format: Format, offsets: List<u32>, actions: List<u16> }

type Shift = Int where 0 <= it < 32
type Format { action_bits: Shift, offset_bits: Shift, offset_zeros: Shift }

pub simd fn Builder.finish(self) -> Probes {
  (places, actions) = (@places[..], @actions[..@places.size])
  var all_places: u64 = 0, all_actions: u16 = 0
  for place in places { all_places |= place }
  for action in actions { all_actions |= action }

  all_offsets = u32.wrap(all_places)
  offset_zeros = all_offsets.trailing_zeros() % 32
  room = 31 - min((all_places >> 32).bit_width(), 31)
  has_offsets = (all_offsets >> offset_zeros).bit_width() <= room
  offset_bits = if has_offsets { (all_offsets >> offset_zeros).bit_width() } else { 0 }
  has_actions = offset_bits + all_actions.bit_width() <= room
  action_bits = if has_actions { all_actions.bit_width() } else { 0 }

  format = Format { action_bits, offset_bits, offset_zeros }
  Probes {
    words: List.filled_by(places.size, at => format.pack(places[at], actions[at])),
    format,
    offsets: if has_offsets { [] } else { places.map(place => u32.wrap(place)) },
    actions: if has_actions { [] } else { actions },
  }
}

inline fn low_bits(word: u32, count: Shift) -> u32 { word & ~(u32.max_value() <<% count) }

inline fn Format.pack(self, place: u64, action: u16) -> u32 {
  offset = low_bits(u32.wrap(place) >> @offset_zeros, @offset_bits)
  (((u32(place >> 32) <<% @offset_bits) | offset) <<% @action_bits) | low_bits(action, @action_bits)
}

// Calls `visit` with the offset of each probe for the bytes `first..=last` of a block. The block
// and the lines begin at multiples of `unit`, which is a power of two, and so do the probes.
pub inline fn each_offset(first: Int, last: Int, unit: Int, line_size: Int, visit: fn(Int)) {
  var offset = first & -unit
  visit(offset)
  while offset < (last & -unit) {
    offset = min(offset + line_size, (last & -unit))
    visit(offset)
  }
}

// Counts the changes on the lines `counted_from..counted_to`. No probe may land past the line after
// those.
pub fn count_changes(
  parts: [Probes],
  addresses: [u32],
  line_size: LineSize,
  counted_from: Int,
  counted_to: Int,
) -> Int {
  var states = List.filled(counted_to + 1, ignored), changes = 0
  states[counted_from..counted_to].fill(0)
  for part in parts {
    changes += replay(part, addresses, line_size.trailing_zeros(), edit states)
  }

  changes + states.count(state => was_taken_by_reader(state))
}

// Some probes, unpacked. Each keeps the `kept` bits of the state that it has `found`.
type Batch {
  blocks: [u32; batch_size] = [0; batch_size],
  offsets: [u32; batch_size] = [0; batch_size],
  codes: [u32; batch_size] = [0; batch_size],
  kept: [u32; batch_size] = [0; batch_size],
  found: [u32; batch_size] = [0; batch_size],
}

inline fn Batch.unpack(edit self, probes: Probes, start: Int, size: Int) {
  require 0 <= size <= batch_size

  Format { action_bits, offset_bits, offset_zeros } = probes.format
  words = probes.words[start..][..size]
  for at in 0..size {
    @blocks[at] = (words[at] >> action_bits) >> offset_bits
    @offsets[at] = low_bits(words[at] >> action_bits, offset_bits) <<% offset_zeros
    @set_action(at, low_bits(words[at], action_bits))
  }

  if not probes.offsets.is_empty() { @offsets[..size].copy_from(probes.offsets[start..][..size]) }
  if not probes.actions.is_empty() {
    actions = probes.actions[start..][..size]
    for at in 0..size { @set_action(at, actions[at]) }
  }
}

inline fn Batch.set_action(edit self, at: Int, bits: u32) {
  @codes[at] = code_of(bits)
  @kept[at] = if bits & 1 == 1 { ignored } else { u32.max_value() }
}

inline fn Batch.apply(edit self, at: Int, addresses: [u32], shift: Shift, edit states: [u32]) {
  edit state = states[(Int(addresses[@blocks[at]]) + @offsets[at]) >> shift]
  @found[at] = state
  state = (state & @kept[at]) | @codes[at]
}

simd fn replay(probes: Probes, addresses: [u32], shift: Shift, edit states: [u32]) -> Int {
  var changes = 0, batch = Batch {}
  for start in 0..probes.words.size by batch_size {
    size = min(batch_size, probes.words.size - start)
    batch.unpack(probes, start, size)

    whole = size & ~15
    for group in 0..whole by 16 {
      probes.words.prefetch(start + group + prefetch_distance)
      for k in 0..16 { batch.apply(group + k, addresses, shift, edit states) }
    }

    for at in whole..size { batch.apply(at, addresses, shift, edit states) }

    changes += count_at_writes(batch.found[..size], batch.codes[..size])
  }

  changes
}

// `found` has the state that each probe found on its line.
inline fn count_at_writes(found: [u32], codes: [u32]) -> Int {
  require found.size == codes.size, codes.size <= batch_size

  var by_writers: u32 = 0, by_readers: u32 = 0
  for at in 0..codes.size {
    (state, code) = (found[at], codes[at])
    is_write = code & written != 0
    by_writers += u32(is_write & (state < ignored) & (state & ~code != 0))
    by_readers += u32(is_write & was_taken_by_reader(state))
  }

  Int(by_writers) + by_readers
}

// Returns whether another thread has read the line since it was written.
inline fn was_taken_by_reader(state: u32) -> Bool {
  (state & (written | ignored) == written) & ((state >> half_bits) & state & low_half != 0)
}
