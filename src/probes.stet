// The search's replay, which only counts changes, and has no branch that depends on the trace.
//
// A probe is an access of one byte. An access is replaced by enough probes to touch each of its
// lines wherever its block is. Two may land on one line, which is harmless, since repeating an
// action changes nothing.
//
// A line's state is the union of the codes of the actions since it was last written, including that
// write. Each thread's code has the same number of bits, so the union shows whether there were
// several threads. Changes are counted at the next write, or at the end, many at a time.
import ./heap { LineSize }
import ./ownership { Action }

const bits_per_thread = 7
const thread_bits: u16 = (1 << 14) - 1
const written: u16 = 1 << 14
const ignored: u16 = 1 << 15  // A line keeps this bit for good, and its changes aren't counted.

const thread_codes: List<u16> = List
  .filled_by(thread_bits, code => u16(code))
  .filter(code => code.count_ones() == bits_per_thread)

pub const max_threads = thread_codes.size

// By the action's bits. The first two stand for no action.
const action_codes: List<u16> = [0, 0] + thread_codes.flat_map(code => [code, code | written])

const batch_size = 512

const prefetch_distance = 2 * batch_size

// Collects probes, in the order of the trace. A place has a block above a 32-bit offset.
pub type Builder { places: List<u64> = [], actions: List<u16> = [] }

pub fn Builder.new(expected_size: Int) -> Builder {
  var builder = Builder {}
  builder.places.reserve(expected_size)
  builder.actions.reserve(expected_size)
  builder
}

pub inline fn Builder.add(edit self, block: u32, offset: u32, action: Action) {
  @places.push((u64(block) << 32) | offset)
  @actions.push(u16(action.bits))
}

// A place has a block above an offset of `offset_bits`. If those wouldn't fit in it, then it only
// has the block, and the offsets are in their own list, which is otherwise empty.
pub type Probes {
  places: List<u32>,
  offset_bits: Int where 0 <= it < 32,
  offsets: List<u32>,
  codes: List<u16>,
} where codes.size == places.size

pub simd fn Builder.finish(self) -> Probes {
  var union: u64 = 0
  for place in @places { union |= place }

  is_split = (union >> 32).bit_width() + (union & 0xffff_ffff).bit_width() >= 32
  offset_bits = if is_split { 0 } else { (union & 0xffff_ffff).bit_width() }
  offset_mask = if is_split { 0 } else { u32.max_value() }
  Probes {
    places: @places.map(
      place => (u32(place >> 32) <<% offset_bits) | (u32.wrap(place) & offset_mask)
    ),
    offset_bits,
    offsets: if is_split { @places.map(place => u32.wrap(place)) } else { [] },
    codes: @actions.map(bits => action_codes[bits]),
  }
}

// Calls `visit` with the offset of each probe for the bytes `first..=last` of a block. Bytes whose
// offsets are the same after `>> shift` have to be on one line, wherever the block is.
pub inline fn each_offset(first: Int, last: Int, shift: Int, line_size: Int, visit: fn(Int)) {
  require 0 <= shift < 63

  var offset = first
  visit(offset)
  while offset >> shift != last >> shift {
    offset = min(offset + line_size, last)
    visit(offset)
  }
}

// Counts the changes on the lines `counted_from..counted_to`. No probe may land past the line after
// those.
pub fn count_changes(
  parts: [Probes],
  addresses: [u32],
  line_size: LineSize,
  counted_from: Int,
  counted_to: Int,
) -> Int {
  var states = List.filled(counted_to + 1, ignored), changes = 0
  states[counted_from..counted_to].fill(0)
  for part in parts {
    changes += replay(part, addresses, line_size.trailing_zeros(), edit states)
  }

  changes + states.count(state => was_taken_by_reader(state))
}

simd fn replay(probes: Probes, addresses: [u32], shift: Int, edit states: [u16]) -> Int {
  require 0 <= shift < 32

  var changes = 0, kept = [u16(0); batch_size], found = [u16(0); batch_size]
  var blocks = [u32(0); batch_size], offsets = [u32(0); batch_size]
  for start in 0..probes.places.size by batch_size {
    size = min(batch_size, probes.places.size - start)
    places = probes.places[start..][..size]
    codes = probes.codes[start..][..size]
    for at in 0..size {
      blocks[at] = places[at] >> probes.offset_bits
      offsets[at] = places[at] & ((1 << probes.offset_bits) - 1)
    }

    for at in 0..size {
      kept[at] = if codes[at] & written != 0 { ignored } else { 0xffff }
    }

    if not probes.offsets.is_empty() { offsets[..size].copy_from(probes.offsets[start..][..size]) }

    whole = size & ~15
    for group in 0..whole by 16 {
      probes.places.prefetch(start + group + prefetch_distance)
      probes.codes.prefetch(start + group + prefetch_distance)
      for k in 0..16 {
        at = group + k
        edit state = states[(Int(addresses[blocks[at]]) + offsets[at]) >> shift]
        found[at] = state
        state = (state & kept[at]) | codes[at]
      }
    }

    for at in whole..size {
      edit state = states[(Int(addresses[blocks[at]]) + offsets[at]) >> shift]
      found[at] = state
      state = (state & kept[at]) | codes[at]
    }

    changes += count_at_writes(found[..size], codes)
  }

  changes
}

// `found` has the state that each probe found on its line.
inline fn count_at_writes(found: [u16], codes: [u16]) -> Int {
  require found.size == codes.size, codes.size <= batch_size

  var by_writers: u16 = 0, by_readers: u16 = 0
  for at in 0..codes.size {
    (state, code) = (found[at], codes[at])
    is_write = code & written != 0
    by_writers += u16(is_write & (state < ignored) & (state & ~code != 0))
    by_readers += u16(is_write & was_taken_by_reader(state))
  }

  Int(by_writers) + by_readers
}

// Returns whether another thread has read the line since it was written.
inline fn was_taken_by_reader(state: u16) -> Bool {
  (state & ~thread_bits == written) & (state.count_ones() > bits_per_thread + 1)
}
