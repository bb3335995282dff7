// The search's replay, which only counts changes, and has no branch that depends on the trace.
//
// A probe is an access of one byte. An access is replaced by enough probes to touch each of its
// lines wherever its block is. Two may land on one line, which is harmless, since repeating an
// action changes nothing.
//
// A line's state is the union of the codes of the actions since it was last written, including that
// write. Each thread's code has the same number of bits, so the union shows whether there were
// several threads. Changes are counted at the next write, or at the end, many at a time.
import ./heap { LineSize }
import ./ownership { Action }

const bits_per_thread = 7
const thread_bits: u16 = (1 << 14) - 1
const written: u16 = 1 << 14
const ignored: u16 = 1 << 15  // A line keeps this bit for good, and its changes aren't counted.

const thread_codes: List<u16> = List
  .filled_by(thread_bits, code => u16(code))
  .filter(code => code.count_ones() == bits_per_thread)

pub const max_threads = thread_codes.size

const batch_size = 512

// The probes are in the order of the trace, and the three lists have an item for each.
pub type Probes { blocks: List<u32> = [], offsets: List<u32> = [], codes: List<u16> = [] }
  where offsets.size == blocks.size, codes.size == blocks.size

pub data Probe { block: u32, offset: u32, action: Action }

pub fn Probes.of(probes: [Probe]) -> Probes {
  Probes {
    blocks: probes.map(probe => probe.block),
    offsets: probes.map(probe => probe.offset),
    codes: probes.map(probe => {
      thread_codes[probe.action.thread()] | if probe.action.is_write() { written } else { 0 }
    }),
  }
}

// Calls `visit` with the offset of each probe for the bytes `first..=last` of a block. Bytes whose
// offsets are the same after `>> shift` have to be on one line, wherever the block is.
pub inline fn each_offset(first: Int, last: Int, shift: Int, line_size: Int, visit: fn(Int)) {
  require 0 <= shift < 63

  var offset = first
  visit(offset)
  while offset >> shift != last >> shift {
    offset = min(offset + line_size, last)
    visit(offset)
  }
}

// Counts the changes on the lines `counted_from..counted_to`. No probe may land past the line after
// those.
pub fn count_changes(
  parts: [Probes],
  addresses: [u32],
  line_size: LineSize,
  counted_from: Int,
  counted_to: Int,
) -> Int {
  var states = List.filled(counted_to + 1, ignored), changes = 0
  states[counted_from..counted_to].fill(0)
  for part in parts {
    changes += replay(part, addresses, line_size.trailing_zeros(), edit states)
  }

  changes + states.count(state => was_taken_by_reader(state))
}

simd fn replay(probes: Probes, addresses: [u32], shift: Int, edit states: [u16]) -> Int {
  require 0 <= shift < 32

  var changes = 0, kept = [u16(0); batch_size], found = [u16(0); batch_size]
  for start in 0..probes.blocks.size by batch_size {
    size = min(batch_size, probes.blocks.size - start)
    blocks = probes.blocks[start..][..size]
    offsets = probes.offsets[start..][..size]
    codes = probes.codes[start..][..size]
    for at in 0..size {
      kept[at] = if codes[at] & written != 0 { ignored } else { 0xffff }
    }

    for at in 0..size {
      edit state = states[(Int(addresses[blocks[at]]) + offsets[at]) >> shift]
      found[at] = state
      state = (state & kept[at]) | codes[at]
    }

    changes += count_at_writes(found[..size], codes)
  }

  changes
}

// `found` has the state that each probe found on its line.
inline fn count_at_writes(found: [u16], codes: [u16]) -> Int {
  require found.size == codes.size, codes.size <= batch_size

  var by_writers: u16 = 0, by_readers: u16 = 0
  for at in 0..codes.size {
    (state, code) = (found[at], codes[at])
    is_write = code & written != 0
    by_writers += u16(is_write & (state < ignored) & (state & ~code != 0))
    by_readers += u16(is_write & was_taken_by_reader(state))
  }

  Int(by_writers) + by_readers
}

// Returns whether another thread has read the line since it was written.
inline fn was_taken_by_reader(state: u16) -> Bool {
  (state & ~thread_bits == written) & (state.count_ones() > bits_per_thread + 1)
}
