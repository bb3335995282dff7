// The search's replay, which only counts changes, and has no branch that depends on the trace.
//
// A probe is an access of one byte. An access is replaced by enough probes to touch each of its
// lines wherever its block is. Two may land on one line, which is harmless, since repeating an
// action changes nothing.
//
// A line's state is the union of the codes of the actions since it was last written, including that
// write. A thread's code is its number beside that number's complement, so the two halves of a
// union overlap if there were several threads. Changes are counted at the next write, or at the
// end, many at a time.
part proofs/probes, proofs/packing

import ./heap { LineSize }
import ./history { Visit, change_count, holder_after, visit_by }
import ./hot_loops { Shift, batch_size }
import ./ownership { Action, Meaning, is_change, next_meaning }

const half_bits = 15
const low_half: u32 = (1 << half_bits) - 1
const written: u32 = 1 << 30
const ignored: u32 = 1 << 31  // A line keeps this bit for good, and its changes aren't counted.

pub const max_threads = Int(low_half)

inline fn code_of(action_bits: u32) -> u32 {
  number = action_bits >> 1
  number | ((~number & low_half) << half_bits) | ((action_bits & 1) << 30)
}

const prefetch_distance = 1024

// Collects probes, in the order of the trace. A place has a block above a 32-bit offset.
pub type Builder { places: List<u64> = [], actions: List<u16> = [] }
  claim @actions.size == @places.size

pub spec data Probe { block: Int, offset: Int, action: Int }

pub fn Builder.new(expected_size: Int) -> Builder {
  claim result.all().is_empty()

  var builder = Builder {}
  builder.places.reserve(expected_size)
  builder.actions.reserve(expected_size)
  builder
}

pub inline fn Builder.add(edit self, block: u32, offset: u32, action: Action) {
  claim @all() == (old self).all() + [Probe { block, offset, action: action.bits }]

  @places.push((u64(block) << 32) | offset)
  @actions.push(u16(action.bits))
}

// A word has a block, above an offset without its low bits, above an action. Each takes the bits
// that the largest needs. If they don't all fit, the offsets or the actions have a list of
// their own, which is otherwise empty.
pub type Probes { words: List<u32>, format: Format, offsets: List<u32>, actions: List<u16> }

type Format { action_bits: Shift, offset_bits: Shift, offset_zeros: Shift } where action_bits <= 16

pub simd fn Builder.finish(self) -> Probes {
  claim result.all() == @all()

  (places, actions) = (@places[..], @actions[..@places.size])
  var all_places: u64 = 0, all_actions: u16 = 0
  for place in places { all_places |= place }

  for action in actions { all_actions |= action }

  (format, has_offsets, has_actions) = choose_format(all_places, all_actions)
  made = Probes {
    words: List.filled_by(places.size, at => format.pack(places[at], actions[at])),
    format,
    offsets: if has_offsets { [] } else { places.map(place => u32.wrap(place)) },
    actions: if has_actions { [] } else { actions },
  }

  prove every at in 0..places.size { made.probe(at) == probe_of(places[at], actions[at]) } by {
    packing_loses_nothing(format, places[at], actions[at], all_places, all_actions)
  }

  made
}

// Takes the unions of the probes' bits. Also returns whether the offsets and the actions fit.
fn choose_format(all_places: u64, all_actions: u16) -> (Format, Bool, Bool) {
  claim result.0.fits_blocks(all_places)
  claim if result.1 { result.0.fits_offsets(all_places) }
  claim if result.2 { all_actions < 1 << result.0.action_bits }

  (all_blocks, all_offsets) = (u32(all_places >> 32), u32.wrap(all_places))
  offset_zeros = all_offsets.trailing_zeros() % 32
  (block_width, offset_width, action_width) =
    (width(all_blocks), width(all_offsets >> offset_zeros), width(all_actions))
  room = 31 - min(block_width, 31)
  has_offsets = offset_width <= room
  offset_bits = if has_offsets { offset_width } else { 0 }
  has_actions = offset_bits + action_width <= room
  action_bits = if has_actions { action_width } else { 0 }
  (Format { action_bits, offset_bits, offset_zeros }, has_offsets, has_actions)
}

fn width(number: u32) -> Int {
  claim 0 <= result <= 32 and number < 1 << result

  number.bit_width()
}

inline fn low_bits(word: u32, count: Shift) -> u32 { word & ~(u32.max_value() <<% count) }

inline fn Format.pack(self, place: u64, action: u16) -> u32 {
  offset = low_bits(u32.wrap(place) >> @offset_zeros, @offset_bits)
  (((u32(place >> 32) <<% @offset_bits) | offset) <<% @action_bits) | low_bits(action, @action_bits)
}

// Adds the probes for the bytes `first..=last` of a block. The block and the lines begin at
// multiples of `1 << shift`, and so do the probes.
pub inline fn Builder.add_range(
  edit self,
  block: u32,
  first: Int,
  last: Int,
  shift: Shift,
  line_size: LineSize,
  action: Action,
) {
  spec from = aligned(first, shift)
  spec to = aligned(last, shift)
  claim @all() == (old self).all() + spread(block, from, to, line_size, action.bits)

  var offset = align(first, shift)
  end = align(last, shift)
  loop {
    invariant @all() + spread(block, offset, to, line_size, action.bits)
      == (old self).all() + spread(block, from, to, line_size, action.bits)

    @add(block, u32(offset), action)
    if offset >= end { break }
    offset = min(offset + line_size, end)
  }
}

pub inline fn align(offset: Int, shift: Shift) -> Int {
  claim result == aligned(offset, shift)

  offset & -(1 << shift)
}

pub spec fn aligned(offset: Int, shift: Shift) -> Int {
  opaque

  (offset >> shift) << shift
}

// Probes a line apart from `from`, and one at `to`.
pub spec fn spread(block: Int, from: Int, to: Int, line_size: LineSize, action: Int) -> [Probe] {
  decreases max(to - from, 0)

  probe = Probe { block, offset: from, action }
  if from >= to { return [probe] }
  [probe] + spread(block, min(from + line_size, to), to, line_size, action)
}

// Counts the changes on the lines `counted_from..counted_to`. No probe may land past the line after
// those.
pub fn count_changes(
  parts: [Probes],
  addresses: [u32],
  line_size: LineSize,
  counted_from: Int,
  counted_to: Int,
) -> Int {
  // The codes count what the ownership rule does, of the probes on those lines.
  claim result == history.changes_between(
    visits_of(all_in(parts), addresses, line_size.trailing_zeros()),
    counted_from,
    counted_to,
  )

  spec counted = Counted { from: counted_from, to: counted_to }
  shift = line_size.trailing_zeros()
  var states = List.filled(counted_to + 1, ignored), changes = 0
  states[counted_from..counted_to].fill(0)
  for at, part in parts {
    spec earlier = visits_of(all_in(parts[..at]), addresses, shift)

    invariant counted.follows(earlier, states, changes)

    changes += replay(
      part,
      addresses,
      shift,
      edit states,
      proof_only(Past { counted, visits: earlier, changes }),
    )
  }

  proof history.places_add_up(visits_of(all_in(parts), addresses, shift), counted_from, counted_to)
  changes + states.count(state => was_taken_by_reader(state))
}

// Some probes, unpacked. Each keeps the `kept` bits of the state that it finds.
type Batch {
  blocks: [u32; batch_size] = [0; batch_size],
  offsets: [u32; batch_size] = [0; batch_size],
  codes: [u32; batch_size] = [0; batch_size],
  kept: [u32; batch_size] = [0; batch_size],
}

inline fn Format.block(self, word: u32) -> u32 { (word >> @action_bits) >> @offset_bits }

inline fn Format.offset(self, word: u32) -> u32 {
  low_bits(word >> @action_bits, @offset_bits) <<% @offset_zeros
}

inline fn Format.action(self, word: u32) -> u32 {
  claim result < 1 << 16

  low_bits(word, @action_bits)
}

inline fn kept_by(action_bits: u32) -> u32 {
  if action_bits & 1 == 1 { ignored } else { u32.max_value() }
}

inline fn Batch.unpack(edit self, probes: Probes, start: Int, size: Int) {
  require 0 <= size <= batch_size
  claim @has(probes, start, size)

  (format, words) = (probes.format, probes.words[start..][..size])
  for at in 0..size {
    (@blocks[at], @offsets[at]) = (format.block(words[at]), format.offset(words[at]))
    @set_action(at, format.action(words[at]))
  }

  if not probes.offsets.is_empty() { @offsets[..size].copy_from(probes.offsets[start..][..size]) }
  if not probes.actions.is_empty() {
    actions = probes.actions[start..][..size]
    for at in 0..size { @set_action(at, actions[at]) }
  }
}

inline fn Batch.set_action(edit self, at: Int, bits: u32) {
  (@codes[at], @kept[at]) = (code_of(bits), kept_by(bits))
}

// Applies the probes `from..from + count`, and notes the state that each has `found`.
inline fn Batch.apply(
  self,
  from: Size,
  count: Size,
  addresses: [u32],
  shift: Shift,
  edit states: [u32],
  edit found: [u32; batch_size],
  run: ProofOnly<Run>,
) {
  proved require from + count <= run.added.size and @makes(run.added, addresses, shift)
  proved require run.has_reached(from, states, found, @codes)
  claim run.has_reached(from + count, states, found, @codes)

  for k in 0..count {
    at = from + k
    line = (Int(addresses[@blocks[at]]) + @offsets[at]) >> shift
    state = states[line]
    proof one_more_probe(run, at, states, found, self, line)
    found[at] = state
    states[line] = (state & @kept[at]) | @codes[at]
  }
}

simd fn replay(
  probes: Probes,
  addresses: [u32],
  shift: Shift,
  edit states: [u32],
  past: ProofOnly<Past>,
) -> Int {
  spec added = visits_of(probes.all(), addresses, shift)
  proved require past.counted.follows(past.visits, states, past.changes)
  claim past.counted.follows(past.visits + added, states, past.changes + result)

  var changes = 0, batch = Batch {}, found = [u32(0); batch_size], start: Size = 0
  while start < probes.words.size {
    invariant past.counted.follows(past.visits + added[..start], states, past.changes + changes)

    size = min(batch_size, probes.words.size - start)
    batch.unpack(probes, start, size)
    spec run = Run {
      past: Past {
        counted: past.counted,
        visits: past.visits + added[..start],
        changes: past.changes + changes,
      },
      added: added[start..start + size],
    }

    whole = size & ~15
    var group: Size = 0
    while group < whole {
      invariant group % 16 == 0 and group <= whole

      probes.words.prefetch(start + group + prefetch_distance)
      batch.apply(group, 16, addresses, shift, edit states, edit found, proof_only(run))
      group += 16
    }

    batch.apply(whole, size - whole, addresses, shift, edit states, edit found, proof_only(run))
    changes += count_at_writes(found[..size], batch.codes[..size])
    start += size
  }

  changes
}

// `found` has the state that each probe found on its line.
inline fn count_at_writes(found: [u32], codes: [u32]) -> Int {
  require found.size == codes.size, codes.size <= batch_size
  claim result == counted_at_writes(found, codes)

  var by_writers: u32 = 0, by_readers: u32 = 0
  for at in 0..codes.size {
    invariant by_writers + by_readers == counted_at_writes(found[..at], codes[..at])

    (state, code) = (found[at], codes[at])
    by_writers += u32(is_taken_by_writer(state, code))
    by_readers += u32((code & written != 0) & was_taken_by_reader(state))
  }

  Int(by_writers) + by_readers
}

inline fn is_taken_by_writer(state: u32, code: u32) -> Bool {
  (code & written != 0) & (state < ignored) & (state & ~code != 0)
}

// Returns whether another thread has read the line since it was written.
inline fn was_taken_by_reader(state: u32) -> Bool {
  (state & (written | ignored) == written) & ((state >> half_bits) & state & low_half != 0)
}
