// Replays a trace over several layouts at once, with one in each lane of a vector. A single replay
// spends most of its time waiting for the accesses to arrive from memory, and here the layouts
// share that wait. The counts are the same as those of the plain replay.
import ./heap { Layout, LineSize }
import ./line_table
import ./ownership { Holder }
import ./replay
import ./traces { Access, Trace }

pub const lanes = 8

// A lane's count is a u32, so it's added to the total after each chunk of accesses.
const chunk_size = 1 << 16

// A table with no more lines than this stays in the processor's cache.
const max_cached_lines = 1 << 14

pub type Batch {
  trace: read Trace,
  line_size: LineSize,
  addresses: List<[u32; lanes]>,  // by block, and then by lane
  line_count: Int = 0,            // in the largest heap that has a lane

  // There's an item for each layout, which is its count if it was too large for a lane.
  counted: List<Int?> = [],
}

pub fn Batch.new(trace: Trace, line_size: LineSize) -> Batch {
  Batch { trace, line_size, addresses: List.filled(trace.blocks.size, [u32(0); lanes]) }
}

pub fn Batch.add(edit self, layout: Layout) {
  require @counted.size < lanes, layout.line_size == @line_size

  line_count = layout.heap_size.ceil_div(@line_size)
  if layout.heap_size >= 1 << 32 or line_count > line_table.max_listed_lines(@trace) {
    @counted.push(replay.count_changes(@trace, layout))
    return
  }

  lane = @counted.size
  for block, address in layout.addresses { @addresses[block][lane] = u32(address) }
  @line_count = max(@line_count, line_count)
  @counted.push(none)
}

// Returns the ownership changes for each layout, in the order that they were added.
pub fn Batch.count_changes(self) -> List<Int> {
  var totals = [0; lanes]

  // A lane with no layout has every block at address 0. That's inside the table, and is ignored.
  if @counted.any(count => count is none) {
    var holders = List.filled(@line_count, [Holder.nobody(); lanes])
    for accesses in @trace.accesses.chunks(chunk_size) {
      replay_chunk(accesses, @addresses, @line_size.trailing_zeros(), edit holders, edit totals)
    }
  }

  List.filled_by(@counted.size, lane => @counted[lane] else totals[lane])
}

// Each access is inside a block, and each heap is under 2^32 bytes, so no sum here wraps.
simd fn replay_chunk(
  accesses: [Access],
  addresses: [[u32; lanes]],
  shift: Int,
  edit holders: [[Holder; lanes]],
  edit totals: [Int; lanes],
) {
  require accesses.size <= chunk_size, 0 <= shift < 32

  var changes = [u32(0); lanes]
  for at, access in accesses {
    prefetch(accesses, at, addresses, shift, holders)
    blocks = addresses[access.block]
    (first_byte, last_byte) = (u32(access.offset), u32(access.offset + access.size - 1))
    var first = [u32(0); lanes], last = [u32(0); lanes], differences: u32 = 0
    for k in 0..lanes {
      first[k] = (blocks[k] +% first_byte) >> shift
      last[k] = (blocks[k] +% last_byte) >> shift
    }

    for k in 0..lanes { differences |= first[k] ^ last[k] }

    var row = [Holder.nobody(); lanes]
    for k in 0..lanes { row[k] = holders[first[k]][k] }
    for k in 0..lanes {
      changes[k] +%= if row[k].apply(access.action) { 1 } else { 0 }
    }

    for k in 0..lanes { holders[first[k]][k] = row[k] }

    // Few accesses run on into a second line.
    if differences != 0 {
      for k in 0..lanes {
        for line in first[k] + 1..=last[k] {
          totals[k] += Int(holders[line][k].apply(access.action))
        }
      }
    }
  }

  for k in 0..lanes { totals[k] += changes[k] }
}

// An access leads to its block's addresses, and those lead to its lines, so each is fetched a while
// before the next.
inline fn prefetch(
  accesses: [Access],
  at: Int,
  addresses: [[u32; lanes]],
  shift: Int,
  holders: [[Holder; lanes]],
) {
  require 0 <= shift < 32

  accesses.prefetch(at + 128)
  if holders.size <= max_cached_lines or at + 24 >= accesses.size { return }

  addresses.prefetch(accesses[at + 24].block)
  soon = accesses[at + 8]
  for address in addresses[soon.block] { holders.prefetch((Int(address) + soon.offset) >> shift) }
}
