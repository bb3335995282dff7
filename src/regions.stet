// Divides a heap into ranges of lines, and finds the accesses to each. What happens on one line
// doesn't depend on any other, so each core can take a region.
import masks
import ./accesses { Chunk }
import ./heap { Layout }
import ./ownership { Action }
import ./traces { BlockId, Trace }

// The addresses `start..end`, which are whole lines. No block outside `first_block..=last_block`
// has a byte there.
pub data Region { start: Int, end: Int, first_block: BlockId, last_block: BlockId }

// The part of an access that's on one line. `block_start` is where its block's part of that line
// begins, and both addresses are from the start of the region.
pub data Touch { start: Int, block_start: Int, block: BlockId, action: Action, size: u32 }

const no_touch = Touch { start: 0, block_start: 0, block: 0, action: Action.new(0, false), size: 0 }

const sample_size = 1 << 12
const group_size = 64
const batch_size = 256
const prefetch_distance = 512

// Returns at most `count` ranges that cover the heap, and have about the same traffic.
pub fn divide(trace: Trace, layout: Layout, count: Int) -> List<(Int, Int)> {
  var starts = List<Int>()
  for access in trace.sample_accesses(sample_size) {
    line = (layout.addresses[access.block] + access.offset).round_down(layout.line_size)
    starts.grow_by(min(1 + access.size / layout.line_size, 4), line)
  }

  starts.sort_by_int(start => start)
  var bounds: List<Int> = [0]
  if not starts.is_empty() {
    for at in 1..count { bounds.push(starts[starts.size * at / count]) }
  }

  bounds.push(layout.heap_size.round_up(layout.line_size))
  bounds.dedup()
  List.filled_by(bounds.size - 1, at => (bounds[at], bounds[at + 1]))
}

pub fn Region.new(trace: Trace, layout: Layout, start: Int, end: Int) -> Region {
  var region = Region { start, end, first_block: u32.max_value(), last_block: 0 }
  for block, address in layout.addresses {
    if address < end and address + trace.request_of(u32(block)).size > start {
      (region.first_block, region.last_block) = (min(region.first_block, u32(block)), u32(block))
    }
  }

  region
}

// Passes the region's touches to `visit` in order, a batch at a time.
pub inline fn Region.each_batch(self, trace: Trace, layout: Layout, visit: fn(edit [Touch])) {
  var touches = [no_touch; batch_size], count = 0
  line_mask = layout.line_size - 1
  for chunk in trace.chunks {
    for first in 0..chunk.packed.size by group_size {
      var candidates = @candidates(chunk, first)
      while candidates != 0 {
        access = chunk.unpack(chunk.packed[first + masks.first_set_bit(candidates)])
        candidates = masks.clear_first_set_bit(candidates)
        block_start = layout.addresses[access.block] - @start
        var start = max(block_start + access.offset, 0)
        end = min(block_start + access.offset + access.size, @end - @start)
        while start < end {
          next = min((start | line_mask) + 1, end)
          touches[count] = Touch {
            start,
            block_start: max(block_start, start & ~line_mask),
            block: access.block,
            action: access.action,
            size: u32(next - start),
          }

          (start, count) = (next, count + 1)
          if count == batch_size {
            visit(edit touches)
            count = 0
          }
        }
      }
    }
  }

  visit(edit touches[..count])
}

// Returns a bit for each access of a group that may be in the region.
inline fn Region.candidates(self, chunk: Chunk, first: Int) -> u64 {
  if chunk.packed.size - first < group_size { return (u64(1) << (chunk.packed.size - first)) - 1 }

  for ahead in 0..group_size by 8 { chunk.packed.prefetch(first + prefetch_distance + ahead) }
  group = chunk.packed[first..][..group_size]
  masks.bitmask_x64(k => group[k].may_be_in(@first_block, @last_block))
}
