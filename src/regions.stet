// Divides a heap into ranges of lines, and finds the accesses to each. What happens on one line
// doesn't depend on any other, so each core can take a region.
import masks
import ./accesses { Chunk, Packed }
import ./judging { Step }
import ./heap { Layout }
import ./ownership { Action }
import ./traces { BlockId, Trace }

// The addresses `start..end`, which are whole lines. No block outside `first_block..=last_block`
// has a byte there.
pub data Region { start: Int, end: Int, first_block: BlockId, last_block: BlockId }

// The part of an access that's in a region, as addresses from the region's start. `block_start` is
// negative if the block begins before it.
pub data Touch { start: Int, end: Int, block_start: Int, block: BlockId, action: Action }

// The touch's step on the line that begins at `line_start`, if it has one.
pub spec fn Touch.steps_on(self, line_start: Int, line_size: Int) -> [Step] {
  (first, end) = (max(@start - line_start, 0), min(@end - line_start, line_size))
  part = max(@block_start - line_start, 0)
  if first >= end { return [] }
  [Step { first, end, part, thread: @action.thread(), is_write: @action.is_write() }]
}

pub spec fn steps_on(touches: [Touch], line_start: Int, line_size: Int) -> [Step] {
  touches.flat_map(touch => touch.steps_on(line_start, line_size))
}

const no_touch = Touch { start: 0, end: 0, block_start: 0, block: 0, action: Action.new(0, false) }

const sample_size = 1 << 11
const group_size = 64
const batch_size = 512
const prefetch_distance = 512

// Returns at most `count` ranges that cover the heap, and have about the same traffic.
pub fn divide(trace: Trace, layout: Layout, count: Int) -> List<(Int, Int)> {
  var starts = List<Int>()
  for access in trace.sample_accesses(sample_size) {
    line = (layout.addresses[access.block] + access.offset).round_down(layout.line_size)
    starts.grow_by(2 + min(access.size / 32, 16), line)
  }

  // A line that's seldom used costs more, since it isn't in the processor's cache.
  starts.sort_by_int(start => start)
  starts = starts
    .chunks_by(start => start)
    .flat_map(same => same.repeat(if same.size <= 4 { 3 } else { 2 }))

  var bounds: List<Int> = [0]
  if not starts.is_empty() {
    for at in 1..count { bounds.push(starts[starts.size * at / count]) }
  }

  bounds.push(layout.heap_size.round_up(layout.line_size))
  bounds.dedup()
  List.filled_by(bounds.size - 1, at => (bounds[at], bounds[at + 1]))
}

pub fn Region.new(trace: Trace, layout: Layout, start: Int, end: Int) -> Region {
  var region = Region { start, end, first_block: u32.max_value(), last_block: 0 }
  for block, address in layout.addresses {
    if address < end and address + trace.request_of(u32(block)).size > start {
      (region.first_block, region.last_block) = (min(region.first_block, u32(block)), u32(block))
    }
  }

  region
}

// Passes the region's touches to `visit` in order, a batch at a time.
pub fn Region.each_batch(self, trace: Trace, layout: Layout, visit: fn([Touch])) {
  var touches = List.filled(batch_size, no_touch), picked = [Packed(0); batch_size]
  for chunk in trace.chunks {
    var at = 0
    while at < chunk.packed.size {
      (count, next) = @pick(chunk, at, layout.addresses, edit picked)
      kept = @locate(chunk, picked[..count], layout.addresses, edit touches)
      visit(touches[..kept])
      at = next
    }
  }
}

// Copies the accesses that may be in the region, starting at `from`. Returns how many, and where it
// stopped.
simd fn Region.pick(
  self,
  chunk: Chunk,
  from: Size,
  addresses: [Int],
  edit picked: [Packed; batch_size],
) -> (Int, Int) {
  all = chunk.packed[..]
  if not chunk.large.is_empty() or all.size - from < group_size {
    count = min(all.size - from, batch_size)
    picked[..count].copy_from(all[from..][..count])
    return (count, from + count)
  }

  var count: Size = 0, at = from
  while at + group_size <= all.size and count + group_size <= batch_size {
    for ahead in 0..group_size by 8 { all.prefetch(at + prefetch_distance + ahead) }
    group = all[at..at + group_size]
    var matches = masks.bitmask_x64(k => group[k].is_to(@first_block, @last_block))
    while matches != 0 {
      packed = group[masks.first_set_bit(matches)]
      addresses.prefetch(packed.block())
      picked[count] = packed
      (count, matches) = (count + 1, masks.clear_first_set_bit(matches))
    }

    at += group_size
  }

  (count, at)
}

// Makes a touch of each access that's really in the region, and returns how many there are.
simd fn Region.locate(
  self,
  chunk: Chunk,
  picked: [Packed],
  addresses: [Int],
  edit touches: [Touch],
) -> Int {
  require picked.size <= touches.size

  (origin, size) = (@start, @end - @start)
  var count = 0
  for packed in picked {
    access = chunk.unpack(packed)
    block_start = addresses[access.block] - origin
    first = block_start + access.offset
    (start, end) = (max(first, 0), min(first + access.size, size))
    touches[count] = Touch { start, end, block_start, block: access.block, action: access.action }
    count += Int(start < end)
  }

  count
}
