// Divides a heap into ranges of lines, and finds the accesses to each. What happens on one line
// doesn't depend on any other, so each core can take a region.
part proofs/regions

import masks
import ./accesses { Access, Chunk, Packed, accesses_in }
import ./judging { Step, steps_at }
import ./heap { Layout }
import ./ownership { Action }
import ./traces { BlockId, Trace, is_inside }

// The addresses `start..end`, which are whole lines. No block outside `first_block..=last_block`
// has a byte there.
pub data Region { start: Int, end: Int, first_block: BlockId, last_block: BlockId }

// The part of an access that's in a region, as addresses from the region's start. `block_start` is
// negative if the block begins before it.
pub data Touch { start: Int, end: Int, block_start: Int, block: BlockId, action: Action }

// The touch's step on the line that begins at `line_start`, if it has one.
pub spec fn Touch.steps_on(self, line_start: Int, line_size: Int) -> [Step] {
  judging.steps_of(
    @start - line_start,
    @end - line_start,
    @block_start - line_start,
    @action,
    line_size,
  )
}

pub spec fn steps_on(touches: [Touch], line_start: Int, line_size: Int) -> [Step] {
  touches.flat_map(touch => touch.steps_on(line_start, line_size))
}

const no_touch = Touch { start: 0, end: 0, block_start: 0, block: 0, action: Action.new(0, false) }

const sample_size = 1 << 11
const group_size = 64
const batch_size = 512
const prefetch_distance = 512

// A shorter run of idle lines costs less to follow than a region of its own does.
const min_idle_lines = 1 << 17

// Returns the lines that bound `count` regions or fewer, which have about the same traffic. The
// longest runs of idle lines, such as an arena's, are then cut out of those, to keep them compact.
pub fn divide(trace: Trace, layout: Layout, count: Int) -> List<Int> {
  // Each line of the heap is in just one of them.
  claim result.first() == 0 and result.last() == layout.line_count()
  claim every at in 1..result.size { 0 <= result[at - 1] < result[at] }

  var starts = List<Int>()
  for access in trace.sample_accesses(sample_size) {
    line = layout.line_of(layout.addresses[access.block] + access.offset)
    starts.grow_by(2 + min(access.size / 32, 16), line)
  }

  // A line that's seldom used costs more, since it isn't in the processor's cache.
  starts.sort_by_int(start => start)
  starts = starts
    .chunks_by(start => start)
    .flat_map(same => same.repeat(if same.size <= 4 { 3 } else { 2 }))

  end = layout.line_count()
  var cuts = idle_runs(starts, end).first_items(count).flatten()
  if not starts.is_empty() {
    for share in 1..count { cuts.push(starts[starts.size * share / count]) }
  }

  var bounds: List<Int> = [0]
  for bound in cuts.sorted() {
    if bounds[bounds.size - 1] < bound < end { bounds.push(bound) }
  }

  if bounds[bounds.size - 1] < end { bounds.push(end) }
  bounds
}

// Returns the bounds of each long run of lines that has none of the `used` ones, the longest first.
fn idle_runs(used: [Int], line_count: Int) -> List<List<Int>> {
  var runs = List<List<Int>>(), start = 0
  for line in used + [line_count] {
    if line - start >= min_idle_lines { runs.push([start, line]) }
    start = line + 1
  }

  runs.sorted_by(run => run[0] - run[1])
}

pub fn Region.new(trace: Trace, layout: Layout, start: Int, end: Int) -> Region {
  require layout.addresses.size == trace.blocks.size
  claim result.start == start and result.end == end and result.has_its_blocks(trace, layout)

  var region = Region { start, end, first_block: u32.max_value(), last_block: 0 }
  for block, address in layout.addresses {
    if address < end and address + trace.request_of(u32(block)).size > start {
      (region.first_block, region.last_block) = (min(region.first_block, u32(block)), u32(block))
    }
  }

  region
}

// Finds a region's touches in order, a batch at a time.
pub type Batches {
  chunk: Size = 0,
  at: Size = 0,
  picked: [Packed; batch_size] = [Packed(0); batch_size],
  found: List<Touch> = List.filled(batch_size, no_touch),
  count: Size = 0,
}
  claim @count <= @found.size

pub fn Batches.new() -> Batches {
  claim every trace: Trace { result.passed(trace) == [] }

  Batches {}
}

// Returns the latest batch.
pub fn Batches.touches(self) -> [Touch] { @found[..@count] }

// Finds the next batch, or returns false at the end of the trace.
pub fn Batches.advance(edit self, region: Region, trace: Trace, layout: Layout) -> Bool {
  proved require region.has_its_blocks(trace, layout)

  // No step on any of the region's lines is lost, added or moved.
  claim if not result { (old self).passed(trace) == accesses_in(trace.chunks) }
  claim if result {
    every start in 0..region.last_line_start(layout) + 1 {
      steps_at(@passed(trace), layout, region.start + start)
        == steps_at((old self).passed(trace), layout, region.start + start)
          + steps_on(@touches(), start, layout.line_size)
    }
  }

  claim if result {
    every touch in @touches() { region.holds(touch, layout) }
  }

  chunk = trace.chunks.get(@chunk) else return false
  (count, next) = region.pick(chunk, @at, layout.addresses, edit @picked)
  spec given = chunk.packed[@at..next]
  @count = region.locate(chunk, @picked[..count], layout, edit @found)
  proof passing_adds_up(trace.chunks, @chunk, @at, next)
  (@chunk, @at) = if next < chunk.packed.size { (@chunk, next) } else { (@chunk + 1, 0) }
  prove every start in 0..region.last_line_start(layout) + 1 {
    steps_at(unpacked(chunk, given), layout, region.start + start)
      == steps_on(@touches(), start, layout.line_size)
  } by {
    picking_loses_no_step(region, trace, layout, chunk, given, region.start + start)
  }

  true
}

// Copies the accesses that may be in the region, starting at `from`. Returns how many, and where it
// stopped.
simd fn Region.pick(
  self,
  chunk: Chunk,
  from: Size,
  addresses: [Int],
  edit picked: [Packed; batch_size],
) -> (Size, Size) {
  claim result.0 <= batch_size and from <= result.1 <= chunk.packed.size
  claim picked[..result.0] == chunk.packed[from..result.1]
    or (chunk.large.is_empty() and picked[..result.0] == @near(chunk.packed[from..result.1]))

  all = chunk.packed[..]
  if not chunk.large.is_empty() or all.size - from < group_size {
    count = min(all.size - from, batch_size)
    picked[..count].copy_from(all[from..][..count])
    return (count, from + count)
  }

  var count: Size = 0, at = from
  while at + group_size <= all.size and count + group_size <= batch_size {
    invariant count <= batch_size
      and from <= at <= all.size
      and picked[..count] == @near(all[from..at])

    for ahead in 0..group_size by 8 { all.prefetch(at + prefetch_distance + ahead) }
    count = @pick_group(all[at..at + group_size], addresses, edit picked, count)
    at += group_size
  }

  (count, at)
}

// Adds to the first `kept` items of `picked`, and returns how many there are then.
inline fn Region.pick_group(
  self,
  group: [Packed],
  addresses: [Int],
  edit picked: [Packed; batch_size],
  kept: Size,
) -> Size {
  require group.size == group_size and kept <= batch_size
  claim result <= batch_size and picked[..result] == (old picked)[..kept] + @near(group)

  var matches = masks.bitmask_x64(k => group[k].is_to(@first_block, @last_block)), count = kept
  spec var seen = 0
  while matches != 0 {
    invariant every k in 0..group_size { has_bit(matches, k) == (k >= seen and @is_near(group[k])) }
    invariant picked[..count] == (old picked)[..kept] + @near(group[..seen])

    first = masks.first_set_bit(matches)
    proof skipping_the_far(self, group, seen, first)
    packed = group[first]
    addresses.prefetch(packed.block())
    picked[count] = packed
    (count, matches) = (count + 1, masks.clear_first_set_bit(matches))
    spec seen = first + 1
  }

  proof skipping_the_far(self, group, seen, group_size)
  count
}

// Makes a touch of each access that's really in the region, and returns how many there are.
simd fn Region.locate(
  self,
  chunk: Chunk,
  picked: [Packed],
  layout: Layout,
  edit touches: [Touch],
) -> Size {
  require picked.size <= touches.size
  proved require every packed in picked { chunk.access_of(packed).offset >= 0 }
  claim result <= touches.size
    and @have_same_steps(touches[..result], unpacked(chunk, picked), layout)
  claim every touch in touches[..result] { @holds(touch, layout) }

  (origin, size, addresses) = (@start, @end - @start, layout.addresses[..])
  var count: Size = 0
  for at, packed in picked {
    // The touches that are kept make the same steps as the accesses so far.
    invariant count <= at
      and @have_same_steps(touches[..count], unpacked(chunk, picked[..at]), layout)

    access = chunk.unpack(packed)
    block_start = addresses[access.block] - origin
    first = block_start + access.offset
    (start, end) = (max(first, 0), min(first + access.size, size))
    touch = Touch { start, end, block_start, block: access.block, action: access.action }
    spec before = touches[..count]
    proof one_more_access(self, layout, before, unpacked(chunk, picked[..at]), touch, access)
    touches[count] = touch
    count += Int(start < end)
  }

  count
}
