// Why a region's touches make the same steps on its lines as the trace's accesses do.
part of regions

pub spec fn Region.has_its_blocks(self, trace: Trace, layout: Layout) -> Bool {
  layout.addresses.size == trace.blocks.size
    and every block in 0..layout.addresses.size { @allows_for(block, trace, layout) }
}

spec fn Region.allows_for(self, block: Int, trace: Trace, layout: Layout) -> Bool {
  if layout.addresses.get(block) is some(address)
      and traces.size_of(block, trace.blocks, trace.requests) is some(size) {
    address >= @end or address + size <= @start or @first_block <= block <= @last_block
  }
}

// From the region's start.
pub spec fn Region.last_line_start(self, layout: Layout) -> Int { @end - @start - layout.line_size }

// The touch is inside the region, and begins in its block.
pub spec fn Region.holds(self, touch: Touch, layout: Layout) -> Bool {
  max(touch.block_start, 0) <= touch.start < touch.end <= @end - @start
    and layout.addresses.get(touch.block) is some(address)
    and address == @start + touch.block_start
}

pub spec fn Region.have_same_steps(self, touches: [Touch], all: [Access], layout: Layout) -> Bool {
  opaque

  every start in 0..@last_line_start(layout) + 1 {
    steps_on(touches, start, layout.line_size) == steps_at(all, layout, @start + start)
  }
}

// The accesses that the batches so far have covered.
pub spec fn Batches.passed(self, trace: Trace) -> [Access] {
  accesses_before(trace.chunks, @chunk, @at)
}

spec fn accesses_before(chunks: [Chunk], number: Int, at: Int) -> [Access] {
  opaque

  chunk = chunks.get(number) else return accesses_in(chunks)
  accesses_in(chunks[..number]) + chunk.accesses()[..max(min(at, chunk.packed.size), 0)]
}

spec fn unpacked(chunk: Chunk, given: [Packed]) -> [Access] {
  given.map(packed => chunk.access_of(packed))
}

proof fn passing_adds_up(chunks: [Chunk], number: Int, at: Int, next: Int) {
  require 0 <= number < chunks.size and 0 <= at <= next <= chunks[number].packed.size

  spec chunk = chunks[number]
  claim accesses_before(chunks, number, next)
    == accesses_before(chunks, number, at) + unpacked(chunk, chunk.packed[at..next])
  claim accesses_before(chunks, number + 1, 0) == accesses_before(chunks, number, chunk.packed.size)
}

spec fn Region.is_near(self, packed: Packed) -> Bool { packed.is_to(@first_block, @last_block) }

spec fn Region.near(self, given: [Packed]) -> [Packed] { given.filter(packed => @is_near(packed)) }

proof fn skipping_the_far(region: Region, group: [Packed], from: Int, to: Int) {
  require 0 <= from <= to <= group.size and every k in from..to { not region.is_near(group[k]) }
  claim region.near(group[..to]) == region.near(group[..from])
}

proof fn picking_loses_no_step(
  region: Region,
  trace: Trace,
  layout: Layout,
  chunk: Chunk,
  given: [Packed],
  start: Int,
) {
  require region.has_its_blocks(trace, layout)
    and region.start <= start <= region.end - layout.line_size
  require every packed in given {
    is_inside(chunk.access_of(packed), trace.blocks, trace.requests)
  }

  claim if chunk.large.is_empty() {
    steps_at(unpacked(chunk, region.near(given)), layout, start)
      == steps_at(unpacked(chunk, given), layout, start)
  }

  if chunk.large.is_empty() and given.last() is some(last) {
    picking_loses_no_step(region, trace, layout, chunk, given[..given.size - 1], start)
    access = chunk.access_of(last)
    prove access.block == last.block() by { unfold accesses.access_among(chunk.large, last) }
    prove region.allows_for(access.block, trace, layout)
    prove region.is_near(last) or judging.steps_by(access, layout, start).is_empty()
  }
}

proof fn one_more_access(
  region: Region,
  layout: Layout,
  touches: [Touch],
  earlier: [Access],
  touch: Touch,
  access: Access,
) {
  require region.have_same_steps(touches, earlier, layout) and touch.action == access.action
  require layout.addresses.get(access.block) is some(address)
    and address == region.start + touch.block_start
  require touch.start == max(touch.block_start + access.offset, 0)
  require touch.end
    == min(touch.block_start + access.offset + access.size, region.end - region.start)
  claim region.have_same_steps(
    if touch.start < touch.end { touches + [touch] } else { touches },
    earlier + [access],
    layout,
  )
}
