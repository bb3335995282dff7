// Why dropping the quiet accesses changes no count.
part of quiet

spec fn has(usage: Usage, action: Action) -> Bool {
  opaque

  u32.wrap(usage) & action.bits == action.bits and u32(usage >> 32) | action.bits == u32.max_value()
}

spec fn has_all(usage: [Usage], other: [Usage]) -> Bool {
  usage.size <= other.size and every at in 0..usage.size {
    every action: Action {
      if has(other[at], action) { has(usage[at], action) }
    }
  }
}

spec fn is_recorded(usage: [Usage], first: Int, count: Int, access: Access) -> Bool {
  count <= usage.size
    and if first <= access.block < first + count { has(usage[access.block - first], access.action) }
}

spec fn records(usage: [Usage], first: Int, count: Int, chunk: Chunk) -> Bool {
  every packed in chunk.packed { is_recorded(usage, first, count, chunk.access_of(packed)) }
}

proof fn union_has_both(a: Usage, b: Usage, action: Action) {
  claim if has(a, action) or has(b, action) { has(a | b, action) }
}

// Only one thread uses the block, or none writes it.
spec fn is_calm_block(all: [Access], block: Int) -> Bool {
  opaque

  every a in all {
    every b in all {
      if a.block == block and b.block == block and a.action.is_write() {
        a.action.thread() == b.action.thread()
      }
    }
  }
}

proof fn halves_overlap_where_actions_differ(low: u32, high: u32, a: u32, b: u32) {
  require low & a == a and low & b == b and (high | a) & (high | b) == u32.max_value()
  claim if a % 2 == 1 { low % 2 == 1 } by bits
  claim if a / 2 != b / 2 { low & high > 1 } by bits
}

proof fn quiet_usage_has_one_writer(usage: Usage, a: Action, b: Action) {
  about has(usage, a), has(usage, b)
  claim if is_quiet(usage) and has(usage, a) and has(usage, b) and a.is_write() {
    a.thread() == b.thread()
  }

  if has(usage, a) and has(usage, b) {
    halves_overlap_where_actions_differ(u32.wrap(usage), u32(usage >> 32), a.bits, b.bits)
  }
}

proof fn quiet_usage_is_calm(all: [Access], block: Int, usage: Usage) {
  require is_quiet(usage) and every access in all {
    if access.block == block { has(usage, access.action) }
  }

  claim is_calm_block(all, block)
}

spec fn block_length(trace: Trace, block: Int, line_size: LineSize) -> Int {
  length_of(traces.size_of(block, trace.blocks, trace.requests) else 0, line_size)
}

// The block lasts, and so does each earlier one of its length.
spec fn is_settled(trace: Trace, block: Int, line_size: LineSize) -> Bool {
  every other in 0..block + 1 {
    block_length(trace, other, line_size) != block_length(trace, block, line_size)
      or is_lasting(trace.heap_events, other)
  }
}

// The access is to a calm and settled block, and is nearly a line from both of its ends.
spec fn is_quiet_access(access: Access, trace: Trace, line_size: LineSize) -> Bool {
  traces.size_of(access.block, trace.blocks, trace.requests) is some(size)
    and line_size - 1 <= access.offset
    and access.offset + access.size <= size - (line_size - 1)
    and is_settled(trace, access.block, line_size)
    and is_calm_block(accesses_in(trace.chunks), access.block)
}

pub spec fn QuietBytes.are_quiet(self, trace: Trace, line_size: LineSize) -> Bool {
  every access in accesses_in(trace.chunks) {
    if @hold(access) { is_quiet_access(access, trace, line_size) }
  }
}

// A lasting block is live from its allocation until the last one.
proof fn stays_live(events: [HeapEvent], block: Int, time: Int, allocation: Int) {
  require traces.are_valid(events) and is_lasting(events, block)
  require 0 <= time <= allocation < events.size and events[allocation] is :allocate(_)
  decreases time
  claim if 0 <= block < allocation_count(events[..time]) { is_live(events[..time], block) }

  if time > 0 { stays_live(events, block, time - 1, allocation) }
}

proof fn coexists_with_later_blocks(events: [HeapEvent], block: Int, later: Int, time: Int) {
  require traces.are_valid(events) and is_lasting(events, block)
  require 0 <= time <= events.size and 0 <= block < later < allocation_count(events[..time])
  decreases time
  claim heap.coexist(events, block, later)

  if later < allocation_count(events[..time - 1]) {
    coexists_with_later_blocks(events, block, later, time - 1)
  } else {
    stays_live(events, block, time - 1, time - 1)
  }
}

// An access that visits a line has a byte on it.
proof fn has_a_byte_on(access: Access, layout: Layout, visit: Visit) {
  require line_visits(access, layout).has(visit) and access.block < layout.addresses.size

  spec start = layout.addresses[access.block] + access.offset
  claim start - layout.line_size < visit.place * layout.line_size < start + access.size
  claim visit.thread == access.action.thread() and visit.is_write == access.action.is_write()
}

// A line that a quiet access visits is wholly inside its block, so no other block is on it.
proof fn shares_no_line(trace: Trace, layout: Layout, access: Access, visit: Visit, other: Access) {
  require layout.is_sound_for(trace)
    and layout.keeps_lengths_apart(trace)
    and is_quiet_access(access, trace, layout.line_size)
  require line_visits(access, layout).has(visit) and is_inside(other, trace.blocks, trace.requests)
  claim every met in line_visits(other, layout) {
    if met.place == visit.place { other.block == access.block }
  } by {
    has_a_byte_on(access, layout, visit)
    if other.block != access.block
        and block_length(trace, other.block, layout.line_size)
          == block_length(trace, access.block, layout.line_size) {
      events = trace.heap_events
      coexists_with_later_blocks(
        events,
        min(access.block, other.block),
        max(access.block, other.block),
        events.size,
      )
    }
  }
}

proof fn quiet_lines_are_calm(trace: Trace, layout: Layout, access: Access, visit: Visit) {
  require layout.is_sound_for(trace)
    and layout.keeps_lengths_apart(trace)
    and is_quiet_access(access, trace, layout.line_size)
  require line_visits(access, layout).has(visit)

  spec all = accesses_in(trace.chunks)
  claim is_calm(all_visits(all, layout), visit.place)

  traces.accesses_are_inside(trace)
  prove every other in all {
    every met in line_visits(other, layout) {
      if met.place == visit.place { is_by_block(met, all, access.block) }
    }
  } by {
    shares_no_line(trace, layout, access, visit, other)
  }

  prove every met in all_visits(all, layout) {
    if met.place == visit.place { is_by_block(met, all, access.block) }
  }
}

spec fn is_by_block(visit: Visit, all: [Access], block: Int) -> Bool {
  any access in all {
    access.block == block and visit == history.visit_by(access.action.bits, visit.place)
  }
}

spec fn QuietBytes.others(self, all: [Access]) -> [Access] {
  all.filter(access => not @hold(access))
}

proof fn only_calm_visits_go(bytes: QuietBytes, given: [Access], layout: Layout, all: [Visit]) {
  require every access in given {
    if bytes.hold(access) { without_calm(line_visits(access, layout), all).is_empty() }
  }

  claim without_calm(all_visits(bytes.others(given), layout), all)
    == without_calm(all_visits(given, layout), all)

  if given.size > 0 {
    only_calm_visits_go(bytes, given[..given.size - 1], layout, all)
  }
}

pub spec fn QuietBytes.are_removed(self, before: [Chunk], after: [Chunk]) -> Bool {
  after.size == before.size and every at, chunk in before {
    after[at].large == chunk.large
      and after[at].packed == chunk.packed.filter(packed => not @hold(chunk.access_of(packed)))
  }
}

proof fn the_others_remain(bytes: QuietBytes, before: [Chunk], after: [Chunk]) {
  require bytes.are_removed(before, after)
  claim accesses_in(after) == bytes.others(accesses_in(before))

  if before.size > 0 {
    last = before.size - 1
    the_others_remain(bytes, before[..last], after[..last])
    prove after[last].accesses() == bytes.others(before[last].accesses())
  }
}

proof fn the_others_count_the_same(trace: Trace, bytes: QuietBytes, layout: Layout) {
  require layout.is_sound_for(trace)
    and layout.keeps_lengths_apart(trace)
    and bytes.are_quiet(trace, layout.line_size)

  spec given = accesses_in(trace.chunks)
  spec all = all_visits(given, layout)
  claim change_count(all_visits(bytes.others(given), layout)) == change_count(all)

  prove every access in given {
    if bytes.hold(access) { without_calm(line_visits(access, layout), all).is_empty() }
  } by {
    prove every visit in line_visits(access, layout) { is_calm(all, visit.place) } by {
      quiet_lines_are_calm(trace, layout, access, visit)
    }
  }

  only_calm_visits_go(bytes, given, layout, all)
  history.calm_visits_dont_count(all, all)
  history.calm_visits_dont_count(all_visits(bytes.others(given), layout), all)
}

pub proof fn removing_keeps_counts(
  trace: Trace,
  line_size: LineSize,
  bytes: QuietBytes,
  after: [Chunk],
) {
  require bytes.are_quiet(trace, line_size) and bytes.are_removed(trace.chunks, after)
  claim every layout: Layout {
    if layout.is_sound_for(trace)
        and layout.keeps_lengths_apart(trace)
        and layout.line_size == line_size {
      change_count(all_visits(accesses_in(after), layout)) == replay.full_replay(trace, layout)
    }
  } by {
    the_others_remain(bytes, trace.chunks, after)
    the_others_count_the_same(trace, bytes, layout)
  }
}
