// A trace, in a form that's quick to replay: every name becomes an index. Where a block is depends
// on the layout, so the only addresses here are recorded ones.
part reader, proofs/traces

import ./accesses { Access, Chunk }
import ./allocator { is_multiple }
import ./heap { Layout, LineSize, coexist }
import ./names { Names }
import ./ownership { ThreadId }
import ./pointers { address_limit }
import ./quiet
import ./replay { full_replay }

// Indexes into a Trace's lists.
pub type LabelId = u32
pub type RequestId = u32
pub type BlockId = u32
pub type NameId = u32

pub type Alignment = Int where it.is_power_of_two()

// What the allocator is asked for. Most programs make the same few requests many times.
pub data Request { label: LabelId, thread: ThreadId, size: Int where it >= 0, alignment: Alignment }

// One allocation. Its name can be used again once it's freed, so the line tells them apart.
pub data Block { name: NameId, request: RequestId, line_number: Int }

pub type HeapEvent = allocate(BlockId) | free(BlockId)

// Addresses don't depend on accesses, so the two kinds of event are kept in separate lists.
pub type Trace {
  pub readonly labels: List<Text> = [],
  pub readonly threads: List<Text> = [],
  pub readonly requests: List<Request> = [],
  pub readonly blocks: List<Block> = [],
  pub readonly heap_events: List<HeapEvent> = [],
  pub readonly chunks: List<Chunk> = [],
  pub readonly access_count: Int = 0,
  pub readonly has_real_addresses: Bool = false,
  pub readonly addresses: List<Int> = [],  // by block, if it has them
  block_names: Names = Names.new(),
}
  // The blocks are numbered as they're allocated, and only a live one is freed.
  claim are_valid(@heap_events) and @blocks.size == allocation_count(@heap_events)
  claim every block in @blocks { block.request < @requests.size }
  // Every access is inside its block.
  claim every chunk in @chunks {
    every packed in chunk.packed { is_inside(chunk.access_of(packed), @blocks, @requests) }
  }
  claim if @has_real_addresses { are_sound(@addresses, @heap_events, @blocks, @requests) }

// Each block is aligned and under the limit, and no two overlap that are ever live together.
pub spec fn are_sound(
  addresses: [Int],
  events: [HeapEvent],
  blocks: [Block],
  requests: [Request],
) -> Bool {
  opaque

  addresses.size == blocks.size and every a, at_a in addresses {
    requests.get(blocks[a].request) is some(request)
      and is_multiple(at_a, request.alignment)
      and 0 <= at_a <= address_limit - room_of(a, blocks, requests)
      and every b, at_b in addresses {
        if coexist(events, a, b) {
          at_a + room_of(a, blocks, requests) <= at_b or at_b + room_of(b, blocks, requests) <= at_a
        }
      }
  }
}

pub spec fn room_of(block: Int, blocks: [Block], requests: [Request]) -> Int {
  max(size_of(block, blocks, requests) else 0, 1)
}

pub spec fn allocation_count(events: [HeapEvent]) -> Int {
  events.count(event => event is :allocate(_))
}

// Whether the block has been allocated, and not freed, once these events have happened.
pub spec fn is_live(events: [HeapEvent], block: Int) -> Bool {
  last = events.last() else return false
  (:allocate(named) | :free(named)) = last
  if named == block { last is :allocate(_) } else { is_live(events[..events.size - 1], block) }
}

pub spec fn are_valid(events: [HeapEvent]) -> Bool {
  every at, event in events {
    match event {
      :allocate(block) => block == allocation_count(events[..at])
      :free(block) => is_live(events[..at], block)
    }
  }
}

pub proof fn one_more_event(events: [HeapEvent], now: Int) {
  require 0 <= now < events.size
  claim allocation_count(events[..now + 1])
    == allocation_count(events[..now]) + Int(events[now] is :allocate(_))
  claim every block: Int {
    is_live(events[..now + 1], block) == match events[now] {
      :allocate(named) => named == block or is_live(events[..now], block)
      :free(named) => named != block and is_live(events[..now], block)
    }
  }
}

pub proof fn live_blocks_are_counted(events: [HeapEvent], time: Int, later: Int) {
  require are_valid(events) and 0 <= time <= later <= events.size
  decreases time + later
  claim every block: Int {
    if is_live(events[..time], block) { block < allocation_count(events[..later]) }
  }

  if later > 0 {
    live_blocks_are_counted(events, min(time, later - 1), later - 1)
  }
}

// Nothing is allocated after this block is freed.
pub spec fn is_lasting(events: [HeapEvent], block: Int) -> Bool {
  every at, event in events {
    every later in at..events.size {
      not (event is :free(freed) and freed == block and events[later] is :allocate(_))
    }
  }
}

pub spec fn size_of(block: Int, blocks: [Block], requests: [Request]) -> Int? {
  requests.get((try blocks.get(block)).request)?.size
}

pub spec fn is_inside(access: Access, blocks: [Block], requests: [Request]) -> Bool {
  size_of(access.block, blocks, requests) is some(size)
    and 0 <= access.offset < access.offset + access.size <= size
}

pub proof fn accesses_are_inside(trace: Trace) {
  claim every access in accesses.accesses_in(trace.chunks) {
    is_inside(access, trace.blocks, trace.requests)
  }
}

pub fn Trace.name_of(self, block: BlockId) -> Text {
  @block_names.name(@blocks[block].name).into_text() else panic("names are checked as they're read")
}

// A name can be used again, so this adds the line that allocates the block.
pub fn Trace.unique_name_of(self, block: BlockId) -> Text {
  "{@name_of(block)}@{@blocks[block].line_number}"
}

pub fn Trace.request_of(self, block: BlockId) -> Request { @requests[@blocks[block].request] }

pub fn Trace.label_of(self, block: BlockId) -> LabelId { @request_of(block).label }

// After this, the trace only suits lines of this size. Its `access_count` is unchanged.
pub fn Trace.drop_quiet_accesses(edit self, line_size: LineSize) {
  // Nothing but the accesses changes, and a full replay counts the same in every layout that keeps
  // the promises of `lay_out`, whatever the fixes.
  claim @requests == old @requests and @blocks == old @blocks and @heap_events == old @heap_events
  claim @has_real_addresses == old @has_real_addresses and @addresses == old @addresses
  claim every layout: Layout {
    if layout.is_sound_for(self)
        and (@has_real_addresses or layout.keeps_lengths_apart(self))
        and layout.line_size == line_size {
      full_replay(self, layout) == full_replay(old self, layout)
    }
  }

  // At real addresses, a block of any length can get another's bytes.
  if @has_real_addresses { return }

  bytes = quiet.find(self, line_size) else return
  @chunks.parallel_each((_, edit chunk) => bytes.remove_from(edit chunk))
  proof quiet.removing_keeps_counts(old self, line_size, bytes, @chunks)
}

// Returns about `count` accesses, from all through the trace.
pub fn Trace.sample_accesses(self, count: Int) -> List<Access> {
  step = (@chunks.sum(chunk => chunk.packed.size) / count) | 1
  var sample = List<Access>(), at = 0
  for chunk in @chunks {
    while at < chunk.packed.size {
      sample.push(chunk.unpack(chunk.packed[at]))
      at += step
    }

    at -= chunk.packed.size
  }

  sample
}

// Returns where each block's accesses end, or 0 if it has none.
pub fn Trace.reaches(self) -> List<Int> {
  claim result.size == @blocks.size and every access in accesses.accesses_in(@chunks) {
    access.offset + access.size <= result[access.block]
  }

  claim every block, reach in result { reach <= room_of(block, @blocks, @requests) }

  var reaches = List.filled(@blocks.size, 0)
  for chunk in @chunks {
    for at, packed in chunk.packed {
      chunk.packed.prefetch(at + accesses.prefetch_distance)
      access = chunk.unpack(packed)
      reaches[access.block] = max(reaches[access.block], access.offset + access.size)
    }
  }

  reaches
}

// The frees after these can't change any address.
pub fn Trace.events_to_last_allocation(self) -> [HeapEvent] {
  last = @heap_events.find_last_where(event => event is :allocate(_)) else return []
  @heap_events[..last + 1]
}

// Returns the blocks that are freed before the last allocation. No other's slot is ever reused.
pub fn Trace.freed_blocks(self) -> List<BlockId> {
  claim every block: BlockId { result.has(block) or is_lasting(@heap_events, block) }

  var freed = List<BlockId>()
  for event in @events_to_last_allocation() {
    if event is :free(block) { freed.push(block) }
  }

  freed
}
