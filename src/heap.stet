// Lays a trace's blocks out in a byte heap.
//
// The heap is a shared pool at address 0, followed by any pools that the fixes ask for. If the
// trace has real addresses, that heap only has the blocks that a fix moves, and begins above them.
part proofs/heap

import ./accesses { Access }
import ./allocator { Allocator, Pool, Slot, SlotClass, is_multiple }
import ./coverage
import ./pointers { address_limit }
import ./traces { Alignment, HeapEvent, LabelId, Request, Trace, allocation_count, is_live }

// The largest is a page, which is what some systems pass between their nodes.
pub type LineSize = Int
  where 1 <= it <= 4096 and it.is_power_of_two(), "must be a power of two from 1 to 4096"

// The ways to separate a label's blocks from their neighbors.
pub type Remedy =
  | pad           // Each block is aligned to a line, and fills whole lines.
  | pool          // The label's blocks have a pool of their own.
  | thread_pools  // They have a pool for each thread that allocates them.

pub data Fix { label: LabelId, remedy: Remedy }

// `addresses` has an item for each block, and no block reaches past `end`. `heap_size` includes all
// padding and alignment gaps, but not the space between real addresses.
pub data Layout {
  line_size: LineSize,
  addresses: List<Int>,
  end: Int where it >= 0,
  heap_size: Int,
}

pub fn Layout.line_count(self) -> Int {
  claim result >= 0

  @end.ceil_div(@line_size)
}

pub inline fn Layout.line_of(self, address: Int) -> Int {
  claim result == address.floor_div(@line_size)

  address >> @line_size.trailing_zeros()
}

// Returns an access's first line, and the one after its last. The plain replay works these out for
// itself, since it's what the faster ones are checked against.
pub inline fn Layout.lines_of(self, access: Access) -> (Int, Int) {
  start = @addresses[access.block] + access.offset
  (@line_of(start), @line_of(start + access.size - 1) + 1)
}

type PoolOwner = unmoved | everyone | label(LabelId) | label_and_thread(LabelId, Int)

// The blocks that stay at real addresses get slots in a pool before the shared one. It's left out
// of the heap, and they don't use them.
fn shared_pool_of(trace: Trace) -> Int { Int(trace.has_real_addresses) }

// Where the simulated heap begins. Its blocks are aligned from there.
pub fn origin_of(trace: Trace) -> Int {
  if trace.has_real_addresses { address_limit } else { 0 }
}

// A pool that a fix adds, as whole lines. The heap has them in the order of their first requests.
pub data SeparatePool { fix: Fix, first_request: Int, start: Int, size: Int, alignment: Alignment }

// Every block is aligned and inside the heap, and no two overlap that are ever live together.
pub spec fn Layout.is_sound_for(self, trace: Trace) -> Bool {
  @addresses.size == trace.blocks.size
    and (every block, address in @addresses {
      is_multiple(offset_of(address, trace), request_at(trace, block).alignment)
        and 0 <= address <= @end - room_for(trace, block)
    })
    and every a, at_a in @addresses {
      every b, at_b in @addresses {
        if coexist(trace.heap_events, a, b) {
          at_a + room_for(trace, a) <= at_b or at_b + room_for(trace, b) <= at_a
        }
      }
    }
}

spec fn offset_of(address: Int, trace: Trace) -> Int {
  if address >= origin_of(trace) { address - origin_of(trace) } else { address }
}

// Each block is as aligned as it asked to be, up to a line. That's all that a diagnosis needs.
pub spec fn Layout.is_aligned_for(self, trace: Trace) -> Bool {
  @addresses.size == trace.blocks.size and every block, address in @addresses {
    is_multiple(address, min(request_at(trace, block).alignment, @line_size))
  }
}

// The block has a real address, and its label has no fix.
pub spec fn stays(trace: Trace, fixes: [Fix], block: Int) -> Bool {
  require 0 <= block < trace.blocks.size

  trace.has_real_addresses and not is_fixed(request_at(trace, block).label, fixes)
}

spec fn is_fixed(label: Int, fixes: [Fix]) -> Bool {
  any fix in fixes { fix.label == label }
}

// A block that stays is at its recorded address, and every other is in the simulated heap.
pub spec fn Layout.moves_only(self, fixes: [Fix], trace: Trace) -> Bool {
  @addresses.size == trace.blocks.size and every block, address in @addresses {
    if stays(trace, fixes, block) {
      trace.addresses.get(block) == address
    } else {
      address >= origin_of(trace)
    }
  }
}

// Some block that stays has a byte on the line at some time.
spec fn is_kept(trace: Trace, line_size: LineSize, fixes: [Fix], line: Int) -> Bool {
  any block in 0..trace.blocks.size {
    stays(trace, fixes, block) and coverage.covers(trace, block, line, line_size)
  }
}

pub spec fn unmoved_lines(trace: Trace, line_size: LineSize, fixes: [Fix]) -> Int {
  opaque

  range_list(0, address_limit / line_size).count(line => is_kept(trace, line_size, fixes, line))
}

// Two blocks that need different numbers of lines never share a byte, even at different times.
pub spec fn Layout.keeps_lengths_apart(self, trace: Trace) -> Bool {
  @addresses.size == trace.blocks.size and every a, at_a in @addresses {
    every b, at_b in @addresses {
      length_of(request_at(trace, a).size, @line_size)
          == length_of(request_at(trace, b).size, @line_size)
        or at_a + room_for(trace, a) <= at_b
        or at_b + room_for(trace, b) <= at_a
    }
  }
}

// The fewest lines that hold a block of this size.
pub spec fn length_of(size: Int, line_size: LineSize) -> Int {
  opaque

  max(size, 1).ceil_div(line_size)
}

pub spec fn request_at(trace: Trace, block: Int) -> Request {
  require 0 <= block < trace.blocks.size

  trace.requests[trace.blocks[block].request]
}

// A block of no bytes still takes one.
pub spec fn room_for(trace: Trace, block: Int) -> Int {
  require 0 <= block < trace.blocks.size

  max(request_at(trace, block).size, 1)
}

pub spec fn coexist(events: [HeapEvent], a: Int, b: Int) -> Bool {
  opaque

  a != b
    and any time in 0..events.size + 1 { is_live(events[..time], a) and is_live(events[..time], b) }
}

// A label may be in at most one of the fixes, and their order makes no difference.
pub fn lay_out(trace: Trace, line_size: LineSize, fixes: [Fix]) -> Layout {
  claim result.is_sound_for(trace) and result.line_size == line_size
  claim trace.has_real_addresses or result.keeps_lengths_apart(trace)
  claim result.moves_only(fixes, trace)

  // Its size is that of the lines that stay in use, and of the simulated heap.
  claim result.heap_size
    == line_size * unmoved_lines(trace, line_size, fixes) + result.end - origin_of(trace)

  // At no time does a block that stays have a byte on a line of one that has moved.
  claim every a, at_a in result.addresses {
    every b, at_b in result.addresses {
      if stays(trace, fixes, a) and not stays(trace, fixes, b) {
        (at_a + room_for(trace, a) - 1).floor_div(line_size) < at_b.floor_div(line_size)
      }
    }
  } by {
    the_new_heap_has_its_own_lines(at_a + room_for(trace, a) - 1, at_b, line_size)
  }

  (layout, _) = lay_out_with_pools(trace, line_size, fixes)
  layout
}

pub fn lay_out_with_pools(
  trace: Trace,
  line_size: LineSize,
  fixes: [Fix],
) -> (Layout, List<SeparatePool>) {
  claim result.0.is_sound_for(trace) and result.0.line_size == line_size
  claim trace.has_real_addresses or result.0.keeps_lengths_apart(trace)
  claim result.0.moves_only(fixes, trace)
  claim result.0.heap_size
    == line_size * unmoved_lines(trace, line_size, fixes) + result.0.end - origin_of(trace)

  (classes, class_of_request, first_requests) = classify(trace, line_size, fixes)
  var slots = Allocator.new(classes, first_requests.size)

  // These start as offsets in a pool, since its start depends on the sizes of those before it.
  var addresses = find_offsets(trace, class_of_request, edit slots)
  spec offsets = addresses
  (origin, shared_pool) = (origin_of(trace), shared_pool_of(trace))
  pools = slots.pools[shared_pool..]
  (starts, pools_size) = join_pools(pools, line_size)
  for id, block in trace.blocks {
    invariant addresses.size == offsets.size and every at, address in addresses {
      if at < id {
        is_placed(trace, class_of_request, slots, offsets, starts, at, address)
      } else {
        address == offsets[at]
      }
    }

    pool = slots.classes[class_of_request[block.request]].pool - shared_pool
    addresses[id] = if pool < 0 {
      trace.addresses[id]
    } else {
      origin + starts[pool] + addresses[id]
    }
  }

  var separate = List<SeparatePool>()
  for at in 1..starts.size {
    (Pool { size, alignment }, first_request) =
      (in_whole_lines(pools[at], line_size), first_requests[shared_pool + at])
    fix = fixes.first_where(fix => fix.label == trace.requests[first_request].label)
      else panic("a separate pool comes from a fix")
    separate.push(SeparatePool { fix, first_request, start: origin + starts[at], size, alignment })
  }

  heap_size = unmoved_size(trace, line_size, fixes) + pools_size
  layout = Layout { line_size, addresses, end: origin + pools_size, heap_size }
  proof slots_make_a_sound_layout(trace, class_of_request, slots, offsets, starts, layout)
  (layout, separate)
}

// Returns the bytes of the lines that a block at a real address covers at any time.
fn unmoved_size(trace: Trace, line_size: LineSize, fixes: [Fix]) -> Int {
  claim result == line_size * unmoved_lines(trace, line_size, fixes)

  if not trace.has_real_addresses { return 0 }
  var is_left = List.filled(trace.labels.size, true)
  for at, fix in fixes {
    invariant is_left.size == trace.labels.size
      and every label, left in is_left { left != is_fixed(label, fixes[..at]) }

    is_left[fix.label] = false
  }

  spans = coverage.spans_of(trace, line_size, is_left)
  prove every line in 0..address_limit / line_size {
    coverage.have_line(spans, line) == is_kept(trace, line_size, fixes, line)
  }

  line_size * coverage.count_lines(spans)
}

// Returns each block's offset in its pool.
fn find_offsets(trace: Trace, class_of_request: [Int], edit slots: Allocator) -> List<Int> {
  require class_of_request.size == trace.requests.size
  claim slots.classes == old slots.classes
  claim have_own_slots(trace, class_of_request, slots, result)

  spec events = trace.heap_events
  var offsets = List.filled(trace.blocks.size, 0)
  for now, event in trace.heap_events {
    invariant offsets.size == trace.blocks.size and slots.classes == old slots.classes
    invariant every id in 0..offsets.size {
      slot = slot_of(trace, class_of_request, offsets, id)
      (if id < allocation_count(events[..now]) { slots.made.has(slot) })
        and if is_live(events[..now], id) { slots.in_use.has(slot) }
    }

    invariant every time in 0..now + 1 {
      share_no_slot(trace, class_of_request, offsets, events[..time])
    }

    spec before = offsets
    proof traces.one_more_event(events, now)
    match event {
      :allocate(block) =>
        offsets[block] = slots.acquire(class_of_request[trace.blocks[block].request])
      :free(block) => slots.release(Slot {
        class: class_of_request[trace.blocks[block].request],
        offset: offsets[block],
      })
    }

    prove every time in 0..now + 1 {
      share_no_slot(trace, class_of_request, offsets, events[..time])
    } by {
      prove share_no_slot(trace, class_of_request, before, events[..time])
      traces.live_blocks_are_counted(events, time, now)
    }

    prove share_no_slot(trace, class_of_request, offsets, events[..now + 1]) by {
      prove share_no_slot(trace, class_of_request, before, events[..now])
    }
  }

  offsets
}

// Returns where each pool starts, and the size of the heap. The first is the shared pool.
fn join_pools(pools: [Pool], line_size: LineSize) -> (List<Int>, Int) {
  claim are_joined(pools, result.0, result.1) and result.1 >= 0

  var heap = copy pools[0], starts: List<Int> = [0]
  for at in 1..pools.size {
    pool = in_whole_lines(pools[at], line_size)
    start = heap.grow(pool.size, pool.alignment)
    proof smaller_alignment_divides(start, pools[at].alignment, pool.alignment)
    starts.push(start)
  }

  (starts, heap.size)
}

// A separate pool takes whole lines, so that it shares none with another pool.
fn in_whole_lines(pool: Pool, line_size: LineSize) -> Pool {
  Pool { size: pool.size.round_up(line_size), alignment: max(pool.alignment, line_size) }
}

// Returns the slot classes, the index of each request's class, and each pool's first request.
// Doing this for each request keeps hashing out of the loop over the blocks.
fn classify(
  trace: Trace,
  line_size: LineSize,
  fixes: [Fix],
) -> (List<SlotClass>, List<Int>, List<Int>) {
  claim suit(result.0, result.1, trace.requests, line_size)
  claim leave_out_the_unfixed(result.0, result.1, trace.requests, trace, fixes)

  remedies = Map.of(fixes, fix => (fix.label, fix.remedy))
  if remedies.size != fixes.size { panic("a label has two fixes") }

  var pool_ids = Map<PoolOwner, Int>()
  if trace.has_real_addresses { pool_ids[:unmoved] = 0 }
  pool_ids[:everyone] = shared_pool_of(trace)
  var class_ids = Map<SlotClass, Int>()
  var class_of_request = List<Int>()
  var first_requests = List.filled(pool_ids.size, 0)
  for id, request in trace.requests {
    invariant suit(
      class_ids.entry_list().map(entry => entry.key),
      class_of_request,
      trace.requests[..id],
      line_size,
    )
    invariant every at, entry in class_ids.entry_list() { entry.value == at }
    invariant leave_out_the_unfixed(
      class_ids.entry_list().map(entry => entry.key),
      class_of_request,
      trace.requests[..id],
      trace,
      fixes,
    )
    invariant pool_ids.size > 0 and pool_ids.has(:unmoved) == trace.has_real_addresses
    invariant every owner, pool in pool_ids {
      pool >= 0 and (pool < shared_pool_of(trace)) == (owner is :unmoved)
    }

    remedy = remedies.get(request.label)
    prove (remedy is not none) == is_fixed(request.label, fixes)
    pool = copy pool_ids.get_or_insert(pool_owner(trace, request, remedy), pool_ids.size)
    if pool == first_requests.size { first_requests.push(id) }

    // An empty block still gets an address of its own, as it does from malloc.
    unit = if remedy == :pad { line_size } else { 1 }
    class = SlotClass {
      pool,
      size: max(request.size, 1).round_up(unit),
      alignment: max(request.alignment, unit),
    }

    prove length_of(class.size, line_size) == length_of(request.size, line_size)
    class_of_request.push(class_ids.get_or_insert(class, class_ids.size))
  }

  (class_ids.keys(), class_of_request, first_requests)
}

fn pool_owner(trace: Trace, request: Request, remedy: Remedy?) -> PoolOwner {
  match remedy {
    none if trace.has_real_addresses => :unmoved
    none | some(:pad) => :everyone
    some(:pool) => :label(request.label)
    some(:thread_pools) => :label_and_thread(request.label, request.thread)
  }
}
