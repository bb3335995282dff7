// What each stage of a layout gives the next, and why that makes it sound.
part of heap

// Each request's class has room for it in as few lines, and is at least as aligned.
spec fn suit(
  classes: [SlotClass],
  class_of_request: [Int],
  requests: [Request],
  line_size: LineSize,
) -> Bool {
  class_of_request.size == requests.size and every id, request in requests {
    classes.get(class_of_request[id]) is some(class)
      and class.size >= request.size
      and length_of(class.size, line_size) == length_of(request.size, line_size)
      and class.alignment >= request.alignment
  }
}

// Just the requests that stay at real addresses have a class in the pool that's left out.
spec fn leave_out_the_unfixed(
  classes: [SlotClass],
  class_of_request: [Int],
  requests: [Request],
  trace: Trace,
  fixes: [Fix],
) -> Bool {
  class_of_request.size == requests.size and every id, request in requests {
    classes.get(class_of_request[id]) is some(class)
      and (class.pool < shared_pool_of(trace))
        == (trace.has_real_addresses and not is_fixed(request.label, fixes))
  }
}

spec fn slot_of(trace: Trace, class_of_request: [Int], offsets: [Int], block: Int) -> Slot {
  require class_of_request.size == trace.requests.size
  require 0 <= block < offsets.size and offsets.size == trace.blocks.size

  Slot { class: class_of_request[trace.blocks[block].request], offset: offsets[block] }
}

// No two blocks that are live after these events have the same slot.
spec fn share_no_slot(
  trace: Trace,
  class_of_request: [Int],
  offsets: [Int],
  events: [HeapEvent],
) -> Bool {
  require class_of_request.size == trace.requests.size and offsets.size == trace.blocks.size

  every a in 0..offsets.size {
    every b in 0..offsets.size {
      if a != b and is_live(events, a) and is_live(events, b) {
        slot_of(trace, class_of_request, offsets, a) != slot_of(trace, class_of_request, offsets, b)
      }
    }
  }
}

spec fn have_own_slots(
  trace: Trace,
  class_of_request: [Int],
  slots: Allocator,
  offsets: [Int],
) -> Bool {
  require class_of_request.size == trace.requests.size

  offsets.size == trace.blocks.size and every a in 0..offsets.size {
    slot = slot_of(trace, class_of_request, offsets, a)
    slots.made.has(slot) and every b in 0..offsets.size {
      if coexist(trace.heap_events, a, b) { slot != slot_of(trace, class_of_request, offsets, b) }
    }
  }
}

// The pools are aligned, inside the heap, and in order.
spec fn are_joined(pools: [Pool], starts: [Int], heap_size: Int) -> Bool {
  starts.size == pools.size and every at, pool in pools {
    is_multiple(starts[at], pool.alignment)
      and 0 <= starts[at] <= heap_size - pool.size
      and every later in at + 1..pools.size { starts[at] + pool.size <= starts[later] }
  }
}

pub proof fn smaller_alignment_divides(number: Int, small: Alignment, large: Alignment) {
  require is_multiple(number, large) and small <= large
  claim is_multiple(number, small)
}

proof fn multiples_add_up(a: Int, b: Int, step: Int) {
  require a >= 0 and b >= 0 and is_multiple(a, step) and is_multiple(b, step)
  claim is_multiple(a + b, step)
}

// `starts` begins with the shared pool's.
spec fn is_placed(
  trace: Trace,
  class_of_request: [Int],
  slots: Allocator,
  offsets: [Int],
  starts: [Int],
  block: Int,
  address: Int,
) -> Bool {
  require class_of_request.size == trace.requests.size
  require 0 <= block < offsets.size and offsets.size == trace.blocks.size

  slots.classes.get(class_of_request[trace.blocks[block].request]) is some(class)
    and if class.pool < shared_pool_of(trace) {
      trace.has_real_addresses and trace.addresses.get(block) == address
    } else {
      starts.get(class.pool - shared_pool_of(trace)) is some(start)
        and address == origin_of(trace) + start + offsets[block]
    }
}

proof fn slots_make_a_sound_layout(
  trace: Trace,
  class_of_request: [Int],
  slots: Allocator,
  offsets: [Int],
  starts: [Int],
  layout: Layout,
) {
  require suit(slots.classes, class_of_request, trace.requests, layout.line_size)
  require have_own_slots(trace, class_of_request, slots, offsets)
  require slots.pools.size >= shared_pool_of(trace) and layout.end >= origin_of(trace)
  require are_joined(slots.pools[shared_pool_of(trace)..], starts, layout.end - origin_of(trace))
  require layout.addresses.size == offsets.size and every at, address in layout.addresses {
    is_placed(trace, class_of_request, slots, offsets, starts, at, address)
  }

  claim layout.is_sound_for(trace)
  claim trace.has_real_addresses or layout.keeps_lengths_apart(trace)
  claim every block, address in layout.addresses {
    (address >= origin_of(trace))
      == (slots.classes[class_of_request[trace.blocks[block].request]].pool
        >= shared_pool_of(trace))
  }

  unfold traces.are_sound(trace.addresses, trace.heap_events, trace.blocks, trace.requests)
  prove every block, address in layout.addresses {
    is_multiple(offset_of(address, trace), request_at(trace, block).alignment)
  } by {
    slot = slot_of(trace, class_of_request, offsets, block)
    class = slots.classes[slot.class]
    if class.pool >= shared_pool_of(trace) {
      start = starts[class.pool - shared_pool_of(trace)]
      multiples_add_up(start, slot.offset, class.alignment)
      smaller_alignment_divides(
        start + slot.offset,
        request_at(trace, block).alignment,
        class.alignment,
      )
    }
  }
}

proof fn the_new_heap_has_its_own_lines(real: Int, new: Int, line_size: LineSize) {
  require real < address_limit <= new
  claim real.floor_div(line_size) < new.floor_div(line_size)
}

pub proof fn sound_layouts_are_aligned(layout: Layout, trace: Trace) {
  require layout.is_sound_for(trace)
  claim layout.is_aligned_for(trace)

  prove every block, address in layout.addresses {
    is_multiple(address, min(request_at(trace, block).alignment, layout.line_size))
  } by {
    (alignment, offset) = (request_at(trace, block).alignment, offset_of(address, trace))
    unit = min(alignment, layout.line_size)
    smaller_alignment_divides(offset, unit, alignment)
    smaller_alignment_divides(address - offset, unit, 4096)
  }
}
