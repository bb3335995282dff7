// What each stage of a layout gives the next, and why that makes it sound.
part of heap

// Each request's class has room for it in as few lines, and is at least as aligned.
spec fn suit(
  classes: [SlotClass],
  class_of_request: [Int],
  requests: [Request],
  line_size: LineSize,
) -> Bool {
  class_of_request.size == requests.size and every id, request in requests {
    classes.get(class_of_request[id]) is some(class)
      and class.size >= request.size
      and length_of(class.size, line_size) == length_of(request.size, line_size)
      and class.alignment >= request.alignment
  }
}

spec fn slot_of(trace: Trace, class_of_request: [Int], offsets: [Int], block: Int) -> Slot {
  require class_of_request.size == trace.requests.size
  require 0 <= block < offsets.size and offsets.size == trace.blocks.size

  Slot { class: class_of_request[trace.blocks[block].request], offset: offsets[block] }
}

// No two blocks that are live after these events have the same slot.
spec fn share_no_slot(
  trace: Trace,
  class_of_request: [Int],
  offsets: [Int],
  events: [HeapEvent],
) -> Bool {
  require class_of_request.size == trace.requests.size and offsets.size == trace.blocks.size

  every a in 0..offsets.size {
    every b in 0..offsets.size {
      if a != b and is_live(events, a) and is_live(events, b) {
        slot_of(trace, class_of_request, offsets, a) != slot_of(trace, class_of_request, offsets, b)
      }
    }
  }
}

spec fn have_own_slots(
  trace: Trace,
  class_of_request: [Int],
  slots: Allocator,
  offsets: [Int],
) -> Bool {
  require class_of_request.size == trace.requests.size

  offsets.size == trace.blocks.size and every a in 0..offsets.size {
    slot = slot_of(trace, class_of_request, offsets, a)
    slots.made.has(slot) and every b in 0..offsets.size {
      if coexist(trace.heap_events, a, b) { slot != slot_of(trace, class_of_request, offsets, b) }
    }
  }
}

// The pools are aligned, inside the heap, and in order.
spec fn are_joined(pools: [Pool], starts: [Int], heap_size: Int) -> Bool {
  starts.size == pools.size and every at, pool in pools {
    is_multiple(starts[at], pool.alignment)
      and 0 <= starts[at] <= heap_size - pool.size
      and every later in at + 1..pools.size { starts[at] + pool.size <= starts[later] }
  }
}

pub proof fn smaller_alignment_divides(number: Int, small: Alignment, large: Alignment) {
  require number >= 0 and is_multiple(number, large) and small <= large
  claim is_multiple(number, small)
}

proof fn multiples_add_up(a: Int, b: Int, step: Int) {
  require a >= 0 and b >= 0 and is_multiple(a, step) and is_multiple(b, step)
  claim is_multiple(a + b, step)
}

proof fn slots_make_a_sound_layout(
  trace: Trace,
  class_of_request: [Int],
  slots: Allocator,
  offsets: [Int],
  starts: [Int],
  layout: Layout,
) {
  require suit(slots.classes, class_of_request, trace.requests, layout.line_size)
  require have_own_slots(trace, class_of_request, slots, offsets)
  require are_joined(slots.pools, starts, layout.end)
  require layout.addresses.size == offsets.size and every at, address in layout.addresses {
    address == offsets[at] + starts[slots.classes[class_of_request[trace.blocks[at].request]].pool]
  }

  claim layout.is_sound_for(trace)
  claim layout.keeps_lengths_apart(trace)

  prove every block, address in layout.addresses {
    is_multiple(address, request_at(trace, block).alignment)
  } by {
    slot = slot_of(trace, class_of_request, offsets, block)
    class = slots.classes[slot.class]
    multiples_add_up(starts[class.pool], slot.offset, class.alignment)
    smaller_alignment_divides(address, request_at(trace, block).alignment, class.alignment)
  }
}
