// Why no two live blocks overlap at the addresses that a Reader accepts.
part of traces

// The occupant is a live block, with the bytes that it has.
spec fn is_occupant(
  occupant: Occupant,
  addresses: [Int],
  events: [HeapEvent],
  blocks: [Block],
  requests: [Request],
) -> Bool {
  is_live(events, occupant.block)
    and addresses.get(occupant.block) == occupant.start
    and occupant.end == occupant.start + room_of(occupant.block, blocks, requests)
}

spec fn has_the_live(
  occupancy: Occupancy,
  addresses: [Int],
  events: [HeapEvent],
  blocks: [Block],
  requests: [Request],
) -> Bool {
  opaque

  every occupant: Occupant {
    if is_occupant(occupant, addresses, events, blocks, requests) { occupancy.has(occupant) }
  }
}

proof fn coexisting_after(events: [HeapEvent], last: HeapEvent, a: Int, b: Int) {
  require coexist(events + [last], a, b)
  claim a != b
    and (coexist(events, a, b)
      or (last is :allocate(added)
        and ((a == added and is_live(events, b)) or (b == added and is_live(events, a)))))
}

proof fn coexisting_blocks_are_counted(events: [HeapEvent], a: Int, b: Int) {
  require are_valid(events)
  claim if coexist(events, a, b) {
    a < allocation_count(events) and b < allocation_count(events)
  }

  prove every time in 0..events.size + 1 {
    every block: Int {
      if is_live(events[..time], block) { block < allocation_count(events) }
    }
  }
}

proof fn allocating_is_sound(
  trace: Trace,
  before: Occupancy,
  after: Occupancy,
  addresses: [Int],
  blocks: [Block],
  requests: [Request],
) {
  require trace.has_real_addresses
    and has_the_live(before, trace.addresses, trace.heap_events, trace.blocks, trace.requests)
  require trace.blocks.size <= u32.max_value()
  require addresses.size == blocks.size == trace.blocks.size + 1
  require trace.addresses.is_prefix_of(addresses)
    and trace.blocks.is_prefix_of(blocks)
    and trace.requests.is_prefix_of(requests)

  spec id = u32(trace.blocks.size)
  spec end = addresses[id] + room_of(id, blocks, requests)
  spec events = trace.heap_events + [HeapEvent.allocate(id)]

  require requests.get(blocks[id].request) is some(request)
    and is_multiple(addresses[id], request.alignment)
  require 0 <= addresses[id] and end <= address_limit
  require after.has(Occupant { block: id, start: addresses[id], end })
  require every other: Occupant {
    if before.has(other) {
      after.has(other) and (other.end <= addresses[id] or end <= other.start)
    }
  }

  claim are_sound(addresses, events, blocks, requests)
  claim has_the_live(after, addresses, events, blocks, requests)

  prove every old_id in 0..id {
    room_of(old_id, blocks, requests) == room_of(old_id, trace.blocks, trace.requests)
      and addresses[old_id] == trace.addresses[old_id]
  }

  prove every live in 0..Int(id) {
    if is_live(trace.heap_events, live) {
      addresses[live] + room_of(live, blocks, requests) <= addresses[id] or end <= addresses[live]
    }
  } by {
    prove before.has(Occupant {
      block: u32(live),
      start: addresses[live],
      end: addresses[live] + room_of(live, blocks, requests),
    })
  }

  prove every a, at_a in addresses {
    every b, at_b in addresses {
      if coexist(events, a, b) {
        at_a + room_of(a, blocks, requests) <= at_b or at_b + room_of(b, blocks, requests) <= at_a
      }
    }
  } by {
    coexisting_after(trace.heap_events, :allocate(id), a, b)
    coexisting_blocks_are_counted(trace.heap_events, a, b)
  }
}

proof fn freeing_is_sound(trace: Trace, before: Occupancy, after: Occupancy, id: BlockId) {
  require trace.has_real_addresses
    and has_the_live(before, trace.addresses, trace.heap_events, trace.blocks, trace.requests)
  require id < trace.addresses.size and is_live(trace.heap_events, id)
  require every other: Occupant {
    if other.start != trace.addresses[id] and before.has(other) { after.has(other) }
  }

  spec events = trace.heap_events + [HeapEvent.free(id)]
  claim are_sound(trace.addresses, events, trace.blocks, trace.requests)
  claim has_the_live(after, trace.addresses, events, trace.blocks, trace.requests)

  prove every a in 0..trace.blocks.size {
    every b in 0..trace.blocks.size {
      if coexist(events, a, b) { coexist(trace.heap_events, a, b) }
    }
  } by {
    coexisting_after(trace.heap_events, :free(id), a, b)
  }
}

pub proof fn addresses_are_in_range(trace: Trace) {
  require trace.has_real_addresses
  claim trace.addresses.size == trace.blocks.size and every block, address in trace.addresses {
    0 <= address <= address_limit - room_of(block, trace.blocks, trace.requests)
  }
}
