// Lays a trace's blocks out in a byte heap.
//
// The heap is a shared pool at address 0, followed by any pools that the fixes ask for. A pool puts
// each block at its next aligned address, unless it has a freed slot of the same size and
// alignment, and then it reuses the latest one. Slots are never split or merged.
import ./traces { Alignment, BlockId, LabelId, Request, Trace }

// The largest is a page, which is what some systems pass between their nodes.
pub type LineSize = Int
  where 1 <= it <= 4096 and it.is_power_of_two(), "must be a power of two from 1 to 4096"

// The ways to separate a label's blocks from their neighbors.
pub type Remedy =
  | pad           // Each block is aligned to a line, and fills whole lines.
  | pool          // The label's blocks have a pool of their own.
  | thread_pools  // They have a pool for each thread that allocates them.

pub data Fix { label: LabelId, remedy: Remedy }

// `addresses` has an item for each block. `heap_size` includes all padding and alignment gaps.
pub data Layout { line_size: LineSize, addresses: List<Int>, heap_size: Int }

type PoolOwner = everyone | label(LabelId) | label_and_thread(LabelId, Int)

// A block can only reuse a slot of its own class.
type SlotClass { pool: Int, size: Int, alignment: Alignment }

type Pool { size: Int = 0, alignment: Alignment = 1 }

const shared_pool = 0

// A label may be in at most one of the fixes, and their order makes no difference.
pub fn lay_out(trace: Trace, line_size: LineSize, fixes: [Fix]) -> Layout {
  (classes, class_of_request, pool_count) = classify(trace, line_size, fixes)
  var pools = List.filled(pool_count, Pool {})
  var freed = List.filled(classes.size, List<Int>())

  // These start as offsets in a pool, since its start depends on the sizes of those before it.
  var addresses = List.filled(trace.blocks.size, 0)
  for event in trace.heap_events {
    match event {
      :allocate(block) => {
        class = class_of_request[trace.blocks[block].request]
        slot = classes[class]
        addresses[block] = freed[class].pop() else pools[slot.pool].grow(slot.size, slot.alignment)
      }
      :free(block) => freed[class_of_request[trace.blocks[block].request]].push(addresses[block])
    }
  }

  // A separate pool takes whole lines, so that it shares none with another pool.
  var heap = copy pools[shared_pool], starts: List<Int> = [0]
  for pool in pools[shared_pool + 1..] {
    starts.push(heap.grow(pool.size.round_up(line_size), max(pool.alignment, line_size)))
  }

  for id, block in trace.blocks {
    addresses[id] += starts[classes[class_of_request[block.request]].pool]
  }

  Layout { line_size, addresses, heap_size: heap.size }
}

// Adds a slot at the end, and returns its offset.
fn Pool.grow(edit self, size: Int, alignment: Alignment) -> Int {
  claim result % alignment == 0 and old @size <= result < old @size + alignment
  claim @size == result + size

  offset = @size.round_up(alignment)
  @size = offset + size
  @alignment = max(@alignment, alignment)
  offset
}

// Returns the slot classes, the index of each request's class, and the number of pools. Doing this
// for each request keeps hashing out of the loop over the blocks.
fn classify(trace: Trace, line_size: LineSize, fixes: [Fix]) -> (List<SlotClass>, List<Int>, Int) {
  remedies = Map.of(fixes, fix => (fix.label, fix.remedy))
  if remedies.size != fixes.size { panic("a label has two fixes") }

  var pool_ids = Map.of_pairs([(PoolOwner.everyone, shared_pool)])
  var class_ids = Map<SlotClass, Int>(), class_of_request = List<Int>()
  for request in trace.requests {
    remedy = remedies.get(request.label)
    pool = copy pool_ids.get_or_insert(pool_owner(request, remedy), pool_ids.size)

    // An empty block still gets an address of its own, as it does from malloc.
    unit = if remedy == :pad { line_size } else { 1 }
    class = SlotClass {
      pool,
      size: max(request.size, 1).round_up(unit),
      alignment: max(request.alignment, unit),
    }

    class_of_request.push(class_ids.get_or_insert(class, class_ids.size))
  }

  (class_ids.keys(), class_of_request, pool_ids.size)
}

fn pool_owner(request: Request, remedy: Remedy?) -> PoolOwner {
  match remedy {
    none | some(:pad) => :everyone
    some(:pool) => :label(request.label)
    some(:thread_pools) => :label_and_thread(request.label, request.thread)
  }
}
