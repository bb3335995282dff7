// Lays a trace's blocks out in a byte heap.
//
// The heap is a shared pool at address 0, followed by any pools that the fixes ask for. A pool puts
// each block at its next aligned address, unless it has a freed slot of the same size and
// alignment, and then it reuses the latest one. Slots are never split or merged.
import ./traces { Alignment, BlockId, LabelId, Request, Trace }

// The largest is a page, which is what some systems pass between their nodes.
pub type LineSize = Int
  where 1 <= it <= 4096 and it.is_power_of_two(), "must be a power of two from 1 to 4096"

// The ways to separate a label's blocks from their neighbors.
pub type Remedy =
  | pad           // Each block is aligned to a line, and fills whole lines.
  | pool          // The label's blocks have a pool of their own.
  | thread_pools  // They have a pool for each thread that allocates them.

pub data Fix { label: LabelId, remedy: Remedy }

// `addresses` has an item for each block. `heap_size` includes all padding and alignment gaps.
pub data Layout { line_size: LineSize, addresses: List<Int>, heap_size: Int }

pub inline fn Layout.line_of(self, address: Int) -> Int {
  claim result == address.floor_div(@line_size)

  address >> @line_size.trailing_zeros()
}

type PoolOwner = everyone | label(LabelId) | label_and_thread(LabelId, Int)

// A block can only reuse a slot of its own class.
type SlotClass { pool: Int, size: Int, alignment: Alignment }

type Pool { size: Int = 0, alignment: Alignment = 1 }

const shared_pool = 0

// A pool that a fix adds, as whole lines. The heap has them in the order of their first requests.
pub data SeparatePool { fix: Fix, first_request: Int, start: Int, size: Int, alignment: Alignment }

// A label may be in at most one of the fixes, and their order makes no difference.
pub fn lay_out(trace: Trace, line_size: LineSize, fixes: [Fix]) -> Layout {
  (layout, _) = lay_out_with_pools(trace, line_size, fixes)
  layout
}

pub fn lay_out_with_pools(
  trace: Trace,
  line_size: LineSize,
  fixes: [Fix],
) -> (Layout, List<SeparatePool>) {
  (classes, class_of_request, first_requests) = classify(trace, line_size, fixes)
  var pools = List.filled(first_requests.size, Pool {})
  var freed = List.filled(classes.size, List<Int>())

  // These start as offsets in a pool, since its start depends on the sizes of those before it.
  var addresses = List.filled(trace.blocks.size, 0)
  for event in trace.heap_events {
    match event {
      :allocate(block) => {
        class = class_of_request[trace.blocks[block].request]
        slot = classes[class]
        addresses[block] = freed[class].pop() else pools[slot.pool].grow(slot.size, slot.alignment)
      }
      :free(block) => freed[class_of_request[trace.blocks[block].request]].push(addresses[block])
    }
  }

  // A separate pool takes whole lines, so that it shares none with another pool.
  var heap = copy pools[shared_pool], starts: List<Int> = [0], separate = List<SeparatePool>()
  for at in shared_pool + 1..pools.size {
    (size, alignment) = (pools[at].size.round_up(line_size), max(pools[at].alignment, line_size))
    first_request = first_requests[at]
    fix = fixes.first_where(fix => fix.label == trace.requests[first_request].label)
      else panic("a separate pool comes from a fix")
    starts.push(heap.grow(size, alignment))
    separate.push(SeparatePool { fix, first_request, start: starts[at], size, alignment })
  }

  for id, block in trace.blocks {
    addresses[id] += starts[classes[class_of_request[block.request]].pool]
  }

  (Layout { line_size, addresses, heap_size: heap.size }, separate)
}

// Adds a slot at the end, and returns its offset.
fn Pool.grow(edit self, size: Int, alignment: Alignment) -> Int {
  claim result % alignment == 0 and old @size <= result < old @size + alignment
  claim @size == result + size

  offset = @size.round_up(alignment)
  @size = offset + size
  @alignment = max(@alignment, alignment)
  offset
}

// Returns the slot classes, the index of each request's class, and each pool's first request.
// Doing this for each request keeps hashing out of the loop over the blocks.
fn classify(
  trace: Trace,
  line_size: LineSize,
  fixes: [Fix],
) -> (List<SlotClass>, List<Int>, List<Int>) {
  remedies = Map.of(fixes, fix => (fix.label, fix.remedy))
  if remedies.size != fixes.size { panic("a label has two fixes") }

  var pool_ids = Map.of_pairs([(PoolOwner.everyone, shared_pool)])
  var class_ids = Map<SlotClass, Int>()
  var class_of_request = List<Int>()
  var first_requests: List<Int> = [0]
  for id, request in trace.requests {
    remedy = remedies.get(request.label)
    pool = copy pool_ids.get_or_insert(pool_owner(request, remedy), pool_ids.size)
    if pool == first_requests.size { first_requests.push(id) }

    // An empty block still gets an address of its own, as it does from malloc.
    unit = if remedy == :pad { line_size } else { 1 }
    class = SlotClass {
      pool,
      size: max(request.size, 1).round_up(unit),
      alignment: max(request.alignment, unit),
    }

    class_of_request.push(class_ids.get_or_insert(class, class_ids.size))
  }

  (class_ids.keys(), class_of_request, first_requests)
}

fn pool_owner(request: Request, remedy: Remedy?) -> PoolOwner {
  match remedy {
    none | some(:pad) => :everyone
    some(:pool) => :label(request.label)
    some(:thread_pools) => :label_and_thread(request.label, request.thread)
  }
}
