// Measures the pools that fixes add. A label's pools are the same whatever is done to the other
// labels, so one layout and one replay measure a kind of pool for every label.
import parallel
import ./heap { Fix, Layout, LineSize, Remedy, SeparatePool }
import ./line_table
import ./ownership { Holder }
import ./regions { Batches, Region }
import ./traces { LabelId, Trace }
import ./zones

pub type Pools {
  by_fix: Map<Fix, List<SeparatePool>> = Map(),
  changes_by_fix: Map<Fix, Int> = Map(),
}

pub fn Pools.measure(trace: Trace, line_size: LineSize, labels: [LabelId]) -> Pools {
  // This visits each line of each access, which would take minutes for a large shared buffer.
  proved require zones.suits_probes(trace, line_size)

  // A label that only one thread allocates has the same pool either way.
  var threads = List.filled(trace.labels.size, Set<u32>())
  for request in trace.requests {
    if threads[request.label].size < 2 { threads[request.label].add(request.thread) }
  }

  plans: List<List<Fix>> = [
    labels.map(label => Fix { label, remedy: :pool }),
    labels
      .filter(label => threads[label].size > 1)
      .map(label => Fix { label, remedy: :thread_pools }),
  ]

  var pools = Pools {}
  for (pool, changes) in parallel
      .map(plans, fixes => measure_plan(trace, line_size, fixes))
      .flatten() {
    pools.add(pool, changes)
    if threads[pool.fix.label].size == 1 {
      pools.add(SeparatePool { ..pool, fix: Fix { ..pool.fix, remedy: :thread_pools } }, changes)
    }
  }

  pools
}

fn Pools.add(edit self, pool: SeparatePool, changes: Int) {
  @by_fix.get_or_insert(pool.fix, []).push(pool)
  @changes_by_fix.get_or_insert(pool.fix, 0) += changes
}

// Returns each separate pool, and the changes in it.
fn measure_plan(trace: Trace, line_size: LineSize, fixes: [Fix]) -> List<(SeparatePool, Int)> {
  if fixes.is_empty() { return [] }

  (layout, pools) = heap.lay_out_with_pools(trace, line_size, fixes)
  region = Region.new(trace, layout, pools[0].start, layout.end)
  var changes = List.filled(pools.size, 0)
  count_by_line(trace, layout, region).each_line((line, state) => {
    address = region.start + line * line_size
    if state.changes > 0 {
      changes[pools.partition_point(pool => pool.start <= address) - 1] += state.changes
    }
  })

  List.filled_by(pools.size, at => (pools[at], changes[at]))
}

type LineState { holder: Holder = Holder.nobody(), changes: Int = 0 }

fn count_by_line(trace: Trace, layout: Layout, region: Region) -> line_table.LineTable<LineState> {
  proved require region.has_its_blocks(trace, layout)

  shift = layout.line_size.trailing_zeros()
  listed = min((region.end - region.start) >> shift, line_table.max_listed_lines(trace) / 8)
  var lines = line_table.new(listed, LineState {}), batches = Batches.new()
  while batches.advance(region, trace, layout) {
    for touch in batches.touches() {
      for number in (touch.start >> shift)..=((touch.end - 1) >> shift) {
        edit line = lines.at(number)
        line.changes += Int(line.holder.apply(touch.action))
      }
    }
  }

  lines
}

// Returns the changes in the pools that the fixes add.
pub fn Pools.changes(self, fixes: [Fix]) -> Int {
  fixes.sum(fix => if fix.remedy is :pad { 0 } else { @changes_by_fix[fix] })
}

// Returns the size of the heap, given that of its shared pool.
pub fn Pools.heap_size(self, fixes: [Fix], shared_size: Int) -> Int {
  var added = List<SeparatePool>()
  for fix in fixes {
    if fix.remedy is not :pad { added.extend(@by_fix[fix]) }
  }

  added.sort_by_int(pool => pool.first_request)
  var size = shared_size
  for pool in added { size = size.round_up(pool.alignment) + pool.size }
  size
}
