// Replays a trace's accesses over a layout. It only finds where the ownership changes, and leaves
// the reasons to the diagnosis.
import ./accesses { each_access }
import ./heap { Layout }
import ./line_table
import ./ownership { Holder }
import ./traces { BlockId, Trace }

pub fn count_changes(trace: Trace, layout: Layout) -> Int {
  var changes = 0
  each_touch(trace, layout, (_, _, is_change) => { changes += Int(is_change) })
  changes
}

// Calls `visit` with each access's block, each line that it touches, and whether that changed
// owner.
pub inline fn each_touch(trace: Trace, layout: Layout, visit: fn(BlockId, Int, Bool)) {
  shift = layout.line_size.trailing_zeros()
  var holders = line_table.for_replay(trace, layout, Holder.nobody())
  each_access(trace.chunks, access => {
    start = layout.addresses[access.block] + access.offset
    for line in (start >> shift)..=((start + access.size - 1) >> shift) {
      visit(access.block, line, holders.at(line).apply(access.action))
    }
  })
}
