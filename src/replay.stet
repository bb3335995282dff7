// Replays a trace's accesses over a layout. It only finds where the ownership changes, and leaves
// the reasons to the diagnosis.
import ./accesses { each_access }
import ./heap { Layout }
import ./line_table
import ./ownership { Holder }
import ./traces { Trace }

pub fn count_changes(trace: Trace, layout: Layout) -> Int {
  shift = layout.line_size.trailing_zeros()
  var holders = line_table.for_replay(trace, layout, Holder.nobody()), changes = 0
  each_access(trace.chunks, access => {
    start = layout.addresses[access.block] + access.offset
    for line in (start >> shift)..=((start + access.size - 1) >> shift) {
      changes += Int(holders.at(line).apply(access.action))
    }
  })

  changes
}
