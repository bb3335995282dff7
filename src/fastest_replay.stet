// Chooses the fastest way to do a full replay of a layout. They're all proved to count the same.
import ./heap { Layout }
import ./quick_replay
import ./replay { full_replay }
import ./squeezing
import ./stretches
import ./traces { Trace }

pub fn count_changes(trace: Trace, layout: Layout) -> Int {
  claim result == full_replay(trace, layout)

  if quick_replay.is_compact(trace, layout) {
    count_in(trace, layout)
  } else {
    count_in(trace, squeezing.squeeze(trace, layout))
  }
}

fn count_in(trace: Trace, layout: Layout) -> Int {
  claim result == full_replay(trace, layout)

  if stretches.max_cuts(trace, layout) is some(limit)
      and stretches.count_changes(trace, layout, limit) is some(changes) {
    changes
  } else if quick_replay.suits(trace, layout) {
    quick_replay.count_changes(trace, layout)
  } else {
    replay.count_changes(trace, layout)
  }
}
