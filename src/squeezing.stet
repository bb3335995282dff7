// Closes the gaps between the parts of a heap that accesses reach, so that a huge heap which is
// barely touched can be replayed as quickly as any other.
part proofs/squeezing

import ./accesses { Access, accesses_in }
import ./allocator { is_multiple }
import ./heap { Layout }
import ./history { Visit, change_count, holder_after, visit_by, visits_by }
import ./judging { Cause, cause_count, changes_from, steps_at, steps_by }
import ./replay { all_visits, full_replay, line_visits }
import ./traces { BlockId, Trace }

// The result only suits a replay or a diagnosis, since its blocks overlap wherever they aren't
// touched.
pub fn squeeze(trace: Trace, layout: Layout) -> Layout {
  require layout.addresses.size == trace.blocks.size
  claim full_replay(trace, result) == full_replay(trace, layout)
  claim if layout.is_sound_for(trace) { result.is_aligned_for(trace) }
  claim if layout.is_sound_for(trace) {
    every cause: Cause {
      changes_from(cause, trace, result, 0, result.line_count())
        == changes_from(cause, trace, layout, 0, layout.line_count())
    }
  }

  reaches = trace.reaches()
  (skips, lines) = find_skips(touched_in_order(reaches, layout), reaches, layout)
  addresses = List.filled_by(reaches.size, block => {
    if reaches[block] > 0 { layout.addresses[block] - skips[block] * layout.line_size } else { 0 }
  })

  end = lines * layout.line_size
  squeezed = Layout { line_size: layout.line_size, addresses, end, heap_size: end }
  proof moving_changes_no_count(
    accesses_in(trace.chunks),
    Move { layout, reaches, skips },
    squeezed,
  )
  prove if layout.is_sound_for(trace) { squeezed.is_aligned_for(trace) } by {
    moving_keeps_blocks_aligned(trace, Move { layout, reaches, skips }, squeezed)
  }

  prove every cause: Cause {
    if layout.is_sound_for(trace) {
      changes_from(cause, trace, squeezed, 0, squeezed.line_count())
        == changes_from(cause, trace, layout, 0, layout.line_count())
    }
  } by {
    prove squeezed.line_count() == lines
    moving_changes_no_cause(trace, Move { layout, reaches, skips }, squeezed, cause)
  }

  squeezed
}

fn touched_in_order(reaches: [Int], layout: Layout) -> List<BlockId> {
  require reaches.size == layout.addresses.size
  claim are_in_order(result, reaches, layout)

  var order = List<BlockId>()
  for block, reach in reaches {
    invariant every done in 0..block {
      reaches[done] <= 0 or any listed in order { listed == done }
    }

    if reach > 0 { order.push(u32(block)) }
  }

  order.sort_by_int(block => layout.line_of(layout.addresses[block]))
  order
}

// Returns how many idle lines there are before each touched block, and how many lines aren't idle.
fn find_skips(order: [BlockId], reaches: [Int], layout: Layout) -> (List<Int>, Int) {
  proved require are_in_order(order, reaches, layout)
  claim Move { layout, reaches, skips: result.0 }.keeps_lines_apart()
  claim Move { layout, reaches, skips: result.0 }.fits_in(result.1)

  var skips = List.filled(reaches.size, 0), end = 0, skipped = 0
  spec var run_start = 0
  for at, block in order {
    spec move = Move { layout, reaches, skips }

    invariant every a in order[..at] {
      every b in order[..at] { move.keeps_apart(a, b) }
    }

    invariant 0 <= skipped <= end
      and every done in order[..at] { move.first(done) < 0 or move.skip(done) <= move.first(done) }

    invariant at == 0 or skipped == 0 or skipped <= run_start
    invariant at > 0 or skipped == 0
    invariant at == 0 or run_start <= move.first(order[at - 1])
    invariant every done in order[..at] {
      move.is_before(done, end, skipped)
        and (skips[done] == skipped or move.is_before(done, run_start, skipped))
    }

    address = layout.addresses[block]
    (first, last) = (layout.line_of(address), layout.line_of(address + reaches[block] - 1))
    prove first == move.first(block) and last == move.last(block) and first <= last
    skipped += max(first - end, 0)
    end = max(end, last + 1)
    skips[block] = skipped
    spec run_start = first
  }

  (skips, end - skipped)
}
