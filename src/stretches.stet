// A full replay for traces whose accesses span many lines. The heap is cut wherever an access
// begins or ends. Each line between two cuts gets the same visits, so one stands for that stretch.
import ./accesses { Access, Chunk, accesses_in }
import ./heap { Layout }
import ./history { Visit, change_count, holder_after, visit_by, visits_by }
import ./line_table
import ./ownership { Action, Holder, Meaning, is_change, next_meaning }
import ./replay { all_visits, full_replay, line_visits }
import ./traces { Trace }

// What these cost at most, in a plain replay's visits to a listed line.
const access_cost = 64
const cut_cost = 256
const stretch_cost = 8

// A plain replay keeps the lines that aren't listed in a Map.
const unlisted_line_cost = 32

// Returns how many cuts there can be before a plain replay is quicker, or none if it always is.
pub fn max_cuts(trace: Trace, layout: Layout) -> i128? {
  unlisted = max(layout.line_count() - line_table.max_listed_lines(trace), 0)
  least = access_cost * trace.access_count

  // This is quick, and only errs by the small accesses, and by those that were dropped as quiet.
  large_bytes = trace.chunks.sum(chunk => chunk.large.sum(access => i128(access.size)))
  if plain_cost(large_bytes / layout.line_size, unlisted) < least { return none }

  bytes = trace.chunks.sum(chunk => chunk.packed.sum(packed => i128(chunk.unpack(packed).size)))
  cost = plain_cost(bytes / layout.line_size, unlisted)
  if cost < least { return none }
  min(cost / cut_cost, i128(layout.line_count() / stretch_cost) + unlisted)
}

fn plain_cost(visits: i128, unlisted_lines: Int) -> i128 {
  visits + unlisted_line_cost * min(visits, unlisted_lines)
}

// Returns none if that takes more than `limit` cuts.
pub fn count_changes(trace: Trace, layout: Layout, limit: i128) -> Int? {
  claim if result is some(changes) { changes == full_replay(trace, layout) }

  cuts = try find_cuts(trace, layout, limit)
  var stretches = Stretches { holders: List.filled(cuts.size, Holder.nobody()), cuts }
  for at, chunk in trace.chunks {
    invariant stretches.visits == all_visits(accesses_in(trace.chunks[..at]), layout)

    stretches.add_chunk(chunk, layout)
  }

  stretches.changes
}

fn find_cuts(trace: Trace, layout: Layout, limit: i128) -> List<Int>? {
  claim if result is some(sorted) { sorted.is_sorted() }

  var cuts = Set<Int>()
  for chunk in trace.chunks {
    for packed in chunk.packed {
      (first, end) = layout.lines_of(chunk.unpack(packed))
      cuts.add(first)
      cuts.add(end)
      if cuts.size > limit { return none }
    }
  }

  var in_order = cuts.keys()
  in_order.sort_by_int(cut => cut)
  in_order
}

// `holders[n]` is the holder of each line in `cuts[n]..cuts[n + 1]`.
type Stretches {
  cuts: List<Int>,
  holders: List<Holder>,
  changes: Int = 0,
  visits: ProofOnly<List<Visit>> = proof_only([]),
}
  claim @cuts.is_sorted() and @holders.size == @cuts.size
  claim @changes == change_count(@visits)
  claim every at in 0..@cuts.size - 1 {
    all_have(@holders[at].meaning(), @visits, @cuts[at], @cuts[at + 1])
  }

spec fn all_have(held: Meaning, visits: [Visit], first: Int, end: Int) -> Bool {
  every line in first..end { holder_after(visits, line) == held }
}

fn Stretches.add_chunk(edit self, chunk: Chunk, layout: Layout) {
  claim @visits == old @visits + all_visits(chunk.accesses(), layout)

  for packed in chunk.packed { @add(chunk.unpack(packed), layout) }
}

inline fn Stretches.add(edit self, access: Access, layout: Layout) {
  claim @visits == old @visits + line_visits(access, layout)

  (first, end) = layout.lines_of(access)
  var at = @cuts.partition_point(cut => cut < first)
  if @cuts[at] != first { panic("an access begins at a cut") }
  while @cuts[at] != end {
    invariant @cuts == old @cuts and 0 <= at < @cuts.size and first <= @cuts[at]
    invariant @visits == old @visits + visits_by(access.action.bits, first, @cuts[at])

    @visit(at, access.action)
    at += 1
  }
}

inline fn Stretches.visit(edit self, at: Int, action: Action) {
  claim @cuts == old @cuts and 0 <= at < @cuts.size - 1
  claim @visits == old @visits + visits_by(action.bits, @cuts[at], @cuts[at + 1])

  (first, end) = (@cuts[at], @cuts[at + 1])
  proof lines_change_together(@visits, @holders[at].meaning(), action.bits, first, end)
  @changes += if @holders[at].apply(action) { end - first } else { 0 }
  @visits = proof_only(@visits + visits_by(action.bits, first, end))
}

// An action does the same to each of some lines that have one holder, and nothing to the others.
proof fn lines_change_together(
  earlier: [Visit],
  held: Meaning,
  action_bits: Int,
  first: Int,
  end: Int,
) {
  require Int.min_value() <= first <= end <= Int.max_value()
  require all_have(held, earlier, first, end)

  spec later = earlier + visits_by(action_bits, first, end)
  spec last = visit_by(action_bits, end - 1)

  decreases end - first

  claim change_count(later)
    == change_count(earlier)
      + if is_change(held, last.thread, last.is_write) { end - first } else { 0 }
  claim every line: Int {
    holder_after(later, line)
      == if first <= line < end {
        next_meaning(held, last.thread, last.is_write)
      } else {
        holder_after(earlier, line)
      }
  }

  if first < end {
    lines_change_together(earlier, held, action_bits, first, end - 1)
    prove later == earlier + visits_by(action_bits, first, end - 1) + [last]
  }
}
