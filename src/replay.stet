// Replays a trace's accesses over a layout. It only finds where the ownership changes, and leaves
// the reasons to the diagnosis.
import ./accesses { Access, Chunk, accesses_in }
import ./heap { Layout }
import ./history { Visit, change_count, holder_after, one_more_visit, visit_by, visits_by }
import ./line_table { LineTable }
import ./ownership { Action, Holder }
import ./traces { Trace }

// An access visits each line that it has a byte on.
pub spec fn line_visits(access: Access, layout: Layout) -> [Visit] {
  start = (layout.addresses.get(access.block) else 0) + access.offset
  last = start + access.size - 1
  visits_by(
    access.action.bits,
    start.floor_div(layout.line_size),
    last.floor_div(layout.line_size) + 1,
  )
}

pub spec fn all_visits(all: [Access], layout: Layout) -> [Visit] {
  all.flat_map(access => line_visits(access, layout))
}

// This is what "a full replay" counts.
pub spec fn full_replay(trace: Trace, layout: Layout) -> Int {
  change_count(all_visits(accesses_in(trace.chunks), layout))
}

pub fn count_changes(trace: Trace, layout: Layout) -> Int {
  claim result == full_replay(trace, layout)

  var replay = Replay { holders: line_table.for_replay(trace, layout, Holder.nobody()) }
  for at, chunk in trace.chunks {
    invariant replay.visits == all_visits(accesses_in(trace.chunks[..at]), layout)

    replay.add_chunk(chunk, layout)
  }

  replay.changes
}

type Replay {
  holders: LineTable<Holder>,
  changes: Int = 0,
  visits: ProofOnly<List<Visit>> = proof_only([]),
}
  claim @changes == change_count(@visits)
  claim every line: Int {
    @holders.value(line).meaning() == holder_after(@visits, line)
  }

fn Replay.add_chunk(edit self, chunk: Chunk, layout: Layout) {
  claim @visits == old @visits + all_visits(chunk.accesses(), layout)

  for at, packed in chunk.packed {
    chunk.packed.prefetch(at + accesses.prefetch_distance)
    @add(chunk.unpack(packed), layout)
  }
}

inline fn Replay.add(edit self, access: Access, layout: Layout) {
  claim @visits == old @visits + line_visits(access, layout)

  start = layout.addresses[access.block] + access.offset
  (first, last) = (layout.line_of(start), layout.line_of(start + access.size - 1))
  for line in first..last + 1 {
    invariant @visits == old @visits + visits_by(access.action.bits, first, line)

    @visit(line, access.action)
  }
}

inline fn Replay.visit(edit self, line: Int, action: Action) {
  claim @visits == old @visits + [visit_by(action.bits, line)]

  proof one_more_visit(@visits, visit_by(action.bits, line))
  @changes += Int(@holders.at(line).apply(action))
  @visits = proof_only(@visits + [visit_by(action.bits, line)])
}

// An access visits just the lines that it has a byte on.
pub proof fn visits_its_lines(access: Access, layout: Layout, line: Int) {
  spec start = (layout.addresses.get(access.block) else 0) + access.offset
  spec visits = line_visits(access, layout)
  claim every visit in visits { visit == visit_by(access.action.bits, visit.place) }
  claim visits.has(visit_by(access.action.bits, line))
    == (start - layout.line_size < line * layout.line_size < start + access.size)

  (first, last) =
    (start.floor_div(layout.line_size), (start + access.size - 1).floor_div(layout.line_size))
  prove (line <= last) == (line * layout.line_size < start + access.size)
  prove if first <= line <= last { visits[line - first] == visit_by(access.action.bits, line) }
}

pub proof fn lines_add_up(trace: Trace, layout: Layout) {
  require layout.is_sound_for(trace)

  spec visits = all_visits(accesses_in(trace.chunks), layout)
  claim full_replay(trace, layout) == history.changes_between(visits, 0, layout.line_count())

  traces.accesses_are_inside(trace)
  prove every access in accesses_in(trace.chunks) {
    every visit in line_visits(access, layout) { 0 <= visit.place < layout.line_count() }
  }

  history.places_add_up(visits, 0, layout.line_count())
}
