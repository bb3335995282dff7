// Works out why each ownership change happened, and which blocks are to blame.
part proofs/diagnosis

import parallel
import ./accesses { accesses_in }
import ./allocator { is_multiple }
import ./contested { Contested }
import ./grids { Grid }
import ./heap { Layout }
import ./judging { Cause, Step, cause_count, changes_from, steps_at }
import ./ownership { ThreadId }
import ./regions { Batches, Region, Touch }
import ./squeezing
import ./traces { Alignment, BlockId, LabelId, Trace }
import ./turns { Handover, Placement, Shape, Turns }

pub data Party { block: BlockId, thread: ThreadId }

// The placement changes between two blocks on one line. Only at real addresses can they share more.
// `first` was allocated before `second`, and the line begins at `offset` from its start, which may
// be negative. The threads are those of their first change there.
pub data Fight { first: Party, second: Party, offset: Int, changes: Int }

pub fn Fight.line_address(self, layout: Layout) -> Int { layout.addresses[@first.block] + @offset }

pub data Diagnosis {
  changes: [Int; 3] = [0; 3],  // by Cause
  fights: List<Fight> = [],    // in no particular order

  // The labels that took part in placement changes, and in how many, with the worst first. A tie
  // goes to the label that's earlier in the trace.
  blame: List<(LabelId, Int)> = [],
}

pub fn Diagnosis.count(self, cause: Cause) -> Int { @changes[Int(cause)] }

pub fn Diagnosis.total(self) -> Int { @changes.sum() }

// Each cause's count is the one that judging.stet defines.
pub spec fn Diagnosis.is_of(self, trace: Trace, layout: Layout) -> Bool {
  every cause: Cause {
    @count(cause) == changes_from(cause, trace, layout, 0, layout.line_count())
  }
}

pub spec fn changes_in(fights: [Fight]) -> Int { fights.sum(fight => fight.changes) }

// The changes in the fights that a label's blocks take part in.
pub spec fn blame_for(label: Int, fights: [Fight], trace: Trace) -> Int {
  fights.sum(fight => if fight.first.has(label, trace) or fight.second.has(label, trace) {
    fight.changes
  } else {
    0
  })
}

spec fn Party.has(self, label: Int, trace: Trace) -> Bool {
  @block < trace.blocks.size and heap.request_at(trace, @block).label == label
}

// The answer is the same for any number of `cores`.
pub fn diagnose(trace: Trace, layout: Layout, cores: Int = 1) -> Diagnosis {
  proved require layout.is_sound_for(trace)
  claim result.is_of(trace, layout)

  // The fights have as many changes as placement caused, and a label is only blamed for its fights.
  claim changes_in(result.fights) == result.count(:placement)
  claim every (label, changes) in result.blame {
    changes > 0 and changes == blame_for(label, result.fights, trace)
  }

  proof heap.sound_layouts_are_aligned(layout, trace)

  // Real arenas can be any number, and any distance apart.
  if trace.has_real_addresses {
    diagnose_regions(trace, squeezing.squeeze(trace, layout), cores)
  } else {
    diagnose_regions(trace, layout, cores)
  }
}

fn diagnose_regions(trace: Trace, layout: Layout, cores: Int) -> Diagnosis {
  proved require layout.is_aligned_for(trace)
  claim result.is_of(trace, layout) and changes_in(result.fights) == result.count(:placement)
  claim every (label, changes) in result.blame {
    changes > 0 and changes == blame_for(label, result.fights, trace)
  }

  bounds = regions.divide(trace, layout, cores)
  parts = parallel.filled_by(
    bounds.size - 1,
    at => diagnose_lines(trace, layout, bounds[at], bounds[at + 1], cores),
  )
  var changes = [0; 3], fights = List<Fight>(), blamed = List.filled(trace.labels.size, 0)
  for at, part in parts {
    invariant are_true(changes, fights, blamed, trace, layout, 0, bounds[at])

    prove are_true(
      part.changes,
      part.fights,
      part.blamed,
      trace,
      layout,
      bounds[at],
      bounds[at + 1],
    )
    proof judging.ranges_add_up(trace, layout, bounds[at], bounds[at + 1])
    add_each(edit changes, part.changes)
    add_each(edit blamed, part.blamed)
    fights.extend(part.fights)
  }

  Diagnosis { changes, fights, blame: worst_first(blamed) }
}

fn add_each(edit totals: [Int], added: [Int]) {
  require added.size == totals.size
  claim every at, total in totals { total == (old totals)[at] + added[at] }

  for at, count in added { totals[at] += count }
}

fn worst_first(changes_by_label: [Int]) -> List<(LabelId, Int)> {
  claim every (label, changes) in result { changes > 0 and changes_by_label.get(label) == changes }

  List
    .filled_by(changes_by_label.size, label => (u32(label), changes_by_label[label]))
    .into_filtered(((_, changes)) => changes > 0)
    .sorted_by(((label, changes)) => (-changes, label))
}

// Every line of a region is followed if that takes no more memory than this, and a core's share of
// some bytes for each access. Otherwise a first pass finds the lines that ever change their owner.
const spare_memory = 1 << 23
const spare_memory_per_access = 16

// What's found on some lines. `blamed` has an item for each label.
type Part { changes: [Int; 3], fights: List<Fight>, blamed: List<Int> }

spec fn are_true(
  changes: [Int],
  fights: [Fight],
  blamed: [Int],
  trace: Trace,
  layout: Layout,
  first: Int,
  end: Int,
) -> Bool {
  changes.size == 3
    and blamed.size == trace.labels.size
    and (every cause: Cause {
      changes[Int(cause)] == changes_from(cause, trace, layout, first, end)
    })
    and changes_in(fights) == changes[Int(Cause.placement)]
    and every label, count in blamed { count == blame_for(label, fights, trace) }
}

fn diagnose_lines(trace: Trace, layout: Layout, first: Int, end: Int, cores: Int) -> Part {
  require 0 <= first <= end
  proved require layout.is_aligned_for(trace)
  claim are_true(result.changes, result.fights, result.blamed, trace, layout, first, end)

  region = Region.new(trace, layout, first * layout.line_size, end * layout.line_size)
  shape = Shape {
    line_size: layout.line_size,
    alignment: least_alignment(trace),
    threads: trace.threads.size,
  }

  (grid, lines) = (shape.grid(), end - first)
  proof touches_suit_the_grid(trace, layout, region, grid, first)

  memory = spare_memory + spare_memory_per_access * trace.access_count / cores
  only = if lines > memory / shape.memory_per_line() {
    contested.find(trace, layout, region, grid, lines, cores)
  } else {
    none
  }

  var turns = Turns.new(shape, only?.order.size else lines)
  var found = follow(trace, layout, region, only, edit turns, lines)
  spec steps = grid.region_steps(accesses_in(trace.chunks), layout, region, lines)
  prove every cause: Cause {
    turns.steps().sum(own => cause_count(own, cause))
      == changes_from(cause, trace, layout, first, end)
  } by {
    regions_count_their_lines(trace, layout, region, grid, first, end, cause)
    if only is some(kept) {
      prove turns.steps() == kept.order.map(line => steps[line])
      contested.other_lines_dont_count(kept, steps, cause)
    } else {
      prove turns.steps() == steps
    }
  }

  (changes, last_placements) = turns.finish()
  add_fights(edit found, last_placements, layout, region, only)
  fights = found.values()
  Part { changes, blamed: blame_labels(trace, fights), fights }
}

fn least_alignment(trace: Trace) -> Alignment {
  claim every request in trace.requests { result <= request.alignment }

  trace.requests.map(request => request.alignment).min() else 1
}

// Gives `turns` a region's touches, or `only` those on contested lines. Returns the fights so far.
fn follow(
  trace: Trace,
  layout: Layout,
  region: Region,
  only: Contested?,
  edit turns: Turns,
  _lines: Int,
) -> Map<FightKey, Fight> {
  spec grid = old turns.grid
  spec count = (old turns).line_count()
  proved require turns.touches.is_empty() and turns.blamed_count() == 0
  proved require region.has_its_blocks(trace, layout) and grid.divides(region, layout, _lines)
  proved require every touch: Touch {
    if region.holds(touch, layout) { grid.suits(touch) }
  }

  proved require if only is some(kept) { kept.grid == grid and kept.order.size == count }
  proved require every at in 0..count { 0 <= line_at(only, at) < _lines }
  claim turns.grid == grid
    and turns.line_count() == count
    and changes_in(result.values()) == turns.blamed_count()
  claim every at in 0..count {
    grid.steps(turns.touches, at) == steps_at(
      accesses_in(trace.chunks),
      layout,
      region.start + grid.start_of(line_at(only, at)),
    )
  }

  var fights = Map<FightKey, Fight>(), batches = Batches.new()
  while batches.advance(region, trace, layout) {
    invariant every at in 0..count {
      grid.steps(turns.touches, at)
        == steps_at(batches.passed(trace), layout, region.start + grid.start_of(line_at(only, at)))
    }

    proof grids.lines_are_inside(grid, _lines)
    spec earlier = turns.touches
    touches = batches.touches()
    if only is some(kept) { turns.add(kept.keep(touches)) } else { turns.add(touches) }
    prove every at in 0..count {
      grid.steps(turns.touches, at)
        == grid.steps(earlier, at) + grid.steps(touches, line_at(only, at))
    }

    add_fights(edit fights, turns.placements(), layout, region, only)
  }

  fights
}

// Which of a region's lines is followed at this position.
spec fn line_at(only: Contested?, at: Int) -> Int {
  if only is some(kept) { kept.order.get(at) else at } else { at }
}

fn blame_labels(trace: Trace, fights: [Fight]) -> List<Int> {
  claim result.size == trace.labels.size
    and every label, count in result { count == blame_for(label, fights, trace) }

  var blamed = List.filled(trace.labels.size, 0)
  for at, fight in fights {
    invariant blamed.size == trace.labels.size
      and every label, count in blamed { count == blame_for(label, fights[..at], trace) }

    (first, second) = (trace.label_of(fight.first.block), trace.label_of(fight.second.block))
    blamed[first] += fight.changes
    if second != first { blamed[second] += fight.changes }
  }

  blamed
}

// A fight's two blocks, and the position of its line.
type FightKey = (u64, Int)

fn add_fights(
  edit fights: Map<FightKey, Fight>,
  placements: [Placement],
  layout: Layout,
  region: Region,
  only: Contested?,
) {
  claim changes_in(fights.values()) == changes_in((old fights).values()) + placements.size

  for at, Placement { line, handover: Handover { taker, loser } } in placements {
    invariant changes_in(fights.values()) == changes_in((old fights).values()) + at

    blocks = (u64(min(taker.block(), loser.block())) << 32) | max(taker.block(), loser.block())
    edit fight = fights.get_or_insert_by((blocks, line), () => {
      (first, second) = if taker.block() < loser.block() { (taker, loser) } else { (loser, taker) }
      in_region = if only is some(kept) { kept.order[line] } else { line }
      Fight {
        first: Party { block: first.block(), thread: first.thread() },
        second: Party { block: second.block(), thread: second.thread() },
        offset: region.start + in_region * layout.line_size - layout.addresses[first.block()],
        changes: 0,
      }
    })

    fight.changes += 1
  }
}
