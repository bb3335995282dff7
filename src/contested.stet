// Finds the lines of a region whose ownership changes at least once. No other line needs any
// detail.
part proofs/contested

import ./accesses { accesses_in }
import ./grids { Grid }
import ./heap { Layout }
import ./judging { Cause, Step, cause_count, holder_of, latest_cause }
import ./line_table { LineTable }
import ./ownership { Holder }
import ./regions { Batches, Region, Touch, steps_on }
import ./traces { Trace }

pub type Contested {
  lines: LineTable<LineState>,
  pub readonly grid: Grid,
  pub readonly order: List<Int> = [],
  pub readonly touches: ProofOnly<List<Touch>> = proof_only([]),
}
  claim are_numbered(@lines, @order)
  claim every line: Int { @lines.value(line).follows(@grid.steps(@touches, line)) }

// A contested line's `number` is its position among them plus 1, and any other's is 0.
type LineState { holder: Holder = Holder.nobody(), number: u32 = 0 }

spec fn LineState.follows(self, steps: [Step]) -> Bool {
  @holder.meaning() == holder_of(steps, :line) and (@number == 0) == (latest_cause(steps) is none)
}

spec fn are_numbered(lines: LineTable<LineState>, order: [Int]) -> Bool {
  (every at, line in order { lines.value(line).number == at + 1 }) and every line: Int {
    lines.value(line).number == 0 or order.get(lines.value(line).number - 1) == line
  }
}

// `order` has each of these lines that ever changes its owner, once, and no line outside them.
pub spec fn Contested.covers(self, steps: [List<Step>]) -> Bool {
  (every at, line in @order {
    0 <= line < steps.size and every earlier in 0..at { @order[earlier] != line }
  }) and every line, own in steps { @order.has(line) or latest_cause(own) is none }
}

pub fn find(
  trace: Trace,
  layout: Layout,
  region: Region,
  grid: Grid,
  line_count: Int,
  cores: Int,
) -> Contested {
  proved require region.has_its_blocks(trace, layout) and grid.divides(region, layout, line_count)
  claim result.grid == grid
    and result.covers(grid.region_steps(accesses_in(trace.chunks), layout, region, line_count))

  listed = min(line_count, line_table.max_listed_lines(trace) / cores)
  var found = Contested { lines: line_table.new(listed, LineState {}), grid }
  var batches = Batches.new()
  while batches.advance(region, trace, layout) {
    invariant found.grid == grid and every line in found.order { 0 <= line < line_count }
    invariant every line in 0..line_count {
      grid.steps(found.touches, line)
        == judging.steps_at(batches.passed(trace), layout, region.start + grid.start_of(line))
    }

    proof grids.lines_are_inside(grid, line_count)
    spec earlier = found.touches
    touches = batches.touches()
    for at, touch in touches {
      invariant found.touches == earlier + touches[..at]

      found.add(touch)
    }
  }

  prove every line in 0..line_count {
    found.order.has(line) or latest_cause(grid.steps(found.touches, line)) is none
  } by {
    prove found.lines.value(line).follows(grid.steps(found.touches, line))
  }

  found
}

inline fn Contested.add(edit self, touch: Touch) {
  proved require 0 <= touch.start < touch.end
  claim @grid == old @grid and @touches == old @touches + [touch]
  claim every line in @order {
    (old @order).has(line) or 0 <= line <= @grid.line_of(touch.end - 1)
  }

  (first, end) = @grid.lines_of(touch)
  proof grids.one_more_touch(@grid, @touches, touch)
  for number in first..end {
    invariant are_numbered(@lines, @order)
    invariant every line in @order { (old @order).has(line) or first <= line < end }
    invariant every line: Int {
      if line < number {
        @lines.value(line).follows(@grid.steps(@touches + [touch], line))
      } else {
        @lines.value(line).follows(@grid.steps(@touches, line))
      }
    }

    spec own = @grid.steps(@touches, number)
    spec added = touch.steps_on(@grid.start_of(number), @grid.line_size())
    prove @lines.value(number).follows(own) and added.size == 1
    edit state = @lines.at(number)
    if state.holder.apply(touch.action) & (state.number == 0) {
      @order.push(number)
      state.number = u32(@order.size)
    }

    prove @lines.value(number).follows(own + [added[0]])
  }

  @touches = proof_only(@touches + [touch])
}

// Returns the parts of the touches that are on contested lines, with the addresses that they would
// have if those were the only lines.
pub fn Contested.keep(self, touches: [Touch]) -> List<Touch> {
  proved require every touch in touches { @grid.suits(touch) }
  claim every touch in result { @grid.suits(touch) }
  claim every at, line in @order { @grid.steps(result, at) == @grid.steps(touches, line) }

  var kept = List<Touch>()
  for done, touch in touches {
    invariant every piece in kept { @grid.suits(piece) }
    invariant every at, line in @order {
      @grid.steps(kept, at) == @grid.steps(touches[..done], line)
    }

    prove touches[..done + 1] == touches[..done] + [touch]
    proof grids.one_more_touch(@grid, touches[..done], touch)
    (first, end) = @grid.lines_of(touch)
    for from in first..end {
      invariant every piece in kept { @grid.suits(piece) }
      invariant every at, line in @order {
        @grid.steps(kept, at)
          == if line < from {
            @grid.steps(touches[..done + 1], line)
          } else {
            @grid.steps(touches[..done], line)
          }
      }

      number = Int(@lines.get(from).number)
      if number == 0 { continue }
      moved = move(touch, from, number - 1, @grid)
      proof grids.one_more_touch(@grid, kept, moved)
      prove @order[number - 1] == from
      kept.push(moved)
    }
  }

  kept
}

// Returns the part of a touch that's on one line, as it would be on another.
inline fn move(touch: Touch, from_line: Int, to_line: Int, grid: Grid) -> Touch {
  proved require grid.suits(touch) and to_line >= 0 and from_line >= 0
  proved require grid.line_of(touch.start) <= from_line <= grid.line_of(touch.end - 1)
  claim grid.suits(result)
    and grid.line_of(result.start) == to_line
    and grid.line_of(result.end - 1) == to_line
  claim result.steps_on(grid.start_of(to_line), grid.line_size())
    == touch.steps_on(grid.start_of(from_line), grid.line_size())

  (from, to) = (from_line * grid.line_size(), to_line * grid.line_size())
  prove from == grid.start_of(from_line) and to == grid.start_of(to_line)
  Touch {
    ..touch,
    start: to + max(touch.start - from, 0),
    end: to + min(touch.end - from, grid.line_size()),
    block_start: to + (touch.block_start - from),
  }
}
