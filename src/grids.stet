// Where lines, and blocks' parts of them, can begin.
import ./accesses { Access }
import ./allocator { is_multiple }
import ./heap { Layout }
import ./hot_loops { Shift }
import ./judging { Step, steps_at }
import ./regions { Region, Touch, steps_on }

// Lines and parts begin at multiples of these powers of two.
pub data Grid { line_shift: Shift, part_shift: Shift } where part_shift <= line_shift

pub inline fn Grid.line_size(self) -> Int { 1 << @line_shift }

// Returns the first line that a touch is on, and the one after its last.
pub inline fn Grid.lines_of(self, touch: Touch) -> (Int, Int) {
  claim result.0 == @line_of(touch.start) and result.1 == @line_of(touch.end - 1) + 1
  claim if 0 <= touch.start < touch.end { 0 <= result.0 < result.1 }

  (touch.start >> @line_shift, ((touch.end - 1) >> @line_shift) + 1)
}

pub spec fn Grid.suits(self, touch: Touch) -> Bool {
  max(touch.block_start, 0) <= touch.start < touch.end
    and is_multiple(touch.block_start, 1 << @part_shift)
}

pub spec fn Grid.line_of(self, address: Int) -> Int {
  opaque

  address >> @line_shift
}

pub spec fn Grid.start_of(self, line: Int) -> Int {
  opaque

  line * @line_size()
}

pub spec fn Grid.part_start(self, part: Int) -> Int {
  opaque

  part << @part_shift
}

pub proof fn line_has_its_bytes(grid: Grid, line: Int, address: Int) {
  about grid.start_of(line), grid.line_of(address)
  claim (grid.line_of(address) >= line) == (address >= grid.start_of(line))
  claim (grid.line_of(address) <= line) == (address < grid.start_of(line) + grid.line_size())
}

pub proof fn lines_start_parts(grid: Grid, line: Int) {
  require line >= 0
  claim is_multiple(line * grid.line_size(), 1 << grid.part_shift)
}

// Moving a line's bytes to another line keeps its blocks' parts aligned.
pub proof fn parts_stay_aligned(grid: Grid, block_start: Int, from: Int, to: Int) {
  spec step = 1 << grid.part_shift

  require from >= 0 and to >= 0 and is_multiple(block_start, step)

  claim is_multiple(to * grid.line_size() + (block_start - from * grid.line_size()), step)
}

pub spec fn Grid.steps(self, touches: [Touch], line: Int) -> [Step] {
  steps_on(touches, @start_of(line), @line_size())
}

pub proof fn one_more_touch(grid: Grid, earlier: [Touch], touch: Touch) {
  claim every line: Int {
    grid.steps(earlier + [touch], line)
      == if grid.line_of(touch.start) <= line <= grid.line_of(touch.end - 1) {
        grid.steps(earlier, line) + touch.steps_on(grid.start_of(line), grid.line_size())
      } else {
        grid.steps(earlier, line)
      }
  }
}

// The region is this many of the grid's lines.
pub spec fn Grid.divides(self, region: Region, layout: Layout, line_count: Int) -> Bool {
  @line_size() == layout.line_size
    and line_count >= 0
    and region.end - region.start == @start_of(line_count)
}

// The steps that these accesses make on each of a region's lines.
pub spec fn Grid.region_steps(
  self,
  all: [Access],
  layout: Layout,
  region: Region,
  line_count: Int,
) -> [List<Step>] {
  range_list(0, line_count).map(line => steps_at(all, layout, region.start + @start_of(line)))
}

pub proof fn lines_are_inside(grid: Grid, line_count: Int) {
  claim every line in 0..line_count {
    0 <= grid.start_of(line) <= grid.start_of(line_count) - grid.line_size()
  }
}
