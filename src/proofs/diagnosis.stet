// How a region's lines and touches relate to the heap's.
part of diagnosis

proof fn touches_suit_the_grid(
  trace: Trace,
  layout: Layout,
  region: Region,
  grid: Grid,
  first: Int,
) {
  require layout.is_aligned_for(trace)
    and grid.line_size() == layout.line_size
    and first >= 0
    and region.start == first * grid.line_size()
  require every request in trace.requests { 1 << grid.part_shift <= request.alignment }
  claim every touch: Touch {
    if region.holds(touch, layout) { grid.suits(touch) }
  } by {
    address = layout.addresses[touch.block]
    grids.parts_stay_aligned(grid, address, first, 0)
  }
}

proof fn regions_count_their_lines(
  trace: Trace,
  layout: Layout,
  region: Region,
  grid: Grid,
  first: Int,
  end: Int,
  cause: Cause,
) {
  require first <= end
    and grid.line_size() == layout.line_size
    and region.start == first * layout.line_size
  decreases end - first
  claim grid.region_steps(accesses_in(trace.chunks), layout, region, end - first)
      .sum(own => cause_count(own, cause))
    == changes_from(cause, trace, layout, first, end)

  if first < end {
    regions_count_their_lines(trace, layout, region, grid, first, end - 1, cause)
    prove region.start + grid.start_of(end - first - 1) == (end - 1) * layout.line_size
  }
}
