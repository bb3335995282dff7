// Why moving blocks by whole lines changes no count and no cause, if no two lines are joined or
// parted.
part of squeezing

spec fn first_line(block: Int, layout: Layout) -> Int {
  opaque

  (layout.addresses.get(block) else 0).floor_div(layout.line_size)
}

spec fn last_line(block: Int, reach: Int, layout: Layout) -> Int {
  opaque

  ((layout.addresses.get(block) else 0) + reach - 1).floor_div(layout.line_size)
}

spec fn are_in_order(order: [BlockId], reaches: [Int], layout: Layout) -> Bool {
  (every block, reach in reaches {
    reach <= 0 or any listed in order { listed == block }
  })
    and (every block in order { (reaches.get(block) else 0) > 0 })
    and every at, block in order {
      every later in at..order.size {
        first_line(block, layout) <= first_line(order[later], layout)
      }
    }
}

// Each block that's touched is moved down by its item of `skips`, in lines.
spec data Move { layout: Layout, reaches: List<Int>, skips: List<Int> }

spec fn Move.reach(self, block: Int) -> Int { @reaches.get(block) else 0 }

spec fn Move.skip(self, block: Int) -> Int { @skips.get(block) else 0 }

spec fn Move.first(self, block: Int) -> Int { first_line(block, @layout) }

spec fn Move.last(self, block: Int) -> Int { last_line(block, @reach(block), @layout) }

spec fn Move.reaches_line(self, block: Int, line: Int) -> Bool {
  @reach(block) > 0 and @first(block) <= line <= @last(block)
}

// The block ends before the line, and still does once that's moved down by `skip`.
spec fn Move.is_before(self, block: Int, line: Int, skip: Int) -> Bool {
  @last(block) < line and @last(block) - @skip(block) < line - skip
}

spec fn Move.keeps_apart(self, a: Int, b: Int) -> Bool {
  @skip(a) == @skip(b) or @is_before(a, @first(b), @skip(b)) or @is_before(b, @first(a), @skip(a))
}

spec fn Move.keeps_lines_apart(self) -> Bool {
  @skips.size == @reaches.size and every a in 0..@reaches.size {
    every b in 0..@reaches.size { @reach(a) <= 0 or @reach(b) <= 0 or @keeps_apart(a, b) }
  }
}

// The touched blocks end up in this many lines.
spec fn Move.fits_in(self, lines: Int) -> Bool {
  lines >= 0 and every block, reach in @reaches {
    if reach > 0 and @first(block) >= 0 {
      @skip(block) <= @first(block) and @last(block) - @skip(block) < lines
    }
  }
}

spec fn Move.gives(self, moved: Layout) -> Bool {
  moved.line_size == @layout.line_size and every block, reach in @reaches {
    reach <= 0
      or (moved.addresses.get(block) else 0)
        == (@layout.addresses.get(block) else 0) - @skip(block) * @layout.line_size
  }
}

// The two histories have as many changes, and leave each line with the same holder.
spec fn Move.matches(self, before: [Visit], after: [Visit]) -> Bool {
  change_count(after) == change_count(before) and every block in 0..@reaches.size {
    every line in @first(block)..@last(block) + 1 {
      if @reach(block) > 0 {
        holder_after(after, line - @skip(block)) == holder_after(before, line)
      }
    }
  }
}

proof fn a_moved_visit_matches(
  move: Move,
  before: [Visit],
  after: [Visit],
  block: Int,
  visit: Visit,
) {
  require move.keeps_lines_apart() and move.matches(before, after)
  require move.reaches_line(block, visit.place)

  spec moved = Visit { ..visit, place: visit.place - move.skip(block) }
  claim move.matches(before + [visit], after + [moved])

  // The move neither joins this line to another nor parts it.
  prove every other in 0..move.reaches.size {
    every line in move.first(other)..move.last(other) + 1 {
      if move.reach(other) > 0 {
        (line - move.skip(other) == moved.place) == (line == visit.place)
      }
    }
  }
}

proof fn moved_visits_match(
  move: Move,
  before: [Visit],
  after: [Visit],
  block: Int,
  bits: Int,
  first: Int,
  end: Int,
) {
  require move.keeps_lines_apart() and move.matches(before, after)
  require move.reach(block) > 0 and move.first(block) <= first and end <= move.last(block) + 1

  spec skip = move.skip(block)

  decreases max(end - first, 0)

  claim move.matches(
    before + visits_by(bits, first, end),
    after + visits_by(bits, first - skip, end - skip),
  )

  if first < end {
    moved_visits_match(move, before, after, block, bits, first, end - 1)
    (earlier, moved) = (
      before + visits_by(bits, first, end - 1),
      after + visits_by(bits, first - skip, end - 1 - skip),
    )
    a_moved_visit_matches(move, earlier, moved, block, visit_by(bits, end - 1))
    prove before + visits_by(bits, first, end) == earlier + [visit_by(bits, end - 1)]
  }
}

proof fn moving_by_lines(address: Int, skip: Int, line_size: Int) {
  require line_size > 0
  claim (address - skip * line_size).floor_div(line_size) == address.floor_div(line_size) - skip
}

proof fn lines_are_in_order(address: Int, later: Int, line_size: Int) {
  require line_size > 0 and address <= later
  claim address.floor_div(line_size) <= later.floor_div(line_size)
}

proof fn moving_changes_no_count(given: [Access], move: Move, moved: Layout) {
  require move.keeps_lines_apart() and move.gives(moved)
  require every access in given {
    0 <= access.offset < access.offset + access.size <= move.reach(access.block)
  }

  decreases given.size

  claim move.matches(all_visits(given, move.layout), all_visits(given, moved))

  if given.last() is some(last) {
    earlier = given[..given.size - 1]
    moving_changes_no_count(earlier, move, moved)
    (line_size, skip, bits) = (moved.line_size, move.skip(last.block), last.action.bits)
    start = (move.layout.addresses.get(last.block) else 0) + last.offset
    (first, end) = (start.floor_div(line_size), (start + last.size - 1).floor_div(line_size) + 1)
    prove line_visits(last, moved) == visits_by(bits, first - skip, end - skip) by {
      moving_by_lines(start, skip, line_size)
      moving_by_lines(start + last.size - 1, skip, line_size)
    }

    prove move.first(last.block) <= first and end <= move.last(last.block) + 1 by {
      address = move.layout.addresses.get(last.block) else 0
      lines_are_in_order(address, start, line_size)
      lines_are_in_order(start + last.size - 1, address + move.reach(last.block) - 1, line_size)
    }

    moved_visits_match(
      move,
      all_visits(earlier, move.layout),
      all_visits(earlier, moved),
      last.block,
      bits,
      first,
      end,
    )
  }
}

proof fn moving_keeps_blocks_aligned(trace: Trace, move: Move, moved: Layout) {
  require move.layout.is_sound_for(trace) and move.gives(moved)
  require moved.addresses.size == move.reaches.size == trace.blocks.size
  require every block, reach in move.reaches { reach > 0 or moved.addresses[block] == 0 }
  claim moved.is_aligned_for(trace)

  heap.sound_layouts_are_aligned(move.layout, trace)
  prove every block, address in moved.addresses {
    is_multiple(address, min(heap.request_at(trace, block).alignment, moved.line_size))
  } by {
    unit = min(heap.request_at(trace, block).alignment, moved.line_size)
    whole_lines_keep_alignment(
      move.layout.addresses[block],
      move.skip(block),
      unit,
      moved.line_size,
    )
  }
}

proof fn whole_lines_keep_alignment(
  address: Int,
  skip: Int,
  unit: traces.Alignment,
  line_size: heap.LineSize,
) {
  require is_multiple(address, unit) and unit <= line_size
  claim is_multiple(address - skip * line_size, unit)
}

spec fn Move.covers(self, given: [Access]) -> Bool {
  every access in given {
    0 <= access.offset < access.offset + access.size <= @reach(access.block)
  }
}

// Each block is on the line `own` once it's moved just if it was on `line`, and has moved that far.
spec fn Move.takes(self, line: Int, own: Int) -> Bool {
  every block in 0..@reaches.size {
    if @reaches_line(block, line) or @reaches_line(block, own + @skip(block)) {
      own == line - @skip(block)
    }
  }
}

// An access only has steps on the lines that its block reaches.
proof fn steps_are_within_reach(access: Access, layout: Layout, reach: Int, line: Int) {
  require 0 <= access.offset < access.offset + access.size <= reach
  claim first_line(access.block, layout) <= line <= last_line(access.block, reach, layout)
    or steps_by(access, layout, line * layout.line_size).is_empty()
}

proof fn a_moved_access_keeps_its_step(
  access: Access,
  move: Move,
  moved: Layout,
  line: Int,
  own: Int,
) {
  require move.gives(moved)
    and 0 <= access.offset < access.offset + access.size <= move.reach(access.block)

  spec skip = move.skip(access.block)
  claim move.reaches_line(access.block, line)
    or steps_by(access, move.layout, line * moved.line_size).is_empty()
  claim move.reaches_line(access.block, own + skip)
    or steps_by(access, moved, own * moved.line_size).is_empty()
  claim if own == line - skip {
    steps_by(access, moved, own * moved.line_size)
      == steps_by(access, move.layout, line * moved.line_size)
  }

  steps_are_within_reach(access, move.layout, move.reach(access.block), line)
}

spec fn Move.was_used(self, line: Int) -> Bool {
  any block in 0..@reaches.size { @reaches_line(block, line) }
}

spec fn Move.is_used(self, own: Int) -> Bool {
  any block in 0..@reaches.size { @reaches_line(block, own + @skip(block)) }
}

proof fn a_moved_line_keeps_its_steps(
  given: [Access],
  move: Move,
  moved: Layout,
  line: Int,
  own: Int,
) {
  require move.gives(moved) and move.covers(given)

  spec before = steps_at(given, move.layout, line * moved.line_size)
  spec after = steps_at(given, moved, own * moved.line_size)

  decreases given.size

  claim move.was_used(line) or before.is_empty()
  claim move.is_used(own) or after.is_empty()
  claim if move.takes(line, own) { after == before }

  if given.last() is some(last) {
    a_moved_line_keeps_its_steps(given[..given.size - 1], move, moved, line, own)
    a_moved_access_keeps_its_step(last, move, moved, line, own)
  }
}

// The used lines before `end` are just those that are moved to before `own_end`.
spec fn Move.splits_at(self, end: Int, own_end: Int) -> Bool {
  every block in 0..@reaches.size {
    every line in @first(block)..@last(block) + 1 {
      if @reach(block) > 0 {
        0 <= line and @skip(block) <= line and (line < end) == (line - @skip(block) < own_end)
      }
    }
  }
}

proof fn last_used_lines_match(move: Move, line: Int, own: Int) {
  require move.keeps_lines_apart() and move.splits_at(line + 1, own + 1)
  require move.was_used(line) and move.is_used(own)
  claim move.takes(line, own) and move.splits_at(line, own)
}

// Takes the last line from either heap if it's idle, or else from both.
proof fn earlier_lines_keep_their_causes(
  trace: Trace,
  move: Move,
  moved: Layout,
  cause: Cause,
  end: Int,
  own_end: Int,
) {
  require move.keeps_lines_apart() and move.gives(moved) and move.covers(accesses_in(trace.chunks))
  require end >= 0 and own_end >= 0 and move.splits_at(end, own_end)
  decreases end + own_end
  claim changes_from(cause, trace, moved, 0, own_end)
    == changes_from(cause, trace, move.layout, 0, end)

  (line, own) = (end - 1, own_end - 1)
  a_moved_line_keeps_its_steps(accesses_in(trace.chunks), move, moved, line, own)
  if end > 0 and not move.was_used(line) {
    earlier_lines_keep_their_causes(trace, move, moved, cause, line, own_end)
  } else if own_end > 0 and not move.is_used(own) {
    earlier_lines_keep_their_causes(trace, move, moved, cause, end, own)
  } else if end > 0 and own_end > 0 {
    last_used_lines_match(move, line, own)
    earlier_lines_keep_their_causes(trace, move, moved, cause, line, own)
  } else {
    prove end == 0 and own_end == 0
  }
}

proof fn moving_changes_no_cause(trace: Trace, move: Move, moved: Layout, cause: Cause) {
  require move.layout.is_sound_for(trace) and move.reaches.size == trace.blocks.size
  require move.keeps_lines_apart() and move.gives(moved) and move.fits_in(moved.line_count())
  require move.covers(accesses_in(trace.chunks))
  require every block, reach in move.reaches { reach <= heap.room_for(trace, block) }

  spec end = move.layout.line_count()
  claim changes_from(cause, trace, moved, 0, moved.line_count())
    == changes_from(cause, trace, move.layout, 0, end)

  prove every block, reach in move.reaches {
    if reach > 0 { move.first(block) >= 0 and move.last(block) < end }
  }

  earlier_lines_keep_their_causes(trace, move, moved, cause, end, moved.line_count())
}
