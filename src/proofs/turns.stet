// Why a Turns holds what judging.stet says of each line's steps.
part of turns

// A Turns without the packing, so that one proof serves for few threads and for many.
spec data View {
  lines: List<Meaning>,
  causes: List<Cause?>,
  parts: List<Meaning>,
  entrants: List<Int>,
  shelf: Shelf,
  is_small: Bool,
  bytes: List<Meaning>,
  tally: Tally,
  grid: Grid,
}

spec fn small_view(
  lines: [Line],
  parts: [Holder],
  shelf: Shelf,
  rows: [Row],
  tally: Tally,
  grid: Grid,
) -> View {
  View {
    lines: lines.map(line => line.holder.as_small().meaning()),
    causes: lines.map(line => cause_of(line.evidence)),
    parts: parts.map(part => part.as_small().meaning()),
    entrants: lines.map(line => line.entrant),
    shelf,
    is_small: true,
    bytes: range_list(0, row_size * rows.size).map(byte => holder_in(rows, byte)),
    tally,
    grid,
  }
}

spec fn holder_in(rows: [Row], byte: Int) -> Meaning {
  if 0 <= byte < row_size * rows.size {
    rows[byte / row_size][byte % row_size].meaning()
  } else {
    :nobody
  }
}

spec fn large_view(
  lines: [Line],
  parts: [Holder],
  shelf: Shelf,
  bytes: [Holder],
  tally: Tally,
  grid: Grid,
) -> View {
  View {
    lines: lines.map(line => line.holder.meaning()),
    causes: lines.map(line => cause_of(line.evidence)),
    parts: parts.map(part => part.meaning()),
    entrants: lines.map(line => line.entrant),
    shelf,
    is_small: false,
    bytes: bytes.map(byte => byte.meaning()),
    tally,
    grid,
  }
}

spec fn view_of(
  lines: [Line],
  parts: [Holder],
  shelf: Shelf,
  bytes: ByteHolders,
  tally: Tally,
  grid: Grid,
) -> View {
  match bytes {
    :small(rows, _) => small_view(lines, parts, shelf, rows, tally, grid)
    :large(holders) => large_view(lines, parts, shelf, holders, tally, grid)
  }
}

spec fn View.shelved(self, key: (Int, Int)) -> Meaning {
  holder = @shelf.get(key)
  if @is_small { holder.as_small().meaning() } else { holder.meaning() }
}

// Where the block that has this item of `parts` begins, from the start of the item's line.
spec fn block_start_of(part: Int, entrants: [Int], grid: Grid) -> Int {
  line = grid.line_of(grid.part_start(part))
  offset = grid.part_start(part) - grid.start_of(line)
  if offset == 0 { entrants.get(line) else 0 } else { offset }
}

spec fn Tally.count(self, cause: Cause) -> Int {
  match cause {
    :placement => @by_evidence[has_begun]
    :same_block => @by_evidence[has_begun + block_conflict]
    :same_bytes => @by_evidence[has_begun + byte_conflict]
      + @by_evidence[has_begun + block_conflict + byte_conflict]
  }
}

// `steps` has a list for each line.
spec fn View.follows(self, steps: [List<Step>]) -> Bool {
  opaque

  lines_follow(@lines, @causes, steps)
    and parts_follow(@parts, @entrants, @grid, steps)
    and @shelf_follows(steps)
    and bytes_follow(@bytes, @grid, steps)
    and every cause: Cause {
      @tally.count(cause) == steps.sum(own => judged_count(own, cause))
    }
}

spec fn lines_follow(lines: [Meaning], latest: [Cause?], steps: [List<Step>]) -> Bool {
  lines.size == steps.size and latest.size == steps.size and every line, own in steps {
    lines[line] == holder_of(own, :line) and latest[line] == latest_cause(own)
  }
}

spec fn parts_follow(parts: [Meaning], entrants: [Int], grid: Grid, steps: [List<Step>]) -> Bool {
  every part, held in parts {
    line = grid.line_of(grid.part_start(part))
    if 0 <= line < steps.size {
      held == holder_of(steps[line], :part(block_start_of(part, entrants, grid)))
    }
  }
}

spec fn View.shelf_follows(self, steps: [List<Step>]) -> Bool {
  @entrants.size == steps.size
    and (every entrant in @entrants { entrant <= 0 })
    and every key: (Int, Int) {
      (line, offset) = key
      if 0 <= line < steps.size and offset <= 0 {
        @shelved(key)
          == if offset == @entrants[line] { :nobody } else { holder_of(steps[line], :part(offset)) }
      }
    }
}

spec fn bytes_follow(bytes: [Meaning], grid: Grid, steps: [List<Step>]) -> Bool {
  every byte, held in bytes {
    line = grid.line_of(byte)
    if 0 <= line < steps.size {
      held == holder_of(steps[line], :byte(byte - grid.start_of(line)))
    }
  }
}

// A touch's share of one line, as positions in a View's lists.
spec data Piece { line: Int, part: Int, first: Int, end: Int, action: Action }

spec fn piece_of(touch: Touch, line: Int, grid: Grid) -> Piece {
  start = grid.start_of(line)
  Piece {
    line,
    part: max(touch.block_start, start) >> grid.part_shift,
    first: max(touch.start, start),
    end: min(touch.end, start + grid.line_size()),
    action: touch.action,
  }
}

spec fn next_cause(cause: Cause?, takes_line: Bool, takes_part: Bool, takes_byte: Bool) -> Cause? {
  so_far: Cause = if takes_line { :placement } else { try cause }
  if takes_byte {
    :same_bytes
  } else if so_far is :placement and takes_part {
    :same_block
  } else {
    so_far
  }
}

spec fn takes(action: Action, held: Meaning) -> Bool {
  is_change(held, action.thread(), action.is_write())
}

spec fn leaves(action: Action, held: Meaning) -> Meaning {
  next_meaning(held, action.thread(), action.is_write())
}

// The action has been applied to the items `first..end`, and to no others.
spec fn is_applied(
  action: Action,
  before: [Meaning],
  after: [Meaning],
  first: Int,
  end: Int,
) -> Bool {
  0 <= first < end <= before.size and after.size == before.size and every at, held in before {
    after[at] == if first <= at < end { leaves(action, held) } else { held }
  }
}

// What the code has to do for a piece.
spec fn View.becomes(self, next: View, piece: Piece) -> Bool {
  opaque

  Piece { line, part, first, end, action } = piece
  next.grid == @grid
    and next.entrants == @entrants
    and identical(next.shelf, @shelf)
    and next.is_small == @is_small
    and @causes.size == @lines.size
    and is_applied(action, @lines, next.lines, line, line + 1)
    and is_applied(action, @parts, next.parts, part, part + 1)
    and is_applied(action, @bytes, next.bytes, first, end)
    and next.causes
      == @causes.with_item_at(
        line,
        next_cause(
          @causes[line],
          takes(action, @lines[line]),
          takes(action, @parts[part]),
          any byte in first..end { takes(action, @bytes[byte]) },
        ),
      )
    and every cause: Cause {
      next.tally.count(cause)
        == @tally.count(cause) + Int(takes(action, @lines[line]) and @causes[line] == cause)
    }
}

// What `admit` has to do before a piece.
spec fn View.admits(self, next: View, line: Int, part: Int, offset: Int) -> Bool {
  opaque

  0 <= line < @entrants.size
    and 0 <= part < @parts.size
    and next.lines == @lines
    and next.causes == @causes
    and next.bytes == @bytes
    and next.tally == @tally
    and next.grid == @grid
    and if offset > 0 or offset == @entrants[line] {
      next.parts == @parts
        and next.entrants == @entrants
        and every key: (Int, Int) { next.shelved(key) == @shelved(key) }
    } else {
      Int.min_value() <= offset
        and Int.min_value() <= @entrants[line] <= 0
        and line <= Int.max_value()
        and next.parts == @parts.with_item_at(part, @shelved((line, offset)))
        and next.entrants == @entrants.with_item_at(line, offset)
        and every key: (Int, Int) {
          if key.0 == line and key.1 == offset {
            next.shelved(key) is :nobody
          } else if key.0 == line and key.1 == @entrants[line] {
            next.shelved(key) == @parts[part]
          } else {
            next.shelved(key) == @shelved(key)
          }
        }
    }
}

proof fn admitting_adds_no_step(
  view: View,
  next: View,
  line: Int,
  part: Int,
  offset: Int,
  steps: [List<Step>],
) {
  require view.follows(steps) and view.admits(next, line, part, offset)
  require view.grid.line_of(view.grid.part_start(part)) == line
  require view.grid.part_start(part) == view.grid.start_of(line) + max(offset, 0)
  claim next.follows(steps) and next.grid == view.grid
  claim block_start_of(part, next.entrants, next.grid) == offset

  grid = view.grid
  prove every other, held in next.parts {
    at = grid.line_of(grid.part_start(other))
    if 0 <= at < steps.size {
      held == holder_of(steps[at], :part(block_start_of(other, next.entrants, grid)))
    }
  } by {
    parts_start_apart(grid, other, part)
  }
}

spec fn Piece.step(self, entrants: [Int], grid: Grid) -> Step {
  start = grid.start_of(@line)
  Step {
    first: @first - start,
    end: @end - start,
    part: block_start_of(@part, entrants, grid),
    thread: @action.thread(),
    is_write: @action.is_write(),
  }
}

spec fn Piece.is_on_its_line(self, grid: Grid) -> Bool {
  grid.line_of(grid.part_start(@part)) == @line
    and grid.start_of(@line) <= @first
    and @end <= grid.start_of(@line) + grid.line_size()
}

proof fn one_more_step(own: [Step], step: Step) {
  claim latest_cause(own + [step]) == next_cause(
    latest_cause(own),
    step.takes(:line, own),
    step.takes(:part(step.part), own),
    step.takes_a_byte(own),
  )
  claim every cause: Cause {
    judged_count(own + [step], cause)
      == judged_count(own, cause) + Int(step.takes(:line, own) and latest_cause(own) == cause)
  }
}

proof fn parts_start_apart(grid: Grid, a: Int, b: Int) {
  claim a == b or grid.part_start(a) != grid.part_start(b)
}

proof fn one_byte_is_enough(step: Step, own: [Step], offset: Int) {
  require step.first <= offset < step.end and step.takes_byte(offset, own)
  claim step.takes_a_byte(own)
}

proof fn the_same_bytes_are_taken(
  bytes: [Meaning],
  own: [Step],
  piece: Piece,
  step: Step,
  start: Int,
) {
  require 0 <= piece.first and piece.end <= bytes.size
  require step.first == piece.first - start and step.end == piece.end - start
  require step.thread == piece.action.thread() and step.is_write == piece.action.is_write()
  require every byte in piece.first..piece.end {
    bytes[byte] == holder_of(own, :byte(byte - start))
  }

  spec is_taken = any byte in piece.first..piece.end { takes(piece.action, bytes[byte]) }
  claim step.takes_a_byte(own) == is_taken

  prove every offset in step.first..step.end {
    if step.takes(:byte(offset), own) { is_taken }
  } by {
    prove takes(piece.action, bytes[start + offset])
  }

  prove every at in piece.first..piece.end {
    if takes(piece.action, bytes[at]) { step.takes_a_byte(own) }
  } by {
    one_byte_is_enough(step, own, at - start)
  }
}

proof fn a_piece_adds_its_step(view: View, next: View, piece: Piece, steps: [List<Step>]) {
  require view.follows(steps) and view.becomes(next, piece) and piece.is_on_its_line(view.grid)
  claim 0 <= piece.line < steps.size
    and next.follows(
      steps.with_item_at(piece.line, steps[piece.line] + [piece.step(view.entrants, view.grid)])
    )

  (grid, own, step) = (view.grid, steps[piece.line], piece.step(view.entrants, view.grid))
  (start, later) = (grid.start_of(piece.line), steps.with_item_at(piece.line, own + [step]))
  one_more_step(own, step)
  prove lines_follow(next.lines, next.causes, later) by {
    the_same_bytes_are_taken(view.bytes, own, piece, step, start)
  }

  prove every part, held in next.parts {
    line = grid.line_of(grid.part_start(part))
    if 0 <= line < steps.size {
      held == holder_of(later[line], :part(block_start_of(part, next.entrants, grid)))
    }
  } by {
    parts_start_apart(grid, part, piece.part)
  }

  prove every byte, held in next.bytes {
    line = grid.line_of(byte)
    if 0 <= line < steps.size {
      held == holder_of(later[line], :byte(byte - grid.start_of(line)))
    }
  }
}

// Each line's steps, once the touch has been followed over the lines before `end`.
spec fn with_touch(steps: [List<Step>], touch: Touch, end: Int, grid: Grid) -> [List<Step>] {
  opaque

  range_list(0, steps.size).map(line => if line < end {
    steps[line] + touch.steps_on(grid.start_of(line), grid.line_size())
  } else {
    steps[line]
  })
}

proof fn pieces_are_steps(touch: Touch, line: Int, entrants: [Int], grid: Grid) {
  require grid.suits(touch) and grid.line_of(touch.start) <= line <= grid.line_of(touch.end - 1)

  spec piece = piece_of(touch, line, grid)
  claim piece.is_on_its_line(grid)
  claim grid.part_start(piece.part) == max(touch.block_start, grid.start_of(line))
  claim if block_start_of(piece.part, entrants, grid) == touch.block_start - grid.start_of(line) {
    touch.steps_on(grid.start_of(line), grid.line_size()) == [piece.step(entrants, grid)]
  }

  grids.lines_start_parts(grid, line)
  prove grid.part_start(piece.part) == max(touch.block_start, grid.start_of(line))
}

proof fn one_more_line(
  view: View,
  admitted: View,
  next: View,
  steps: [List<Step>],
  touch: Touch,
  line: Int,
  grid: Grid,
) {
  require grid.suits(touch) and grid.line_of(touch.start) <= line <= grid.line_of(touch.end - 1)
  require view.grid == grid and view.follows(with_touch(steps, touch, line, grid))

  spec piece = piece_of(touch, line, grid)
  spec offset = touch.block_start - grid.start_of(line)

  require view.admits(admitted, line, piece.part, offset) and admitted.becomes(next, piece)

  claim next.follows(with_touch(steps, touch, line + 1, grid))

  before = with_touch(steps, touch, line, grid)
  pieces_are_steps(touch, line, admitted.entrants, grid)
  admitting_adds_no_step(view, admitted, line, piece.part, offset, before)
  a_piece_adds_its_step(admitted, next, piece, before)
}

// Each line's steps, once all of these touches have been followed.
spec fn by_line(touches: [Touch], count: Int, grid: Grid) -> [List<Step>] {
  opaque

  range_list(0, count).map(line => grid.steps(touches, line))
}

proof fn one_more_touch(earlier: [Touch], touches: [Touch], at: Int, count: Int, grid: Grid) {
  require 0 <= at < touches.size and count >= 0

  spec touch = touches[at]
  spec steps = by_line(earlier + touches[..at], count, grid)
  claim with_touch(steps, touch, grid.line_of(touch.start), grid) == steps
  claim with_touch(steps, touch, grid.line_of(touch.end - 1) + 1, grid)
    == by_line(earlier + touches[..at + 1], count, grid)

  prove earlier + touches[..at + 1] == earlier + touches[..at] + [touch]
}

// The masks in `follow_few_threads` find the ends of an address's line.
proof fn masks_find_the_line(grid: Grid, address: Int) {
  require 0 <= address <= Int.max_value()

  spec line = grid.line_of(address)
  spec mask = (1 << grid.line_shift) - 1
  claim line == address >> grid.line_shift
  claim address & ~mask == grid.start_of(line) and address | mask == grid.start_of(line) + mask
  claim grid.line_of(grid.start_of(line) + mask + 1) == line + 1
  claim grid.start_of(line + 1) == grid.start_of(line) + mask + 1
}

// The placement changes that have been cleared from the list.
spec fn Tally.passed_on(self) -> Int { @by_evidence[has_begun] - @placements.size }

// An action on the bytes `first..end`.
spec data Bytes { first: Int, end: Int, action: Action }

spec fn are_touched(action: Action, before: [Row], after: [Row], first: Int, end: Int) -> Bool {
  every byte in 0..row_size * before.size {
    held = holder_in(before, byte)
    holder_in(after, byte) == if first <= byte < end { leaves(action, held) } else { held }
  }
}

spec fn has_odd(conflicts: [u8; row_size]) -> Bool {
  any k in 0..row_size { conflicts[k] % 2 == 1 }
}

proof fn counts_add_up(steps: [List<Step>], cause: Cause) {
  claim steps.sum(own => cause_count(own, cause))
    == steps.sum(own => judged_count(own, cause))
      + steps.sum(own => Int(latest_cause(own) == cause))
}
