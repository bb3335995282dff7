// Follows the turns on some lines, to find the cause of each change there.
//
// A change begins a turn, which lasts until the line's next change. The ownership rule is also
// applied to each block's part of the line, and to each byte, as if those were lines themselves.
// If one of them changes its owner at any time in the turn, then the line would have had to move
// wherever the other blocks were. Judging only the turn's first access would blame a private block
// that's written just before a shared one.
part proofs/turns

import masks
import ./allocator { is_multiple }
import ./judging { Cause, Step, Unit, cause_count, holder_of, judged_count, latest_cause }
import ./grids { Grid }
import ./heap { LineSize }
import ./ownership {
  Action, Holder, Meaning, SmallHolder, SmallRule, SmallRules, ThreadId, is_change, next_meaning,
}
import ./regions { Touch, steps_on }
import ./shelves { Shelf }
import ./traces { Alignment, BlockId }

// What the accesses of a turn have shown so far, as a union of these bits.
type Evidence = u32 where it < 8

const has_begun: Evidence = 1
const block_conflict: Evidence = 2
const byte_conflict: Evidence = 4

// Returns none for the time before a line's first change.
fn cause_of(evidence: Evidence) -> Cause? {
  claim (result == :same_bytes) == (evidence & has_begun != 0 and evidence & byte_conflict != 0)
  claim (result == :placement) == (evidence == has_begun)

  if evidence & has_begun == 0 {
    none
  } else if evidence & byte_conflict != 0 {
    :same_bytes
  } else if evidence & block_conflict != 0 {
    :same_block
  } else {
    :placement
  }
}

// A block and an action in one word, or 0 before there has been one.
pub type Use = distinct u64

inline fn Use.of(touch: Touch) -> Use { Use((u64(touch.block) << 32) | touch.action.bits) }
inline fn Use.has_thread_of(self, other: Use) -> Bool { u32.wrap(u64(self) ^ u64(other)) < 2 }
inline fn Use.is_write(self) -> Bool { u64(self) & 1 == 1 }
pub inline fn Use.block(self) -> BlockId { u32(u64(self) >> 32) }
pub fn Use.thread(self) -> ThreadId { Action.from_bits(u32.wrap(u64(self))).thread() }

// The two sides of a change.
pub data Handover { taker: Use = Use(0), loser: Use = Use(0) }

// A change that placement caused, and the position of its line.
pub data Placement { line: Int, handover: Handover }

type Line {
  holder: Holder = Holder.nobody(),
  evidence: Evidence = 0,
  turn: Handover = Handover {},
  last_access: Use = Use(0),
  last_by_other_thread: Use = Use(0),
  last_write: Use = Use(0),

  // Where the latest block to cover the line's first byte begins, from that byte.
  entrant: Int where it <= 0 = 0,
}

// The turns that have ended, and the latest of them that placement caused.
type Tally { by_evidence: [Int; 8] = [0; 8], placements: List<Placement> = [] }

inline fn Tally.end_turn(edit self, number: Int, line: Line) {
  // A turn with a conflict over the same bytes is counted as that, and no block is blamed for it.
  claim if line.evidence & has_begun != 0 and line.evidence & byte_conflict != 0 {
    cause_of(line.evidence) == :same_bytes
      and @by_evidence[line.evidence] == old @by_evidence[line.evidence] + 1
      and @placements == old @placements
  }

  claim @passed_on() == (old self).passed_on() and every cause: Cause {
    @count(cause) == (old self).count(cause) + Int(cause_of(line.evidence) == cause)
  }

  @by_evidence[line.evidence] += 1
  if line.evidence == has_begun {
    @placements.push(Placement { line: number, handover: line.turn })
  }
}

// The bytes' holders are updated this many at a time.
const row_size = 16

type Row = [SmallHolder; row_size]
type ByteHolders = small(List<Row>, SmallRules) | large(List<Holder>)

// Some lines, whose addresses begin at 0.
pub type Turns {
  lines: List<Line>,

  // Each block's part of a line has the item for the address where it begins, so a reused slot
  // carries on from the block that was freed. The item for a line's first byte is its entrant's.
  parts: List<Holder>,
  shelf: Shelf,  // the parts of earlier entrants
  bytes: ByteHolders,
  tally: Tally = Tally {},
  pub readonly grid: Grid,
  pub readonly touches: ProofOnly<List<Touch>> = proof_only([]),
}
  claim view_of(@lines, @parts, @shelf, @bytes, @tally, @grid)
    .follows(by_line(@touches, @lines.size, @grid))

pub spec fn Turns.line_count(self) -> Int { @lines.size }

pub spec fn Turns.steps(self) -> [List<Step>] { by_line(@touches, @lines.size, @grid) }

// How many changes `placements` has had in all.
pub spec fn Turns.blamed_count(self) -> Int { @tally.by_evidence[has_begun] }

// No block is less aligned than `alignment`.
pub data Shape { line_size: LineSize, alignment: Alignment, threads: Int }

fn Shape.part_size(self) -> Int { min(@alignment, @line_size) }

pub fn Shape.grid(self) -> Grid {
  claim result.line_size() == @line_size and 1 << result.part_shift <= @alignment

  Grid { line_shift: @line_size.trailing_zeros(), part_shift: @part_size().trailing_zeros() }
}

fn Shape.has_few_threads(self) -> Bool { @threads <= ownership.max_small_threads }

pub fn Shape.memory_per_line(self) -> Int {
  56 + 4 * @line_size / @part_size() + @line_size * if @has_few_threads() { 1 } else { 4 }
}

pub fn Turns.new(shape: Shape, line_count: Int) -> Turns {
  claim result.touches.is_empty()
    and result.blamed_count() == 0
    and result.line_count() == line_count
  claim result.grid == shape.grid()

  size = line_count * shape.line_size
  Turns {
    lines: List.filled(line_count, Line {}),
    parts: List.filled(size / shape.part_size(), Holder.nobody()),
    shelf: Shelf.new(shape.grid().line_shift),
    bytes: if shape.has_few_threads() {
      :small(
        List.filled(size.ceil_div(row_size), [SmallHolder.nobody(); row_size]),
        SmallRules.new(shape.threads),
      )
    } else {
      :large(List.filled(size, Holder.nobody()))
    },
    grid: shape.grid(),
  }
}

pub fn Turns.add(edit self, touches: [Touch]) {
  proved require every touch in touches { @grid.suits(touch) }
  claim @touches == old @touches + touches
  claim @grid == old @grid and @line_count() == (old self).line_count()
  claim @blamed_count() == (old self).blamed_count() + @placements().size

  @tally.placements.clear()
  match edit @bytes {
    :small(rows, rules) => follow_few_threads(
      edit @lines,
      edit @parts,
      edit @shelf,
      edit rows,
      edit @tally,
      @grid,
      rules,
      touches,
      @touches,
    )
    :large(bytes) => follow_many_threads(
      edit @lines,
      edit @parts,
      edit @shelf,
      edit bytes,
      edit @tally,
      @grid,
      touches,
      @touches,
    )
  }

  @touches = proof_only(@touches + touches)
}

// Returns the changes that the latest touches have shown to be caused by placement.
pub fn Turns.placements(self) -> [Placement] { @tally.placements }

// `row_masks[n]` has 0xff in each of its first n bytes.
const row_masks: List<[u8; row_size]> = List.filled_by(row_size + 1, count => {
  var mask = [u8(0); row_size]
  mask[..count].fill(0xff)
  mask
})

const are_masks_right: Bool = every count, mask in row_masks {
  every k in 0..row_size {
    mask[k] == if k < count { 0xff } else { 0 }
  }
}

spec fn is_mask(mask: [u8; row_size], count: Int) -> Bool {
  every k in 0..row_size {
    mask[k] == if k < count { 0xff } else { 0 }
  }
}

inline fn row_mask(count: Int) -> [u8; row_size] {
  claim is_mask(result, count)

  prove are_masks_right
  row_masks[count]
}

const prefetch_distance = 12

// At real addresses, blocks that begin in different places can cover a line's first byte in turn.
// This gives the line's first part to the block that begins at `offset`, if that's one of them.
inline fn admit(edit line: Line, edit part: Holder, edit shelf: Shelf, number: Int, offset: Int) {
  if (offset <= 0) & (offset != line.entrant) {
    _ = shelf.replace((number, line.entrant), part)
    part = shelf.replace((number, offset), Holder.nobody())
    line.entrant = offset
  }
}

simd fn follow_few_threads(
  edit lines: [Line],
  edit parts: [Holder],
  edit shelf: Shelf,
  edit rows: [Row],
  edit tally: Tally,
  grid: Grid,
  rules: SmallRules,
  touches: [Touch],
  earlier: ProofOnly<List<Touch>>,
) {
  proved require every touch in touches { grid.suits(touch) }
  proved require small_view(lines, parts, shelf, rows, tally, grid)
    .follows(by_line(earlier, lines.size, grid))
  claim small_view(lines, parts, shelf, rows, tally, grid)
    .follows(by_line(earlier + touches, lines.size, grid))
  claim tally.passed_on() == (old tally).passed_on()

  line_mask = (1 << grid.line_shift) - 1
  for at, touch in touches {
    spec steps = by_line(earlier + touches[..at], lines.size, grid)

    invariant small_view(lines, parts, shelf, rows, tally, grid).follows(steps)

    if touches.get(at + prefetch_distance) is some(soon) {
      rows.prefetch(soon.start >> 4)
      lines.prefetch(soon.start >> grid.line_shift)
      parts.prefetch(soon.start >> grid.part_shift)
    }

    proof one_more_touch(earlier, touches, at, lines.size, grid)
    rule = rules.at(touch.action.bits)
    var start = touch.start
    loop {
      spec view = small_view(lines, parts, shelf, rows, tally, grid)

      invariant start == max(touch.start, grid.start_of(grid.line_of(start))) and start < touch.end
      invariant view.follows(with_touch(steps, touch, grid.line_of(start), grid))

      proof masks_find_the_line(grid, start)
      (line, last) = (start >> grid.line_shift, min(start | line_mask, touch.end - 1))
      part = max(touch.block_start, start & ~line_mask) >> grid.part_shift
      offset = touch.block_start - (start & ~line_mask)
      admit(edit lines[line], edit parts[part], edit shelf, line, offset)
      spec admitted = small_view(lines, parts, shelf, rows, tally, grid)
      prove view.admits(admitted, line, part, offset)
      follow_small(
        edit lines,
        edit parts,
        shelf,
        edit rows,
        edit tally,
        grid,
        rule,
        touch,
        line,
        part,
        start,
        last,
      )
      proof one_more_line(
        view,
        admitted,
        small_view(lines, parts, shelf, rows, tally, grid),
        steps,
        touch,
        line,
        grid,
      )
      if last == touch.end - 1 { break }
      start = last + 1
    }
  }
}

// Follows the bytes `first..=last` of a touch, which are on one line.
inline fn follow_small(
  edit lines: [Line],
  edit parts: [Holder],
  _shelf: Shelf,
  edit rows: [Row],
  edit tally: Tally,
  _grid: Grid,
  rule: SmallRule,
  touch: Touch,
  number: Int,
  part: Int,
  first: Int,
  last: Int,
) {
  proved require rule.action[0] == touch.action.bits and 0 <= first <= last
  claim small_view(old lines, old parts, _shelf, old rows, old tally, _grid)
    .becomes(small_view(lines, parts, _shelf, rows, tally, _grid), Piece {
      line: number,
      part,
      first,
      end: last + 1,
      action: touch.action,
    })

  claim tally.passed_on() == (old tally).passed_on()

  edit line = lines[number]
  line.add(number, Use.of(touch), rule.apply_wide(edit line.holder), edit tally)
  line.note(
    rule.apply_wide(edit parts[part]),
    touch_rows(edit rows, first, last, rule, touch.action),
  )
}

// Applies an action to the bytes `first..=last`, and returns whether any changed its owner.
inline fn touch_rows(
  edit rows: [Row],
  first: Int,
  last: Int,
  rule: SmallRule,
  _action: Action,
) -> Bool {
  proved require rule.action[0] == _action.bits and 0 <= first <= last
  claim last < row_size * rows.size
  claim result == any byte in first..last + 1 { takes(_action, holder_in(old rows, byte)) }
  claim are_touched(_action, old rows, rows, first, last + 1)

  var position = first >> 4, skipped = row_mask(first & 15), conflicts = [u8(0); row_size]
  while position != last >> 4 {
    invariant are_touched(_action, old rows, rows, first, row_size * position)
    invariant has_odd(conflicts)
      == any byte in first..row_size * position { takes(_action, holder_in(old rows, byte)) }

    touch_row(
      edit rows,
      position,
      rule,
      skipped,
      [0xff; row_size],
      edit conflicts,
      proof_only(Bytes { first, end: last + 1, action: _action }),
    )
    (position, skipped) = (position + 1, [0; row_size])
  }

  touch_row(
    edit rows,
    position,
    rule,
    skipped,
    row_mask((last & 15) + 1),
    edit conflicts,
    proof_only(Bytes { first, end: last + 1, action: _action }),
  )
  any_is_odd(conflicts)
}

inline fn any_is_odd(conflicts: [u8; row_size]) -> Bool {
  claim result == has_odd(conflicts)

  masks.bitmask_x16(k => conflicts[k] & 1 != 0) != 0
}

inline fn touch_row(
  edit rows: [Row],
  position: Int,
  rule: SmallRule,
  skipped: [u8; row_size],
  reached: [u8; row_size],
  edit conflicts: [u8; row_size],
  bytes: ProofOnly<Bytes>,
) {
  spec start = row_size * position
  spec first = max(bytes.first, start)
  spec end = min(bytes.end, start + row_size)
  proved require rule.action[0] == bytes.action.bits
  proved require is_mask(skipped, bytes.first - start) and is_mask(reached, bytes.end - start)
  claim 0 <= position < rows.size and are_touched(bytes.action, old rows, rows, first, end)
  claim has_odd(conflicts)
    == (has_odd(old conflicts)
      or any byte in first..end { takes(bytes.action, holder_in(old rows, byte)) })

  var holders = rows[position]
  for k in 0..row_size {
    invariant every lane in 0..row_size {
      (held, is_done) = (rows[position][lane].meaning(), lane < k and first <= start + lane < end)
      holders[lane].meaning() == (if is_done { leaves(bytes.action, held) } else { held })
        and (conflicts[lane] % 2 == 1)
          == ((old conflicts)[lane] % 2 == 1 or (is_done and takes(bytes.action, held)))
    }

    prove reached[k] & ~skipped[k] == if first <= start + k < end { 0xff } else { 0 }
    conflicts[k] |= holders[k].apply_masked(rule.action[k], rule.taken[k], reached[k] & ~skipped[k])
  }

  prove every lane in 0..row_size {
    holder_in(rows, start + lane) == rows[position][lane].meaning()
  }

  rows[position] = holders
}

simd fn follow_many_threads(
  edit lines: [Line],
  edit parts: [Holder],
  edit shelf: Shelf,
  edit bytes: [Holder],
  edit tally: Tally,
  grid: Grid,
  touches: [Touch],
  earlier: ProofOnly<List<Touch>>,
) {
  proved require every touch in touches { grid.suits(touch) }
  proved require large_view(lines, parts, shelf, bytes, tally, grid)
    .follows(by_line(earlier, lines.size, grid))
  claim large_view(lines, parts, shelf, bytes, tally, grid)
    .follows(by_line(earlier + touches, lines.size, grid))
  claim tally.passed_on() == (old tally).passed_on()

  for at, touch in touches {
    spec steps = by_line(earlier + touches[..at], lines.size, grid)

    invariant large_view(lines, parts, shelf, bytes, tally, grid).follows(steps)

    proof one_more_touch(earlier, touches, at, lines.size, grid)
    (first, end) = grid.lines_of(touch)
    for line in first..end {
      spec view = large_view(lines, parts, shelf, bytes, tally, grid)

      invariant view.follows(with_touch(steps, touch, line, grid))

      start = line << grid.line_shift
      part = max(touch.block_start, start) >> grid.part_shift
      admit(edit lines[line], edit parts[part], edit shelf, line, touch.block_start - start)
      spec admitted = large_view(lines, parts, shelf, bytes, tally, grid)
      prove view.admits(admitted, line, part, touch.block_start - start)
      follow_large(edit lines, edit parts, shelf, edit bytes, edit tally, grid, touch, line)
      proof one_more_line(
        view,
        admitted,
        large_view(lines, parts, shelf, bytes, tally, grid),
        steps,
        touch,
        line,
        grid,
      )
    }
  }
}

inline fn follow_large(
  edit lines: [Line],
  edit parts: [Holder],
  _shelf: Shelf,
  edit bytes: [Holder],
  edit tally: Tally,
  grid: Grid,
  touch: Touch,
  number: Int,
) {
  proved require touch.start < touch.end
    and grid.line_of(touch.start) <= number <= grid.line_of(touch.end - 1)
  claim large_view(old lines, old parts, _shelf, old bytes, old tally, grid)
    .becomes(large_view(lines, parts, _shelf, bytes, tally, grid), piece_of(touch, number, grid))
  claim tally.passed_on() == (old tally).passed_on()

  (start, end) = (number << grid.line_shift, (number + 1) << grid.line_shift)
  prove start == grid.start_of(number) and end == start + grid.line_size()
  edit line = lines[number]
  line.add(number, Use.of(touch), line.holder.apply(touch.action), edit tally)
  line.note(
    parts[max(touch.block_start, start) >> grid.part_shift].apply(touch.action),
    touch_bytes(edit bytes, max(touch.start, start), min(touch.end, end), touch.action),
  )
}

// Applies an action to the bytes `first..end`, and returns whether any changed its owner.
inline fn touch_bytes(edit bytes: [Holder], first: Int, end: Int, action: Action) -> Bool {
  claim 0 <= first <= end <= bytes.size
  claim result == any at in first..end { takes(action, (old bytes)[at].meaning()) }
  claim every at, held in old bytes {
    bytes[at].meaning()
      == if first <= at < end { leaves(action, held.meaning()) } else { held.meaning() }
  }

  var has_conflict = false
  for edit byte in bytes[first..end] { has_conflict |= byte.apply(action) }

  has_conflict
}

inline fn Line.note(edit self, takes_part: Bool, takes_byte: Bool) {
  claim cause_of(@evidence) == next_cause(cause_of(old @evidence), false, takes_part, takes_byte)

  @evidence |= (block_conflict * u32(takes_part)) | (byte_conflict * u32(takes_byte))
}

// A reader takes the line from its writer. A writer takes it from the last other thread to use it.
inline fn Line.add(edit self, number: Int, use: Use, takes_line: Bool, edit tally: Tally) {
  claim @holder == old @holder and @evidence == if takes_line { has_begun } else { old @evidence }
  claim tally.passed_on() == (old tally).passed_on() and every cause: Cause {
    tally.count(cause)
      == (old tally).count(cause) + Int(takes_line and cause_of(old @evidence) == cause)
  }

  (last, before_last, last_write) = (@last_access, @last_by_other_thread, @last_write)
  other = if last.has_thread_of(use) { before_last } else { last }
  (@last_access, @last_by_other_thread) = (use, other)
  @last_write = if use.is_write() { use } else { last_write }
  if takes_line {
    tally.end_turn(number, self)
    @turn = Handover { taker: use, loser: if use.is_write() { other } else { last_write } }
    @evidence = has_begun
  }
}

// Ends each line's last turn. Returns the changes by Cause, and the rest of those that placement
// caused.
pub fn Turns.finish(take self) -> ([Int; 3], List<Placement>) {
  // Each count is what judging.stet says of the touches, and only placement's were passed on.
  claim every cause: Cause {
    result.0[Int(cause)] == @steps().sum(own => cause_count(own, cause))
  }

  claim result.0[Int(Cause.placement)] == @blamed_count() + result.1.size

  spec steps = by_line(@touches, @lines.size, @grid)
  prove steps.size == @lines.size
    and every at, line in @lines { cause_of(line.evidence) == latest_cause(steps[at]) }
  var tally = Tally { by_evidence: @tally.by_evidence }
  for done, line in @lines {
    invariant tally.passed_on() == @blamed_count() and every cause: Cause {
      tally.count(cause)
        == @tally.count(cause) + steps[..done].sum(own => Int(latest_cause(own) == cause))
    }

    tally.end_turn(done, line)
  }

  prove every cause: Cause {
    tally.count(cause) == steps.sum(own => cause_count(own, cause))
  } by {
    counts_add_up(steps, cause)
  }

  (tally.by_cause(), take tally.placements)
}

fn Tally.by_cause(self) -> [Int; 3] {
  claim every cause: Cause { result[Int(cause)] == @count(cause) }

  var changes = [0; 3]
  for evidence, count in @by_evidence {
    if cause_of(u8(evidence)) is some(cause) { changes[Int(cause)] += count }
  }

  changes
}
