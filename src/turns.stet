// Follows the turns on some lines, to find the cause of each change there.
//
// A change begins a turn, which lasts until the line's next change. The ownership rule is also
// applied to each block's part of the line, and to each byte, as if those were lines themselves.
// If one of them changes its owner at any time in the turn, then the line would have had to move
// wherever the other blocks were. Judging only the turn's first access would blame a private block
// that's written just before a shared one.
import masks
import ./heap { LineSize }
import ./ownership { Action, Holder, SmallHolder, SmallRule, SmallRules, ThreadId }
import ./regions { Touch }
import ./traces { Alignment, BlockId }

pub type Cause =
  | placement   // Separate blocks share the line.
  | same_block  // The threads use different bytes of one block.
  | same_bytes

// What the accesses of a turn have shown so far, as a union of these bits.
type Evidence = u32 where it < 8

const has_begun: Evidence = 1
const block_conflict: Evidence = 2
const byte_conflict: Evidence = 4

// Returns none for the time before a line's first change.
fn cause_of(evidence: Evidence) -> Cause? {
  claim (result == :same_bytes) == (evidence & has_begun != 0 and evidence & byte_conflict != 0)
  claim (result == :placement) == (evidence == has_begun)

  if evidence & has_begun == 0 {
    none
  } else if evidence & byte_conflict != 0 {
    :same_bytes
  } else if evidence & block_conflict != 0 {
    :same_block
  } else {
    :placement
  }
}

// A block and an action in one word, or 0 before there has been one.
pub type Use = distinct u64

inline fn Use.of(touch: Touch) -> Use { Use((u64(touch.block) << 32) | touch.action.bits) }
inline fn Use.has_thread_of(self, other: Use) -> Bool { u32.wrap(u64(self) ^ u64(other)) < 2 }
inline fn Use.is_write(self) -> Bool { u64(self) & 1 == 1 }
pub inline fn Use.block(self) -> BlockId { u32(u64(self) >> 32) }
pub fn Use.thread(self) -> ThreadId { Action.from_bits(u32.wrap(u64(self))).thread() }

// The two sides of a change.
pub data Handover { taker: Use = Use(0), loser: Use = Use(0) }

type Line {
  holder: Holder = Holder.nobody(),
  evidence: Evidence = 0,
  turn: Handover = Handover {},
  last_access: Use = Use(0),
  last_by_other_thread: Use = Use(0),
  last_write: Use = Use(0),
}

// The turns that have ended, and the latest of them that placement caused.
type Tally { by_evidence: [Int; 8] = [0; 8], placements: List<Handover> = [] }

inline fn Tally.end_turn(edit self, line: Line) {
  // A turn with a conflict over the same bytes is counted as that, and no block is blamed for it.
  claim if line.evidence & has_begun != 0 and line.evidence & byte_conflict != 0 {
    cause_of(line.evidence) == :same_bytes
      and @by_evidence[line.evidence] == old @by_evidence[line.evidence] + 1
      and @placements == old @placements
  }

  @by_evidence[line.evidence] += 1
  if line.evidence == has_begun { @placements.push(line.turn) }
}

// The bytes' holders are updated this many at a time.
const row_size = 16

type ByteHolders = small(List<[SmallHolder; row_size]>, SmallRules) | large(List<Holder>)

// Some lines, whose addresses begin at 0.
pub type Turns {
  lines: List<Line>,
  line_shift: Shift,

  // Each block's part of a line has the item for the address where it begins, so a reused slot
  // carries on from the block that was freed.
  parts: List<Holder>,
  part_shift: Shift,
  bytes: ByteHolders,
  tally: Tally = Tally {},
}

type Shift = Int where 0 <= it < 32

// No block is less aligned than `alignment`.
pub data Shape { line_size: LineSize, alignment: Alignment, threads: Int }

fn Shape.part_size(self) -> Int { min(@alignment, @line_size) }
fn Shape.has_few_threads(self) -> Bool { @threads <= ownership.max_small_threads }

pub fn Shape.memory_per_line(self) -> Int {
  48 + 4 * @line_size / @part_size() + @line_size * if @has_few_threads() { 1 } else { 4 }
}

pub fn Turns.new(shape: Shape, line_count: Int) -> Turns {
  size = line_count * shape.line_size
  Turns {
    lines: List.filled(line_count, Line {}),
    line_shift: shape.line_size.trailing_zeros(),
    parts: List.filled(size / shape.part_size(), Holder.nobody()),
    part_shift: shape.part_size().trailing_zeros(),
    bytes: if shape.has_few_threads() {
      :small(
        List.filled(size.ceil_div(row_size), [SmallHolder.nobody(); row_size]),
        SmallRules.new(shape.threads),
      )
    } else {
      :large(List.filled(size, Holder.nobody()))
    },
  }
}

pub fn Turns.add(edit self, touches: [Touch]) {
  @tally.placements.clear()
  match edit @bytes {
    :small(rows, rules) => follow_few_threads(
      edit @lines,
      @line_shift,
      edit @parts,
      @part_shift,
      edit rows,
      rules,
      touches,
      edit @tally,
    )
    :large(bytes) => follow_many_threads(
      edit @lines,
      @line_shift,
      edit @parts,
      @part_shift,
      edit bytes,
      touches,
      edit @tally,
    )
  }
}

// Returns the changes that the latest touches have shown to be caused by placement.
pub fn Turns.placements(self) -> [Handover] { @tally.placements }

// `row_masks[n]` has 0xff in each of its first n bytes.
const row_masks: List<[u8; row_size]> = List.filled_by(row_size + 1, count => {
  var mask = [u8(0); row_size]
  mask[..count].fill(0xff)
  mask
})

const prefetch_distance = 12

simd fn follow_few_threads(
  edit lines: [Line],
  line_shift: Shift,
  edit parts: [Holder],
  part_shift: Shift,
  edit rows: [[SmallHolder; row_size]],
  rules: SmallRules,
  touches: [Touch],
  edit tally: Tally,
) {
  line_mask = (1 << line_shift) - 1
  for at, touch in touches {
    if touches.get(at + prefetch_distance) is some(soon) {
      rows.prefetch(soon.start >> 4)
      lines.prefetch(soon.start >> line_shift)
      parts.prefetch(soon.start >> part_shift)
    }

    rule = rules.at(touch.action.bits)
    var start = touch.start
    loop {
      end = min(start | line_mask, touch.end - 1)
      edit line = lines[start >> line_shift]
      line.add(Use.of(touch), rule.apply_wide(edit line.holder), edit tally)
      part = max(touch.block_start, start & ~line_mask) >> part_shift
      line.evidence |= block_conflict * u32(rule.apply_wide(edit parts[part]))
      line.evidence |= byte_conflict * u32(touch_rows(edit rows, start, end, rule))
      if end == touch.end - 1 { break }
      start = end + 1
    }
  }
}

// Applies an action to the bytes `first..=last`, and returns whether any changed its owner.
inline fn touch_rows(
  edit rows: [[SmallHolder; row_size]],
  first: Int,
  last: Int,
  rule: SmallRule,
) -> Bool {
  var position = first >> 4, skipped = row_masks[first & 15], conflicts = [u8(0); row_size]
  while position != last >> 4 {
    touch_row(edit rows[position], rule, skipped, [0xff; row_size], edit conflicts)
    (position, skipped) = (position + 1, [0; row_size])
  }

  touch_row(edit rows[position], rule, skipped, row_masks[(last & 15) + 1], edit conflicts)
  masks.bitmask_x16(k => conflicts[k] & 1 != 0) != 0
}

inline fn touch_row(
  edit row: [SmallHolder; row_size],
  rule: SmallRule,
  skipped: [u8; row_size],
  reached: [u8; row_size],
  edit conflicts: [u8; row_size],
) {
  var holders = row
  for k in 0..row_size {
    conflicts[k] |= holders[k].apply_masked(rule.action[k], rule.taken[k], reached[k] & ~skipped[k])
  }

  row = holders
}

simd fn follow_many_threads(
  edit lines: [Line],
  line_shift: Shift,
  edit parts: [Holder],
  part_shift: Shift,
  edit bytes: [Holder],
  touches: [Touch],
  edit tally: Tally,
) {
  for touch in touches {
    for number in (touch.start >> line_shift)..=((touch.end - 1) >> line_shift) {
      (line_start, line_end) = (number << line_shift, (number + 1) << line_shift)
      edit line = lines[number]
      line.add(Use.of(touch), line.holder.apply(touch.action), edit tally)
      edit part = parts[max(touch.block_start, line_start) >> part_shift]
      if part.apply(touch.action) { line.evidence |= block_conflict }

      var has_conflict = false
      for edit byte in bytes[max(touch.start, line_start)..min(touch.end, line_end)] {
        has_conflict |= byte.apply(touch.action)
      }

      if has_conflict { line.evidence |= byte_conflict }
    }
  }
}

// A reader takes the line from its writer. A writer takes it from the last other thread to use it.
inline fn Line.add(edit self, use: Use, is_change: Bool, edit tally: Tally) {
  (last, before_last, last_write) = (@last_access, @last_by_other_thread, @last_write)
  other = if last.has_thread_of(use) { before_last } else { last }
  (@last_access, @last_by_other_thread) = (use, other)
  @last_write = if use.is_write() { use } else { last_write }
  if is_change {
    tally.end_turn(self)
    @turn = Handover { taker: use, loser: if use.is_write() { other } else { last_write } }
    @evidence = has_begun
  }
}

// Ends each line's last turn. Returns the changes by Cause, and the rest of those that placement
// caused.
pub fn Turns.finish(take self) -> ([Int; 3], List<Handover>) {
  var tally = Tally { by_evidence: @tally.by_evidence }, changes = [0; 3]
  for line in @lines { tally.end_turn(line) }

  for evidence, count in tally.by_evidence {
    if cause_of(u8(evidence)) is some(cause) { changes[Int(cause)] += count }
  }

  (changes, take tally.placements)
}
