// Follows the turns on some lines, to find the cause of each change there.
//
// A change begins a turn, which lasts until the line's next change. The ownership rule is also
// applied to each block's part of the line, and to each byte, as if those were lines themselves.
// If one of them changes its owner at any time in the turn, then the line would have had to move
// wherever the other blocks were. Judging only the turn's first access would blame a private block
// that's written just before a shared one.
import masks
import ./heap { LineSize }
import ./ownership { Action, Holder, SmallHolder, ThreadId }
import ./regions { Touch }
import ./traces { Alignment, BlockId }

pub type Cause =
  | placement   // Separate blocks share the line.
  | same_block  // The threads use different bytes of one block.
  | same_bytes

// What the accesses of a turn have shown so far, as a union of these bits.
type Evidence = u8 where it < 8

const has_begun: Evidence = 1
const block_conflict: Evidence = 2
const byte_conflict: Evidence = 4

// Returns none for the time before a line's first change.
fn cause_of(evidence: Evidence) -> Cause? {
  claim (result == :same_bytes) == (evidence & has_begun != 0 and evidence & byte_conflict != 0)
  claim (result == :placement) == (evidence == has_begun)

  if evidence & has_begun == 0 {
    none
  } else if evidence & byte_conflict != 0 {
    :same_bytes
  } else if evidence & block_conflict != 0 {
    :same_block
  } else {
    :placement
  }
}

// A block and an action in one word, or 0 before there has been one.
pub type Use = distinct u64

inline fn Use.of(touch: Touch) -> Use { Use((u64(touch.block) << 32) | touch.action.bits) }
inline fn Use.has_thread_of(self, other: Use) -> Bool { u32.wrap(u64(self) ^ u64(other)) < 2 }
pub inline fn Use.block(self) -> BlockId { u32(u64(self) >> 32) }
pub fn Use.thread(self) -> ThreadId { Action.from_bits(u32.wrap(u64(self))).thread() }

// The two sides of a change.
pub data Handover { taker: Use = Use(0), loser: Use = Use(0) }

type Line {
  holder: Holder = Holder.nobody(),
  evidence: Evidence = 0,
  turn: Handover = Handover {},
  last_access: Use = Use(0),
  last_by_other_thread: Use = Use(0),
  last_write: Use = Use(0),
}

// The turns that have ended. The first `blamed` of `placements` are those of the latest batch that
// were caused by placement.
type Tally { by_evidence: [Int; 8] = [0; 8], placements: List<Handover> = [], blamed: Size = 0 }

// If `is_over`, counts the line's turn. This has no branch, since changes can't be predicted.
inline fn Tally.end_turn(edit self, line: Line, is_over: Bool) {
  require @blamed < @placements.size

  // A turn with a conflict over the same bytes is counted as that, and no block is blamed for it.
  claim if is_over and line.evidence & has_begun != 0 and line.evidence & byte_conflict != 0 {
    cause_of(line.evidence) == :same_bytes
      and @by_evidence[line.evidence] == old @by_evidence[line.evidence] + 1
      and @blamed == old @blamed
  }

  @by_evidence[line.evidence] += Int(is_over)
  @placements[@blamed] = line.turn
  @blamed += Int(is_over & (line.evidence == has_begun))
}

// The bytes' holders are updated this many at a time.
const row_size = 16

type ByteHolders = small(List<[SmallHolder; row_size]>) | large(List<Holder>)

// Some lines, whose addresses begin at 0.
pub type Turns {
  lines: List<Line>,
  line_shift: Shift,

  // Each block's part of a line has the item for the address where it begins, so a reused slot
  // carries on from the block that was freed.
  parts: List<Holder>,
  part_shift: Shift,
  bytes: ByteHolders,
  evidence: List<Evidence> = [],  // for each touch of the latest batch
  tally: Tally = Tally {},
}

type Shift = Int where 0 <= it < 32

// No block is less aligned than `alignment`.
pub data Shape { line_size: LineSize, alignment: Alignment, threads: Int }

fn Shape.part_size(self) -> Int { min(@alignment, @line_size) }
fn Shape.has_few_threads(self) -> Bool { @threads <= ownership.max_small_threads }

pub fn Shape.memory_per_line(self) -> Int {
  48 + 4 * @line_size / @part_size() + @line_size * if @has_few_threads() { 1 } else { 4 }
}

pub fn Turns.new(shape: Shape, line_count: Int) -> Turns {
  size = line_count * shape.line_size
  Turns {
    lines: List.filled(line_count, Line {}),
    line_shift: shape.line_size.trailing_zeros(),
    parts: List.filled(size / shape.part_size(), Holder.nobody()),
    part_shift: shape.part_size().trailing_zeros(),
    bytes: if shape.has_few_threads() {
      :small(List.filled(size.ceil_div(row_size), [SmallHolder.nobody(); row_size]))
    } else {
      :large(List.filled(size, Holder.nobody()))
    },
  }
}

pub fn Turns.add(edit self, touches: [Touch]) {
  @evidence.grow_to(touches.size, 0)
  @tally.placements.grow_to(touches.size, Handover {})
  @tally.blamed = 0
  edit evidence = @evidence[..touches.size]
  match edit @bytes {
    :small(rows) => touch_rows(edit rows, touches, edit evidence, @lines, @line_shift)
    :large(bytes) => touch_bytes(edit bytes, touches, edit evidence)
  }

  touch_parts(edit @parts, @part_shift, touches, edit evidence)
  touch_lines(edit @lines, @line_shift, touches, evidence, edit @tally)
}

// Returns the changes that the latest touches have shown to be caused by placement.
pub fn Turns.placements(self) -> [Handover] { @tally.placements[..@tally.blamed] }

// `row_masks[n]` has 0xff in each of its first n bytes.
const row_masks: List<[u8; row_size]> = List.filled_by(row_size + 1, count => {
  var mask = [u8(0); row_size]
  mask[..count].fill(0xff)
  mask
})

const prefetch_distance = 16

simd fn touch_rows(
  edit rows: [[SmallHolder; row_size]],
  touches: [Touch],
  edit evidence: [Evidence],
  lines: [Line],
  line_shift: Shift,
) {
  require evidence.size == touches.size

  for at, touch in touches {
    if touches.get(at + prefetch_distance) is some(soon) { rows.prefetch(soon.start >> 4) }
    lines.prefetch(touch.start >> line_shift)

    action = u8(touch.action.bits)
    var position = touch.start >> 4, skipped = row_masks[touch.start & 15]
    var left = (touch.start & 15) + touch.size, conflicts = [u8(0); row_size]
    loop {
      reached = row_masks[min(left, row_size)]
      edit row = rows[position]
      var holders = row
      for k in 0..row_size {
        conflicts[k] |= holders[k].apply_masked(action, reached[k] & ~skipped[k])
      }

      row = holders
      if left <= row_size { break }
      (position, left, skipped) = (position + 1, left - row_size, [0; row_size])
    }

    has_conflict = masks.bitmask_x16(k => conflicts[k] & 1 != 0) != 0
    evidence[at] = if has_conflict { byte_conflict } else { 0 }
  }
}

simd fn touch_bytes(edit bytes: [Holder], touches: [Touch], edit evidence: [Evidence]) {
  for at, touch in touches {
    var has_conflict = false
    for edit byte in bytes[touch.start..][..touch.size] { has_conflict |= byte.apply(touch.action) }
    evidence[at] = if has_conflict { byte_conflict } else { 0 }
  }
}

simd fn touch_parts(
  edit parts: [Holder],
  shift: Shift,
  touches: [Touch],
  edit evidence: [Evidence],
) {
  require evidence.size == touches.size

  for at, touch in touches {
    evidence[at] |= block_conflict * u8(parts[touch.block_start >> shift].apply(touch.action))
  }
}

// A reader takes the line from its writer. A writer takes it from the last other thread to use it.
simd fn touch_lines(
  edit lines: [Line],
  shift: Shift,
  touches: [Touch],
  evidence: [Evidence],
  edit tally: Tally,
) {
  require evidence.size == touches.size

  for at, touch in touches {
    edit line = lines[touch.start >> shift]
    (taker, is_write) = (Use.of(touch), touch.action.is_write())
    is_change = line.holder.apply(touch.action)
    tally.end_turn(line, is_change)

    other =
      choose(line.last_access.has_thread_of(taker), line.last_by_other_thread, line.last_access)
    loser = choose(is_write, other, line.last_write)
    line.turn.taker = choose(is_change, taker, line.turn.taker)
    line.turn.loser = choose(is_change, loser, line.turn.loser)
    line.evidence = choose(is_change, has_begun, line.evidence) | evidence[at]
    line.last_write = choose(is_write, taker, line.last_write)
    (line.last_access, line.last_by_other_thread) = (taker, other)
  }
}

// Both values are loaded first, so this needs no branch.
inline fn choose<T: Plain>(is_first: Bool, first: T, second: T) -> T {
  if is_first { first } else { second }
}

// Ends each line's last turn. Returns the changes by Cause, and the rest of those that placement
// caused.
pub fn Turns.finish(take self) -> ([Int; 3], List<Handover>) {
  var tally = Tally { by_evidence: @tally.by_evidence }, changes = [0; 3]
  for line in @lines {
    tally.placements.grow_to(tally.blamed + 1, Handover {})
    tally.end_turn(line, true)
  }

  for evidence, count in tally.by_evidence {
    if cause_of(u8(evidence)) is some(cause) { changes[Int(cause)] += count }
  }

  tally.placements.truncate(tally.blamed)
  (changes, take tally.placements)
}
