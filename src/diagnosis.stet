// Works out why each ownership change happened, and which blocks are to blame.
//
// A change begins a turn, which lasts until the line's next change. The ownership rule is also
// applied to each block's part of the line, and to each byte, as if those were lines themselves.
// If one of them changes its owner at any time in the turn, then the line would have had to move
// wherever the other blocks were. Judging only the turn's first access would blame a private block
// that's written just before a shared one.
import ./accesses { each_access }
import ./heap { Layout }
import ./line_table { LineTable }
import ./ownership { Action, Holder, ThreadId }
import ./replay
import ./traces { BlockId, LabelId, Trace }

pub type Cause =
  | placement   // Separate blocks share the line.
  | same_block  // The threads use different bytes of one block.
  | same_bytes

pub data Party { block: BlockId, thread: ThreadId }

// The placement changes between two blocks, which can share only one line. `first` was allocated
// before `second`, and the threads are those of their first change.
pub data Fight { first: Party, second: Party, line_address: Int, changes: Int }

pub data Diagnosis {
  changes: [Int; 3] = [0; 3],  // by Cause
  fights: Map<(BlockId, BlockId), Fight> = Map(),
}

pub fn Diagnosis.count(self, cause: Cause) -> Int { @changes[Int(cause)] }

pub fn Diagnosis.total(self) -> Int { @changes.sum() }

// Returns the labels that took part in placement changes, and in how many, with the worst first.
// A tie goes to the label that's earlier in the trace.
pub fn Diagnosis.blame(self, trace: Trace) -> List<(LabelId, Int)> {
  var blamed = Map<LabelId, Int>()
  for _, fight in @fights {
    (first, second) = (trace.label_of(fight.first.block), trace.label_of(fight.second.block))
    blamed.get_or_insert(first, 0) += fight.changes
    if second != first { blamed.get_or_insert(second, 0) += fight.changes }
  }

  blamed
    .map((label, changes) => (label, changes))
    .sorted_by(((label, changes)) => (-changes, label))
}

// What the accesses of a turn have shown so far.
type Turn { taker: Party, loser: Party, has_block_conflict: Bool, has_byte_conflict: Bool }

fn Turn.cause(self) -> Cause {
  claim (result is :same_bytes) == @has_byte_conflict
  claim (result is :placement) == not (@has_byte_conflict or @has_block_conflict)

  if @has_byte_conflict {
    :same_bytes
  } else if @has_block_conflict {
    :same_block
  } else {
    :placement
  }
}

// A line whose ownership changes at least once. No other line needs this much detail.
type ContestedLine {
  address: Int,
  holder: Holder,

  // The first `line_size` items are for the bytes. The rest are for the blocks, each at the offset
  // where its part of the line begins, so a reused slot carries on from the block that was freed.
  parts: List<Holder>,
  turn: Turn? = none,
  last_access: Party? = none,
  last_by_other_thread: Party? = none,
  last_write: Party? = none,
}

pub fn diagnose(trace: Trace, layout: Layout) -> Diagnosis {
  var diagnosis = Diagnosis {}, lines = List<ContestedLine>()
  var positions = find_contested(trace, layout, edit lines)
  shift = layout.line_size.trailing_zeros()
  each_access(trace.chunks, access => {
    block_start = layout.addresses[access.block]
    start = block_start + access.offset
    end = start + access.size
    for number in (start >> shift)..=((end - 1) >> shift) {
      position = positions.at(number) else continue
      edit line = lines[position]
      if line.holder.apply(access.action) {
        diagnosis.end_turn(line)
        line.begin_turn(access.block, access.action)
      }

      line.touch(access.block, access.action, block_start, start, end)
    }
  })

  for line in lines { diagnosis.end_turn(line) }

  diagnosis
}

// Adds each contested line to `lines`, and returns a table of their positions there.
fn find_contested(
  trace: Trace,
  layout: Layout,
  edit lines: List<ContestedLine>,
) -> LineTable<u32?> {
  var positions = line_table.for_replay<u32?>(trace, layout, none)
  replay.each_touch(trace, layout, (_, number, is_change) => {
    if is_change and positions.at(number) is none {
      positions.at(number) = u32(lines.size)
      lines.push(ContestedLine {
        address: number * layout.line_size,
        holder: Holder.nobody(),
        parts: List.filled(2 * layout.line_size, Holder.nobody()),
      })
    }
  })

  positions
}

// A reader takes the line from its writer. A writer takes it from the last other thread to use it.
fn ContestedLine.begin_turn(edit self, block: BlockId, action: Action) {
  loser = if not action.is_write() {
    @last_write
  } else if @last_access?.thread != action.thread() {
    @last_access
  } else {
    @last_by_other_thread
  }

  @turn = Turn {
    taker: Party { block, thread: action.thread() },
    loser: loser else panic("a line is only taken from a thread that has used it"),
    has_block_conflict: false,
    has_byte_conflict: false,
  }
}

// Applies the part of an access to the addresses `start..end` that's in this line.
fn ContestedLine.touch(
  edit self,
  block: BlockId,
  action: Action,
  block_start: Int,
  start: Int,
  end: Int,
) {
  line_size = @parts.size / 2
  is_block_conflict = @parts[line_size + max(block_start - @address, 0)].apply(action)
  var is_byte_conflict = false
  for edit byte in @parts[max(start - @address, 0)..min(end - @address, line_size)] {
    is_byte_conflict |= byte.apply(action)
  }

  if edit @turn is some(turn) {
    turn.has_block_conflict |= is_block_conflict
    turn.has_byte_conflict |= is_byte_conflict
  }

  party = Party { block, thread: action.thread() }
  if @last_access?.thread != party.thread { @last_by_other_thread = @last_access }
  @last_access = party
  if action.is_write() { @last_write = party }
}

fn Diagnosis.end_turn(edit self, line: ContestedLine) {
  // A turn with a conflict over the same bytes is counted as that, and no block is blamed for it.
  claim if line.turn is some(turn) and turn.has_byte_conflict {
    @count(:same_bytes) == (old self).count(:same_bytes) + 1
      and @count(:placement) == (old self).count(:placement)
      and identical(@fights, old @fights)
  }

  turn = line.turn else return
  cause = turn.cause()
  @changes[Int(cause)] += 1
  if cause is not :placement { return }

  (taker, loser) = (turn.taker, turn.loser)
  (first, second) = if taker.block < loser.block { (taker, loser) } else { (loser, taker) }
  new_fight = Fight { first, second, line_address: line.address, changes: 0 }
  @fights.get_or_insert((first.block, second.block), new_fight).changes += 1
}
