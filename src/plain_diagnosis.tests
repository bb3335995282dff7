// The diagnosis as it was before it was tuned, with one access and one byte at a time. It's far
// quicker than the model, so it can check larger traces, and it also gives the fights' threads.
import ./diagnosis { Party }
import ./heap { Layout }
import ./ownership { Action, Holder }
import ./samples { all_accesses }
import ./traces { BlockId, Trace }

pub data Fight { first: Party, second: Party, line_address: Int, changes: Int }

pub data Diagnosis {
  changes: [Int; 3] = [0; 3],  // placement, the same block, and the same bytes
  fights: Map<(BlockId, BlockId, Int), Fight> = Map(),
}

type Turn { taker: Party, loser: Party, has_block_conflict: Bool, has_byte_conflict: Bool }

type Line {
  address: Int,
  holder: Holder,
  bytes: List<Holder>,
  blocks: Map<Int, Holder> = Map(),  // by the address where the block begins
  turn: Turn? = none,
  last_access: Party? = none,
  last_by_other_thread: Party? = none,
  last_write: Party? = none,
}

pub fn diagnose(trace: Trace, layout: Layout) -> Diagnosis {
  var diagnosis = Diagnosis {}, lines = Map<Int, Line>()
  size = layout.line_size
  for access in all_accesses(trace) {
    block_start = layout.addresses[access.block]
    start = block_start + access.offset
    end = start + access.size
    for number in start / size..=(end - 1) / size {
      edit line = lines.get_or_insert_by(number, () => Line {
        address: number * size,
        holder: Holder.nobody(),
        bytes: List.filled(size, Holder.nobody()),
      })

      if line.holder.apply(access.action) {
        diagnosis.end_turn(line)
        line.begin_turn(access.block, access.action)
      }

      line.touch(access.block, access.action, block_start, start, end)
    }
  }

  for _, line in lines { diagnosis.end_turn(line) }

  diagnosis
}

// A reader takes the line from its writer. A writer takes it from the last other thread to use it.
fn Line.begin_turn(edit self, block: BlockId, action: Action) {
  loser = if not action.is_write() {
    @last_write
  } else if @last_access?.thread != action.thread() {
    @last_access
  } else {
    @last_by_other_thread
  }

  @turn = Turn {
    taker: Party { block, thread: action.thread() },
    loser: loser else panic("a line is only taken from a thread that has used it"),
    has_block_conflict: false,
    has_byte_conflict: false,
  }
}

// Applies the part of an access to the addresses `start..end` that's in this line.
fn Line.touch(edit self, block: BlockId, action: Action, block_start: Int, start: Int, end: Int) {
  is_block_conflict = @blocks.get_or_insert(block_start, Holder.nobody()).apply(action)
  var is_byte_conflict = false
  for edit byte in @bytes[max(start - @address, 0)..min(end - @address, @bytes.size)] {
    is_byte_conflict |= byte.apply(action)
  }

  if edit @turn is some(turn) {
    turn.has_block_conflict |= is_block_conflict
    turn.has_byte_conflict |= is_byte_conflict
  }

  party = Party { block, thread: action.thread() }
  if @last_access?.thread != party.thread { @last_by_other_thread = @last_access }
  @last_access = party
  if action.is_write() { @last_write = party }
}

fn Diagnosis.end_turn(edit self, line: Line) {
  turn = line.turn else return
  cause = if turn.has_byte_conflict { 2 } else if turn.has_block_conflict { 1 } else { 0 }
  @changes[cause] += 1
  if cause != 0 { return }

  (taker, loser) = (turn.taker, turn.loser)
  (first, second) = if taker.block < loser.block { (taker, loser) } else { (loser, taker) }
  new_fight = Fight { first, second, line_address: line.address, changes: 0 }
  @fights.get_or_insert((first.block, second.block, line.address), new_fight).changes += 1
}
