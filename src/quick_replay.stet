// A full replay that's about twice as fast as the plain one, and is proved to count the same. It
// lists the lines that a batch of accesses visit, so that no branch depends on an access's size.
import ./accesses { Access, Chunk, Packed, accesses_in }
import ./heap { Layout }
import ./history { Visit, change_count, holder_after, one_more_visit, visit_by, visits_by }
import ./hot_loops { batch_size }
import ./line_table
import ./ownership { SmallHolder, SmallRules }
import ./replay { all_visits, full_replay, line_visits }
import ./traces { Trace }

// A batch is only listed if none of its accesses visits more lines than this.
const max_lines = 8

// A word has a line above a byte with an action's bits.
const line_limit = 1 << 24
const max_words = batch_size * max_lines

type Address = u32 where it < 1 << 31

pub fn suits(trace: Trace, layout: Layout) -> Bool {
  trace.threads.size <= ownership.max_small_threads and is_small(trace, layout)
}

// Whether the heap is small enough for this replay, and for each of its lines to fit in a word.
pub fn is_compact(trace: Trace, layout: Layout) -> Bool {
  is_small(trace, layout) and layout.line_count() <= line_limit
}

fn is_small(trace: Trace, layout: Layout) -> Bool {
  layout.end < 1 << 31 and layout.line_count() <= line_table.max_listed_lines(trace)
}

pub fn count_changes(trace: Trace, layout: Layout) -> Int {
  require suits(trace, layout)
  claim result == full_replay(trace, layout)

  addresses = layout.addresses.map(address => Address(address))
  rules = SmallRules.new(trace.threads.size)
  var state = State { holders: List.filled(layout.line_count(), SmallHolder.nobody()) }
  for at, chunk in trace.chunks {
    invariant state.visits == all_visits(accesses_in(trace.chunks[..at]), layout)

    state.add_chunk(chunk, layout, addresses, rules)
  }

  state.changes
}

type State {
  holders: List<SmallHolder>,
  changes: Int = 0,
  visits: ProofOnly<List<Visit>> = proof_only([]),
}
  claim @changes == change_count(@visits)
  claim are_holders_after(@holders, @visits)

spec fn are_holders_after(holders: [SmallHolder], visits: [Visit]) -> Bool {
  every line, holder in holders { holder.meaning() == holder_after(visits, line) }
}

spec fn visits_in(words: [u32]) -> [Visit] { words.map(word => visit_by(word % 256, word / 256)) }

spec fn are_addresses_of(addresses: [Address], layout: Layout) -> Bool {
  every block, address in addresses { layout.addresses.get(block) == Int(address) }
}

simd fn State.add_chunk(
  edit self,
  chunk: Chunk,
  layout: Layout,
  addresses: [Address],
  rules: SmallRules,
) {
  proved require are_addresses_of(addresses, layout)
  claim @visits == old @visits + all_visits(chunk.accesses(), layout)

  var runs = Runs {}, words = [u32(0); max_words], from: Size = 0
  while from < chunk.packed.size {
    invariant @visits == old @visits + all_visits(chunk.accesses()[..from], layout)

    end = min(from + batch_size, chunk.packed.size)
    for ahead in 0..batch_size by 8 { chunk.packed.prefetch(end + ahead) }
    batch = chunk.packed[from..end]
    spec added = batch.map(packed => chunk.access_of(packed))
    if runs.locate(chunk, batch, layout, addresses) {
      count = runs.spread(batch.size, edit words, proof_only(added), layout)
      @add_words(words[..count], rules)
    } else {
      @add_slowly(chunk, batch, layout, rules)
    }

    from = end
  }
}

// Each access of a batch, as the word for its first line and the number of its lines.
type Runs {
  firsts: [u32; batch_size] = [0; batch_size],
  counts: [u32; batch_size] = [0; batch_size],
}

spec fn is_run_of(first: u32, count: u32, access: Access, layout: Layout) -> Bool {
  count <= max_lines
    and first % 256 >= 2
    and first / 256 + count <= line_limit
    and line_visits(access, layout) == visits_by(first % 256, first / 256, first / 256 + count)
}

// The count is over `max_lines` if the access doesn't suit a run.
inline fn run_of(packed: Packed, address: u32, shift: Int) -> (u32, u32) {
  require 0 <= shift <= 12
  spec start = address + packed.offset()
  claim if result.1 <= max_lines and address < 1 << 31 {
    packed.size() > 0
      and packed.action_bits() >= 2
      and result.0 % 256 == packed.action_bits()
      and result.0 / 256 == start >> shift
      and result.0 / 256 + result.1 == ((start + packed.size() - 1) >> shift) + 1
      and result.0 / 256 + result.1 <= line_limit
  }

  first_byte = address +% u32(packed.offset())
  (first, last) = (first_byte >> shift, (first_byte +% u32(packed.size()) -% 1) >> shift)
  suits = (packed.size() > 0) & (packed.action_bits() -% 2 < 254) & (last < line_limit)
  (first *% 256 +% packed.action_bits(), if suits { last -% first +% 1 } else { max_lines + 1 })
}

// Returns false if some access doesn't suit a run.
inline fn Runs.locate(
  edit self,
  _chunk: Chunk,
  batch: [Packed],
  layout: Layout,
  addresses: [Address],
) -> Bool {
  require batch.size <= batch_size
  proved require are_addresses_of(addresses, layout)
  claim if result {
    every at, packed in batch {
      is_run_of(@firsts[at], @counts[at], _chunk.access_of(packed), layout)
    }
  }

  shift = layout.line_size.trailing_zeros()
  for at, packed in batch {
    invariant every k in 0..at {
      addresses.get(batch[k].block()) is some(address) and @firsts[k] == address
    }

    @firsts[at] = addresses[packed.block()]
  }

  var longest: u32 = 0
  for at, packed in batch {
    invariant every k in at..batch.size {
      addresses.get(batch[k].block()) is some(address) and @firsts[k] == address
    }

    invariant if longest <= max_lines {
      every k in 0..at {
        is_run_of(@firsts[k], @counts[k], _chunk.access_of(batch[k]), layout)
      }
    }

    (first, count) = run_of(packed, @firsts[at], shift)
    prove if count <= max_lines { is_run_of(first, count, _chunk.access_of(packed), layout) }
    (@firsts[at], @counts[at], longest) = (first, count, max(longest, count))
  }

  longest <= max_lines
}

// Lists a word for each line of the first `size` runs, and returns how many there are.
inline fn Runs.spread(
  self,
  size: Size,
  edit words: [u32; max_words],
  batch: ProofOnly<List<Access>>,
  _layout: Layout,
) -> Size {
  require size <= batch_size
  proved require batch.size == size
    and every at, access in batch { is_run_of(@firsts[at], @counts[at], access, _layout) }
  claim result <= max_words and visits_in(words[..result]) == all_visits(batch, _layout)
  claim every word in words[..result] { word % 256 >= 2 }

  var count: Size = 0
  for at in 0..size {
    invariant count <= max_lines * at
      and visits_in(words[..count]) == all_visits(batch[..at], _layout)

    (first, lines) = (@firsts[at], @counts[at])
    fill_run(edit words[count..count + max_lines], first)
    count += lines
  }

  count
}

// Writing more words than the run has takes one instruction, and no branch.
inline fn fill_run(edit room: [u32], first: u32) {
  require room.size == max_lines
  claim every k in 0..max_lines {
    if first / 256 + k < line_limit { room[k] == first + 256 * k }
  }

  for k in 0..max_lines { room[k] = first +% u32(256 * k) }
}

inline fn State.add_words(edit self, words: [u32], rules: SmallRules) {
  proved require every word in words { word % 256 >= 2 }
  claim @visits == old @visits + visits_in(words)

  @changes += apply_words(edit @holders, words, rules, @visits)
  @visits = proof_only(@visits + visits_in(words))
}

inline fn apply_words(
  edit holders: [SmallHolder],
  words: [u32],
  rules: SmallRules,
  earlier: ProofOnly<List<Visit>>,
) -> Int {
  proved require are_holders_after(holders, earlier) and every word in words { word % 256 >= 2 }
  claim are_holders_after(holders, earlier + visits_in(words))
  claim change_count(earlier + visits_in(words)) == change_count(earlier) + result

  var changes = 0
  for at, word in words {
    invariant are_holders_after(holders, earlier + visits_in(words[..at]))

    spec visit = visit_by(word % 256, word / 256)
    prove earlier + visits_in(words[..at + 1]) == earlier + visits_in(words[..at]) + [visit]
    changes += Int(rules.at(word % 256).apply(edit holders[word / 256]))
  }

  changes
}

fn State.add_slowly(edit self, chunk: Chunk, batch: [Packed], layout: Layout, rules: SmallRules) {
  spec added = batch.map(packed => chunk.access_of(packed))
  claim @visits == old @visits + all_visits(added, layout)

  for packed in batch { @add(chunk.unpack(packed), layout, rules) }
}

inline fn State.add(edit self, access: Access, layout: Layout, rules: SmallRules) {
  claim @visits == old @visits + line_visits(access, layout)

  (first, end) = layout.lines_of(access)
  bits = access.action.bits
  rule = rules.at(bits)
  for line in first..end {
    invariant @visits == old @visits + visits_by(bits, first, line)

    @changes += Int(rule.apply(edit @holders[line]))
    @visits = proof_only(@visits + [visit_by(bits, line)])
  }
}
