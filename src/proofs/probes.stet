// Why the probes' codes count what the ownership rule does.
part of probes

pub spec fn visits_of(all: [Probe], addresses: [u32], shift: Shift) -> [Visit] {
  all.map(probe => visit_by(probe.action, line_of(probe.block, probe.offset, addresses, shift)))
}

pub spec fn all_in(parts: [Probes]) -> [Probe] { parts.flat_map(part => part.all()) }

pub spec fn Probes.all(self) -> [Probe] { range_list(0, @words.size).map(at => @probe(at)) }

spec fn Probes.probe(self, at: Int) -> Probe {
  require 0 <= at < @words.size

  Probe { block: @format.block(@words[at]), offset: @offset(at), action: @action(at) }
}

spec fn Probes.action(self, at: Int) -> u32 {
  require 0 <= at < @words.size

  if @actions.get(at) is some(action) { u32(action) } else { @format.action(@words[at]) }
}

spec fn Probes.offset(self, at: Int) -> u32 {
  require 0 <= at < @words.size

  @offsets.get(at) else @format.offset(@words[at])
}

spec fn line_of(block: Int, offset: Int, addresses: [u32], shift: Shift) -> Int {
  (Int(addresses.get(block) else 0) + offset) >> shift
}

spec data Counted { from: Int, to: Int }

spec fn Counted.among(self, visits: [Visit]) -> [Visit] { history.between(visits, @from, @to) }

// The states are right for these visits, and `changes` lacks only those that they still hold.
spec fn Counted.follows(self, visits: [Visit], states: [u32], changes: Int) -> Bool {
  opaque

  changes + states.count(state => was_taken_by_reader(state)) == change_count(@among(visits))
    and every line, state in states {
      if @from <= line < @to {
        stands_for(state, holder_after(@among(visits), line))
      } else {
        state >= ignored
      }
    }
}

spec fn stands_for(state: u32, held: Meaning) -> Bool {
  opaque

  match held {
    :nobody => state == 0
    :reader(thread) => -1 <= thread < max_threads and state == code_of(u32(2 * thread + 2))
    :writer(thread) => -1 <= thread < max_threads and state == code_of(u32(2 * thread + 3))
    :readers => state < ignored and has_several(state)
  }
}

spec fn has_several(state: u32) -> Bool { (state >> half_bits) & state & low_half != 0 }

spec fn counted_at(state: u32, code: u32) -> Int {
  Int(is_taken_by_writer(state, code)) + Int(code & written != 0 and was_taken_by_reader(state))
}

spec fn counted_at_writes(found: [u32], codes: [u32]) -> Int {
  (some(state), some(code)) = (found.last(), codes.last()) else return 0
  counted_at_writes(found[..found.size - 1], codes[..codes.size - 1]) + counted_at(state, code)
}

spec fn next_state(state: u32, action: u32) -> u32 { (state & kept_by(action)) | code_of(action) }

// The changes that an action adds, whether they're counted now or later.
spec fn added_by(state: u32, action: u32) -> Int {
  counted_at(state, code_of(action))
    + Int(was_taken_by_reader(next_state(state, action)))
    - Int(was_taken_by_reader(state))
}

proof fn overlap_grows(a: u32, b: u32, more_a: u32, more_b: u32) {
  claim if a & b & low_half != 0 { (a | more_a) & (b | more_b) & low_half != 0 } by bits
}

proof fn several_stay_several(state: u32, code: u32) {
  require has_several(state)
  claim has_several(state | code)

  prove (state | code) >> half_bits == (state >> half_bits) | (code >> half_bits) by bits

  overlap_grows(state >> half_bits, state, code >> half_bits, code)
}

proof fn after_several_threads(state: u32, action: u32) {
  require action < 1 << 16 and state < ignored and has_several(state)

  spec next = next_state(state, action)
  claim added_by(state, action) == action % 2
  claim next < ignored and (action % 2 == 1 or has_several(next))

  code = code_of(action)
  several_stay_several(state, code)
  prove not has_several(code) and (code & written != 0) == (action % 2 == 1) by bits
  prove next < ignored and next == if action % 2 == 1 { code } else { state | code } by bits
  prove state & ~code != 0 or state | code == code by bits
  prove action % 2 == 1 or next & (written | ignored) == state & (written | ignored) by bits
}

proof fn after_one_thread(held: u32, action: u32) {
  require held < 1 << 16 and action < 1 << 16

  spec state = code_of(held)
  spec next = next_state(state, action)
  claim added_by(state, action)
    == Int(held / 2 != action / 2 and (held % 2 == 1 or action % 2 == 1)) by bits
  claim state < ignored and next < ignored by bits
  claim if action % 2 == 0 {
    if held / 2 == action / 2 { next == state } else { has_several(next) }
  } by bits
}

// One probe does to a line's state just what the ownership rule says.
proof fn codes_follow_the_rule(state: u32, held: Meaning, action: u32) {
  require action < 1 << 16 and stands_for(state, held)

  spec visit = visit_by(action, 0)
  claim stands_for(next_state(state, action), next_meaning(held, visit.thread, visit.is_write))
  claim added_by(state, action) == Int(is_change(held, visit.thread, visit.is_write))

  unfold stands_for(state, held)
  if held is :readers { after_several_threads(state, action) }
  if held is :reader(thread) { after_one_thread(u32(2 * thread + 2), action) }
  if held is :writer(thread) { after_one_thread(u32(2 * thread + 3), action) }
}

spec fn Batch.has_action(self, at: Int, action: u32) -> Bool {
  0 <= at < batch_size and @codes[at] == code_of(action) and @kept[at] == kept_by(action)
}

spec fn Batch.has(self, probes: Probes, start: Int, size: Int) -> Bool {
  0 <= start and start + size <= probes.words.size and size <= batch_size and every at in 0..size {
    @blocks[at] == probes.format.block(probes.words[start + at])
      and @offsets[at] == probes.offset(start + at)
      and @has_action(at, probes.action(start + at))
  }
}

spec fn Batch.acts_as(self, at: Int, visit: Visit) -> Bool {
  -1 <= visit.thread < max_threads
    and @has_action(at, u32(2 * visit.thread + 2 + Int(visit.is_write)))
}

spec fn Batch.makes(self, visits: [Visit], addresses: [u32], shift: Shift) -> Bool {
  visits.size <= batch_size and every at, visit in visits {
    visit.place == line_of(@blocks[at], @offsets[at], addresses, shift) and @acts_as(at, visit)
  }
}

// What has been replayed, and counted, so far.
spec data Past { counted: Counted, visits: List<Visit>, changes: Int }

// The replay of one batch.
spec data Run { past: Past, added: List<Visit> }

spec fn Run.has_reached(self, at: Int, states: [u32], found: [u32], codes: [u32]) -> Bool {
  opaque

  0 <= at <= min(@added.size, min(found.size, codes.size))
    and @past.counted.follows(
      @past.visits + @added[..at],
      states,
      @past.changes + counted_at_writes(found[..at], codes[..at]),
    )
}

proof fn one_more_state(
  counted: Counted,
  visits: [Visit],
  states: [u32],
  changes: Int,
  line: Int,
  action: u32,
) {
  require counted.follows(visits, states, changes) and 0 <= line < states.size and action < 1 << 16
  claim counted.follows(
    visits + [visit_by(action, line)],
    states.with_item_at(line, next_state(states[line], action)),
    changes + counted_at(states[line], code_of(action)),
  )

  count_with(states, line, next_state(states[line], action), state => was_taken_by_reader(state))
  if counted.from <= line < counted.to {
    codes_follow_the_rule(states[line], holder_after(counted.among(visits), line), action)
  }
}

proof fn one_more_probe(run: Run, at: Int, states: [u32], found: [u32], batch: Batch, line: Int) {
  require run.has_reached(at, states, found, batch.codes)
    and 0 <= at < min(run.added.size, found.size)
  require batch.acts_as(at, run.added[at])
    and line == run.added[at].place
    and 0 <= line < states.size

  spec state = states[line]
  claim run.has_reached(
    at + 1,
    states.with_item_at(line, (state & batch.kept[at]) | batch.codes[at]),
    found.with_item_at(at, state),
    batch.codes,
  )

  (visit, visits) = (run.added[at], run.past.visits + run.added[..at])
  action = u32(2 * visit.thread + 2 + Int(visit.is_write))
  so_far = counted_at_writes(found[..at], batch.codes[..at])
  one_more_state(run.past.counted, visits, states, run.past.changes + so_far, line, action)
}
