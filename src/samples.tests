// Traces for the tests of every module.
import random
import ./accesses { Access, each_access }
import ./heap { Fix, LineSize, Remedy }
import ./scanning { KnownNames }
import ./traces { Reader, Trace }

pub fn parse(text: [u8], has_real_addresses: Bool = false) -> Trace {
  var reader = Reader.new(has_real_addresses)
  reader.add_piece(scanning.scan(text, KnownNames {}))
  reader.finish()
}

pub fn all_accesses(trace: Trace) -> List<Access> {
  var all = List<Access>()
  each_access(trace.chunks, access => all.push(access))
  all
}

// An event of a generated trace. Its blocks are numbered from 0, in the order of their allocation.
pub type Event =
  | alloc(thread: Int, label: Int, size: Int, alignment: Int)
  | access(thread: Int, block: Int, offset: Int, size: Int, is_write: Bool)
  | free(block: Int)

// If it has real `addresses`, there's one for each block.
pub data Sample { events: List<Event>, line_size: LineSize, addresses: List<Int>? = none }

// Makes a small, crowded trace. Most accesses come from the thread that allocated the block, so
// there's false sharing to find, and the rest make true sharing.
pub fn generate(seed: u64) -> Sample {
  var rng = random.new(seed), events = List<Event>(), live = List<(Int, Int, Int)>(), blocks = 0
  for _ in 0..rng.between(1, 120) {
    choice = rng.below(20)
    if live.size < 3 or choice < 2 {
      thread = rng.below(3)
      size = [0, 1, 4, 4, 8, 8, 8, 12, 16, 40][rng.below(10)]
      events.push(:alloc(thread, rng.below(5), size, [1, 1, 4, 4, 4, 8, 8, 64][rng.below(8)]))
      live.push((blocks, thread, size))
      blocks += 1
    } else if choice < 3 {
      events.push(:free(live.remove(rng.below(live.size)).0))
    } else {
      (block, owner, size) = live[rng.below(live.size)]
      thread = if rng.chance(0.85) { owner } else { rng.below(3) }
      offset = rng.below(max(size, 1))
      length = rng.between(min(size, 1), size - offset)
      events.push(:access(thread, block, offset, length, rng.chance(0.6)))
    }
  }

  Sample { events, line_size: [1, 8, 16, 16, 32, 32, 64][rng.below(7)] }
}

// Makes a trace that begins by allocating runs of blocks that are never freed, and goes on like
// those above. Some blocks and accesses span many lines, and some blocks are private or read-only.
pub fn generate_server(seed: u64) -> Sample {
  var rng = random.new(seed), events = List<Event>(), blocks = List<(Int, Int)>(), label = 0
  var live = List<Int>()
  settled = rng.between(1, 30)
  threads = [2, 3, 3, 20, 200][rng.below(5)]
  for _ in 0..settled + rng.between(1, 250) {
    choice = rng.below(20)
    if blocks.size < settled or choice < 2 {
      if rng.chance(0.4) { label = rng.below(7) }
      (thread, size) =
        (rng.below(threads), [0, 1, 4, 8, 8, 8, 24, 24, 40, 64, 88, 400][rng.below(12)])
      events.push(:alloc(thread, label, size, [1, 4, 8, 8, 16, 16, 16, 64, 256][rng.below(9)]))
      live.push(blocks.size)
      blocks.push((thread, size))
    } else if choice < 4 {
      if live.size > settled {
        events.push(:free(live.remove(rng.between(settled, live.size - 1))))
      }
    } else {
      block = live[rng.below(live.size)]
      (owner, size) = blocks[block]
      thread = if block % 3 == 0 or rng.chance(0.6) { owner } else { rng.below(threads) }
      offset = if rng.chance(0.2) { 0 } else { rng.below(max(size, 1)) }
      length = min(size - offset, [1, 8, 8, rng.between(1, 200), size][rng.below(5)])
      events.push(:access(thread, block, offset, length, block % 5 != 1 and rng.chance(0.5)))
    }
  }

  Sample { events, line_size: [1, 8, 16, 32, 64, 64, 64, 128, 4096][rng.below(9)] }
}

// Makes a trace of threads that take turns to go through their own blocks, so every change is due
// to placement, and it can take many fixes to save any. It has no more than `labels` labels.
pub fn generate_turns(seed: u64, labels: Int) -> Sample {
  var rng = random.new(seed), events = List<Event>()
  threads = rng.between(2, 3)
  owners = List.filled_by(rng.between(2, 16), _ => rng.below(threads))
  for _ in owners {
    events.push(:alloc(0, rng.below(labels), [4, 4, 8, 24][rng.below(4)], 4))
  }

  for turn in 0..3 * threads {
    for block, owner in owners {
      if owner == turn % threads { events.push(:access(owner, block, 0, 4, block % 7 != 6)) }
    }
  }

  Sample { events, line_size: [32, 64, 128][rng.below(3)] }
}

// Makes a few crowded lines, whose blocks each have their own label, and one thread. A few stray
// writes come before the threads take turns, so a small saving often opens up a large one.
pub fn generate_crowd(seed: u64) -> Sample {
  var rng = random.new(seed), events = List<Event>()
  owners = List.filled_by(rng.between(4, 8), _ => rng.below(2))
  for label, owner in owners {
    events.push(:alloc(owner, label, [8, 8, 16, 24][rng.below(4)], 8))
  }

  for _ in 0..rng.between(4, 16) {
    block = rng.below(owners.size)
    events.push(:access(owners[block], block, 0, 8, true))
  }

  for turn in 0..rng.between(4, 10) {
    for block, owner in owners {
      if owner == turn % 2 { events.push(:access(owner, block, 0, 8, true)) }
    }
  }

  Sample { events, line_size: [32, 64, 64][rng.below(3)] }
}

// Makes a trace at real addresses, whose few blocks come and go over the same lines.
pub fn generate_reuse(seed: u64) -> Sample {
  var rng = random.new(seed), events = List<Event>(), live = List<(Int, Int)>(), blocks = 0
  for _ in 0..rng.between(1, 150) {
    if live.is_empty() or (live.size < 3 and rng.chance(0.1)) {
      size = [8, 40, 100, 100, 300][rng.below(5)]
      events.push(:alloc(rng.below(3), rng.below(4), size, [1, 8, 16][rng.below(3)]))
      live.push((blocks, size))
      blocks += 1
    } else if rng.chance(0.2) {
      events.push(:free(live.remove(rng.below(live.size)).0))
    } else {
      (block, size) = live[rng.below(live.size)]
      offset = rng.below(size)
      length = min(size - offset, [1, 1, 1, 4, 70][rng.below(5)])
      events.push(:access(rng.below(3), block, offset, length, rng.chance(0.5)))
    }
  }

  Sample { events, line_size: [8, 32, 64, 64][rng.below(4)] }.with_real_addresses(seed)
}

pub fn generate_real(seed: u64) -> Sample {
  if seed % 3 == 0 { generate_reuse(seed) } else { generate_either(seed).with_real_addresses(seed) }
}

pub fn generate_either(seed: u64) -> Sample {
  if seed % 2 == 0 { generate(seed) } else { generate_server(seed) }
}

// Adds one to three huge blocks that are never touched, with any size, alignment and label. They
// come anywhere, and some are freed, or are as large as each other.
pub fn Sample.with_arenas(self, seed: u64) -> Sample {
  var rng = random.new(seed ^ 1), sample = copy self
  sizes = [1 << rng.between(30, 59), rng.between(1 << 24, 1 << rng.between(25, 59))]
  for _ in 0..rng.between(1, 3) {
    alignment = [16, 16, 1, 4096, 1 << rng.between(0, 58)][rng.below(5)]
    at = [0, rng.between(0, sample.events.size)][rng.below(2)]
    block = sample.insert_block(at, :alloc(0, rng.below(9), sizes[rng.below(2)], alignment))
    if rng.chance(0.3) {
      sample.events.insert(rng.between(at + 1, sample.events.size), :free(block))
    }
  }

  sample
}

// Adds a few blocks before the event `end`, which are used and then freed, mostly soon. Many are
// the size of another block, or of its padding, so their slots are used again under some plans.
pub fn Sample.with_early_frees(self, seed: u64, end: Int) -> Sample {
  var rng = random.new(seed ^ 2), sample = copy self
  allocations = @events.filter(event => event is :alloc(..))
  for _ in 0..rng.between(1, 6) {
    :alloc(thread, label, size, alignment) = allocations[rng.below(allocations.size)] else continue
    padded = (max(size, 1).round_up(@line_size), max(alignment, @line_size))
    shape = [(size, alignment), (size, alignment), padded, (33, 1)][rng.below(4)]
    at = [0, rng.between(0, min(end, @events.size))][rng.below(2)]
    block = sample.insert_block(at, :alloc(thread, [label, 9][rng.below(2)], shape.0, shape.1))
    sample.events.insert(at + 1, :access(rng.below(3), block, 0, shape.0, true))
    later = [0, rng.below(9), rng.below(sample.events.size)][rng.below(3)]
    sample.events.insert(min(at + 2 + later, sample.events.size), :free(block))
  }

  sample
}

// Adds one to three buffers, which threads pass between them, nearly whole. They come anywhere,
// with any label, and some get the bytes of one that was freed. Only their middles grow with
// `pages`.
pub fn Sample.with_buffers(self, seed: u64, pages: Int) -> Sample {
  var rng = random.new(seed ^ 4), sample = copy self, at = 0, address = 1 << 40
  size = 4096 * pages + [0, 8, 100][rng.below(3)]
  for _ in 0..rng.between(1, 3) {
    at = rng.between(at, sample.events.size)
    block = sample.insert_block(at, :alloc(rng.below(3), rng.below(9), size, 8))
    if edit sample.addresses is some(all) { all.insert(block, address + 8 * rng.below(20)) }
    for _ in 0..rng.between(2, 5) {
      (skipped, left) = (rng.below(100), rng.below(100))
      at = rng.between(at + 1, sample.events.size)
      access = Event.access(rng.below(3), block, skipped, size - skipped - left, rng.chance(0.6))
      sample.events.insert(at, access)
    }

    at += 1
    if rng.chance(0.5) { sample.events.insert(at, :free(block)) } else { address += 1 << 30 }
    at = min(at + 1, sample.events.size)
  }

  sample
}

// Returns the new block's number, and renumbers those after it.
fn Sample.insert_block(edit self, at: Int, allocation: Event) -> Int {
  added = @events[..at].count(event => event is :alloc(..))
  for edit event in @events {
    if edit event is :access(_, block, _, _, _) | :free(block) { block += Int(block >= added) }
  }

  @events.insert(at, allocation)
  added
}

// Gives the blocks real addresses, in a few crowded arenas that are far apart. Freed bytes are soon
// used again, by blocks that begin in the same place, or before it or after it.
pub fn Sample.with_real_addresses(self, seed: u64) -> Sample {
  var rng = random.new(seed ^ 3), addresses = List<Int>(), live = Map<Int, (Int, Int)>()
  arenas = [0x55d0_c8a0_12a0, 0, (1 << 57) - (1 << 20), 0x7f3a_0000_08b0][..rng.between(1, 4)]
  for event in @events {
    if event is :free(block) { live.swap_remove(block) }
    :alloc(_, _, size, alignment) = event else continue
    from = arenas[rng.below(arenas.size)] + [0, 0, rng.below(40), rng.below(300)][rng.below(4)]
    var start = from.round_up(alignment)
    for (first, end) in live.values().sorted() {
      if first < start + max(size, 1) and start < end { start = end.round_up(alignment) }
    }

    live[addresses.size] = (start, start + max(size, 1))
    addresses.push(start)
  }

  Sample { ..self, addresses }
}

pub fn Sample.real_if(self, is_real: Bool, seed: u64) -> Sample {
  if is_real { @with_real_addresses(seed) } else { self }
}

pub fn Sample.trace(self) -> Trace { parse(@text(), @addresses is not none) }

pub fn Sample.name_of(self, block: Int) -> Text {
  if @addresses is some(addresses) { "0x{addresses[block].hex(1)}" } else { "b{block}" }
}

pub fn Sample.text(self) -> Text {
  var text = "", blocks = 0
  for event in @events {
    match event {
      :alloc(thread, label, size, alignment) => {
        text.add("alloc t{thread} {@name_of(blocks)} {label} {size} {alignment}\n")
        blocks += 1
      }
      :access(thread, block, offset, size, is_write) => text.add(
        "{if is_write { "write" } else { "read" }} t{thread} {@name_of(block)} {offset} {size}\n"
      )
      :free(block) => text.add("free {@name_of(block)}\n")
    }
  }

  text
}

// Gives about half of the labels a fix.
pub fn random_fixes(trace: Trace, seed: u64) -> List<Fix> {
  var rng = random.new(~seed), fixes = List<Fix>()
  for label in 0..trace.labels.size {
    if Remedy.all.get(rng.below(6)) is some(remedy) {
      fixes.push(Fix { label: u32(label), remedy })
    }
  }

  fixes
}
