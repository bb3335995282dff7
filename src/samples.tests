// Traces for the tests of every module.
import random
import ./heap { Fix, LineSize, Remedy }
import ./traces { Reader, Trace }

pub fn parse(text: [u8]) -> Trace {
  var reader = Reader.new()
  for line in text.split('\n') { reader.add_line(line) }
  reader.finish()
}

// An event of a generated trace. Its blocks are numbered from 0, in the order of their allocation.
pub type Event =
  | alloc(thread: Int, label: Int, size: Int, alignment: Int)
  | access(thread: Int, block: Int, offset: Int, size: Int, is_write: Bool)
  | free(block: Int)

pub data Sample { events: List<Event>, line_size: LineSize }

// Makes a small, crowded trace. Most accesses come from the thread that allocated the block, so
// there's false sharing to find, and the rest make true sharing.
pub fn generate(seed: u64) -> Sample {
  var rng = random.new(seed), events = List<Event>(), live = List<(Int, Int, Int)>(), blocks = 0
  for _ in 0..rng.between(1, 120) {
    choice = rng.below(20)
    if live.size < 3 or choice < 2 {
      thread = rng.below(3)
      size = [0, 1, 4, 4, 8, 8, 8, 12, 16, 40][rng.below(10)]
      events.push(:alloc(thread, rng.below(5), size, [1, 1, 4, 4, 4, 8, 8, 64][rng.below(8)]))
      live.push((blocks, thread, size))
      blocks += 1
    } else if choice < 3 {
      events.push(:free(live.remove(rng.below(live.size)).0))
    } else {
      (block, owner, size) = live[rng.below(live.size)]
      thread = if rng.chance(0.85) { owner } else { rng.below(3) }
      offset = rng.below(max(size, 1))
      length = rng.between(min(size, 1), size - offset)
      events.push(:access(thread, block, offset, length, rng.chance(0.6)))
    }
  }

  Sample { events, line_size: [1, 8, 16, 16, 32, 32, 64][rng.below(7)] }
}

pub fn Sample.trace(self) -> Trace {
  var text = "", blocks = 0
  for event in @events {
    match event {
      :alloc(thread, label, size, alignment) => {
        text.add("alloc t{thread} b{blocks} {label} {size} {alignment}\n")
        blocks += 1
      }
      :access(thread, block, offset, size, is_write) =>
        text.add("{if is_write { "write" } else { "read" }} t{thread} b{block} {offset} {size}\n")
      :free(block) => text.add("free b{block}\n")
    }
  }

  parse(text)
}

// Gives about half of the labels a fix.
pub fn random_fixes(trace: Trace, seed: u64) -> List<Fix> {
  var rng = random.new(~seed), fixes = List<Fix>()
  for label in 0..trace.labels.size {
    if Remedy.all.get(rng.below(6)) is some(remedy) {
      fixes.push(Fix { label: u32(label), remedy })
    }
  }

  fixes
}
