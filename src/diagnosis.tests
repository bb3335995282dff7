import ./heap { Fix, lay_out }
import ./model
import ./plain_diagnosis
import ./samples {
  Sample, generate, generate_either, generate_real, generate_reuse, parse, random_fixes,
}
import ./replay

// The blocks a, b and c share a line, and the events are separated by semicolons.
fn neighbors(events: Str) -> Trace {
  parse("alloc t a x 16\nalloc t b y 16\nalloc t c y 16\n{events.replace("; ", "\n")}")
}

// Returns the changes from placement, from the same block and from the same bytes.
fn causes(events: Str) -> [Int; 3] {
  trace = neighbors(events)
  diagnose(trace, lay_out(trace, 64, [])).changes
}

test "each change has one cause" {
  expect causes("write 1 a 0 8; write 2 b 0 8; write 1 a 0 8") == [2, 0, 0]
  expect causes("write 1 a 0 8; write 2 a 8 8; write 1 a 0 8") == [0, 2, 0]
  expect causes("write 1 a 0 8; write 2 a 7 8; write 1 a 0 8") == [0, 0, 2]
  expect causes("write 1 a 0 8; read 2 b 0 8; write 1 a 0 8; read 2 a 0 1") == [2, 0, 1]
}

test "a private block isn't blamed for being written just before a shared one" {
  expect causes("write 1 b 0 8; write 1 a 0 8; write 2 c 0 8; write 2 a 0 8") == [0, 0, 1]
}

test "bytes that are only read aren't a conflict, so a writer beside them is blamed" {
  expect causes("read 1 a 0 8; read 2 a 0 8; write 1 b 0 8; read 2 a 0 8") == [2, 0, 0]
}

test "memory that's reused by another thread counts as the same bytes" {
  expect causes("write 1 a 0 8; free a; alloc 2 d y 16; write 2 d 0 8") == [0, 0, 1]
}

// Each thread has a block in turn, and writes one byte of the line at 0x1080.
fn causes_after_reuse(turns: [(Int, Int, Int)], other_threads: Int) -> [Int; 3] {
  var text = "alloc t 0x0 x 1\n"
  for thread in 0..other_threads { text.add("read r{thread} 0x0 0 1\n") }
  for (thread, start, byte) in turns {
    name = "0x{start.hex(1)}"
    text.add("alloc t {name} x 256\nwrite {thread} {name} {0x1080 + byte - start} 1\nfree {name}\n")
  }

  trace = parse(text, true)
  diagnose(trace, lay_out(trace, 64, [])).changes
}

test "at real addresses, blocks count as one just if they begin at the same address" {
  others = each(0, 200)
  expect causes_after_reuse([(1, 0x1000, 0), (2, 0x1000, 8)], others) == [0, 1, 0]
  expect causes_after_reuse([(1, 0x1000, 0), (2, 0x1040, 8)], others) == [1, 0, 0]
  expect causes_after_reuse([(1, 0x1000, 0), (2, 0x1080, 8)], others) == [1, 0, 0]
  expect causes_after_reuse([(1, 0x1000, 8), (2, 0x1080, 8)], others) == [0, 0, 1]
  expect causes_after_reuse([(1, 0x1000, 0), (1, 0x1010, 1), (2, 0x1000, 2)], others) == [0, 1, 0]
}

test "a fight names both blocks, and a label is blamed once for each of its changes" {
  trace = neighbors("read 1 a 0 8; read 2 c 0 8; write 2 b 0 8; write 3 c 0 8")
  diagnosis = diagnose(trace, lay_out(trace, 64, []))
  expect diagnosis.fights[0] == Fight {
    first: Party { block: 0, thread: 1 },
    second: Party { block: 1, thread: 2 },
    offset: 0,
    changes: 1,
  }

  expect diagnosis.fights[0].line_address(lay_out(trace, 64, [])) == 0
  expect diagnosis.count(:same_bytes) == 1 and diagnosis.blame == [(0, 1), (1, 1)]

  rivals = neighbors("write 1 a 0 8; write 2 b 0 8; write 3 c 0 8; write 2 b 0 8")
  expect diagnose(rivals, lay_out(rivals, 64, [])).blame == [(1, 3), (0, 1)]
}

test "two blocks that cover the same lines in turn have a fight on each that changes its owner" {
  trace = parse(
    """
      alloc t 0x1000 x 512
      write 1 0x1000 128 8
      write 1 0x1000 256 8
      free 0x1000
      alloc t 0x1010 y 512
      write 2 0x1010 128 8
      read 3 0x1010 256 8
      """,
    true,
  )
  layout = lay_out(trace, 64, [])
  fights = diagnose(trace, layout).fights
  expect fights
      .map(fight => (fight.line_address(layout), fight.second.thread, fight.changes))
      .sorted()
    == [(0x1080, 2, 1), (0x1100, 3, 1)]
}

fn expect_same_as_model(sample: Sample, seed: u64) {
  trace = sample.trace()
  fixes = random_fixes(trace, seed)
  layout = lay_out(trace, sample.line_size, fixes)
  diagnosis = diagnose(trace, layout)
  expected = model.causes(sample, model.remedies_of(trace, fixes))
  expect diagnosis.changes == [expected.placement, expected.same_block, expected.same_bytes]
  expect Map.of(diagnosis.fights, fight => {
    line = fight.line_address(layout) / sample.line_size
    ((Int(fight.first.block), Int(fight.second.block), line), fight.changes)
  }) == expected.pairs

  expect diagnosis.total() == replay.count_changes(trace, layout)
}

test "the causes and the fights are the model's" (seed: u64) {
  expect_same_as_model(generate(seed), seed)
}

test "the causes and the fights are the model's when blocks that begin anywhere reuse bytes" (
  seed: u64,
) {
  expect_same_as_model(generate_reuse(seed), seed)
}

fn expect_same_as_plain(trace: Trace, layout: Layout, cores: Int) {
  (diagnosis, expected) = (diagnose(trace, layout, cores), plain_diagnosis.diagnose(trace, layout))
  expect diagnosis.changes == expected.changes and diagnosis.fights.size == expected.fights.size
  var blamed = Map<LabelId, Int>()
  for fight in diagnosis.fights {
    Fight { first, second, changes, .. } = fight
    line_address = fight.line_address(layout)
    expect expected.fights.get((first.block, second.block, line_address))
      == plain_diagnosis.Fight { first, second, line_address, changes }
    for label in Set.of([trace.label_of(first.block), trace.label_of(second.block)]) {
      blamed.get_or_insert(label, 0) += changes
    }
  }

  expect Map.of_pairs(diagnosis.blame) == blamed
}

test "any number of cores give the plain diagnosis" (seed: u64, cores: u8) {
  sample = generate_either(seed)
  trace = sample.trace()
  layout = lay_out(trace, sample.line_size, random_fixes(trace, seed))
  expect_same_as_plain(trace, layout, 1 + cores % 5)
}

// The extra block's label is fixed at random too, so it can be anywhere in the heap.
test "a huge heap, or a trace with many threads, gets the plain diagnosis" (
  seed: u64,
  is_huge: Bool,
  is_busy: Bool,
) {
  var sample = generate_either(seed)
  block = sample.events.count(event => event is :alloc(..))
  sample.events.push(:alloc(0, 9, if is_huge { 1 << 50 } else { 8 }, 8))
  for thread in 0..if is_busy { 520 } else { 3 } {
    sample.events.push(:access(thread, block, if is_huge { (1 << 50) - 8 } else { 0 }, 8, true))
  }

  trace = sample.trace()
  layout = lay_out(trace, sample.line_size, random_fixes(trace, seed))
  expect_same_as_plain(trace, layout, 1 + Int(seed % 2))
}

test "a heap with untouched arenas gets the plain diagnosis" (seed: u64, cores: u8) {
  sample = generate_either(seed).with_arenas(seed)
  trace = sample.trace()
  layout = lay_out(trace, sample.line_size, random_fixes(trace, seed))
  expect_same_as_plain(trace, layout, 1 + cores % 5)
}

test "a heap at real addresses gets the plain diagnosis, with few threads or many" (
  seed: u64,
  cores: u8,
  is_busy: Bool,
) {
  var sample = generate_real(seed)
  for thread in 0..if is_busy { 130 } else { 0 } {
    sample.events.insert(1, :access(thread, 0, 0, 0, false))
  }

  trace = sample.trace()
  layout = lay_out(trace, sample.line_size, random_fixes(trace, seed))
  expect_same_as_plain(trace, layout, 1 + cores % 5)
}

// A block that's used far from its start can't be squeezed, so only the contested lines are
// followed.
test "huge blocks that are reused from other addresses get the plain diagnosis" {
  var text = ""
  for turn, start in [0x1000, 0x1010, 0x1000, 0x2000, 0x1010] {
    name = "0x{start.hex(1)}"
    text.add("alloc t {name} x{turn} {1 << 50}\n")
    for byte in [0x3000, 1 << 40, 1 << 49] {
      text.add("write {turn} {name} {byte + turn - start} 1\n")
    }

    text.add("free {name}\n")
  }

  trace = parse(text, true)
  expect_same_as_plain(trace, lay_out(trace, 64, []), each(1, 4))
  expect diagnose(trace, lay_out(trace, 64, [])).changes == [6, 6, 0]
}

test "a diagnosis tells apart the last thread that fits in a byte, and the next" {
  threads = each(126, 127)
  var text = "alloc 0 a x 8\nalloc 0 b y 8\n"
  for thread in 0..threads { text.add("read {thread} a 0 8\n") }
  text.add("write {threads - 1} a 0 4\nwrite 0 b 0 8\nread {threads - 1} a 4 4\nread 0 a 0 1\n")
  trace = parse(text)
  expect_same_as_plain(trace, lay_out(trace, 64, []), 1)
}

test "a fight is between two threads and two places, and never involves a padded block" (
  seed: u64,
) {
  sample = generate(seed)
  trace = sample.trace()
  fixes = random_fixes(trace, seed)
  layout = lay_out(trace, sample.line_size, fixes)
  diagnosis = diagnose(trace, layout)
  for fight in diagnosis.fights {
    expect fight.first.thread != fight.second.thread
    expect layout.addresses[fight.first.block] != layout.addresses[fight.second.block]
  }

  expect diagnosis.blame.all(((label, _)) => not fixes.has(Fix { label, remedy: :pad }))
}

// Each thread writes some blocks of its own in its turn, and a lock that they all share.
test "placement is never blamed if every turn writes the same bytes" (turns: List<(u8, Bool)>) {
  events = turns.map(((number, is_lock_first)) => {
    (own, lock) = ("write {number % 2} {["b", "c"][number % 2]} 0 8", "write {number % 2} a 0 4")
    if is_lock_first { "{lock}; {own}" } else { "{own}; {lock}" }
  })

  found = causes(events.join("; "))
  expect found[Int(Cause.placement)] == 0 and found[Int(Cause.same_block)] == 0
}
