import ./heap { Remedy }
import ./probes
import ./replay
import ./samples { generate_either, generate_real, generate_server, parse, random_fixes }
import ./scanning { KnownNames }

fn expect_same_as_plain(edit meter: Meter, plans: [List<Fix>], max_size: Int) {
  expected = plans.map(fixes => {
    outcome = measure(meter.trace, meter.line_size, fixes)
    if outcome.heap_size <= max_size { outcome } else { none }
  })

  expect meter.measure(plans, max_size) == expected
}

fn Meter.parts(self) -> read Parts {
  if @method is :add_up(parts) { parts } else { panic("expected the trace to be divided") }
}

fn each_single_fix(trace: Trace) -> List<List<Fix>> {
  var plans: List<List<Fix>> = [[]]
  for label in 0..trace.labels.size {
    for remedy in Remedy.all { plans.push([Fix { label: u32(label), remedy }]) }
  }

  plans
}

// The later rounds reuse what the earlier ones measured, or refused to, and may move more labels.
test "each of a Meter's outcomes is that of a plain layout and a full replay" (
  seed: u64,
  budget: u8,
) {
  sample = generate_either(seed)
  trace = sample.trace()
  var meter = Meter.new(trace, sample.line_size)
  max_size = measure(trace, sample.line_size, []).heap_size + budget
  for labels in [2, 4, 4, 7] {
    plans = List.filled_by(6, at => {
      random_fixes(trace, seed +% u64(labels + at)).filter(fix => fix.label < labels)
    })

    expect_same_as_plain(edit meter, plans, max_size)
    expect_same_as_plain(edit meter, plans.first_items(3), Int.max_value())
  }
}

// `confirm` would hide a fault in the zones by replaying in full, and only be slower.
test "the zones' replays are confirmed for any plan that only pads" (seed: u64) {
  sample = generate_either(seed)
  trace = sample.trace()
  var fixes = random_fixes(trace, seed)

  // A Meter has no zones until some plan has a fix.
  if fixes.is_empty() { fixes.push(Fix { label: 0, remedy: :pool }) }
  plans: List<List<Fix>> = [[], fixes.map(fix => Fix { ..fix, remedy: :pad }), fixes]
  var meter = Meter.new(trace, sample.line_size)
  expected = plans.map(plan => measure(trace, sample.line_size, plan))
  expect meter.confirm(plans) == expected

  // Such a block's zone may have been replayed with other gaps, of whole lines.
  is_overaligned = trace.requests.any(request => request.alignment > sample.line_size)
  answers = meter.ask_parts(plans, Int.max_value())
  for at, plan in plans {
    layout = heap.lay_out(trace, sample.line_size, plan)
    if at < 2 and not is_overaligned {
      expect meter.parts().confirm(answers[at], layout) == expected[at].changes
    }

    for other in 0..plans.size {
      if expected[other].changes != expected[at].changes and other < 2 {
        expect meter.parts().confirm(answers[other], layout) is none
      }
    }
  }
}

test "the generated traces have many zones" {
  counts = List.filled_by(20, seed => {
    sample = generate_server(u64(seed))
    trace = sample.trace()
    var meter = Meter.new(trace, sample.line_size)
    expect_same_as_plain(edit meter, each_single_fix(trace), Int.max_value())
    meter.parts().zones.size
  })

  expect counts.count(count => count >= 4) >= 5
}

test "hundreds of movable labels don't make too many zones" {
  var text = ""
  for at in 0..300 {
    text.add("alloc t a{at} x{at} 8\nalloc t b{at} y 72\nwrite 1 a{at} 0 8\nwrite 2 b{at} 0 8\n")
  }

  trace = parse(text)
  var meter = Meter.new(trace, 64)
  plan = List.filled_by(trace.labels.size, at => Fix { label: u32(at), remedy: Remedy.all[at % 3] })
  expect_same_as_plain(edit meter, [[], plan.filter(fix => fix.label != 1)], Int.max_value())
  expect 48 < meter.parts().zones.size <= 97
}

test "a trace that's too large for probes, in any way, is measured plainly" {
  blocks = "alloc t a x 8\nalloc t b y 8\n"
  writes = "write 1 a 0 8\nwrite 2 b 0 8\n".repeat(3)
  many_threads = List.filled_by(33_000, thread => "read {thread} a 0 8\n").join("")
  trace = parse(
    each(
      "alloc t arena z {1 << 40}\n{blocks}{writes}",
      "alloc t arena z {1 << 29}\n{blocks}{writes}",
      blocks
        + "alloc t gone z 100000\nfree gone\n"
        + List.filled_by(50, at => "alloc t c{at} z 100000\n").join("")
        + writes,
      "alloc t arena z {1 << 40}\nwrite 1 arena {1 << 39} 8\n{blocks}{writes}",
      "alloc t arena z {1 << 29}\nwrite 1 arena {1 << 28} 8\n{blocks}{writes}",
      "{blocks}alloc t far z 8 {1 << 40}\n{writes}",
      "{blocks}alloc t big z 4000000\n{writes}" + "write 1 big 0 4000000\n".repeat(4),
      "{blocks}{many_threads}{writes}",
    )
  )

  var meter = Meter.new(trace, 64)
  plans: List<List<Fix>> = [[], [Fix { label: 0, remedy: :pool }, Fix { label: 1, remedy: :pad }]]
  expect_same_as_plain(edit meter, plans, Int.max_value())
  expect_same_as_plain(edit meter, plans, measure(trace, 64, []).heap_size)
  expect meter.confirm(plans) == plans.map(fixes => measure(trace, 64, fixes))
}

test "accesses that span many lines on average get no probes" {
  trace = parse("alloc t big x 4000000\n" + "write 1 big 0 4000000\n".repeat(4))
  movable = Movable.new(trace, [0])
  expect Parts.new(trace, 64, movable) is none and Parts.new(trace, 4096, movable) is not none
}

// Reads 120,000 short accesses in 12 pieces, of which one also has the `extra` lines.
fn expect_no_full_replay(extra: Str, position: Int) {
  var reader = traces.Reader.new()
  blocks = "alloc t a x 4 4\nalloc t b y 4 4\nalloc t big z 2000000\n"
  reader.add_piece(scanning.scan(blocks, KnownNames {}))
  writes = "write 1 a 0 4\nwrite 2 b 0 4\n".repeat(5000)
  for at in 0..12 {
    reader.add_piece(
      scanning.scan(if at == position { writes + extra } else { writes }, KnownNames {})
    )
  }

  trace = reader.finish()
  var meter = Meter.new(trace, 8)
  expect_same_as_plain(edit meter, [[], [Fix { label: 0, remedy: :pad }]], Int.max_value())
  expect meter.full_replays.is_empty()
}

test "one long write in a long trace doesn't give every plan a full replay" {
  expect_no_full_replay("write 1 big 0 2000000\n", 0)
}

test "a burst of long writes, of any sizes and anywhere, doesn't give every plan a full replay" {
  set_time_limit(120s)
  count = each(2, 100, 5000)
  expect_no_full_replay("write 1 big 0 {2_000_000 / count}\n".repeat(count), each(0, 6, 11))
}

test "owners carry over from one part of a long trace to the next" {
  trace = parse("alloc t a x 8\nalloc t b y 8\n" + "write 1 a 0 8\nread 2 b 0 8\n".repeat(33_000))
  var meter = Meter.new(trace, 64)
  expect meter.measure([[], [Fix { label: 0, remedy: :pad }]], 1000)
      .map(outcome => outcome?.changes)
    == [65_999, 0]
}

test "a probe's block and offset may not fit in one word" {
  blocks = List.filled_by(600, at => "alloc t b{at} x 8\n").join("")
  size = 5_000_000
  writes =
    "write 1 big {size - 8} 8\nwrite 2 b0 0 8\nwrite 3 b1 0 8\nwrite 2 b599 0 8\n".repeat(300)

  // With this many frees first, all of the blocks are in the last zone.
  frees = "alloc t gone x 1\nfree gone\n".repeat(300)
  trace = parse("{frees}alloc t big y {size} 1\n{blocks}{writes}")
  var meter = Meter.new(trace, 4096)
  expect_same_as_plain(edit meter, each_single_fix(trace), Int.max_value())
  expect meter.parts().zones.size == 1 and meter.full_replays.is_empty()
}

test "the last thread that has a code is told from the others" {
  threads = List.filled_by(probes.max_threads, thread => "read {thread} a 0 8\n").join("")
  last = probes.max_threads - 1
  trace = parse(
    "alloc 0 a x 8\nalloc 0 b y 8\n{threads}write {last} a 0 8\nread 0 b 0 8\nwrite {last} b 0 8"
  )
  var meter = Meter.new(trace, 64)
  expect_same_as_plain(edit meter, [[], [Fix { label: 0, remedy: :pad }]], Int.max_value())
  expect meter.full_replays.is_empty()
}

test "an untouched arena doesn't give every plan a full replay" {
  arena = "alloc main arena arena {each(1 << 30, 1 << 36)}\n"
  trace = parse(arena + "alloc t a x 8\nalloc t b y 8\nwrite 1 a 0 8\nwrite 2 b 0 8\n")
  var meter = Meter.new(trace, 64)
  expect_same_as_plain(edit meter, [[], [Fix { label: 1, remedy: :pad }]], Int.max_value())
  expect meter.full_replays.is_empty()
}

test "untouched blocks of any size, anywhere, don't give every plan a full replay" (seed: u64) {
  sample = generate_either(seed).with_arenas(seed)
  trace = sample.trace()
  var meter = Meter.new(trace, sample.line_size)
  plans = each_single_fix(trace) + List.filled_by(6, at => random_fixes(trace, seed +% u64(at)))
  expect_same_as_plain(edit meter, plans, Int.max_value())
  expect meter.full_replays.is_empty()
  expect meter.confirm(plans) == plans.map(fixes => measure(trace, sample.line_size, fixes))
}

test "the part of an arena that's used is still replayed, in whichever block has its slot" {
  (size, used) = ((1 << 36) + each(0, 8, 56), each(1, 64, 1000))
  trace = parse("""
    alloc t a x 8 8
    alloc t first y {size} 8
    alloc t b x 8 8
    write 1 a 0 8
    write 2 first 0 {used}
    write 1 b 0 8
    free first
    alloc t second z {size} 8
    write 3 second {used - 1} 1
    write 1 b 0 8
    """)
  var meter = Meter.new(trace, 64)
  expect_same_as_plain(edit meter, each_single_fix(trace), Int.max_value())
  expect meter.full_replays.is_empty()
}

test "one early free doesn't put the whole heap in the last zone" {
  trace = parse("""
    alloc main tmp args 32
    free tmp
    alloc main a counter 8
    alloc main b counter 8
    alloc main request request 200
    write 1 a 0 8
    write 2 b 0 8
    free request
    alloc main request request 200
    """)
  var meter = Meter.new(trace, 64)
  expect_same_as_plain(edit meter, [[], [Fix { label: 1, remedy: :pad }]], Int.max_value())
  expect meter.parts().zones.last()?.first == 3
}

// Each plan replays the last zone unless it has been arranged that way before, so a label that's
// needlessly in it makes a run much slower.
test "a few early frees put no label in the last zone that's only allocated at the start" (
  seed: u64,
) {
  plain = generate_either(seed)
  before = plain.trace()
  settled = Int(before.freed_blocks().min() else u32(before.blocks.size))
  later = List.filled_by(before.blocks.size - settled, at => before.label_of(u32(settled + at)))

  sample = plain.with_early_frees(seed, max(settled - 1, 0))
  trace = sample.trace()
  var meter = Meter.new(trace, sample.line_size)
  plans = each_single_fix(trace) + List.filled_by(12, at => random_fixes(trace, seed +% u64(at)))
  expect_same_as_plain(edit meter, plans, Int.max_value())
  expect meter.confirm(plans) == plans.map(fixes => measure(trace, sample.line_size, fixes))

  allowed = later.map(label => copy before.labels[label]) + ["9"]
  last_zone = meter.parts().zones[meter.parts().zones.size - 1]
  oldest_freed = trace.freed_blocks().min() else return
  for block in oldest_freed..u32(trace.blocks.size) {
    label = trace.label_of(block)
    expect allowed.has(trace.labels[label]) or not last_zone.labels.has(label)
  }
}

test "early frees mix with arenas, and without those, a plan that only pads is confirmed" (
  seed: u64,
) {
  early = generate_either(seed).with_early_frees(seed, 9)
  sample = if seed % 3 == 0 { early.with_arenas(seed) } else { early }
  (trace, line_size) = (sample.trace(), sample.line_size)
  var meter = Meter.new(trace, line_size)
  pads = random_fixes(trace, seed).map(fix => Fix { ..fix, remedy: :pad })
  plans = [pads] + each_single_fix(trace)
  expect_same_as_plain(edit meter, plans, Int.max_value())
  expect meter.full_replays.is_empty()
  if trace.requests.all(request => request.alignment <= line_size and request.size < 1 << 24) {
    answers = meter.ask_parts([pads], Int.max_value())
    expect meter.parts().confirm(answers[0], heap.lay_out(trace, line_size, pads))
      == measure(trace, line_size, pads).changes
  }
}

test "early frees are left to the last zone if their tenants would be replayed too often" {
  var text = "alloc t tmp args 1 1\nfree tmp\n"
  for at in 0..12 { text.add("alloc t a{at} x{at} 2 1\n") }
  (writes, last_zone) = each((10, 15), (70_000, 0))
  text.add("alloc t late y 1 1\nfree late\nalloc t late y 1 1\n")
  trace = parse(text + "write 1 late 0 1\nwrite 2 late 0 1\n".repeat(writes / 2))
  var meter = Meter.new(trace, 64)
  plan = List.filled_by(12, at => Fix { label: u32(at + 1), remedy: Remedy.all[at % 3] })
  expect_same_as_plain(edit meter, [[], plan], Int.max_value())
  expect meter.parts().zones.last()?.first == last_zone
}

test "at real addresses, each outcome is the plain one, and takes no full replay" (
  seed: u64,
  budget: u8,
) {
  early = generate_either(seed).with_early_frees(seed, 9).with_real_addresses(seed)
  sample = if (seed >> 8) % 2 == 0 { early } else { generate_real(seed) }
  (trace, line_size) = (sample.trace(), sample.line_size)
  var meter = Meter.new(trace, line_size)
  max_size = measure(trace, line_size, []).heap_size + line_size * (budget % 8)
  for labels in [2, 4, 4, 9] {
    mixed = List.filled_by(4, at => {
      random_fixes(trace, seed +% u64(labels + at)).filter(fix => fix.label < labels)
    })

    pads = mixed.map(fixes => fixes.map(fix => Fix { ..fix, remedy: :pad }))
    plans = [[Fix { label: 0, remedy: :pad }]] + mixed + pads
    expect_same_as_plain(edit meter, plans, max_size)
    expect_same_as_plain(edit meter, plans, Int.max_value())
    expect meter.confirm(mixed) == mixed.map(fixes => measure(trace, line_size, fixes))
  }

  expect meter.full_replays.is_empty()
}

test "at real addresses, only a huge block that's used, or too many threads, need a full replay" {
  blocks = "alloc t 0x1000 x 8\nalloc t 0x1010 y 8\nalloc t 0x7f0000000000 z {1 << 50}\n"
  (extra, is_whole) = each(
    ("", false),
    ("write 1 0x7f0000000000 64 8\n", false),
    ("write 1 0x7f0000000000 {1 << 28} 8\n", true),
    ("write 1 0x7f0000000000 {1 << 49} 8\n", true),
    (List.filled_by(33_000, thread => "read {thread} 0x1000 0 8\n").join(""), true),
  )

  trace = parse(blocks + extra + "write 1 0x1000 0 8\nwrite 2 0x1010 0 8\n".repeat(3), true)
  var meter = Meter.new(trace, 64)
  expect_same_as_plain(edit meter, each_single_fix(trace), Int.max_value())
  expect meter.full_replays.is_empty() != is_whole
}

// Each page of the buffers adds the same to an outcome, so two small sizes say what's right for a
// large one. Visiting each of its lines for each plan would take far more than the time limit.
test "a plan takes no longer to measure or confirm for the lines that shared buffers have" (
  seed: u64,
  is_real: Bool,
) {
  sample = generate_either(seed).real_if(is_real, seed)
  (pages, line_size) = (4000, min(sample.line_size, 16))
  sizes = [2, 3, pages].map(count => sample.with_buffers(seed, count).trace())
  plans = List.filled_by(12, at => random_fixes(sizes[0], seed +% u64(at)))
  expected = plans.map(fixes => {
    [two, three] = sizes[..2].map(trace => {
      layout = heap.lay_out(trace, line_size, fixes)
      Outcome { changes: replay.count_changes(trace, layout), heap_size: layout.heap_size }
    }) else panic("two traces")

    Outcome {
      changes: two.changes + (pages - 2) * (three.changes - two.changes),
      heap_size: two.heap_size + (pages - 2) * (three.heap_size - two.heap_size),
    }
  })

  var meter = Meter.new(sizes[2], line_size)
  expect meter.measure(plans, Int.max_value()).filter_map(outcome => outcome) == expected
  expect meter.confirm(plans) == expected
}

// Searching a plan's fixes for each label, pool or kind of slot would take far more than the limit.
test "a plan's time doesn't grow with the square of its labels" {
  (labels, is_real, is_apart, frees) = (2000, each(false, true), each(false, true), each(0, 3))
  var events = List<samples.Event>()
  for block in 0..frees { events.extend([:alloc(0, 0, 8, 16), :free(block)]) }
  for at in 0..2 * labels {
    events.push(:alloc(at % 2, if is_apart { at % labels } else { at / 2 }, 8, 16))
  }

  for at in 0..2 * labels { events.push(:access(at % 2, frees + at, 0, 8, true)) }

  addresses = List.filled_by(frees + 2 * labels, block => 16 * block)
  trace = samples.Sample {
    events,
    line_size: 64,
    addresses: if is_real { addresses } else { none },
  }.trace()

  plans = List.filled_by(600, seed => random_fixes(trace, u64(seed)))
  var meter = Meter.new(trace, 64)
  outcomes = meter.measure(plans, Int.max_value())
  for at in 0..plans.size by 200 { expect outcomes[at] == measure(trace, 64, plans[at]) }
}

test "a shared buffer's pools aren't replayed line by line, if its label is tried" {
  trace = parse("alloc t big x 16000000\nwrite 1 big 0 16000000\nread 2 big 0 16000000\n")
  var meter = Meter.new(trace, 1)
  expect meter.measure([[Fix { label: 0, remedy: :pool }]], Int.max_value())
    == [Outcome { changes: 16_000_000, heap_size: 16_000_000 }]
  expect meter.method is :replay_in_full
}
