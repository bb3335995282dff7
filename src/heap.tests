import ./model
import ./samples { generate, parse, random_fixes }

const mixed = """
  alloc t1 a x 8 8
  alloc t1 b y 3 1
  alloc t2 c x 8 8
  alloc t1 d x 8 8
  alloc t1 e y 70
  """

fn mixed_layout(remedy: Remedy?) -> (List<Int>, Int) {
  fixes: List<Fix> = if remedy is some(chosen) { [Fix { label: 0, remedy: chosen }] } else { [] }
  layout = lay_out(parse(mixed), 64, fixes)
  (layout.addresses, layout.heap_size)
}

test "each remedy moves its label's blocks, and the heap's size includes the gaps" {
  expect mixed_layout(none) == ([0, 8, 16, 24, 32], 102)
  expect mixed_layout(:pad) == ([0, 64, 128, 192, 256], 326)
  expect mixed_layout(:pool) == ([128, 0, 136, 144, 16], 192)
  expect mixed_layout(:thread_pools) == ([128, 0, 192, 136, 16], 256)
}

test "the latest freed slot of the same size and alignment is reused" {
  trace = parse("""
    alloc t a x 8
    alloc t b x 8
    free a
    free b
    alloc t c x 4
    alloc t d y 8
    alloc t e y 8
    """)
  expect lay_out(trace, 64, []).addresses == [0, 16, 32, 16, 0]
}

test "a pool starts where its most aligned block needs it to" {
  trace = parse("alloc t a x 1\nalloc t b y 1\nalloc t c y 1 1024")
  expect lay_out(trace, 64, [Fix { label: 1, remedy: :pool }])
    == Layout { line_size: 64, addresses: [0, 1024, 2048], end: 2112, heap_size: 2112 }
}

test "the largest blocks and alignments that a trace may have don't overflow" {
  trace = parse("alloc t a x 1 1\nalloc t b y 1 1\nalloc t c y {(1 << 61) - 4} {1 << 61}")
  layout = lay_out(trace, 4096, [Fix { label: u32(each(0, 1)), remedy: each(Remedy.all) }])
  expect layout.addresses[2] % (1 << 61) == 0
}

test "the layout is the model's, in either order of the fixes" (seed: u64, is_real: Bool) {
  sample = generate(seed).real_if(is_real, seed)
  trace = sample.trace()
  fixes = random_fixes(trace, seed)
  layout = lay_out(trace, sample.line_size, fixes)
  expected = model.lay_out(sample, model.remedies_of(trace, fixes))
  expect layout.addresses == expected.addresses and layout.heap_size == expected.size
  expect lay_out(trace, sample.line_size, fixes.reversed()) == layout
}

test "live blocks are aligned, inside the heap, and never overlap" (seed: u64, is_real: Bool) {
  sample = generate(seed).real_if(is_real, seed)
  trace = sample.trace()
  layout = lay_out(trace, sample.line_size, random_fixes(trace, seed))
  var live = Map<Int, (Int, Int)>(), blocks = 0
  for event in sample.events {
    if event is :free(block) { live.swap_remove(block) }
    :alloc(_, _, size, alignment) = event else continue
    start = layout.addresses[blocks]
    end = start + max(size, 1)
    expect start % alignment == 0 and 0 <= start and end <= layout.end
    expect is_real or layout.end == layout.heap_size
    expect live.all((_, other) => other.1 <= start or end <= other.0)
    live[blocks] = (start, end)
    blocks += 1
  }
}

const recorded = """
  alloc t1 0x7f0000001010 x 8
  alloc t1 0x7f0000001020 y 100
  alloc t2 0x5000 x 0
  free 0x5000
  alloc t2 0x4ff8 z 16 8
  alloc t2 0x9000 x 0
  """

test "at real addresses, a fix only moves its own blocks, and gives back the lines they leave" {
  (trace, new) = (parse(recorded, true), 1 << 57)
  expect lay_out(trace, 64, []).addresses
    == [0x7f00_0000_1010, 0x7f00_0000_1020, 0x5000, 0x4ff8, 0x9000]
  expect lay_out(trace, 64, []).heap_size == 6 * 64

  padded = lay_out(trace, 64, [Fix { label: 0, remedy: :pad }])
  expect padded.addresses == [new, 0x7f00_0000_1020, new + 64, 0x4ff8, new + 64]
  expect padded.heap_size == 5 * 64 + 128

  pooled = lay_out(trace, 64, [Fix { label: 2, remedy: :pool }, Fix { label: 0, remedy: :pool }])
  expect pooled.addresses == [new, 0x7f00_0000_1020, new + 16, new + 64, new + 16]
  expect pooled.heap_size == 3 * 64 + 128
}

// Only a block at address 0 can have such an alignment, and each leaves two gaps in the new heap.
test "the largest alignments don't overflow the new heap, which aligns them from its start" {
  var text = "alloc m 0x1 x 1 1\n"
  for at, shift in [61, 59, 58] {
    text.add("alloc {at} 0x{at + 2} x 1 1\nalloc {at} 0x0 x 1 {1 << shift}\nfree 0x0\n")
  }

  layout = lay_out(parse(text, true), 64, [Fix { label: 0, remedy: :thread_pools }])
  expect layout.heap_size == (1 << 62) + (1 << 60) + (1 << 59) + 64
}
