import ./model
import ./samples { generate, parse, random_fixes }

const mixed = """
  alloc t1 a x 8 8
  alloc t1 b y 3 1
  alloc t2 c x 8 8
  alloc t1 d x 8 8
  alloc t1 e y 70
  """

fn mixed_layout(remedy: Remedy?) -> (List<Int>, Int) {
  fixes: List<Fix> = if remedy is some(chosen) { [Fix { label: 0, remedy: chosen }] } else { [] }
  layout = lay_out(parse(mixed), 64, fixes)
  (layout.addresses, layout.heap_size)
}

test "each remedy moves its label's blocks, and the heap's size includes the gaps" {
  expect mixed_layout(none) == ([0, 8, 16, 24, 32], 102)
  expect mixed_layout(:pad) == ([0, 64, 128, 192, 256], 326)
  expect mixed_layout(:pool) == ([128, 0, 136, 144, 16], 192)
  expect mixed_layout(:thread_pools) == ([128, 0, 192, 136, 16], 256)
}

test "the latest freed slot of the same size and alignment is reused" {
  trace = parse("""
    alloc t a x 8
    alloc t b x 8
    free a
    free b
    alloc t c x 4
    alloc t d y 8
    alloc t e y 8
    """)
  expect lay_out(trace, 64, []).addresses == [0, 16, 32, 16, 0]
}

test "a pool starts where its most aligned block needs it to" {
  trace = parse("alloc t a x 1\nalloc t b y 1\nalloc t c y 1 1024")
  expect lay_out(trace, 64, [Fix { label: 1, remedy: :pool }])
    == Layout { line_size: 64, addresses: [0, 1024, 2048], heap_size: 2112 }
}

test "the largest blocks and alignments that a trace may have don't overflow" {
  trace = parse("alloc t a x 1 1\nalloc t b y 1 1\nalloc t c y {(1 << 61) - 4} {1 << 61}")
  layout = lay_out(trace, 4096, [Fix { label: u32(each(0, 1)), remedy: each(Remedy.all) }])
  expect layout.addresses[2] % (1 << 61) == 0
}

test "the layout is the model's, in either order of the fixes" (seed: u64) {
  sample = generate(seed)
  trace = sample.trace()
  fixes = random_fixes(trace, seed)
  layout = lay_out(trace, sample.line_size, fixes)
  expected = model.lay_out(sample, model.remedies_of(trace, fixes))
  expect layout.addresses == expected.addresses and layout.heap_size == expected.size
  expect lay_out(trace, sample.line_size, fixes.reversed()) == layout
}

test "live blocks are aligned, inside the heap, and never overlap" (seed: u64) {
  sample = generate(seed)
  trace = sample.trace()
  layout = lay_out(trace, sample.line_size, random_fixes(trace, seed))
  var live = Map<Int, (Int, Int)>(), blocks = 0
  for event in sample.events {
    if event is :free(block) { live.swap_remove(block) }
    :alloc(_, _, size, alignment) = event else continue
    start = layout.addresses[blocks]
    end = start + max(size, 1)
    expect start % alignment == 0 and 0 <= start and end <= layout.heap_size
    expect live.all((_, other) => other.1 <= start or end <= other.0)
    live[blocks] = (start, end)
    blocks += 1
  }
}
