import ./heap { lay_out }
import ./samples { generate, parse, random_fixes }

fn expect_same_as_plain(trace: Trace, layouts: [Layout]) {
  var batch = Batch.new(trace, layouts[0].line_size)
  for layout in layouts { batch.add(layout) }
  expect batch.count_changes() == layouts.map(layout => replay.count_changes(trace, layout))
}

type LaneCount = Int where 1 <= it <= lanes

test "each lane's count is the plain replay's" (seed: u64, count: LaneCount) {
  sample = generate(seed)
  trace = sample.trace()
  expect_same_as_plain(trace, List.filled_by(count, lane => {
    lay_out(trace, sample.line_size, random_fixes(trace, seed +% u64(lane)))
  }))
}

test "an empty batch has no counts" {
  expect Batch.new(parse("alloc t a x 8\nwrite t a 0 8"), 64).count_changes().is_empty()
}

test "a layout that's too large for a lane keeps its place among those that aren't" {
  trace = parse("alloc t a x 8\nalloc t b x 8\n" + "write 1 a 0 8\nwrite 2 b 0 8\n".repeat(3))
  start = each(1 << 30, 1 << 40)
  near = lay_out(trace, 64, [])
  far = Layout { line_size: 64, addresses: [start - 8, start], heap_size: start + 8 }
  expect_same_as_plain(trace, [far, near, far, near])
  expect_same_as_plain(trace, [far])
}

test "owners carry over from one chunk to the next, in a table that's too large for the cache" {
  size = 64 * (max_cached_lines + 1)
  trace = parse(
    "alloc t a x {size}\n"
      + "write 1 a {size - 8} 8\nwrite 2 a {size - 70} 70\n".repeat(chunk_size / 2 + 9)
  )

  var batch = Batch.new(trace, 64)
  batch.add(lay_out(trace, 64, []))
  expect batch.count_changes() == [trace.accesses.size - 1]
}
