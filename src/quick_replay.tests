import ./fastest_replay
import ./heap { LineSize, lay_out }
import ./samples { parse }

// Checks this replay if it suits the trace, and whichever one is chosen.
fn expect_count(trace: Trace, line_size: LineSize, changes: Int, is_suited: Bool = true) {
  layout = lay_out(trace, line_size, [])
  expect fastest_replay.count_changes(trace, layout) == changes
  expect suits(trace, layout) == is_suited
  if is_suited { expect count_changes(trace, layout) == changes }
}

test "an access may have as many lines as a run, or more, or be too large to pack" {
  size = each(max_lines, max_lines + 1, 600)

  // The short reads keep it from being replayed in stretches.
  start = "alloc t a x 600\n" + "read 1 a 0 1\n".repeat(4000)
  trace = parse(start + "write 1 a 0 {size}\nwrite 2 a 0 {size}\n".repeat(200))
  expect_count(trace, 1, 399 * size)
}

test "a replay tells apart the last thread that fits in a byte, and the next" {
  threads = each(126, 127)
  writes = List.filled_by(threads, thread => "write {thread} a 0 8\n").join("")
  trace = parse("alloc 0 a x 8\n{writes}read 0 a 0 8\nwrite {threads - 1} a 0 8")
  expect_count(trace, 64, threads + 1, is_suited: threads == 126)
}
