// The proof covers the calls that return. These show that real ones do, on each path.
import ./heap { lay_out }
import ./samples { generate_either, parse, random_fixes }

test "the quickest replay counts what the plain one does" (seed: u64) {
  sample = generate_either(seed)
  trace = sample.trace()
  layout = lay_out(trace, sample.line_size, random_fixes(trace, seed))
  expect count_changes(trace, layout) == replay.count_changes(trace, layout)
}

test "a huge heap gets the plain replay's count, whether or not it can be squeezed" (
  seed: u64,
  is_used: Bool,
) {
  var sample = generate_either(seed).with_arenas(seed)
  if is_used {
    block = sample.events.count(event => event is :alloc(..))
    sample.events.extend([:alloc(0, 0, 1 << 40, 8), :access(0, block, 1 << 39, 8, true)])
  }

  trace = sample.trace()
  layout = lay_out(trace, sample.line_size, random_fixes(trace, seed))
  expect count_changes(trace, layout) == replay.count_changes(trace, layout)
}

test "an access may have as many lines as a run, or more, or be too large to pack" {
  size = each(max_lines, max_lines + 1, 600)

  // The short reads keep it from being replayed in stretches.
  start = "alloc t a x 600\n" + "read 1 a 0 1\n".repeat(4000)
  trace = parse(start + "write 1 a 0 {size}\nwrite 2 a 0 {size}\n".repeat(200))
  expect count_changes(trace, lay_out(trace, 1, [])) == 399 * size
}

test "a replay tells apart the last thread that fits in a byte, and the next" {
  threads = each(126, 127)
  writes = List.filled_by(threads, thread => "write {thread} a 0 8\n").join("")
  trace = parse("alloc 0 a x 8\n{writes}read 0 a 0 8\nwrite {threads - 1} a 0 8")
  expect count_changes(trace, lay_out(trace, 64, [])) == threads + 1
}
