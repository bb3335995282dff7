// The proof covers the calls that return. These show that real ones do, on each path.
import ./heap { lay_out }
import ./samples { generate_either, random_fixes }

test "the fastest replay counts what the plain one does" (seed: u64) {
  sample = generate_either(seed)
  trace = sample.trace()
  layout = lay_out(trace, sample.line_size, random_fixes(trace, seed))
  expect count_changes(trace, layout) == replay.count_changes(trace, layout)
}

test "a huge heap gets the plain replay's count, whether or not it can be squeezed" (
  seed: u64,
  is_used: Bool,
) {
  var sample = generate_either(seed).with_arenas(seed)
  if is_used {
    block = sample.events.count(event => event is :alloc(..))
    sample.events.extend([:alloc(0, 0, 1 << 40, 8), :access(0, block, 1 << 39, 8, true)])
  }

  trace = sample.trace()
  layout = lay_out(trace, sample.line_size, random_fixes(trace, seed))
  expect count_changes(trace, layout) == replay.count_changes(trace, layout)
}
