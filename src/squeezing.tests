import ./heap { lay_out }
import ./samples { generate_either, random_fixes }

test "a squeezed heap counts the same, and has no room for untouched blocks" (seed: u64) {
  sample = generate_either(seed).with_arenas(seed)
  trace = sample.trace()
  layout = lay_out(trace, sample.line_size, random_fixes(trace, seed))
  squeezed = squeeze(trace, layout)
  expect replay.count_changes(trace, squeezed) == replay.count_changes(trace, layout)

  // No other block of a sample has more than 400 bytes.
  expect squeezed.heap_size <= trace.blocks.size * (400 + 2 * sample.line_size)
}
