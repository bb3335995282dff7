// The proof covers the calls that return. This shows that real ones do.
import ./heap { lay_out }
import ./samples { generate_either, random_fixes }

test "a replay in stretches counts what the plain one does" (seed: u64, is_real: Bool) {
  sample = generate_either(seed).real_if(is_real, seed).with_buffers(seed, 1)
  trace = sample.trace()
  layout = lay_out(trace, sample.line_size, random_fixes(trace, seed))
  expect count_changes(trace, layout, 1000) == replay.count_changes(trace, layout)
}
