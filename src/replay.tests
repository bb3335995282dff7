import ./heap { lay_out }
import ./model
import ./samples { generate, parse, random_fixes }

fn changes_in(text: Str) -> Int {
  trace = parse(text)
  count_changes(trace, lay_out(trace, 64, []))
}

test "neighbors fight only if they share a line" {
  writes = "write t1 a 0 8\nwrite t2 b 0 8\n".repeat(5)
  expect changes_in("alloc t a x 56 8\nalloc t b x 8 8\n{writes}") == 9
  expect changes_in("alloc t a x 64 8\nalloc t b x 8 8\n{writes}") == 0
}

test "an access changes each line that it touches" {
  expect changes_in("alloc t a x 256\nwrite t1 a 0 256\nwrite t2 a 63 66") == 3
  expect changes_in("alloc t a x 256\nwrite t1 a 0 256\nwrite t2 a 64 64") == 1
}

expect changes_in("") == 0

test "a huge heap takes memory only for the lines that are touched" {
  writes = "write t1 arena 0 8\nwrite t1 a 0 8\nwrite t2 b 0 8\n".repeat(5)
  expect changes_in("alloc t arena x {1 << 60}\nalloc t a x 8\nalloc t b x 8\n{writes}") == 9
}

test "an access can run from the table's list into its Map" {
  size = 64 * 70_000
  expect changes_in("alloc t a x {size}\nwrite t1 a 0 {size}\nread t2 a 0 {size}") == 70_000
}

test "the plain replay counts what the model does" (seed: u64) {
  sample = generate(seed)
  trace = sample.trace()
  fixes = random_fixes(trace, seed)
  expect count_changes(trace, lay_out(trace, sample.line_size, fixes))
    == model.count_changes(sample, model.remedies_of(trace, fixes))
}
