import ./heap { lay_out }
import ./samples { parse }

test "an untouched block gets a region of its own, wherever it is" {
  var blocks: List<Text> = ["alloc t a x 64\n", "alloc t b x 64\n"]
  (at, lines) = (each(0..=2), each(1 << 24, 1 << 50))
  blocks.insert(at, "alloc t arena y {64 * lines}\n")
  trace = parse(blocks.join("") + "write 1 a 0 8\nwrite 2 b 0 8\n")
  bounds = divide(trace, lay_out(trace, 64, []), each(1, 4))
  expect bounds.find(at) is some(start) and bounds[start + 1] == at + lines
}
