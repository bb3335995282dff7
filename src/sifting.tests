import ./advice { one_by_one, recommend }
import ./samples { parse }
import ./traces { Trace }

// Proposes a pool per thread for each of these labels, at real addresses. Returns the advice before
// and after it's sifted, each as "x 9, y with z 5".
fn sifted(text: Str, labels: Str, budget: Budget, min_saving: MinSaving) -> (Text, Text) {
  trace = parse(text, true)
  names = labels.words().list()
  ids = List.filled_by(trace.labels.size, id => u32(id))
  fixes = names.map(name => Fix {
    label: ids.first_where(id => trace.labels[id] == name) else panic("a label of the trace"),
    remedy: :thread_pools,
  })

  var meter = Meter.new(trace, 64)
  steps = recommend(edit meter, budget, 1, one_by_one(fixes))
  kept = sift(edit meter, budget, min_saving, steps, tried: [])
  kept_steps = recommend(edit meter, budget, min_saving, kept)
  expect kept_steps.map(step => copy step.fixes) == kept
  (describe(trace, steps), describe(trace, kept_steps))
}

fn describe(trace: Trace, steps: [Recommendation]) -> Text {
  rows = steps.map(step => {
    labels = step.fixes.map(fix => "{trace.labels[fix.label]}")
    "{labels.join(" with ")} {step.changes_saved}"
  })

  rows.join(", ")
}

// Two threads fight over the line at 0x{page}000, which changes its owner `changes` times. Their
// pools cost 64 bytes, less 64 for each of the `spare` lines that the label gives back.
fn fight(label: Str, page: Int, changes: Int, spare: Int = 0) -> Text {
  var text = "alloc 0 0x{page}000 {label} 8\nalloc 1 0x{page}010 {label} 8\n"
  for line in 1..=spare { text.add("alloc 0 0x{page}{line}00 {label} 8\n") }
  for turn in 0..=changes { text.add("write {turn % 2} 0x{page}0{turn % 2}0 0 8\n") }
  text
}

// The labels a, b and c each have a block on one line. Thread 1 writes a and b, and thread 2 c.
fn crowded_line(writes: Str) -> Text {
  var text = "alloc 1 0x9000 a 8\nalloc 1 0x9010 b 8\nalloc 2 0x9020 c 8\n"
  for label in writes.bytes {
    text.add("write {if label == 'c' { 2 } else { 1 }} 0x90{label - 'a'}0 0 8\n")
  }

  text
}

test "small savings are left out wherever they come, and the others keep their order" {
  text =
    fight("v", 1, 2) + fight("w", 2, 5) + fight("x", 3, 4) + fight("y", 4, 9) + fight("z", 5, 1)
  expect sifted(text, "v w x y z", 4096, 5) == ("v 2, w 5, x 4, y 9, z 1", "w 5, y 9")
  expect sifted(text, "v w x y z", Int.max_value(), Int.max_value()).1 == ""
}

test "a fix that only helps after a small saving keeps it, and isn't bundled with the next" {
  text = crowded_line("ac" + "abc".repeat(5)) + fight("x", 1, 7)
  expect sifted(text, "a b x", 4096, 3) == ("a 1, b 10, x 7", "a with b 11, x 7")
}

test "a fix that saves the minimum once a small saving has gone is kept" {
  text = crowded_line("acacbc")
  expect sifted(text, "a c", 4096, 4) == ("a 3, c 2", "c 5")
}

test "a fix that needed a small saving's bytes keeps it, unless the budget has room" {
  text = fight("x", 1, 1, spare: 2) + fight("y", 2, 9) + fight("z", 3, 5, spare: 1)
  expect sifted(text, "x y z", 63, 2) == ("x 1, y 9, z 5", "x with y 10, z 5")
  expect sifted(text, "x y z", 64, 2).1 == "y 9, z 5"
}

test "rows that no longer need each other are shown apart, if each saves enough" {
  text = fight("x", 1, 1) + fight("y", 2, 3) + fight("z", 3, 4, spare: 2)
  (min_saving, kept) = each((3, "y 3, z 4"), (4, "y with z 7"), (7, "y with z 7"), (8, ""))
  expect sifted(text, "x y z", 64, min_saving) == ("x 1, y with z 7", kept)
}

test "a fix that no longer fits keeps the small saving above, though a later one gives bytes back" {
  text = fight("x", 1, 1, spare: 2) + fight("y", 2, 9) + fight("z", 3, 5, spare: 2)
  (min_saving, kept) = each((2, "x with y 10, z 5"), (9, "x with y 10"))
  expect sifted(text, "x y z", 0, min_saving) == ("x 1, y 9, z 5", kept)
}

test "a fix that comes to save the minimum, but not to fit, joins a later one that makes room" {
  text = fight("x", 1, 1, spare: 3) + crowded_line("acacbc") + fight("z", 3, 5, spare: 2)
  expect sifted(text, "x a c z", 0, 4) == ("x 1, a 3, c 2, z 5", "c with z 10")
}

test "two small savings aren't joined to reach the minimum" {
  text = fight("x", 1, 1, spare: 2) + fight("y", 2, 3) + fight("z", 3, 3, spare: 2)
  expect sifted(text, "x y z", 0, 5) == ("x 1, y 3, z 3", "")
}

test "a group isn't broken up because its first row makes room for a small saving" {
  spare_lines = "alloc 1 0x9100 a 8\nalloc 1 0x9200 a 8\n"
  text = fight("x", 1, 1, spare: 2) + fight("y", 2, 2) + spare_lines + crowded_line("abc".repeat(5))
  expect sifted(text, "x y a b", 0, 3) == ("x 1, y 2, a with b 9", "a with b 9")
}

test "a small saving isn't kept to make up the minimum for a fix that needs another" {
  text = fight("x", 1, 2) + crowded_line("ac" + "abc".repeat(5) + "abac") + fight("y", 2, 2)
  expect sifted(text, "x a y b", 4096, 4) == ("x 2, a 1, y 2, b 12", "a with b 13")
}

test "the small savings that a fix needs are shown with it, even if they save enough together" {
  text = fight("v", 1, 2, spare: 2) + fight("w", 2, 2, spare: 2) + fight("x", 3, 5, spare: 1)
  costly = fight("y", 4, 5)
    + fight("y", 5, 4)
    + "alloc 2 0x4020 y 8\nalloc 3 0x4030 y 8\n"
    + "alloc 0 0x5020 z 8\n"
  expect sifted(text + costly, "v w x y", 64, 3)
    == ("v 2, w 2, x 5, y 9", "x 5, v with w with y 13")
}

// The last label's pools take a line more than it gives back, for each that it `needs`.
test "among many small savings, a large one keeps just as many as it needs" {
  (count, needs) = each((6, 4), (14, 1), (14, 5), (14, 14))
  var text = ""
  for thread in 0..=needs { text.add("alloc {thread} 0x9000{thread.hex(1)} big 1 1\n") }
  text.add("write 0 0x90000 0 1\nwrite 1 0x90001 0 1\n".repeat(50))
  for at in 0..count { text.add(fight("s{at}", 10 + at, 1, spare: 2)) }

  labels = List.filled_by(count, at => "s{at} ").join("") + "big"
  (_, kept) = sifted(text, labels, 0, 20)
  expect kept.count(" with ") == needs and kept.ends_with("big {99 + needs}")
}
