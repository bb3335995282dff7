import io
import random
import system { FakeDisk, FakeStdin }
import ./accesses { Access }
import ./mistakes { BadLine }
import ./samples { all_accesses, parse }
import ./traces { Block, HeapEvent, Request }

with Fs, Disk, FileInfo, FileControl = FakeDisk.new(), Stdin = FakeStdin.new("")

// All that a trace holds, apart from how it's divided into chunks.
data Contents {
  labels: List<Text>,
  threads: List<Text>,
  requests: List<Request>,
  blocks: List<(Block, Text)>,
  heap_events: List<HeapEvent>,
  accesses: List<Access>,
  access_count: Int,
  addresses: List<Int>,
}

type Loaded = trace(Contents) | refused(BadLine)

fn contents(trace: Trace) -> Loaded {
  :trace(Contents {
    labels: trace.labels,
    threads: trace.threads,
    requests: trace.requests,
    blocks: List.filled_by(trace.blocks.size, id => (trace.blocks[id], trace.name_of(u32(id)))),
    heap_events: trace.heap_events,
    accesses: all_accesses(trace),
    access_count: trace.access_count,
    addresses: trace.addresses,
  })
}

// `parse` knows no names in advance, so the Reader reads every line itself, word by word.
fn expect_same_as_plain(text: [u8], piece_size: Size, is_real: Bool = false) {
  expected = contents(parse(text.strip_prefix("\u{feff}") else text, is_real)) catch bad {
    :refused(bad)
  }

  io.save("trace", text)
  from_file = contents(load("trace", is_real, piece_size)) catch BadLine(bad) { :refused(bad) }
  from_stream = contents(load_stream(io.reader("trace"), is_real, piece_size)) catch BadLine(bad) {
    :refused(bad)
  }

  expect from_file == expected and from_stream == expected
}

// Makes names and numbers of every length around the quick scan's limits.
fn valid_trace(edit rng: random.Rng, lines: Int) -> List<u8> {
  threads =
    List.filled_by(3, at => "{at}".pad_start([1, 5, 7, 8, 14, 15, 16, 30][rng.below(8)], 't'))
  names =
    List.filled_by(5, at => "{at}".pad_start([1, 7, 8, 14, 16, 23, 24, 70][rng.below(8)], 'b'))
  var text = ["", "\u{feff}"][rng.below(2)] + "", sizes = List<Int?>.filled(names.size, none)
  ending = ["\n", "\n", "\r\n", " \n"][rng.below(4)]
  for _ in 0..lines {
    (thread, block) = (threads[rng.below(3)], rng.below(names.size))
    match sizes[block] {
      none => {
        size = [0, 8, 600, 3_000_000, 1 << 40][rng.below(5)]
        text.add("alloc {thread} {names[block]} l{rng.below(3)} {size}{["", " 8"][rng.below(2)]}")
        sizes[block] = size
      }
      some(size) => if rng.chance(0.1) {
        text.add("free {names[block]}")
        sizes[block] = none
      } else if rng.chance(0.05) {
        text.add(["", "# read 1 a 0 8", "  "][rng.below(3)])
      } else {
        offset = rng.between(0, min(size, 10.pow(rng.below(10))))
        length = rng.between(0, min(size - offset, 10.pow(rng.below(4))))
        kind = ["read ", "write ", "read ", "write ", "read\t", " write "][rng.below(6)]
        text.add("{kind}{thread} {names[block]} {offset} {length.zero_pad(rng.below(10))}")
      }
    }

    text.add(ending)
  }

  if rng.chance(0.5) { _ = text.pop() }
  text.into_bytes()
}

test "a trace is read in pieces as it would be line by line" (seed: u64) {
  var rng = random.new(seed)
  lines = rng.below(300)
  expect_same_as_plain(valid_trace(edit rng, lines), [7, 100, 700, 1500][rng.below(4)])
}

test "a damaged trace is read in pieces as it would be line by line, or refused at the same line" (
  seed: u64,
) {
  var rng = random.new(seed)
  var text = valid_trace(edit rng, 120)
  bytes = concat([" \t\r\n09:/#b", [u8(0), 11, 0xb0, 0xff]])
  (at, byte) = (rng.below(text.size), bytes[rng.below(bytes.size)])
  match rng.below(3) {
    0 => text[at] = byte
    1 => text.insert(at, byte)
    else => text.remove(at)
  }

  expect_same_as_plain(text, 600)
}

test "however its lines end, a trace keeps every event, or is refused where one would be lost" (
  seed: u64,
) {
  var rng = random.new(seed), text = "alloc 1 a x 8\n", writes = 0
  var line_number = 2, mistakes = List<Int>(), has_words = false
  for _ in 0..rng.below(40) {
    line = ["write 1 a 0 8", "write 1 a 0 8", "# a comment", " #", "", " \t"][rng.below(6)]
    if has_words and not line.is_blank() { mistakes.push(line_number) }
    writes += Int(line.starts_with("write"))

    ending = if rng.chance(0.1) { "\r" } else { ["\n", "\r\n", "\r\r\n"][rng.below(3)] }
    has_words = ending == "\r" and (has_words or not line.is_blank())
    line_number += Int(ending != "\r")
    text.add(line + ending)
  }

  loaded = contents(parse(text)) catch bad { :refused(bad) }
  match mistakes.first() {
    none => expect loaded is :trace(found) and found.access_count == writes
    some(line) => expect loaded is :refused(bad) and bad.line_number == line
  }

  expect_same_as_plain(text, [7, 100, 700][rng.below(3)])
}

test "the quick scan takes no line that the Reader would refuse, or read in another way" {
  line = each(
    "write 1 a 1 8",
    "write 1 a 9 0",
    "write 1 b 0 8",
    "write 1 a 0 8 8",
    "write 1 a 0 8\r\r",
    "write 1 a 0 \r",
    "write 1 a 0",
    "write 1 a  8",
    "write 1 a\u{0} 0 8",
    "write 1\u{0} a 0 8",
    "write 1 a\t0 0 8",
    "write 1 a 0 :",
    "write 1 a / 1",
    "write 1 a +0 8",
    "write 1 a 000000001 1",
    "write 1 a 0 000000008",
    "writes 1 a 0 8",
    "write\n1 a 0 8",
    "write 1 a 0\n 8",
    "write 1 a\n 0 8",
  )

  filler = "read 1 a 0 8\n".repeat(20)
  expect_same_as_plain("alloc 1 a x 8\nalloc 1 b x 8\nfree b\n{filler}{line}\n{filler}", 250)
}

test "a byte order mark is only skipped at the start of the trace, and not of each piece" {
  expect_same_as_plain("\u{feff}alloc 1 a x 8\n\u{feff}read 1 a 0 8\n", each(1, 7, 17))
}

test "lines may be very short or very long, and there may be more threads than pack" {
  threads = List.filled_by(520, thread => "write {thread} a 0 8\n").join("")
  body = each("\n".repeat(3000), "#{"x".repeat(3000)}\n", threads.repeat(3))
  expect_same_as_plain("alloc 1 a x 8\n{body}read 1 a 0 8", 500)
}

// Makes a trace whose large accesses often end within a byte or two of the limit, and returns the
// first line that's a mistake, by README.md's rules.
fn trace_with_large_accesses(edit rng: random.Rng) -> (Text, Int?) {
  (large, limit) = (16_777_216, 2_147_483_648)
  var lines = List.filled_by(3, block => "alloc main b{block} buffer {1 << 40}")
  var total = 0, mistakes = List<Int>()
  for _ in 0..rng.below(40) {
    (thread, block, choice) = (rng.below(3), rng.below(3), rng.below(50))
    if choice == 0 {
      lines.push("free nothing")
      mistakes.push(lines.size)
    } else if choice < 8 {
      lines.extend(["free b{block}", "alloc t{thread} b{block} l{thread} {1 << 40}"])
    } else {
      left = max(limit - total, 0)
      size = [8, large, large, large + 1, left / 3, max(left - large - 1, 0), left, left + 1][
        rng.below(if rng.chance(0.2) { 8 } else { 6 })
      ]
      lines.push("{["read", "write"][rng.below(2)]} t{thread} b{block} {rng.below(9)} {size}")
      if size > large { total += size }
      if total > limit { mistakes.push(lines.size) }
    }
  }

  (lines.join("\n"), mistakes.first())
}

test "a trace is refused just where its large accesses pass the limit, or at an earlier mistake" (
  seed: u64,
) {
  var rng = random.new(seed)
  (text, mistake) = trace_with_large_accesses(edit rng)
  loaded = contents(parse(text)) catch bad { :refused(bad) }
  expect (if loaded is :refused(bad) { bad.line_number } else { none }) == mistake
  expect_same_as_plain(text, [7, 100, 700][rng.below(3)])
}

// Allocates and frees blocks at random in a small range, with several spellings of each address.
// Returns the addresses, or else the first line that overlaps, and the blocks that it may name.
fn trace_with_pointers(edit rng: random.Rng) -> (Text, List<Int>, (Int, List<Text>)?) {
  var lines = List<Text>(), addresses = List<Int>(), live = List<(Text, Int, Int, Int)>()
  for _ in 0..rng.below(80) {
    if not live.is_empty() and rng.chance(0.4) {
      lines.push("free {live.remove(rng.below(live.size)).0}")
      continue
    }

    (start, size) = (0xa0 + rng.below(60), [0, 1, 2, 7, 30][rng.below(5)])
    (name, end) = ("0x{start.hex([1, 4, 16][rng.below(3)])}", start + max(size, 1))
    met = live.filter(((_, _, from, to)) => from < end and start < to)
    if live.any(block => block.0 == name) or (not met.is_empty() and rng.chance(0.95)) { continue }
    lines.push("alloc t {name} x {size} 1")
    if not met.is_empty() {
      names = met.map(((other, line, _, _)) => "{other}@{line}")
      return ((lines + ["free nothing"]).join("\n"), [], (lines.size, names))
    }

    addresses.push(start)
    live.push((name, lines.size, start, end))
  }

  (lines.join("\n"), addresses, none)
}

test "with real addresses, a trace is refused just where two live blocks first overlap" (
  seed: u64,
) {
  var rng = random.new(seed)
  (text, addresses, mistake) = trace_with_pointers(edit rng)
  loaded = contents(parse(text, true)) catch bad { :refused(bad) }
  match mistake {
    none => expect loaded is :trace(found) and found.addresses == addresses
    some((line, names)) => expect loaded is :refused(bad)
      and bad.line_number == line
      and bad.problem is :overlaps(other)
      and names.has(other)
  }

  expect_same_as_plain(text, [7, 100, 700][rng.below(3)], true)
}
