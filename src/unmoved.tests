import ./measuring
import ./samples { Sample, generate_real, parse, random_fixes }
import ./traces { LabelId }

fn all_labels(trace: Trace) -> List<LabelId> {
  List.filled_by(trace.labels.size, label => u32(label))
}

// The sample as it would be if the blocks that a plan moves had never been allocated.
fn Sample.without(self, labels: [Text]) -> Text {
  var text = "", gone = Set<Str>()
  whole = @text()
  for line in whole.lines() {
    words = line.words().list()
    name = if words[0] == "free" { words[1] } else { words[2] }
    if words[0] == "alloc" {
      if labels.has("{words[3]}") { gone.add(name) } else { gone.swap_remove(name) }
    }

    if not gone.has(name) { text.add("{line}\n") }
  }

  text
}

test "the unmoved blocks' outcome is that of a trace without the moved ones" (seed: u64) {
  sample = generate_real(seed)
  (trace, line_size) = (sample.trace(), sample.line_size)
  labels = all_labels(trace).filter(label => (seed >> (8 + label)) & 3 != 0).reversed()
  movable = Movable.new(trace, labels)
  var unmoved = Unmoved.new(trace, line_size, movable) else panic("a sample has few lines")
  for round in 0..2 {
    plans = List.filled_by(4, at => {
      random_fixes(trace, seed +% u64(3 * round + at)).filter(fix => labels.has(fix.label))
    })

    expect unmoved.measure(plans) == plans.map(fixes => {
      rest = parse(sample.without(fixes.map(fix => copy trace.labels[fix.label])), true)
      measuring.measure(rest, line_size, [])
    })
  }
}

// Each line has two labels' blocks, and changes its owner three times until either moves.
test "unmoved lines may have more labels than bits, and more sets of them than groups" {
  var text = ""
  for at in 0..200 {
    (first, second) = ("0x{(at << 40).hex(1)}", "0x{((at << 40) + 16).hex(1)}")
    text.add("alloc t {first} x{at % 25} 8\nalloc t {second} y{at % 47} 8\n")
    text.add("write 1 {first} 0 8\nwrite 2 {second} 0 8\n".repeat(2))
  }

  trace = parse(text, true)
  movable = Movable.new(trace, all_labels(trace))
  var unmoved = Unmoved.new(trace, 64, movable) else panic("it has few lines")
  expect unmoved.groups.size == max_groups + 1
  for label in all_labels(trace) {
    blocks = trace.blocks.count(block => trace.requests[block.request].label == label)
    expect unmoved.measure([[Fix { label, remedy: :pad }]])
      == [Outcome { changes: 3 * (200 - blocks), heap_size: 200 * 64 }]
  }
}
