import ./diagnosis { diagnose }
import ./heap { lay_out }
import ./samples { parse }

fn findings_of(text: Str) -> Text {
  trace = parse(text)
  layout = lay_out(trace, 64, [])
  findings(trace, layout, diagnose(trace, layout))
}

test "a long list shows its worst rows, and says how many there are" {
  var text = ""
  for pair in 0..12 {
    text.add("alloc m a{pair} x{pair} 8 64\nalloc m b{pair} x{pair} 8\n")
    text.add("write 1 a{pair} 0 8\nwrite 2 b{pair} 0 8\n".repeat(pair + 1))
  }

  shown = findings_of(text)
  expect shown.contains("(the worst 10 of 12)\n  changes  label\n       23  x11\n       21  x10\n")
  expect shown.contains("       23  0x2c0  a11@155 (x11)  1       b11@156 (x11)  2\n")
  expect shown.count("(x2)") == 2 and not shown.contains("(x1)")
}

test "a name can't send control characters to the terminal" {
  shown =
    findings_of("alloc m a\u{1b} x\u{1b} 8\nalloc m b y 8\nwrite \u{1b} a\u{1b} 0 8\nwrite 2 b 0 8")
  expect shown.contains("a\u{fffd}@1 (x\u{fffd})") and not shown.contains("\u{1b}")
}
