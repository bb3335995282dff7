// Why the lines that aren't contested add nothing to any count.
part of contested

proof fn no_change_has_no_cause(steps: [Step], cause: Cause) {
  claim if latest_cause(steps) is none { cause_count(steps, cause) == 0 }

  if steps.size > 0 { no_change_has_no_cause(steps[..steps.size - 1], cause) }
}

proof fn zeros_can_be_skipped(counts: [Int], order: [Int]) {
  require every at, line in order {
    0 <= line < counts.size and every earlier in 0..at { order[earlier] != line }
  }

  require every line, count in counts { order.has(line) or count == 0 }
  decreases order.size
  claim order.sum(line => counts[line]) == counts.sum()

  if order.last() is some(last) {
    (rest, earlier) = (counts.with_item_at(last, 0), order[..order.size - 1])
    zeros_can_be_skipped(rest, earlier)
  }
}

pub proof fn other_lines_dont_count(found: Contested, steps: [List<Step>], cause: Cause) {
  require found.covers(steps)
  claim found.order.map(line => steps[line]).sum(own => cause_count(own, cause))
    == steps.sum(own => cause_count(own, cause))

  counts = steps.map(own => cause_count(own, cause))
  prove every line, count in counts { found.order.has(line) or count == 0 } by {
    no_change_has_no_cause(steps[line], cause)
  }

  zeros_can_be_skipped(counts, found.order)
}
