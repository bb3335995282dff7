// Why one sweep over the spans counts each covered line once.
part of coverage

// They're also inside the first `limit` lines.
pub spec fn are_in_order(spans: [Span], limit: Int) -> Bool {
  limit >= 0 and every at, span in spans {
    0 <= span.first < span.end <= limit
      and every later in at..spans.size { span.first <= spans[later].first }
  }
}

pub spec fn have_line(spans: [Span], line: Int) -> Bool {
  any span in spans { span.first <= line < span.end }
}

// One of the first `count` blocks covers the line, and its label is chosen.
pub spec fn is_covered(
  trace: Trace,
  is_chosen: [Bool],
  count: Int,
  line: Int,
  line_size: LineSize,
) -> Bool {
  any block in 0..min(count, trace.blocks.size) {
    is_chosen.get(heap.request_at(trace, block).label) == true
      and covers(trace, block, line, line_size)
  }
}

pub spec fn lines_in(spans: [Span], limit: Int) -> Int {
  range_list(0, limit).count(line => have_line(spans, line))
}

// The first `done` spans have `count` lines, which are before `end`, with no gap that the next
// could fill.
spec fn is_counted(spans: [Span], done: Int, count: Int, end: Int, limit: Int) -> Bool {
  0 <= done <= spans.size
    and count == lines_in(spans[..done], limit)
    and (every span in spans[..done] { span.end <= end })
    and if done == 0 {
      end == 0
    } else {
      any span in spans[..done] { span.end == end }
    }
}

proof fn shifts_find_the_lines(first: Int, last: Int, line: Int, line_size: LineSize) {
  spec shift = line_size.trailing_zeros()
  claim (first >> shift <= line) == (first < (line + 1) * line_size)
  claim (line <= last >> shift) == (line * line_size <= last)
}

proof fn new_lines_add_up(before: [Span], after: [Span], from: Int, to: Int, limit: Int) {
  require from >= 0 and limit >= 0 and every line in 0..limit {
    if from <= line < to {
      have_line(after, line) and not have_line(before, line)
    } else {
      have_line(after, line) == have_line(before, line)
    }
  }

  decreases limit
  claim lines_in(after, limit) == lines_in(before, limit) + max(min(to, limit) - from, 0)

  if limit > 0 { new_lines_add_up(before, after, from, to, limit - 1) }
}

proof fn one_more_span(spans: [Span], at: Int, count: Int, end: Int, limit: Int) {
  require are_in_order(spans, limit)
    and is_counted(spans, at, count, end, limit)
    and at < spans.size

  spec span = spans[at]
  claim is_counted(
    spans,
    at + 1,
    count + max(span.end - max(span.first, end), 0),
    max(end, span.end),
    limit,
  )

  new_lines_add_up(spans[..at], spans[..at + 1], max(span.first, end), span.end, limit)
}
