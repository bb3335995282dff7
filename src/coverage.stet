// Counts the lines that blocks cover at their real addresses. The space between them costs nothing.
import ./heap { LineSize }
import ./traces { LabelId, Trace }

// The lines `first..end`, which a label's blocks cover.
pub data Span { first: Int, end: Int, label: LabelId }

// Returns the lines of each block whose label is chosen, in the order of their addresses.
pub fn spans_of(trace: Trace, line_size: LineSize, is_chosen: fn(LabelId) -> Bool) -> List<Span> {
  shift = line_size.trailing_zeros()
  var spans = List<Span>()
  for block, address in trace.addresses {
    request = trace.request_of(u32(block))
    if not is_chosen(request.label) { continue }
    last = address + max(request.size, 1) - 1
    spans.push(Span { first: address >> shift, end: (last >> shift) + 1, label: request.label })
  }

  spans.sort_by_int(span => span.first)
  spans
}

// Joins each label's spans where they meet, and keeps them in order.
pub fn joined(spans: [Span], label_count: Int) -> List<Span> {
  var fewer = List<Span>(), latest = List<Int?>.filled(label_count, none)
  for span in spans {
    if latest[span.label] is some(at) and fewer[at].end >= span.first {
      fewer[at].end = max(fewer[at].end, span.end)
    } else {
      latest[span.label] = fewer.size
      fewer.push(span)
    }
  }

  fewer
}

// The spans are in order, and a line that's in several is counted once.
pub fn count_lines(spans: [Span]) -> Int {
  var count = 0, end = 0
  for span in spans {
    count += max(span.end - max(span.first, end), 0)
    end = max(end, span.end)
  }

  count
}
