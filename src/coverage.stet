// Counts the lines that blocks cover at their real addresses. The space between them costs nothing.
import ./heap { LineSize }
import ./traces { LabelId, Trace }

// The lines `first..end`.
pub data Span { first: Int, end: Int }

// Returns the lines of each block whose label is chosen, in the order of their addresses.
pub fn spans_of(trace: Trace, line_size: LineSize, is_chosen: fn(LabelId) -> Bool) -> List<Span> {
  shift = line_size.trailing_zeros()
  var spans = List<Span>()
  for block, address in trace.addresses {
    request = trace.request_of(u32(block))
    if not is_chosen(request.label) { continue }
    last = address + max(request.size, 1) - 1
    spans.push(Span { first: address >> shift, end: (last >> shift) + 1 })
  }

  spans.sort_by_int(span => span.first)
  spans
}

// The spans are in order, and a line that's in several is counted once.
pub fn count_lines(spans: [Span]) -> Int {
  var count = 0, end = 0
  for span in spans {
    count += max(span.end - max(span.first, end), 0)
    end = max(end, span.end)
  }

  count
}
