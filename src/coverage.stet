// Counts the lines that blocks cover at their real addresses. The space between them costs nothing.
part proofs/coverage

import ./heap { LineSize }
import ./pointers { address_limit }
import ./traces { LabelId, Trace }

// The lines `first..end`, which a label's blocks cover.
pub data Span { first: Int, end: Int, label: LabelId }

// The block has a byte on the line, at its real address. One of no bytes still takes one.
pub spec fn covers(trace: Trace, block: Int, line: Int, line_size: LineSize) -> Bool {
  trace.addresses.get(block) is some(address)
    and address < (line + 1) * line_size
    and line * line_size < address + traces.room_of(block, trace.blocks, trace.requests)
}

// Returns the lines of each block whose label is chosen, in the order of their addresses.
pub fn spans_of(trace: Trace, line_size: LineSize, is_chosen: [Bool]) -> List<Span> {
  require trace.has_real_addresses
  claim every block in 0..trace.blocks.size { heap.request_at(trace, block).label < is_chosen.size }
  claim are_in_order(result, address_limit / line_size)
  claim every line: Int {
    have_line(result, line) == is_covered(trace, is_chosen, trace.blocks.size, line, line_size)
  }

  proof traces.addresses_are_in_range(trace)
  shift = line_size.trailing_zeros()
  var spans = List<Span>()
  for block, address in trace.addresses {
    invariant every span in spans { 0 <= span.first < span.end <= address_limit / line_size }

    // The spans have just the lines of the chosen blocks so far.
    invariant every line: Int {
      have_line(spans, line) == is_covered(trace, is_chosen, block, line, line_size)
    }

    request = trace.request_of(u32(block))
    if not is_chosen[request.label] { continue }
    last = address + max(request.size, 1) - 1
    span = Span { first: address >> shift, end: (last >> shift) + 1, label: request.label }
    prove span.end <= address_limit / line_size
    prove every line: Int {
      (span.first <= line < span.end) == covers(trace, block, line, line_size)
    } by {
      shifts_find_the_lines(address, last, line, line_size)
    }

    spans.push(span)
  }

  spans.sort_by_int(span => span.first)
  spans
}

// Joins each label's spans where they meet, and keeps them in order.
pub fn joined(spans: [Span], label_count: Int) -> List<Span> {
  var fewer = List<Span>(), latest = List<Int?>.filled(label_count, none)
  for span in spans {
    if latest[span.label] is some(at) and fewer[at].end >= span.first {
      fewer[at].end = max(fewer[at].end, span.end)
    } else {
      latest[span.label] = fewer.size
      fewer.push(span)
    }
  }

  fewer
}

// The spans are in order, and a line that's in several is counted once.
pub fn count_lines(spans: [Span]) -> Int {
  claim every limit: Int {
    if are_in_order(spans, limit) { result == lines_in(spans, limit) }
  }

  var count = 0, end = 0
  for at, span in spans {
    invariant every limit: Int {
      if are_in_order(spans, limit) { is_counted(spans, at, count, end, limit) }
    }

    prove every limit: Int {
      if are_in_order(spans, limit) {
        is_counted(
          spans,
          at + 1,
          count + max(span.end - max(span.first, end), 0),
          max(end, span.end),
          limit,
        )
      }
    } by {
      one_more_span(spans, at, count, end, limit)
    }

    count += max(span.end - max(span.first, end), 0)
    end = max(end, span.end)
  }

  count
}
