// Finds the lines at the ends of large blocks that no access reaches. A server may reserve
// gigabytes and use little or none of them, and a zone's replay leaves those lines out.
import ./heap { LineSize }
import ./traces { Trace }

// A shorter run of lines isn't worth leaving out.
pub const min_skipped_lines = 1 << 12

// A zone that leaves lines out can't be confirmed, so that's only done for a heap which has more
// lines in large blocks than one for this many accesses, or too many bytes for a zone's addresses.
const accesses_per_line = 8
const max_kept_bytes = 1 << 28

// Blocks that take as many lines as each other may share a slot, so they have one entry, which is
// the lines that none of them uses.
pub type Arenas { line_size: LineSize, unused_lines: Map<Int, Int> = Map() }

pub fn find(trace: Trace, line_size: LineSize) -> Arenas {
  var arenas = Arenas { line_size }, large = List<(Int, Int)>()
  for id, block in trace.blocks {
    size = trace.requests[block.request].size
    if size > min_skipped_lines * line_size { large.push((id, size.ceil_div(line_size))) }
  }

  if large.sum(((_, lines)) => lines) <= max_kept_lines(trace.access_count, line_size) {
    return arenas
  }

  reaches = trace.reaches()
  for (block, lines) in large {
    // A block's end can be anywhere in a line, and the next block mustn't come near what's used.
    edit unused = arenas.unused_lines.get_or_insert(lines, lines)
    unused = min(unused, lines - reaches[block].ceil_div(line_size) - 2)
  }

  arenas.unused_lines.retain((_, unused) => unused >= min_skipped_lines)
  arenas
}

fn max_kept_lines(access_count: Int, line_size: LineSize) -> Int {
  min(access_count / accesses_per_line, max_kept_bytes / line_size)
}

// However long the trace and its lines are, a block that's too large for a zone is looked at.
expect max_kept_lines(1 << 40, 4096) * 4096 < 1 << 30

// Returns how many bytes can be left out of a block or a slot of this size. They're whole lines.
pub fn Arenas.unused_bytes(self, size: Int) -> Int {
  (@unused_lines.get(size.ceil_div(@line_size)) else 0) * @line_size
}
