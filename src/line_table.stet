// A value for each line of a heap.
//
// An ordinary heap fits in a list. A heap of huge blocks that are barely touched doesn't, so the
// list is kept in proportion to the trace, and lines past its end go in a Map once they're used.
import ./heap { Layout }
import ./traces { Trace }

const min_listed_lines = 1 << 16
const listed_lines_per_access = 4

pub type LineTable<T> { listed: List<T>, others: Map<Int, T>, initial: T }

pub fn max_listed_lines(trace: Trace) -> Int {
  min_listed_lines + listed_lines_per_access * trace.access_count
}

pub fn for_replay<T: Plain>(trace: Trace, layout: Layout, initial: T) -> LineTable<T> {
  lines = layout.line_count()
  new(min(lines, max_listed_lines(trace)), initial)
}

pub fn new<T: Plain>(listed_lines: Int, initial: T) -> LineTable<T> {
  LineTable { listed: List.filled(listed_lines, initial), others: Map(), initial }
}

pub inline fn LineTable.at<T: Plain>(edit self, line: Int) -> edit T {
  if line < @listed.size { @listed[line] } else { @others.get_or_insert(line, @initial) }
}

pub inline fn LineTable.get<T: Plain>(self, line: Int) -> T {
  if line < @listed.size { @listed[line] } else { @others.get(line) else @initial }
}

pub spec fn LineTable.value<T: Plain>(self, line: Int) -> T {
  if 0 <= line < @listed.size { @listed[line] } else { @others.get(line) else @initial }
}

// Visits every line that may have been used, in no particular order.
pub fn LineTable.each_line<T: Plain>(self, visit: fn(Int, T)) {
  for line, value in @listed { visit(line, value) }
  for line, value in @others { visit(line, value) }
}
