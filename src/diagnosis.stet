// Works out why each ownership change happened, and which blocks are to blame.
import parallel
import ./judging { Cause }
import ./heap { Layout }
import ./line_table
import ./ownership { Holder, ThreadId }
import ./regions { Batches, Region, Touch }
import ./traces { BlockId, LabelId, Trace }
import ./turns { Handover, Shape, Turns }

pub data Party { block: BlockId, thread: ThreadId }

// The placement changes between two blocks, which can share only one line. `first` was allocated
// before `second`, and the threads are those of their first change.
pub data Fight { first: Party, second: Party, changes: Int }

// Both blocks are on the line where the later one in the heap begins.
pub fn Fight.line_address(self, layout: Layout) -> Int {
  later = max(layout.addresses[@first.block], layout.addresses[@second.block])
  later.round_down(layout.line_size)
}

pub data Diagnosis {
  changes: [Int; 3] = [0; 3],  // by Cause
  fights: List<Fight> = [],    // in no particular order

  // The labels that took part in placement changes, and in how many, with the worst first. A tie
  // goes to the label that's earlier in the trace.
  blame: List<(LabelId, Int)> = [],
}

pub fn Diagnosis.count(self, cause: Cause) -> Int { @changes[Int(cause)] }

pub fn Diagnosis.total(self) -> Int { @changes.sum() }

// The answer is the same for any number of `cores`.
pub fn diagnose(trace: Trace, layout: Layout, cores: Int = 1) -> Diagnosis {
  parts = parallel.map(regions.divide(trace, layout, cores), ((start, end)) => {
    diagnose_region(trace, layout, Region.new(trace, layout, start, end), cores)
  })

  var diagnosis = Diagnosis {}, blamed = List.filled(trace.labels.size, 0)
  for part in parts {
    for cause, count in part.changes { diagnosis.changes[cause] += count }
    for (label, changes) in part.blame { blamed[label] += changes }
    diagnosis.fights.extend(part.fights)
  }

  diagnosis.blame = worst_first(blamed)
  diagnosis
}

fn worst_first(changes_by_label: [Int]) -> List<(LabelId, Int)> {
  List
    .filled_by(changes_by_label.size, label => (u32(label), changes_by_label[label]))
    .into_filtered(((_, changes)) => changes > 0)
    .sorted_by(((label, changes)) => (-changes, label))
}

// Every line of a region is followed if that takes no more memory than this, and a core's share of
// some bytes for each access. Otherwise a first pass finds the lines that ever change their owner.
const spare_memory = 1 << 23
const spare_memory_per_access = 16

fn diagnose_region(trace: Trace, layout: Layout, region: Region, cores: Int) -> Diagnosis {
  proved require region.has_its_blocks(trace, layout)

  shape = Shape {
    line_size: layout.line_size,
    alignment: trace.requests.map(request => request.alignment).min() else 1,
    threads: trace.threads.size,
  }

  lines = (region.end - region.start) / layout.line_size
  memory = spare_memory + spare_memory_per_access * trace.access_count / cores
  var contested = if lines > memory / shape.memory_per_line() {
    find_contested(trace, layout, region, cores)
  } else {
    none
  }

  var turns = Turns.new(shape, contested?.count else lines), fights = Map<u64, Fight>()
  var batches = Batches.new()
  while batches.advance(region, trace, layout) {
    touches = batches.touches()
    if edit contested is some(found) { turns.add(found.keep(touches)) } else { turns.add(touches) }
    add_fights(edit fights, turns.placements())
  }

  (changes, last_placements) = turns.finish()
  add_fights(edit fights, last_placements)

  var blamed = List.filled(trace.labels.size, 0)
  for _, fight in fights {
    (first, second) = (trace.label_of(fight.first.block), trace.label_of(fight.second.block))
    blamed[first] += fight.changes
    if second != first { blamed[second] += fight.changes }
  }

  Diagnosis { changes, fights: fights.values(), blame: worst_first(blamed) }
}

// A fight's key has its two blocks.
fn add_fights(edit fights: Map<u64, Fight>, placements: [Handover]) {
  for Handover { taker, loser } in placements {
    key = (u64(min(taker.block(), loser.block())) << 32) | max(taker.block(), loser.block())
    edit fight = fights.get_or_insert_by(key, () => {
      (first, second) = if taker.block() < loser.block() { (taker, loser) } else { (loser, taker) }
      Fight {
        first: Party { block: first.block(), thread: first.thread() },
        second: Party { block: second.block(), thread: second.thread() },
        changes: 0,
      }
    })

    fight.changes += 1
  }
}

// The lines of a region whose ownership changes at least once. No other line needs any detail.
type Contested { lines: line_table.LineTable<LineState>, count: Int = 0, line_size: heap.LineSize }

// A contested line's `number` is its position among them plus 1, and any other's is 0.
type LineState { holder: Holder = Holder.nobody(), number: u32 = 0 }

fn find_contested(trace: Trace, layout: Layout, region: Region, cores: Int) -> Contested {
  proved require region.has_its_blocks(trace, layout)

  lines = (region.end - region.start) / layout.line_size
  var contested = Contested {
    lines: line_table.new(min(lines, line_table.max_listed_lines(trace) / cores), LineState {}),
    line_size: layout.line_size,
  }

  shift = layout.line_size.trailing_zeros()
  var batches = Batches.new()
  while batches.advance(region, trace, layout) {
    for touch in batches.touches() {
      for number in (touch.start >> shift)..=((touch.end - 1) >> shift) {
        edit line = contested.lines.at(number)
        if line.holder.apply(touch.action) & (line.number == 0) {
          contested.count += 1
          line.number = u32(contested.count)
        }
      }
    }
  }

  contested
}

// Returns the parts of the touches that are on contested lines, with the addresses that they would
// have if those were the only lines.
fn Contested.keep(edit self, touches: [Touch]) -> List<Touch> {
  shift = @line_size.trailing_zeros()
  var kept = List<Touch>()
  for touch in touches {
    for line in (touch.start >> shift)..=((touch.end - 1) >> shift) {
      number = Int(@lines.at(line).number)
      if number == 0 { continue }
      (from, to) = (line * @line_size, (number - 1) * @line_size)
      kept.push(Touch {
        ..touch,
        start: to + max(touch.start - from, 0),
        end: to + min(touch.end - from, @line_size),
        block_start: to + max(touch.block_start - from, 0),
      })
    }
  }

  kept
}
