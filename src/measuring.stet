// Measures the plans that the search tries. Each answer is that of a layout and a full replay,
// which is proved of `Meter.confirm`, and only tested of `Meter.measure`.
//
// A Meter adds up remembered parts where it can. A plan gets a full replay if the trace can't be
// divided into parts, or if that plan makes one of them too large.
import parallel
import ./fastest_replay
import ./heap { Fix, LineSize }
import ./movable { Movable }
import ./parts { Answer, Parts }
import ./replay { full_replay }
import ./traces { LabelId, Trace }

pub data Outcome { changes: Int, heap_size: Int }

pub spec fn Outcome.is_of(self, trace: Trace, layout: heap.Layout) -> Bool {
  @changes == full_replay(trace, layout) and @heap_size == layout.heap_size
}

// Lays the trace out with the fixes, and replays all of it. This is what a Meter has to agree with.
pub fn measure(trace: Trace, line_size: LineSize, fixes: [Fix]) -> Outcome {
  claim result.is_of(trace, heap.lay_out(trace, line_size, fixes))

  layout = heap.lay_out(trace, line_size, fixes)
  Outcome { changes: fastest_replay.count_changes(trace, layout), heap_size: layout.heap_size }
}

// How a Meter measures the plans for its movable labels.
type Method = add_up(Parts) | replay_in_full

pub type Meter {
  pub readonly trace: read Trace,
  pub readonly line_size: LineSize,
  movable: Movable,  // the labels that its plans have fixed so far
  method: Method = :replay_in_full,
  full_replays: Map<List<Fix>, Outcome> = Map(),  // by `in_order`
}
  claim if @method is :add_up(parts) {
    identical(parts.trace, @trace) and parts.line_size == @line_size
  }
  claim every method {
    identical(@trace, old @trace) and @line_size == old @line_size
  }

pub fn Meter.new(trace: Trace, line_size: LineSize) -> Meter {
  Meter { trace, line_size, movable: Movable.new(trace, []) }
}

// Returns each plan's outcome, or none for one whose heap is larger than `max_size`.
pub fn Meter.measure(edit self, plans: [List<Fix>], max_size: Int) -> List<Outcome?> {
  claim result.size == plans.size

  answers = @ask_parts(plans, max_size)
  var unknown = Set<List<Fix>>()
  for at, answer in answers {
    if answer is not :needs_full_replay { continue }
    fixes = in_order(plans[at])
    if not @full_replays.has(fixes) { unknown.add(fixes) }
  }

  to_replay = unknown.keys()
  for at, outcome in parallel.map(to_replay, fixes => measure(@trace, @line_size, fixes)) {
    @full_replays[to_replay[at]] = outcome
  }

  List.filled_by(plans.size, at => @outcome(plans[at], answers[at], max_size))
}

// The order of a plan's fixes makes no difference to its outcome.
fn in_order(fixes: [Fix]) -> List<Fix> { fixes.sorted_by(fix => fix.label) }

fn Meter.outcome(self, fixes: [Fix], answer: Answer, max_size: Int) -> Outcome? {
  match answer {
    :added_up(outcome, _) => outcome
    :over_budget => none
    :needs_full_replay => {
      outcome = @full_replays[in_order(fixes)]
      if outcome.heap_size <= max_size { outcome } else { none }
    }
  }
}

// Like `Meter.measure`, but it also takes a plain layout of each plan, and its answers are proved.
pub fn Meter.confirm(edit self, plans: [List<Fix>]) -> List<Outcome> {
  claim result.size == plans.size
  claim every at, fixes in plans {
    result[at].is_of(@trace, heap.lay_out(@trace, @line_size, fixes))
  }

  answers = @ask_parts(plans, Int.max_value())
  parallel.filled_by(plans.size, at => @confirm_plan(plans[at], answers[at]))
}

fn Meter.confirm_plan(self, fixes: [Fix], answer: Answer) -> Outcome {
  claim result.is_of(@trace, heap.lay_out(@trace, @line_size, fixes))

  layout = heap.lay_out(@trace, @line_size, fixes)
  confirmed = if @method is :add_up(parts) { parts.confirm(answer, layout) } else { none }
  changes = confirmed else fastest_replay.count_changes(@trace, layout)
  Outcome { changes, heap_size: layout.heap_size }
}

fn Meter.ask_parts(edit self, plans: [List<Fix>], max_size: Int) -> List<Answer> {
  claim result.size == plans.size

  @prepare(plans)
  match edit @method {
    :add_up(parts) => parts.measure(plans, max_size)
    :replay_in_full => List.filled(plans.size, Answer.needs_full_replay)
  }
}

// Chooses the method again, if the plans fix any label for the first time.
fn Meter.prepare(edit self, plans: [List<Fix>]) {
  var added = Set<LabelId>()
  for fixes in plans {
    for fix in fixes {
      if not @movable.has(fix.label) { added.add(fix.label) }
    }
  }

  if added.is_empty() { return }
  @movable = Movable.new(@trace, @movable.labels + added.keys())

  // The old parts are dropped first, so that two sets are never in memory together.
  @method = :replay_in_full
  if Parts.new(@trace, @line_size, @movable) is some(parts) { @method = :add_up(parts) }
}
