// What causes an ownership change, as README.md defines it. The diagnosis's claims are in these
// terms. A list of steps is always that of one line, in the order that they happened.
import ./accesses { Access, accesses_in }
import ./heap { Layout }
import ./history { changes_at, holder_after }
import ./replay { all_visits, full_replay }
import ./traces { Trace }
import ./ownership { Action, Meaning, is_change, next_meaning }

pub type Cause =
  | placement   // Separate blocks share the line.
  | same_block  // The threads use different bytes of one block.
  | same_bytes

// An access to the bytes `first..end` of a line. Its block begins at `part`, which is negative if
// that's on an earlier line. So blocks count as one just if they begin at the same address.
pub spec data Step { first: Int, end: Int, part: Int, thread: Int, is_write: Bool }

// What the ownership rule is applied to.
pub spec type Unit = line | part(Int) | byte(Int)

pub spec fn Step.reaches(self, unit: Unit) -> Bool {
  match unit {
    :line => true
    :part(start) => start == @part
    :byte(offset) => @first <= offset < @end
  }
}

pub spec fn holder_of(steps: [Step], unit: Unit) -> Meaning {
  last = steps.last() else return :nobody
  held = holder_of(steps[..steps.size - 1], unit)
  if last.reaches(unit) { next_meaning(held, last.thread, last.is_write) } else { held }
}

pub spec fn Step.takes(self, unit: Unit, earlier: [Step]) -> Bool {
  is_change(holder_of(earlier, unit), @thread, @is_write)
}

pub spec fn Step.takes_byte(self, offset: Int, earlier: [Step]) -> Bool {
  opaque

  @takes(:byte(offset), earlier)
}

pub spec fn Step.takes_a_byte(self, earlier: [Step]) -> Bool {
  any offset in @first..@end { @takes_byte(offset, earlier) }
}

// The cause of the line's latest change, as far as these steps show, or none if it has had none.
pub spec fn latest_cause(steps: [Step]) -> Cause? {
  last = try steps.last()
  earlier = steps[..steps.size - 1]
  so_far: Cause = if last.takes(:line, earlier) { :placement } else { try latest_cause(earlier) }
  if last.takes_a_byte(earlier) { return :same_bytes }
  if so_far is :placement and last.takes(:part(last.part), earlier) { :same_block } else { so_far }
}

// How many changes had this cause, apart from the latest. Each is judged when the next one comes.
pub spec fn judged_count(steps: [Step], cause: Cause) -> Int {
  last = steps.last() else return 0
  earlier = steps[..steps.size - 1]
  judged_count(earlier, cause) + Int(last.takes(:line, earlier) and latest_cause(earlier) == cause)
}

pub spec fn cause_count(steps: [Step], cause: Cause) -> Int {
  judged_count(steps, cause) + Int(latest_cause(steps) == cause)
}

// The step, if any, of an access to `start..end`. All three addresses are from the line's start.
pub spec fn steps_of(
  start: Int,
  end: Int,
  block_start: Int,
  action: Action,
  line_size: Int,
) -> [Step] {
  step = Step {
    first: max(start, 0),
    end: min(end, line_size),
    part: block_start,
    thread: action.thread(),
    is_write: action.is_write(),
  }

  if step.first < step.end { [step] } else { [] }
}

pub spec fn steps_by(access: Access, layout: Layout, line_start: Int) -> [Step] {
  block_start = (layout.addresses.get(access.block) else 0) - line_start
  start = block_start + access.offset
  steps_of(start, start + access.size, block_start, access.action, layout.line_size)
}

pub spec fn steps_at(all: [Access], layout: Layout, line_start: Int) -> [Step] {
  all.flat_map(access => steps_by(access, layout, line_start))
}

// How many changes on the heap's lines `first..end` have this cause.
pub spec fn changes_from(cause: Cause, trace: Trace, layout: Layout, first: Int, end: Int) -> Int {
  opaque

  range_list(first, end).sum(
    line => cause_count(steps_at(accesses_in(trace.chunks), layout, line * layout.line_size), cause)
  )
}

// Once a step takes a byte from another thread, nothing can put the line's latest change down to
// placement, until there's a newer one.
pub proof fn same_bytes_are_never_blamed(steps: [Step], conflict: Int) {
  require 0 <= conflict < steps.size and steps[conflict].takes_a_byte(steps[..conflict])
  require every later in conflict + 1..steps.size { not steps[later].takes(:line, steps[..later]) }
  claim latest_cause(steps) is none | some(:same_bytes)

  if conflict < steps.size - 1 {
    same_bytes_are_never_blamed(steps[..steps.size - 1], conflict)
  }
}

pub proof fn ranges_add_up(trace: Trace, layout: Layout, middle: Int, end: Int) {
  require 0 <= middle <= end
  claim every cause: Cause {
    changes_from(cause, trace, layout, 0, end)
      == changes_from(cause, trace, layout, 0, middle)
        + changes_from(cause, trace, layout, middle, end)
  }
}

spec fn total_of(count: fn(Cause) -> Int) -> Int {
  count(:placement) + count(:same_block) + count(:same_bytes)
}

// Each of a full replay's changes has just one cause.
pub proof fn causes_add_up(trace: Trace, layout: Layout) {
  require layout.is_sound_for(trace)
  claim total_of(cause => changes_from(cause, trace, layout, 0, layout.line_count()))
    == full_replay(trace, layout)

  replay.lines_add_up(trace, layout)
  causes_add_up_before(trace, layout, layout.line_count())
}

proof fn causes_add_up_before(trace: Trace, layout: Layout, end: Int) {
  require end >= 0

  spec all = accesses_in(trace.chunks)
  claim total_of(cause => changes_from(cause, trace, layout, 0, end))
    == history.changes_between(all_visits(all, layout), 0, end)

  if end > 0 {
    causes_add_up_before(trace, layout, end - 1)
    traces.accesses_are_inside(trace)
    causes_add_up_on(all, layout, end - 1)
  }
}

proof fn causes_add_up_on(all: [Access], layout: Layout, line: Int) {
  require every access in all { access.size > 0 }

  spec steps = steps_at(all, layout, line * layout.line_size)
  claim total_of(cause => cause_count(steps, cause)) == changes_at(all_visits(all, layout), line)
  claim holder_of(steps, :line) == holder_after(all_visits(all, layout), line)

  if all.last() is some(last) {
    earlier = all[..all.size - 1]
    causes_add_up_on(earlier, layout, line)
    replay.visits_its_lines(last, layout, line)
    history.repeating_changes_nothing(
      all_visits(earlier, layout),
      replay.line_visits(last, layout),
      last.action.bits,
      line,
    )
  }
}
