// Decides what's recommended. A search may propose any fixes, and this measures them again, so the
// promises about benefit and cost don't depend on how they were found.
import parallel
import ./heap { Fix, LineSize, lay_out }
import ./replay
import ./traces { Trace }

pub type Budget = Int where it >= 0, "can't be negative"

pub data Outcome { changes: Int, heap_size: Int }

// Lays the trace out with the fixes, and replays all of it.
pub fn measure(trace: Trace, line_size: LineSize, fixes: [Fix]) -> Outcome {
  layout = lay_out(trace, line_size, fixes)
  Outcome { changes: replay.count_changes(trace, layout), heap_size: layout.heap_size }
}

// The proposed fixes `start..end`, applied on top of all those before them. There's more than one
// only if the first ones don't help, or don't fit, without the last. `cost` is in bytes, and can be
// negative, since moving blocks can close alignment gaps.
pub data Recommendation { start: Int, end: Int, changes_saved: Int, cost: Int }

// Divides the proposed fixes into recommendations, and leaves out any at the end that don't help.
pub fn recommend(
  trace: Trace,
  line_size: LineSize,
  budget: Budget,
  proposed: [Fix],
) -> List<Recommendation> {
  // The recommendations cover the first fixes, with none left out or repeated.
  claim every i, step in result {
    step.start == fix_count(result[..i]) and 0 <= step.start < step.end <= proposed.size
  }

  // Each one's benefit and cost are what a full replay and a layout measure.
  claim every step in result {
    step.changes_saved
        == measure(trace, line_size, proposed[..step.start]).changes
          - measure(trace, line_size, proposed[..step.end]).changes
      and step.cost
        == measure(trace, line_size, proposed[..step.end]).heap_size
          - measure(trace, line_size, proposed[..step.start]).heap_size
  }

  // Each one lowers the ownership changes.
  claim every step in result { step.changes_saved > 0 }

  // Whoever stops after any of them has fewer changes than with none, and is within the budget.
  claim every step in result {
    measure(trace, line_size, proposed[..step.end]).changes
        < measure(trace, line_size, proposed[..0]).changes
      and measure(trace, line_size, proposed[..step.end]).heap_size
        <= measure(trace, line_size, proposed[..0]).heap_size + budget
  }

  // The costs that are shown add up to no more than the budget.
  claim result.sum(step => step.cost) <= budget

  // It doesn't stop short: no other stopping point in the proposal fits and does better.
  claim every end in 0..=proposed.size {
    measure(trace, line_size, proposed[..end]).heap_size
        > measure(trace, line_size, proposed[..0]).heap_size + budget
      or measure(trace, line_size, proposed[..end]).changes
        >= measure(trace, line_size, proposed[..fix_count(result)]).changes
  }

  outcomes =
    parallel.filled_by(proposed.size + 1, end => measure(trace, line_size, proposed[..end]))
  baseline = outcomes[0]
  var steps = List<Recommendation>(), start = 0, before = baseline
  for last in 0..proposed.size {
    end = last + 1
    after = outcomes[end]
    if after.changes >= before.changes or after.heap_size - baseline.heap_size > budget { continue }

    changes_saved = before.changes - after.changes
    steps.push(Recommendation {
      start,
      end,
      changes_saved,
      cost: after.heap_size - before.heap_size,
    })

    (start, before) = (end, after)
  }

  steps
}

// Returns how many of the proposed fixes are recommended.
pub fn fix_count(steps: [Recommendation]) -> Int { steps.last()?.end else 0 }
