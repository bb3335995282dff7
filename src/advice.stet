// Decides what's recommended. A search may propose any fixes, and this lays out and replays each
// stopping point in full, so the promises about benefit and cost don't rest on the search's Meter.
import parallel
import ./heap { Fix, LineSize }
import ./measuring { Outcome, measure }
import ./traces { Trace }

pub type Budget = Int where it >= 0, "can't be negative"

// The proposed fixes `start..end`, applied on top of all those before them. There's more than one
// only if the first ones don't help, or don't fit, without the last. `cost` is in bytes, and can be
// negative, since moving blocks can close alignment gaps.
pub data Recommendation { start: Int, end: Int, changes_saved: Int, cost: Int }

// Divides the proposed fixes into recommendations, and leaves out any at the end that don't help.
pub fn recommend(
  trace: Trace,
  line_size: LineSize,
  budget: Budget,
  proposed: [Fix],
) -> List<Recommendation> {
  // The recommendations cover the first fixes, with none left out or repeated.
  claim every i, step in result {
    step.start == fix_count(result[..i]) and 0 <= step.start < step.end <= proposed.size
  }

  // Each one's benefit and cost are what a full replay and a layout measure.
  claim every step in result {
    before = measure(trace, line_size, proposed[..step.start])
    after = measure(trace, line_size, proposed[..step.end])
    step.changes_saved == before.changes - after.changes
      and step.cost == after.heap_size - before.heap_size
  }

  // Each one lowers the ownership changes.
  claim every step in result { step.changes_saved > 0 }

  // Whoever stops after any of them has fewer changes than with none, and is within the budget.
  claim every step in result {
    unfixed = measure(trace, line_size, proposed[..0])
    stopped = measure(trace, line_size, proposed[..step.end])
    stopped.changes < unfixed.changes and stopped.heap_size <= unfixed.heap_size + budget
  }

  // The costs that are shown add up to no more than the budget.
  claim result.sum(step => step.cost) <= budget

  // It doesn't stop short: no other stopping point in the proposal fits and does better.
  claim every end in 0..=proposed.size {
    other = measure(trace, line_size, proposed[..end])
    other.heap_size > measure(trace, line_size, proposed[..0]).heap_size + budget
      or other.changes >= measure(trace, line_size, proposed[..fix_count(result)]).changes
  }

  if proposed.is_empty() { return [] }

  outcomes =
    parallel.filled_by(proposed.size + 1, end => measure(trace, line_size, proposed[..end]))
  decide(outcomes, budget)
}

// `outcomes[n]` is the outcome of the first n fixes.
fn decide(outcomes: [Outcome], budget: Budget) -> List<Recommendation> {
  require outcomes.size > 0

  // The recommendations cover the first fixes, with none left out or repeated.
  claim every i, step in result {
    step.start == fix_count(result[..i]) and 0 <= step.start < step.end < outcomes.size
  }

  // Each one's benefit and cost are the differences between the outcomes.
  claim every step in result {
    step.changes_saved == outcomes[step.start].changes - outcomes[step.end].changes
      and step.cost == outcomes[step.end].heap_size - outcomes[step.start].heap_size
  }

  // Each one lowers the ownership changes.
  claim every step in result { step.changes_saved > 0 }

  // Whoever stops after any of them has fewer changes than with none, and is within the budget.
  claim every step in result {
    outcomes[step.end].changes < outcomes[0].changes
      and outcomes[step.end].heap_size <= outcomes[0].heap_size + budget
  }

  // The costs that are shown add up to no more than the budget.
  claim result.sum(step => step.cost) <= budget

  // It doesn't stop short: no other stopping point in the proposal fits and does better.
  claim every end in 0..outcomes.size {
    outcomes[end].heap_size > outcomes[0].heap_size + budget
      or outcomes[end].changes >= outcomes[fix_count(result)].changes
  }

  baseline = outcomes[0]
  var steps = List<Recommendation>(), start = 0, before = baseline
  for last in 0..outcomes.size - 1 {
    end = last + 1
    after = outcomes[end]
    if after.changes >= before.changes or after.heap_size - baseline.heap_size > budget { continue }

    changes_saved = before.changes - after.changes
    steps.push(Recommendation {
      start,
      end,
      changes_saved,
      cost: after.heap_size - before.heap_size,
    })

    (start, before) = (end, after)
  }

  steps
}

// Returns how many of the proposed fixes are recommended.
pub fn fix_count(steps: [Recommendation]) -> Int { steps.last()?.end else 0 }
