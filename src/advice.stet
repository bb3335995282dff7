// Decides what's recommended. A search may propose any fixes, and this has the Meter confirm each
// stopping point, so the promises about benefit and cost don't depend on how they were found.
import ./heap { Fix, lay_out }
import ./measuring { Meter, Outcome }
import ./replay { full_replay }

pub type Budget = Int where it >= 0, "can't be negative"
pub type MinSaving = Int where it >= 1, "must be at least 1"

// The proposed fixes `start..end`, applied on top of all those before them. There's more than one
// only if they need each other to save enough, or to fit. `cost` is in bytes, and can be negative,
// since moving blocks can close alignment gaps.
pub data Recommendation { start: Int, end: Int, changes_saved: Int, cost: Int }

// Divides the proposed fixes into recommendations, and leaves out any at the end that don't save
// the minimum. A fix whose position is in `joined` stays with the one before it.
pub fn recommend(
  edit meter: Meter,
  budget: Budget,
  proposed: [Fix],
  min_saving: MinSaving = 1,
  joined: [Int] = [],
) -> List<Recommendation> {
  spec trace = old meter.trace
  spec line_size = old meter.line_size

  // The recommendations cover the first fixes, with none left out or repeated.
  claim every i, step in result {
    step.start == fix_count(result[..i]) and 0 <= step.start < step.end <= proposed.size
  }

  // Each one's benefit and cost are what a full replay and a layout measure.
  claim every step in result {
    before = lay_out(trace, line_size, proposed[..step.start])
    after = lay_out(trace, line_size, proposed[..step.end])
    step.changes_saved == full_replay(trace, before) - full_replay(trace, after)
      and step.cost == after.heap_size - before.heap_size
  }

  // Each one lowers the ownership changes, by the minimum or more.
  claim every step in result { step.changes_saved >= min_saving }

  // Whoever stops after any of them has fewer changes than with none, and is within the budget.
  claim every step in result {
    unfixed = lay_out(trace, line_size, proposed[..0])
    stopped = lay_out(trace, line_size, proposed[..step.end])
    full_replay(trace, stopped) < full_replay(trace, unfixed)
      and stopped.heap_size <= unfixed.heap_size + budget
  }

  // The costs that are shown add up to no more than the budget.
  claim result.sum(step => step.cost) <= budget

  // It doesn't stop short: no other stopping point in the proposal fits and does better, except
  // by less than the minimum.
  claim every end in 0..=proposed.size {
    other = lay_out(trace, line_size, proposed[..end])
    joined.has(end)
      or other.heap_size > lay_out(trace, line_size, proposed[..0]).heap_size + budget
      or full_replay(trace, other) + min_saving
        > full_replay(trace, lay_out(trace, line_size, proposed[..fix_count(result)]))
  }

  if proposed.is_empty() { return [] }

  plans = List.filled_by(proposed.size + 1, end => copy proposed[..end])
  outcomes = meter.confirm(plans)
  prove every end, outcome in outcomes {
    outcome.is_of(trace, lay_out(trace, line_size, proposed[..end]))
  }

  decide(outcomes, budget, min_saving, joined)
}

// `outcomes[n]` is the outcome of the first n fixes.
fn decide(
  outcomes: [Outcome],
  budget: Budget,
  min_saving: MinSaving,
  joined: [Int],
) -> List<Recommendation> {
  require outcomes.size > 0

  // The recommendations cover the first fixes, with none left out or repeated.
  claim every i, step in result {
    step.start == fix_count(result[..i]) and 0 <= step.start < step.end < outcomes.size
  }

  // Each one's benefit and cost are the differences between the outcomes.
  claim every step in result {
    step.changes_saved == outcomes[step.start].changes - outcomes[step.end].changes
      and step.cost == outcomes[step.end].heap_size - outcomes[step.start].heap_size
  }

  // Each one lowers the ownership changes, by the minimum or more.
  claim every step in result { step.changes_saved >= min_saving }

  // Whoever stops after any of them has fewer changes than with none, and is within the budget.
  claim every step in result {
    outcomes[step.end].changes < outcomes[0].changes
      and outcomes[step.end].heap_size <= outcomes[0].heap_size + budget
  }

  // The costs that are shown add up to no more than the budget.
  claim result.sum(step => step.cost) <= budget

  // It doesn't stop short: no other stopping point in the proposal fits and does better, except
  // by less than the minimum.
  claim every end in 0..outcomes.size {
    joined.has(end)
      or outcomes[end].heap_size > outcomes[0].heap_size + budget
      or outcomes[end].changes + min_saving > outcomes[fix_count(result)].changes
  }

  baseline = outcomes[0]
  var steps = List<Recommendation>(), start = 0, before = baseline
  for last in 0..outcomes.size - 1 {
    end = last + 1
    after = outcomes[end]
    changes_saved = before.changes - after.changes
    if joined.has(end) or changes_saved < min_saving { continue }
    if after.heap_size - baseline.heap_size > budget { continue }

    steps.push(Recommendation {
      start,
      end,
      changes_saved,
      cost: after.heap_size - before.heap_size,
    })

    (start, before) = (end, after)
  }

  steps
}

// Returns how many of the proposed fixes are recommended.
pub fn fix_count(steps: [Recommendation]) -> Int { steps.last()?.end else 0 }
