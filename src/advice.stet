// Decides what's recommended. A search may propose any fixes, and this has the Meter confirm each
// stopping point, so the promises about benefit and cost don't depend on how they were found.
import ./heap { Fix, lay_out }
import ./measuring { Meter, Outcome }
import ./replay { full_replay }

pub type Budget = Int where it >= 0, "can't be negative"
pub type MinSaving = Int where it >= 1, "must be at least 1"

// Fixes that are taken or left together. There's more than one only if they need each other to
// save enough, or to fit.
pub type Group = List<Fix>

// A group, measured on top of all those before it. `cost` is in bytes, and can be negative, since
// moving blocks can close alignment gaps.
pub data Recommendation { fixes: Group, changes_saved: Int, cost: Int }

// Returns the size of the largest heap that's within the budget.
pub fn size_limit(unfixed_size: Int, budget: Budget) -> Int {
  unfixed_size.checked_add(budget) else Int.max_value()
}

pub fn one_by_one(fixes: [Fix]) -> List<Group> {
  claim joined(result) == fixes and result.size == fixes.size
  claim every end in 0..=fixes.size { identical(joined(result[..end]), fixes[..end]) }

  fixes.map(fix => [fix].list())
}

pub fn fixes_in(steps: [Recommendation]) -> List<Fix> {
  claim identical(result, applied(steps))

  steps.flat_map(step => copy step.fixes)
}

// The claims use these two, since `flatten` and `fixes_in` could run out of room.
pub spec fn joined(groups: [Group]) -> [Fix] { groups.flat_map(group => group) }

pub spec fn applied(steps: [Recommendation]) -> [Fix] { steps.flat_map(step => step.fixes) }

// Recommends the proposed groups in order. One that doesn't save the minimum or doesn't fit is
// joined to the next, and any such groups at the end are left out.
pub fn recommend(
  edit meter: Meter,
  budget: Budget,
  min_saving: MinSaving,
  proposed: [Group],
) -> List<Recommendation> {
  spec trace = old meter.trace
  spec line_size = old meter.line_size

  // The recommendations cover the first fixes, with none left out or repeated.
  claim applied(result).is_prefix_of(joined(proposed))

  // Each one's benefit and cost are what a full replay and a layout measure.
  claim every at, step in result {
    before = lay_out(trace, line_size, applied(result[..at]))
    after = lay_out(trace, line_size, applied(result[..at + 1]))
    step.changes_saved == full_replay(trace, before) - full_replay(trace, after)
      and step.cost == after.heap_size - before.heap_size
  }

  // Each one lowers the ownership changes, by the minimum or more.
  claim every step in result { step.changes_saved >= min_saving }

  // Whoever stops after any of them has fewer changes than with none, and is within the budget.
  claim every at in 0..result.size {
    unfixed = lay_out(trace, line_size, [])
    stopped = lay_out(trace, line_size, applied(result[..at + 1]))
    full_replay(trace, stopped) < full_replay(trace, unfixed)
      and stopped.heap_size <= unfixed.heap_size + budget
  }

  // The costs that are shown add up to no more than the budget.
  claim result.sum(step => step.cost) <= budget

  // It doesn't stop short: no other stopping point in the proposal fits and does better, except
  // by less than the minimum.
  claim every end in 0..=proposed.size {
    other = lay_out(trace, line_size, joined(proposed[..end]))
    other.heap_size > lay_out(trace, line_size, []).heap_size + budget
      or full_replay(trace, other) + min_saving
        > full_replay(trace, lay_out(trace, line_size, applied(result)))
  }

  if proposed.is_empty() { return [] }

  outcomes = meter.confirm(List.filled_by(proposed.size + 1, end => proposed[..end].flatten()))
  prove every end, outcome in outcomes {
    outcome.is_of(trace, lay_out(trace, line_size, joined(proposed[..end])))
  }

  prove outcomes[0].is_of(trace, lay_out(trace, line_size, []))

  stops = stopping_points(outcomes, budget, min_saving)
  steps = divide(proposed, outcomes, stops)
  prove applied(steps) == joined(proposed[..stops[steps.size]])
  prove proposed == proposed[..stops[steps.size]] + proposed[stops[steps.size]..]
  steps
}

// `outcomes[n]` is the outcome of the first n groups. Returns each n that's worth stopping at.
fn stopping_points(outcomes: [Outcome], budget: Budget, min_saving: MinSaving) -> List<Int> {
  require outcomes.size > 0
  claim rise_from_0(result, outcomes.size)

  // Each one lowers the ownership changes, by the minimum or more.
  claim every at in 1..result.size {
    outcomes[result[at - 1]].changes - outcomes[result[at]].changes >= min_saving
  }

  // Whoever stops at any of them has fewer changes than with none, and is within the budget.
  claim every at in 1..result.size {
    outcomes[result[at]].changes < outcomes[0].changes
      and outcomes[result[at]].heap_size <= outcomes[0].heap_size + budget
  }

  // It doesn't stop short: no other stopping point fits and does better, except by less than the
  // minimum.
  claim every end in 0..outcomes.size {
    outcomes[end].heap_size > outcomes[0].heap_size + budget
      or outcomes[end].changes + min_saving > outcomes[result[result.size - 1]].changes
  }

  max_size = size_limit(outcomes[0].heap_size, budget)
  var stops: List<Int> = [0]
  for end in 1..outcomes.size {
    (before, after) = (outcomes[stops[stops.size - 1]], outcomes[end])
    if before.changes - after.changes >= min_saving and after.heap_size <= max_size {
      stops.push(end)
    }
  }

  stops
}

spec fn rise_from_0(stops: [Int], limit: Int) -> Bool {
  stops.first() == 0
    and (every stop in stops { 0 <= stop < limit })
    and every at in 1..stops.size { stops[at - 1] < stops[at] }
}

// Makes a recommendation of the groups between each stop and the next.
fn divide(proposed: [Group], outcomes: [Outcome], stops: [Int]) -> List<Recommendation> {
  proved require outcomes.size == proposed.size + 1 and rise_from_0(stops, outcomes.size)

  // The recommendations cover the first fixes, with none left out or repeated.
  claim result.size == stops.size - 1
  claim every at, stop in stops { identical(applied(result[..at]), joined(proposed[..stop])) }

  // Each one's benefit and cost are the differences between the outcomes.
  claim every at, step in result {
    step.changes_saved == outcomes[stops[at]].changes - outcomes[stops[at + 1]].changes
      and step.cost == outcomes[stops[at + 1]].heap_size - outcomes[stops[at]].heap_size
  }

  claim result.sum(step => step.cost)
    == outcomes[stops[result.size]].heap_size - outcomes[0].heap_size

  var steps = List<Recommendation>()
  for at in 0..stops.size - 1 {
    invariant steps.size == at and applied(steps) == joined(proposed[..stops[at]])

    (start, end) = (stops[at], stops[at + 1])
    steps.push(Recommendation {
      fixes: proposed[start..end].flatten(),
      changes_saved: outcomes[start].changes - outcomes[end].changes,
      cost: outcomes[end].heap_size - outcomes[start].heap_size,
    })
  }

  steps
}
