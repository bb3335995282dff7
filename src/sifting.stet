// Takes the recommendations that save too little out of a list of fixes. That moves the blocks
// again, so the later ones are measured anew. Like the search, this only proposes.
import ./advice { Budget, Recommendation }
import ./heap { Fix }
import ./measuring { Meter, Outcome }

pub type MinSaving = Int where it >= 1, "must be at least 1"

// Returns the fixes without `steps[small]`, and without any later ones that then save too little or
// don't fit. `steps` are the recommendations for `fixes`.
pub fn sift(
  edit meter: Meter,
  budget: Budget,
  min_saving: MinSaving,
  fixes: [Fix],
  steps: [Recommendation],
  small: Int,
) -> List<Fix> {
  unfixed = outcome_of(edit meter, [])
  var kept = copy fixes[..steps[small].start]
  var before = outcome_of(edit meter, kept)
  for step in steps[small + 1..] {
    // Its first fixes may now help without the rest, and then they're judged by themselves.
    var start = step.start
    for end in step.start + 1..=step.end {
      plan = kept + fixes[start..end]
      after = outcome_of(edit meter, plan)
      saved = before.changes - after.changes
      if saved <= 0 or after.heap_size - unfixed.heap_size > budget { continue }

      if saved >= min_saving { (kept, before) = (plan, after) }
      start = end
    }
  }

  kept
}

fn outcome_of(edit meter: Meter, fixes: [Fix]) -> Outcome {
  meter.measure([copy fixes], Int.max_value())[0] else panic("any heap fits in an Int")
}
