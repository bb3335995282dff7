// Takes the recommendations that save too little out of a list of fixes. That moves the blocks
// again, so the later ones are measured anew. Like the search, this only proposes.
import ./advice { Budget, Recommendation }
import ./heap { Fix }
import ./measuring { Meter, Outcome }

pub type MinSaving = Int where it >= 1, "must be at least 1"

// Returns the fixes without `steps[small]`, and without any later ones that then save too little or
// can't be made to fit. `steps` are the recommendations for `fixes`.
pub fn sift(
  edit meter: Meter,
  budget: Budget,
  min_saving: MinSaving,
  fixes: [Fix],
  steps: [Recommendation],
  small: Int,
) -> List<Fix> {
  max_size = outcome_of(edit meter, []).heap_size.checked_add(budget) else Int.max_value()
  var kept = copy fixes[..steps[small].start]
  var changes = outcome_of(edit meter, kept).changes

  // Where the next recommendation could begin. One that no longer helps or fits by itself waits
  // here, since it may with those after it.
  var starts = List<Int>()
  for step in steps[small + 1..] {
    starts.push_unique(step.start)

    // Its first fixes may now help without the rest, and then they're judged by themselves.
    for end in step.start + 1..=step.end {
      outcomes = meter.measure(starts.map(start => kept + fixes[start..end]), max_size)
      savings = outcomes.map(outcome => outcome.map(after => changes - after.changes))
      (chosen, saved) = choose(savings, min_saving) else continue
      if saved >= min_saving {
        kept.extend(fixes[starts[chosen]..end])
        changes -= saved
        starts = [end]
      } else {
        starts.remove_range(0, chosen + 1)
        if starts.is_empty() { starts.push(end) }
      }
    }
  }

  kept
}

// `savings` are those of groups of fixes that end together, the longest first, with none for a
// group that doesn't fit. Returns the position and the saving of the shortest that helps, or of a
// longer one if its extra fixes save the minimum too.
fn choose(savings: [Int?], min_saving: MinSaving) -> (Int, Int)? {
  var best: (Int, Int)? = none
  for at, saving in reverse savings {
    saved = saving else continue
    is_better = if best is some((_, most)) { saved - most >= min_saving } else { saved > 0 }
    if is_better { best = (at, saved) }
  }

  best
}

fn outcome_of(edit meter: Meter, fixes: [Fix]) -> Outcome {
  meter.measure([copy fixes], Int.max_value())[0] else panic("any heap fits in an Int")
}
