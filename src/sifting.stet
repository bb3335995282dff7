// Takes the recommendations that save too little out of a list of fixes. That moves the blocks
// again, so the later ones are measured anew. Like the search, this only proposes.
import ./advice { Budget, MinSaving, Recommendation }
import ./heap { Fix, Remedy }
import ./measuring { Meter, Outcome }
import ./traces { LabelId }

// This is enough to compare every choice among ten small recommendations.
const max_choices = 256

// `joined` has the position of each fix that belongs to the same recommendation as the one before.
pub data Sifted { fixes: List<Fix> = [], joined: List<Int> = [] }

type Sieve {
  min_saving: MinSaving,
  max_size: Int,
  kept: Sifted = Sifted {},
  changes: Int,  // with the fixes that are kept

  // Where the next recommendation could begin. One that no longer helps or fits by itself waits
  // here, since it may with those after it.
  starts: List<Int> = [],
}

// `steps` are the recommendations for `fixes`, with no minimum. Each is judged on top of those that
// are kept above it, but one that saved enough there keeps the smaller ones that it needs.
pub fn sift(
  edit meter: Meter,
  budget: Budget,
  min_saving: MinSaving,
  fixes: [Fix],
  steps: [Recommendation],
) -> Sifted {
  unfixed = outcome_of(edit meter, [])
  var sieve = Sieve { min_saving, max_size: size_limit(unfixed, budget), changes: unfixed.changes }
  for at, step in steps {
    var judged = copy sieve
    judged.judge(edit meter, fixes, step)

    // A large one is kept whole if it needs small ones, or if judging its rows would lose any.
    own = fixes[step.start..step.end]
    if step.changes_saved >= min_saving
        and sieve.needed_by(edit meter, own, sieve.left_out(fixes, steps[..at])) is some(small)
        and not (small.is_empty() and judged.left_out(fixes, [step]).is_empty()) {
      sieve.keep(edit meter, small + own)
    } else {
      sieve = judged
    }
  }

  sieve.kept
}

fn Sieve.keep(edit self, edit meter: Meter, group: [Fix]) {
  for at in 1..group.size { @kept.joined.push(@kept.fixes.size + at) }
  @kept.fixes.extend(group)
  @changes = outcome_of(edit meter, @kept.fixes).changes
  @starts = []
}

// Returns the fixes that weren't kept, for each of the steps that has any.
fn Sieve.left_out(self, fixes: [Fix], steps: [Recommendation]) -> List<List<Fix>> {
  kept = Set.of(@kept.fixes)
  steps
    .map(step => fixes[step.start..step.end].filter(fix => not kept.has(fix)))
    .filter(group => not group.is_empty())
}

// Keeps what now saves enough of a step. Its first fixes may help without the rest, and then
// they're judged by themselves.
fn Sieve.judge(edit self, edit meter: Meter, fixes: [Fix], step: Recommendation) {
  for last in step.start..step.end {
    if last == step.start or @starts.is_empty() { @starts.push(last) }
    groups = @starts.map(start => copy fixes[start..last + 1])
    outcomes = meter.measure(groups.map(group => @kept.fixes + group), @max_size)
    savings = outcomes.map(outcome => outcome.map(after => @changes - after.changes))
    (chosen, saved) = choose(savings, @min_saving) else continue
    if saved >= @min_saving {
      @keep(edit meter, groups[chosen])
    } else {
      @starts.remove_range(0, chosen + 1)
    }
  }
}

// `savings` are those of groups of fixes that end together, the longest first, with none for a
// group that doesn't fit. Returns the position and the saving of the shortest that helps, or of a
// longer one if its extra fixes save the minimum too.
fn choose(savings: [Int?], min_saving: MinSaving) -> (Int, Int)? {
  var best: (Int, Int)? = none
  for at, saving in reverse savings {
    saved = saving else continue
    is_better = if best is some((_, most)) { saved - most >= min_saving } else { saved > 0 }
    if is_better { best = (at, saved) }
  }

  best
}

// Some of the recommendations that were left out, by their positions among those, in order.
type Choice = List<Int>

// Returns the fixes of the fewest of `small` that are enough for `own`, or none if none are.
fn Sieve.needed_by(self, edit meter: Meter, own: [Fix], small: [List<Fix>]) -> List<Fix>? {
  var choices: List<Choice> = [[]]
  for count in 1..=small.size + 1 {
    if @best_for(edit meter, own, choices.map(choice => fixes_in(choice, small))) is some(best) {
      return best
    }

    if count > 1 and choices.size * (small.size + 1 - count) / count > max_choices {
      return @pare_down(edit meter, own, small)
    }

    choices = choices.flat_map(choice => {
      first = (choice.last() else -1) + 1
      List.filled_by(small.size - first, skipped => choice + [first + skipped])
    })
  }

  none
}

fn fixes_in(choice: Choice, small: [List<Fix>]) -> List<Fix> {
  choice.flat_map(at => copy small[at])
}

// With too many choices to compare, this starts from all of `small`, and drops one at a time.
fn Sieve.pare_down(self, edit meter: Meter, own: [Fix], small: [List<Fix>]) -> List<Fix>? {
  var needed = try @best_for(edit meter, own, [small.flatten()])
  loop {
    size = needed.size
    for group in small {
      fewer = needed.filter(fix => not group.has(fix))
      if fewer.size < needed.size and @best_for(edit meter, own, [fewer]) is not none {
        needed = fewer
      }
    }

    if needed.size == size { return needed }
  }
}

// An option is enough if `own` fits and saves the minimum on top of it, and the two save that much
// together. This returns the best of those.
fn Sieve.best_for(self, edit meter: Meter, own: [Fix], options: [List<Fix>]) -> List<Fix>? {
  plans = options.map(option => @kept.fixes + option)
  befores = meter.measure(plans, Int.max_value())
  var enough = List<(Outcome, List<Fix>)>()
  for at, outcome in meter.measure(plans.map(plan => plan + own), @max_size) {
    (some(before), some(after)) = (befores[at], outcome) else continue
    if min(before.changes, @changes) - after.changes >= @min_saving {
      enough.push((after, options[at]))
    }
  }

  best_of(enough)
}

// The search spends the budget with no minimum in mind, so it can pass over a fix that saves enough
// alone. This returns the best single fix that fits, if there is one.
pub fn best_alone(edit meter: Meter, budget: Budget, labels: [LabelId]) -> List<Fix> {
  if labels.is_empty() { return [] }

  plans = labels.flat_map(label => Remedy.all.map(remedy => [Fix { label, remedy }].list()))
  max_size = size_limit(outcome_of(edit meter, []), budget)
  var affordable = List<(Outcome, List<Fix>)>()
  for at, outcome in meter.measure(plans, max_size) {
    affordable.push((outcome else continue, plans[at]))
  }

  best_of(affordable) else []
}

// Returns the fixes that save most, and then the cheapest, and then the first.
fn best_of(options: [(Outcome, List<Fix>)]) -> List<Fix>? {
  options.min_by(((outcome, _)) => (outcome.changes, outcome.heap_size))?.1
}

fn size_limit(unfixed: Outcome, budget: Budget) -> Int {
  unfixed.heap_size.checked_add(budget) else Int.max_value()
}

fn outcome_of(edit meter: Meter, fixes: [Fix]) -> Outcome {
  meter.measure([copy fixes], Int.max_value())[0] else panic("any heap fits in an Int")
}
