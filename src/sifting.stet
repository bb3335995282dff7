// Applies `--min-saving`, by the rules under "Leaving out small savings" in README.md. Leaving a
// recommendation out moves the blocks again, so the later ones are measured anew. Like the search,
// this only proposes.
import ./advice { Budget, Group, MinSaving, Recommendation }
import ./heap { Fix, Remedy }
import ./measuring { Meter, Outcome }
import ./traces { LabelId }

// This is enough to compare every choice among ten small recommendations.
const max_choices = 256

// `steps` are the recommendations with no minimum.
pub fn is_needed(min_saving: MinSaving, steps: [Recommendation]) -> Bool {
  min_saving > 1 and (steps.is_empty() or steps.any(step => step.changes_saved < min_saving))
}

// Returns the groups to recommend in place of `steps`. If none of those is kept, that's the best
// single remedy for a `tried` label, which may not save the minimum (rule 3).
pub fn sift(
  edit meter: Meter,
  budget: Budget,
  min_saving: MinSaving,
  steps: [Recommendation],
  tried: [LabelId],
) -> List<Group> {
  // With nothing to choose from, measuring the heap would be a wasted replay.
  if steps.is_empty() and tried.is_empty() { return [] }

  unfixed = outcome_of(edit meter, [])
  max_size = advice.size_limit(unfixed.heap_size, budget)
  var sieve = Sieve { min_saving, max_size, changes: unfixed.changes }
  for at, step in steps {
    verdict = sieve.judge(edit meter, step, steps[..at])
    sieve.accept(edit meter, verdict)
  }

  if sieve.kept.is_empty() { best_alone(edit meter, max_size, tried) } else { sieve.kept }
}

// What has been decided of the recommendations so far.
type Sieve {
  min_saving: MinSaving,
  max_size: Int,
  kept: List<Group> = [],
  changes: Int,  // with the fixes that are kept

  // The latest fixes, if they no longer help or fit by themselves, since they may with those after
  // them. There's a group for each place where that recommendation could begin, the longest first.
  waiting: List<Group> = [],
}

// What to keep on account of one recommendation, and what's waiting after it.
type Verdict { kept: List<Group> = [], waiting: List<Group> = [] }

fn Sieve.accept(edit self, edit meter: Meter, verdict: Verdict) {
  @waiting = verdict.waiting
  if verdict.kept.is_empty() { return }
  @kept.extend(verdict.kept)
  @changes = outcome_of(edit meter, @kept.flatten()).changes
}

// A recommendation is judged by what it saves now, on top of those that are kept (rule 1). But one
// that saved enough with no minimum keeps the `earlier` ones that it needs (rule 2).
fn Sieve.judge(
  self,
  edit meter: Meter,
  step: Recommendation,
  earlier: [Recommendation],
) -> Verdict {
  own = step.fixes
  if step.changes_saved < @min_saving { return @judge_rows(edit meter, own) }

  match @needed_by(edit meter, own, @left_out(earlier)) {
    none => @judge_rows(edit meter, own)
    some([]) => @keep_every_row(edit meter, own)
    some(needed) => Verdict { kept: [needed + own] }
  }
}

// Returns the fixes that weren't kept, for each of the steps that has any.
fn Sieve.left_out(self, steps: [Recommendation]) -> List<Group> {
  kept = Set.of(@kept.flatten())
  steps
    .map(step => step.fixes.filter(fix => not kept.has(fix)))
    .filter(group => not group.is_empty())
}

// A group that saves enough is split only where each part does.
fn Sieve.keep_every_row(self, edit meter: Meter, own: Group) -> Verdict {
  by_rows = @judge_rows(edit meter, own)
  if own.all(fix => by_rows.kept.any(group => group.has(fix))) {
    by_rows
  } else {
    Verdict { kept: [own] }
  }
}

// Keeps what now saves enough of a group. Its first fixes may help without the rest, and then
// they're judged by themselves.
fn Sieve.judge_rows(self, edit meter: Meter, own: Group) -> Verdict {
  var kept = List<Group>(), waiting = copy @waiting
  var above = @kept.flatten(), changes = @changes
  for row, fix in own {
    if row == 0 or waiting.is_empty() { waiting.push([]) }
    for edit group in waiting { group.push(fix) }

    outcomes = meter.measure(waiting.map(group => above + group), @max_size)
    savings = outcomes.map(outcome => outcome.map(after => changes - after.changes))
    (chosen, saved) = choose(savings, @min_saving) else continue
    if saved < @min_saving {
      waiting.remove_range(0, chosen + 1)
      continue
    }

    kept.push(waiting[chosen])
    above.extend(waiting[chosen])
    changes -= saved
    waiting.clear()
  }

  Verdict { kept, waiting }
}

// `savings` are those of groups of fixes that end together, the longest first, with none for a
// group that doesn't fit. Returns the position and the saving of the shortest that helps, or of a
// longer one if its extra fixes save the minimum too.
fn choose(savings: [Int?], min_saving: MinSaving) -> (Int, Int)? {
  var best: (Int, Int)? = none
  for at, saving in reverse savings {
    saved = saving else continue
    is_better = if best is some((_, most)) { saved - most >= min_saving } else { saved > 0 }
    if is_better { best = (at, saved) }
  }

  best
}

// Some of the recommendations that were left out, by their positions among those, in order.
type Choice = List<Int>

// Returns the fixes of the fewest of `small` that are enough for `own`, or none if none are.
fn Sieve.needed_by(self, edit meter: Meter, own: Group, small: [Group]) -> List<Fix>? {
  var choices: List<Choice> = [[]]
  for count in 1..=small.size + 1 {
    if @best_for(edit meter, own, choices.map(choice => chosen_fixes(choice, small)))
        is some(best) {
      return best
    }

    if count > 1 and choices.size * (small.size + 1 - count) / count > max_choices {
      return @pare_down(edit meter, own, small)
    }

    choices = choices.flat_map(choice => {
      first = (choice.last() else -1) + 1
      List.filled_by(small.size - first, skipped => choice + [first + skipped])
    })
  }

  none
}

fn chosen_fixes(choice: Choice, small: [Group]) -> List<Fix> {
  choice.flat_map(at => copy small[at])
}

// With too many choices to compare, this starts from all of `small`, and drops one at a time.
fn Sieve.pare_down(self, edit meter: Meter, own: Group, small: [Group]) -> List<Fix>? {
  var needed = try @best_for(edit meter, own, [small.flatten()])
  loop {
    size = needed.size
    for group in small {
      fewer = needed.filter(fix => not group.has(fix))
      if fewer.size < needed.size and @best_for(edit meter, own, [fewer]) is not none {
        needed = fewer
      }
    }

    if needed.size == size { return needed }
  }
}

// An option is enough if `own` fits and saves the minimum on top of it, and the two save that much
// together. This returns the best of those.
fn Sieve.best_for(self, edit meter: Meter, own: Group, options: [List<Fix>]) -> List<Fix>? {
  above = @kept.flatten()
  plans = options.map(option => above + option)
  befores = meter.measure(plans, Int.max_value())
  var enough = List<(Outcome, List<Fix>)>()
  for at, outcome in meter.measure(plans.map(plan => plan + own), @max_size) {
    (some(before), some(after)) = (befores[at], outcome) else continue
    if min(before.changes, @changes) - after.changes >= @min_saving {
      enough.push((after, options[at]))
    }
  }

  best_of(enough)
}

// The search spends the budget with no minimum in mind, so it can pass over a fix that saves enough
// alone. This returns the best single fix that fits, if there is one.
fn best_alone(edit meter: Meter, max_size: Int, labels: [LabelId]) -> List<Group> {
  plans = labels.flat_map(label => Remedy.all.map(remedy => [Fix { label, remedy }].list()))
  var affordable = List<(Outcome, List<Fix>)>()
  for at, outcome in meter.measure(plans, max_size) {
    affordable.push((outcome else continue, plans[at]))
  }

  advice.one_by_one(best_of(affordable) else [])
}

// Returns the fixes that save most, and then the cheapest, and then the first.
fn best_of(options: [(Outcome, List<Fix>)]) -> List<Fix>? {
  options.min_by(((outcome, _)) => (outcome.changes, outcome.heap_size))?.1
}

fn outcome_of(edit meter: Meter, fixes: [Fix]) -> Outcome {
  meter.measure([copy fixes], Int.max_value())[0] else panic("any heap fits in an Int")
}
