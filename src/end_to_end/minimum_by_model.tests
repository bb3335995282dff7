// Checks the rules of --min-saving on generated traces against the slow model.
import server/scenarios { run_command }
import ../heap { Fix, Remedy }
import ../main { advice_for, with_tool }
import ../model
import ../samples { Sample, generate_either, generate_turns }
import ./printed { Row, Shown, number_in, shown_in }
import ./reports_by_model { expect_true_advice, options_for }

// Returns what the model says that `added` save on top of `above`, or 0 if they don't fit.
fn saving_within(sample: Sample, budget: Int, above: [Row], added: [Row]) -> Int {
  (before, after) = (Map.of_pairs(above), Map.of_pairs(above + added))
  if model.lay_out(sample, after).size - model.lay_out(sample, Map()).size > budget { return 0 }
  model.count_changes(sample, before) - model.count_changes(sample, after)
}

// Returns each remedy for one label that fits, after the changes that it saves and the heap's size.
fn single_remedies(sample: Sample, budget: Int) -> List<(Int, Int, Row)> {
  labels = sample.trace().labels.map(name => number_in(name))
  labels
    .flat_map(label => Remedy.all.map(remedy => (label, remedy)))
    .map(fix => {
      (
        saving_within(sample, budget, [], [fix]),
        model.lay_out(sample, Map.of_pairs([fix])).size,
        fix,
      )
    })
    .filter(((saved, _, _)) => saved > 0)
}

// Returns every choice of some of the groups, as one list of their fixes. The last has them all.
fn choices_of(groups: [List<Row>]) -> List<List<Row>> {
  var choices: List<List<Row>> = [[]]
  for group in groups { choices += choices.map(choice => choice + group) }
  choices
}

fn rows_of(steps: [Shown]) -> List<Row> { steps.flat_map(step => copy step.fixes) }

// A run with a minimum. `all` is the advice that the same run gives without one.
type Run { sample: Sample, budget: Int, minimum: Int, all: List<Shown> }

fn Run.saving(self, above: [Row], added: [Row]) -> Int {
  saving_within(@sample, @budget, above, added)
}

// Checks the advice with a minimum against the model, and against the `whole` advice without one.
fn expect_true_sifting(sample: Sample, budget: Int, minimum: Int, whole: Str, output: Str) {
  _ = expect_true_advice(sample, budget, output)
  (run, shown) = (Run { sample, budget, minimum, all: shown_in(whole) }, shown_in(output))
  expect shown.all(step => step.saved >= minimum)
  run.expect_rows_to_need_each_other(shown)

  // The best single remedy may be new, but only where it's right to keep none of the advice.
  kept = if run.is_new_best_single(shown) { [] } else { shown }
  run.expect_old_fixes_in_order(kept)
  run.expect_no_large_saving_lost(kept)
  run.expect_kept_if_it_saves_enough(kept)
}

// Rows are only put together if the first ones don't help or don't fit without the last, or if they
// end in a recommendation that saved enough, and needs any that aren't its own.
fn Run.expect_rows_to_need_each_other(self, shown: [Shown]) {
  for at, step in shown {
    above = rows_of(shown[..at])
    large = @all.first_where(other => {
      other.saved >= @minimum and step.fixes.last_items(other.fixes.size) == other.fixes
    })

    for end in 1..step.fixes.size {
      if @saving(above, step.fixes[..end]) <= 0 { continue }
      expect large is some(own)
        and (own.fixes == step.fixes or @saving(above, own.fixes) < @minimum)
    }
  }
}

fn Run.is_new_best_single(self, shown: [Shown]) -> Bool {
  [row] = rows_of(shown) else return false
  not rows_of(@all).has(row)
    and single_remedies(@sample, @budget).all(((saved, _, _)) => saved <= shown[0].saved)
}

// No fix is new. The recommendations keep their order, and so do the rows of each.
fn Run.expect_old_fixes_in_order(self, kept: [Shown]) {
  original = rows_of(@all)
  last_rows = kept.map(step => copy step.fixes[step.fixes.size - 1])
  for rows in kept.map(step => copy step.fixes) + [last_rows] {
    expect rows == original.filter(fix => rows.has(fix))
  }
}

// Each of `all` that saves the minimum has to be kept, if any choice of those that were left out
// above it is enough for it. If it needs some, it has just enough of them as its first rows.
fn Run.expect_no_large_saving_lost(self, kept: [Shown]) {
  for at, step in @all {
    if step.saved < @minimum { continue }
    earlier = rows_of(@all[..at])
    before = kept.filter(other => other.fixes.all(fix => earlier.has(fix)))
    above = rows_of(before)
    left_out = @all[..at]
      .map(other => other.fixes.filter(fix => not above.has(fix)))
      .filter(fixes => not fixes.is_empty())
    enough = choices_of(left_out).filter(small => {
      @saving(above + small, step.fixes) >= @minimum
        and @saving(above, small + step.fixes) >= @minimum
    })

    if enough.is_empty() { continue }
    expect step.fixes.all(fix => kept.any(other => other.fixes.has(fix)))
    if enough[0].is_empty() { continue }

    needed = enough.filter(small => {
      enough.all(other => other == small or other.any(fix => not small.has(fix)))
    })

    expect needed.any(small => small + step.fixes == kept[before.size].fixes)
  }
}

// Nothing is left out that's worth having, unless its first rows came to help by themselves.
fn Run.expect_kept_if_it_saves_enough(self, kept: [Shown]) {
  kept_rows = rows_of(kept)
  for at, step in @all {
    above = rows_of(@all[..at]).filter(fix => kept_rows.has(fix))
    savings = List.filled_by(step.fixes.size, last => @saving(above, step.fixes[..last + 1]))
    if savings.first_where(saved => saved > 0) is some(saved) and saved >= @minimum {
      expect kept_rows.has(step.fixes[0])
    }
  }
}

// Returns the minimums that only just keep each recommendation, and that only just leave it out.
fn telling_minimums(whole: Str) -> Set<Int> {
  Set.of(shown_in(whole).flat_map(step => [step.saved, step.saved + 1].list()) + [2])
}

fn without_advice(output: Str) -> List<Text> {
  titles = ["Recommendations", "No recommendations", "Ownership changes that remain"]
  sections = output.split_text("\n\n").map(section => "{section.trim()}")
  sections.filter(section => not titles.any(title => section.starts_with(title)))
}

test "a minimum leaves out just what the model says, and changes nothing else" (
  seed: u64,
  lines: u8,
  labels: u8,
  is_real: Bool,
) with scenarios {
  set_time_limit(120s)
  sample = generate_either(seed).real_if(is_real, seed)
  budget = sample.line_size * (lines % 16)
  options = "--budget {budget} {options_for(sample, 8 - labels % 8)}"
  with_tool(() => {
    whole = run_command(options, input: sample.text()).stdout
    for minimum in telling_minimums(whole) {
      output = run_command("{options} --min-saving {minimum}", input: sample.text()).stdout
      expect_true_sifting(sample, budget, minimum, whole, output)
      expect without_advice(output) == without_advice(whole)
    }
  })
}

test "a minimum leaves out just what the model says, of fixes that are proposed at random" (
  seed: u64,
  lines: u8,
  is_real: Bool,
  takes_turns: Bool,
) {
  set_time_limit(120s)
  sample = (if takes_turns { generate_turns(seed, 10) } else { samples.generate(seed) }).real_if(
    is_real, seed,
  )
  (trace, budget) = (sample.trace(), sample.line_size * (lines % 16))
  fixes = samples.random_fixes(trace, seed)
  whole = advice_for(trace, sample.line_size, budget, fixes)
  for minimum in telling_minimums(whole) {
    output = advice_for(trace, sample.line_size, budget, fixes, minimum)
    expect_true_sifting(sample, budget, minimum, whole, output)
  }
}

test "a recommendation that saves the minimum is never lost for want of a smaller one" {
  set_time_limit(120s)
  var telling = 0
  for number in 0..100 {
    seed = u64(number)
    sample = samples.generate_crowd(seed).real_if(number % 3 == 0, seed)
    (trace, budget) = (sample.trace(), sample.line_size * (2 + number % 8))
    fixes = List.filled_by(trace.labels.size, label => {
      Fix { label: u32(label), remedy: Remedy.all[(number + label) % 3] }
    })

    whole = advice_for(trace, sample.line_size, budget, fixes)
    all = shown_in(whole)
    for minimum in Set.of(all.map(step => step.saved)) {
      output = advice_for(trace, sample.line_size, budget, fixes, minimum)
      expect_true_sifting(sample, budget, minimum, whole, output)
      telling += shown_in(output)
        .count(step => all.count(other => step.fixes.has(other.fixes[0])) > 1)
    }
  }

  expect telling >= 10
}

// Every label counts as tried here, and the proposal may have missed its best remedy, or be empty.
test "none is only said to be found if no one remedy saves the minimum, whatever is proposed" (
  seed: u64,
  lines: u8,
  is_real: Bool,
  is_empty: Bool,
) {
  set_time_limit(120s)
  sample = (if seed % 2 == 0 {
    samples.generate(seed)
  } else {
    samples.generate_crowd(seed)
  }).real_if(is_real, seed)

  (trace, budget) = (sample.trace(), sample.line_size * (1 + lines % 8))
  fixes = if is_empty { [] } else { samples.random_fixes(trace, seed) }
  singles = single_remedies(sample, budget)
  (most, size, _) = singles.min_by(((saved, size, _)) => (-saved, size)) else return
  if most < 2 { return }

  for minimum in [2, most] {
    output = advice_for(trace, sample.line_size, budget, fixes, minimum)
    remedies = expect_true_advice(sample, budget, output)
    expect not remedies.is_empty()
    if remedies.all((label, remedy) => model.remedies_of(trace, fixes).get(label) == remedy) {
      continue
    }

    expect shown_in(output).map(step => (step.saved, step.fixes.size)) == [(most, 1)]
    expect model.lay_out(sample, remedies).size == size
  }
}
