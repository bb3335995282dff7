// Looks for the fixes that remove the most ownership changes within the budget.
//
// Moving one label shifts the others, which can end some fights and start new ones. So nothing is
// estimated: each plan is laid out and replayed. There are too many plans to try them all, so the
// search improves its best plan a step at a time, until no step helps.
import ./advice { Budget }
import ./diagnosis { Diagnosis, diagnose }
import ./heap { Fix, Remedy, lay_out }
import ./measuring { Meter, Outcome }
import ./traces { LabelId }

pub type LabelLimit = Int where it >= 1, "must be at least 1"

// The fixes are in the order that they were chosen, and the diagnosis is with all of them.
// `untried` has the blamed labels that a higher limit would try next.
pub data Proposal {
  fixes: List<Fix>,
  tried: List<LabelId>,
  untried: List<LabelId>,
  diagnosis: Diagnosis,
}

// Fixes that fit in the budget, and what they were measured to do.
type Plan { fixes: List<Fix>, outcome: Outcome }

// Lower is better. Each step lowers this, so the search ends.
fn Plan.rank(self) -> (Int, Int, Int) { (@outcome.changes, @fixes.size, @outcome.heap_size) }

// Taking the largest saving can spend it all on one label when several cheap ones would save more.
// Taking the best saving per byte can leave too little for a large one. So both are tried.
type Strategy = largest_saving | saving_per_byte

type Search { max_size: Int, tried: List<LabelId> = [] }

// `baseline` is the diagnosis with no fixes, and `baseline_size` is that heap's size. Only labels
// that are blamed for placement are tried, the worst first, and no more than `label_limit` of them.
pub fn propose(
  edit meter: Meter,
  budget: Budget,
  label_limit: LabelLimit,
  take baseline: Diagnosis,
  baseline_size: Int,
  cores: Int,
) -> Proposal {
  claim if (old baseline).is_of(meter.trace, lay_out(meter.trace, meter.line_size, [])) {
    result.diagnosis.is_of(meter.trace, lay_out(meter.trace, meter.line_size, result.fixes))
  }

  trace = meter.trace
  var search = Search { max_size: advice.size_limit(baseline_size, budget) }
  var best = Plan {
    fixes: [],
    outcome: Outcome { changes: baseline.total(), heap_size: baseline_size },
  }

  var diagnosis = take baseline, untried = search.untried_in(diagnosis)
  loop {
    search.tried.extend(untried.first_items(label_limit - search.tried.size))
    if search.tried.is_empty() { break }

    suspects = search.suspects(best.fixes, diagnosis)
    if search.improve(edit meter, best, suspects) is some(better) {
      best = better
      diagnosis = diagnose(trace, lay_out(trace, meter.line_size, best.fixes), cores)
      untried = search.untried_in(diagnosis)
      continue
    }

    // A change is only blamed on two blocks, which can hide others that would fight in their place.
    untried = search.untried_in(diagnosis)
    if untried.is_empty() and not diagnosis.blame.is_empty() {
      padded = with_fixes(best.fixes, suspects.map(label => Fix { label, remedy: :pad }))
      untried = search.untried_in(diagnose(trace, lay_out(trace, meter.line_size, padded), cores))
    }

    if untried.is_empty() or search.tried.size == label_limit { break }
  }

  Proposal { fixes: best.fixes, tried: search.tried, untried, diagnosis }
}

fn blamed_labels(diagnosis: Diagnosis) -> List<LabelId> {
  diagnosis.blame.map(((label, _)) => label)
}

fn Search.untried_in(self, diagnosis: Diagnosis) -> List<LabelId> {
  blamed_labels(diagnosis).filter(label => not @tried.has(label))
}

// Returns the tried labels that may still need moving: those that are blamed, the worst first, and
// then the others that have no fix.
fn Search.suspects(self, fixes: [Fix], diagnosis: Diagnosis) -> List<LabelId> {
  blamed = blamed_labels(diagnosis).filter(label => @tried.has(label))
  blamed + @tried.filter(label => not blamed.has(label) and fixes.all(fix => fix.label != label))
}

// Returns a better plan, if it can find one.
fn Search.improve(self, edit meter: Meter, plan: Plan, suspects: [LabelId]) -> Plan? {
  var found = @climb(edit meter, plan)
  found.retain(other => other.rank() < plan.rank())
  if found.is_empty() {
    choices = @group_changes(edit meter, plan.fixes, suspects)
    found = better_plans(plan, choices, meter.measure(choices, @max_size))
  }

  found.min_by(other => other.rank())
}

// Changes one label at a time, for as long as that helps, and returns where each strategy ends.
// They take their steps together, which gives the cores more to share.
fn Search.climb(self, edit meter: Meter, start: Plan) -> List<Plan> {
  var plans = List.filled(Strategy.all.size, start), climbing = Strategy.all.list()
  while not climbing.is_empty() {
    choices = climbing.map(strategy => single_changes(plans[Int(strategy)].fixes, @tried))
    var outcomes = meter.measure(choices.flatten(), @max_size)
    for at in reverse 0..climbing.size {
      edit plan = plans[Int(climbing[at])]
      own_outcomes = outcomes.split_off(outcomes.size - choices[at].size)
      match climbing[at].next_step(plan, better_plans(plan, choices[at], own_outcomes)) {
        some(next) => plan = next
        none => climbing.remove(at)
      }
    }
  }

  plans
}

fn Strategy.next_step(self, from: Plan, options: [Plan]) -> Plan? {
  match self {
    :largest_saving => options.min_by(option => option.rank())
    :saving_per_byte => options.min_by(option => (price(from, option), option.rank()))
  }
}

// Returns the bytes that a step spends for each change that it saves, or 0 if it spends none.
fn price(from: Plan, to: Plan) -> F64 {
  cost = to.outcome.heap_size - from.outcome.heap_size
  if cost <= 0 { 0.0 } else { F64(cost) / F64(from.outcome.changes - to.outcome.changes) }
}

// Lists each way to add, replace or drop one label's fix.
fn single_changes(fixes: [Fix], labels: [LabelId]) -> List<List<Fix>> {
  var choices = List<List<Fix>>()
  for label in labels {
    for remedy in Remedy.all { choices.push(with_fixes(fixes, [Fix { label, remedy }])) }
  }

  for dropped in fixes { choices.push(fixes.filter(fix => fix != dropped)) }

  choices
}

// Lists the larger steps that are tried when no single change helps. If each thread writes two
// blocks of a line, moving one block saves nothing, so the worst two, three or more labels are
// moved together, both with and without those that are too costly by themselves. Dropping the last
// few fixes is tried too, so that none of a plan's fixes is wasted.
fn Search.group_changes(
  self,
  edit meter: Meter,
  fixes: [Fix],
  worst: [LabelId],
) -> List<List<Fix>> {
  var choices = List.filled_by(fixes.size, count => copy fixes[..count])
  for remedy in Remedy.all {
    all = worst.map(label => Fix { label, remedy })
    affordable =
      all.filter(fix => meter.measure([with_fixes(fixes, [fix])], @max_size)[0] is not none)
    for group in [all, affordable] {
      for count in 1..=group.size { choices.push(with_fixes(fixes, group[..count])) }
    }
  }

  choices
}

fn with_fixes(fixes: [Fix], added: [Fix]) -> List<Fix> {
  var changed = copy fixes
  for fix in added {
    match changed.find_where(other => other.label == fix.label) {
      some(at) => changed[at] = fix
      none => changed.push(fix)
    }
  }

  changed
}

// Returns the choices that beat the plan. One that doesn't fit in the budget has no outcome.
fn better_plans(plan: Plan, choices: [List<Fix>], outcomes: [Outcome?]) -> List<Plan> {
  var better = List<Plan>()
  for at, fixes in choices {
    option = Plan { fixes, outcome: outcomes[at] else continue }
    if option.rank() < plan.rank() { better.push(option) }
  }

  better
}
