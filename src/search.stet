// Looks for the fixes that remove the most ownership changes within the budget.
//
// Moving one label shifts the others, which can end some fights and start new ones. So nothing is
// estimated: each plan is laid out and replayed. There are too many plans to try them all, so the
// search improves its best plan a step at a time, until no step helps.
import parallel
import ./advice { Budget, Outcome }
import ./batch { Batch }
import ./diagnosis { Diagnosis, diagnose }
import ./heap { Fix, LineSize, Remedy, lay_out }
import ./traces { LabelId, Trace }

pub type LabelLimit = Int where it >= 1, "must be at least 1"

// The fixes are in the order that they were chosen.
pub data Proposal { fixes: List<Fix>, tried: List<LabelId> }

// Fixes that fit in the budget, and what they were measured to do.
type Plan { fixes: List<Fix>, outcome: Outcome }

// Lower is better. Each step lowers this, so the search ends.
fn Plan.rank(self) -> (Int, Int, Int) { (@outcome.changes, @fixes.size, @outcome.heap_size) }

// Taking the largest saving can spend it all on one label when several cheap ones would save more.
// Taking the best saving per byte can leave too little for a large one. So both are tried.
type Strategy = largest_saving | saving_per_byte

type Search {
  trace: read Trace,
  line_size: LineSize,
  budget: Budget,
  baseline_size: Int,
  tried: List<LabelId> = [],

  // The key is sorted by label, and the value is none if those fixes don't fit.
  measured: Map<List<Fix>, Outcome?> = Map(),
}

// `baseline` is the diagnosis with no fixes. Only labels that are blamed for placement are tried,
// the worst first, and no more than `label_limit` of them.
pub fn propose(
  trace: Trace,
  line_size: LineSize,
  budget: Budget,
  label_limit: LabelLimit,
  baseline: Diagnosis,
) -> Proposal {
  baseline_size = lay_out(trace, line_size, []).heap_size
  var search = Search { trace, line_size, budget, baseline_size }
  var best = Plan {
    fixes: [],
    outcome: Outcome { changes: baseline.total(), heap_size: baseline_size },
  }

  var blame = baseline.blame(trace)
  loop {
    for (label, _) in blame {
      if search.tried.size < label_limit { search.tried.push_unique(label) }
    }

    best = search.improve(best, blame)
      else return Proposal { fixes: best.fixes, tried: search.tried }
    blame = diagnose(trace, lay_out(trace, line_size, best.fixes)).blame(trace)
  }
}

// Returns a better plan, if it can find one.
fn Search.improve(edit self, plan: Plan, blame: [(LabelId, Int)]) -> Plan? {
  var found = List<Plan>()
  for strategy in Strategy.all { found.push(@climb(plan, strategy)) }
  found.retain(other => other.rank() < plan.rank())
  if found.is_empty() {
    worst = blame.map(((label, _)) => label).filter(label => @tried.has(label))
    found = @better_plans(plan, group_changes(plan.fixes, worst))
  }

  found.min_by(other => other.rank())
}

// Changes one label at a time, for as long as that helps.
fn Search.climb(edit self, start: Plan, strategy: Strategy) -> Plan {
  var plan = copy start
  loop {
    options = @better_plans(plan, single_changes(plan.fixes, @tried))
    next = match strategy {
      :largest_saving => options.find_min_by(option => option.rank())
      :saving_per_byte => options.find_min_by(option => (price(plan, option), option.rank()))
    }

    plan = options[next else return plan]
  }
}

// Returns the bytes that a step spends for each change that it saves, or 0 if it spends none.
fn price(from: Plan, to: Plan) -> F64 {
  cost = to.outcome.heap_size - from.outcome.heap_size
  if cost <= 0 { 0.0 } else { F64(cost) / F64(from.outcome.changes - to.outcome.changes) }
}

// Lists each way to add, replace or drop one label's fix.
fn single_changes(fixes: [Fix], labels: [LabelId]) -> List<List<Fix>> {
  var choices = List<List<Fix>>()
  for label in labels {
    for remedy in Remedy.all { choices.push(with_fix(fixes, Fix { label, remedy })) }
  }

  for dropped in fixes { choices.push(fixes.filter(fix => fix != dropped)) }

  choices
}

// Lists the larger steps that are tried when no single change helps. If each thread writes two
// blocks of a line, moving one block saves nothing, so the worst two, three or more labels are
// moved together. Dropping the last few fixes is tried too, so that none of a plan's fixes is
// wasted.
fn group_changes(fixes: [Fix], worst: [LabelId]) -> List<List<Fix>> {
  var choices = List.filled_by(fixes.size, count => copy fixes[..count])
  for remedy in Remedy.all {
    var group = copy fixes
    for label in worst {
      group = with_fix(group, Fix { label, remedy })
      choices.push(group)
    }
  }

  choices
}

fn with_fix(fixes: [Fix], added: Fix) -> List<Fix> {
  var changed = copy fixes
  match fixes.find_where(fix => fix.label == added.label) {
    some(at) => changed[at] = added
    none => changed.push(added)
  }

  changed
}

// Returns the choices that fit in the budget and beat the plan. New ones are replayed on all cores.
fn Search.better_plans(edit self, plan: Plan, choices: [List<Fix>]) -> List<Plan> {
  keys = choices.map(fixes => fixes.sorted_by(fix => fix.label))
  unmeasured = Set.of(keys.filter(key => not @measured.has(key))).keys()
  batches = unmeasured.chunks(batch.lanes).list()
  outcomes = parallel.map(batches, plans => @measure_batch(plans)).flat_map(part => copy part)
  for at, key in unmeasured { @measured[key] = outcomes[at] }

  var better = List<Plan>()
  for at, fixes in choices {
    outcome = @measured[keys[at]] else continue
    option = Plan { fixes, outcome }
    if option.rank() < plan.rank() { better.push(option) }
  }

  better
}

// Returns each plan's outcome, or none for one that doesn't fit, which isn't replayed.
fn Search.measure_batch(self, plans: [List<Fix>]) -> List<Outcome?> {
  var replays = Batch.new(@trace, @line_size), affordable = List<(Int, Int)>()
  for at, fixes in plans {
    layout = lay_out(@trace, @line_size, fixes)
    if layout.heap_size - @baseline_size > @budget { continue }
    replays.add(layout)
    affordable.push((at, layout.heap_size))
  }

  var outcomes = List<Outcome?>.filled(plans.size, none)
  for lane, changes in replays.count_changes() {
    (at, heap_size) = affordable[lane]
    outcomes[at] = Outcome { changes, heap_size }
  }

  outcomes
}
