import ./heap { LineSize }
import ./measuring { measure }
import ./model
import ./samples { generate, generate_turns, parse }
import ./traces { Trace }

fn proposal_for(trace: Trace, line_size: LineSize, budget: Budget, limit: LabelLimit) -> Proposal {
  layout = lay_out(trace, line_size, [])
  var meter = Meter.new(trace, line_size)
  propose(edit meter, budget, limit, diagnose(trace, layout), layout.heap_size, 2)
}

// Returns the fixes as "pad x, pool y".
fn proposed(text: Str, budget: Budget, limit: LabelLimit = 8) -> Text {
  trace = parse(text)
  fixes = proposal_for(trace, 64, budget, limit).fixes
  fixes.map(fix => "{fix.remedy.name} {trace.labels[fix.label]}").join(", ")
}

// Starts a new line with `blocks` blocks of 16 bytes, which are allocated by one thread and then
// written by two in turn, `rounds` times. Padding them costs 48 bytes for each.
fn fight(label: Str, blocks: Int, rounds: Int) -> Text {
  var text = ""
  for block in 0..blocks { text.add("alloc m {label}{block} {label} 16\n") }
  text + "write 1 {label}0 0 8\nwrite 2 {label}1 0 8\n".repeat(rounds)
}

test "blocks of one label that one thread allocates need padding" {
  expect proposed(fight("x", 4, 5), 192) == "pad x"
  expect proposed(fight("x", 4, 5), 191) == ""
}

test "a pool is chosen when it helps as much as padding, for less" {
  var text = ""
  for at in 0..8 { text.add("alloc m a{at} x 16\nalloc m b{at} y 16\n") }
  expect proposed(text + "write 1 a0 0 8\nwrite 2 b0 0 8\n", 10_000) == "pool x"
}

test "threads that allocate their own blocks get a pool each" {
  var text = ""
  for at in 0..16 { text.add("alloc {at % 2} a{at} x 16\n") }
  expect proposed(text + "write 0 a0 0 8\nwrite 1 a1 0 8\n", 10_000) == "thread_pools x"
}

test "two cheap fixes are preferred to a costly one that saves less than both" {
  text = fight("big", 8, 10) + fight("x", 4, 7) + fight("y", 4, 6)
  expect proposed(text, 384) == "pad x, pad y"
}

test "a cheap fix doesn't crowd out a costly one that saves more" {
  expect proposed(fight("big", 8, 10) + fight("x", 4, 7), 384) == "pad big"
}

test "only the worst labels are tried" {
  text = fight("x", 4, 2) + fight("y", 4, 9) + fight("z", 4, 5)
  expect proposed(text, 10_000, 2) == "pad y, pad z"
  expect proposed(text, 10_000, 3) == "pad y, pad z, pad x"
}

test "a fight that a fix starts is ended too" {
  // Padding x moves y from the end of the first line to the line that z is on.
  blocks = fight("x", 3, 9) + "alloc m c y 16\nalloc m d z 16\n"
  text = blocks + "write 2 c 0 8\nwrite 4 d 0 8\n".repeat(3)
  expect proposed(text, 1000) == "pad x, pad y"
}

test "labels are moved together when moving any one saves nothing" {
  blocks = "alloc m a a 8\nalloc m b b 8\nalloc m c c 8\nalloc m d d 8\n"
  text = blocks + "write 1 a 0 8\nwrite 1 c 0 8\nwrite 2 b 0 8\nwrite 2 d 0 8\n".repeat(5)
  expect proposed(text, 1000) == "pad b, pad c"
}

test "a worse label that's too costly doesn't stop the others from being moved together" {
  blocks = "alloc m a x 8\nalloc m b x 8\nalloc m c y 8\nalloc m d y 8\n"
  writes = "write 1 a 0 8\nwrite 1 c 0 8\nwrite 2 b 0 8\nwrite 2 d 0 8\n".repeat(5)
  expect proposed(fight("big", 40, 10) + blocks + writes, 1000) == "pad x, pad y"
}

test "conflicts over the same bytes get no fix, even if moving the block would save some" {
  // The block lies across two lines, and padding would put it in one.
  text = "alloc m gap x 56\nalloc m a y 16 8\n" + "write 1 a 0 16\nwrite 2 a 0 16\n".repeat(5)
  expect proposed(text, 10_000) == ""
}

test "by the model, the search's plan fits and no one change to it does better" (
  seed: u64,
  budget: u8,
  is_real: Bool,
) {
  sample = generate(seed).real_if(is_real, seed)
  trace = sample.trace()
  proposal = proposal_for(trace, sample.line_size, budget, 8)
  max_size = model.lay_out(sample, Map()).size + budget
  remedies = model.remedies_of(trace, proposal.fixes)
  changes = model.count_changes(sample, remedies)
  expect model.lay_out(sample, remedies).size <= max_size

  for label in proposal.tried {
    others = proposal.fixes.filter(fix => fix.label != label)
    without = model.remedies_of(trace, others)
    if without != remedies and model.lay_out(sample, without).size <= max_size {
      expect model.count_changes(sample, without) > changes
    }

    for remedy in Remedy.all {
      changed = model.remedies_of(trace, others + [Fix { label, remedy }])
      if model.lay_out(sample, changed).size <= max_size {
        expect model.count_changes(sample, changed) >= changes
      }
    }
  }
}

// The costly labels fill whole lines of their own, and can be anywhere in the order of blame.
test "labels that are too costly to fix leave only their own changes" (seed: u64, rounds: [u8; 2]) {
  sample = generate_turns(seed, 6)
  costly = fight("x", 128, 1 + rounds[0] % 8) + fight("y", 128, 1 + rounds[1] % 8)
  (trace, line_size) = (parse(costly + sample.text()), sample.line_size)
  fixes = proposal_for(trace, line_size, 32 * line_size, 8).fixes
  expect measure(trace, line_size, fixes).changes == measure(parse(costly), line_size, []).changes
}

test "all of the search's plan is recommended" (seed: u64, budget: u8) {
  sample = generate(seed)
  trace = sample.trace()
  fixes = proposal_for(trace, sample.line_size, budget, 8).fixes
  var meter = Meter.new(trace, sample.line_size)
  expect advice.fixes_in(advice.recommend(edit meter, budget, 1, advice.one_by_one(fixes))) == fixes
}

// Returns the fewest changes that any fixes for these labels can reach within the budget.
fn fewest_changes(trace: Trace, line_size: LineSize, budget: Budget, labels: [LabelId]) -> Int {
  var plans: List<List<Fix>> = [[]]
  for label in labels {
    plans += plans.flat_map(plan => Remedy.all.map(remedy => plan + [Fix { label, remedy }]))
  }

  outcomes = plans.map(plan => measure(trace, line_size, plan))
  affordable = outcomes.filter(outcome => outcome.heap_size - outcomes[0].heap_size <= budget)
  affordable.map(outcome => outcome.changes).min() else panic("the empty plan always fits")
}

test "on 100 small traces, the search saves at least 95% of what trying every plan does" {
  set_time_limit(120s)
  var saved = 0, possible = 0
  for seed in 0..100 {
    sample = generate(u64(seed))
    (trace, line_size) = (sample.trace(), sample.line_size)
    budget = line_size * (1 + seed % 6)
    proposal = proposal_for(trace, line_size, budget, 8)
    before = measure(trace, line_size, []).changes
    saved += before - measure(trace, line_size, proposal.fixes).changes
    possible += before - fewest_changes(trace, line_size, budget, proposal.tried)
  }

  expect possible > 0 and saved * 100 >= possible * 95
}
