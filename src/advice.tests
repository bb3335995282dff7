import ./heap { LineSize }
import ./measuring { measure }
import ./model
import ./samples { generate, parse, random_fixes }
import ./traces { Trace }

fn recommend_for(
  trace: Trace,
  line_size: LineSize,
  budget: Budget,
  proposed: [Fix],
) -> List<Recommendation> {
  var meter = Meter.new(trace, line_size)
  recommend(edit meter, budget, 1, one_by_one(proposed))
}

// Labels 0 to 3 share a line. Thread 1 writes the first and third, and thread 2 the others.
fn interleaved() -> Trace {
  allocations = "alloc m a a 8\nalloc m b b 8\nalloc m c c 8\nalloc m d d 8\n"
  parse(allocations + "write 1 a 0 8\nwrite 1 c 0 8\nwrite 2 b 0 8\nwrite 2 d 0 8\n".repeat(5))
}

fn pads(labels: [u32]) -> List<Fix> { labels.map(label => Fix { label, remedy: :pad }) }

test "fixes that only help together are one recommendation, and a useless last one is dropped" {
  expect recommend_for(interleaved(), 64, 1000, pads([1, 2, 0]))
    == [Recommendation { fixes: pads([1, 2]), changes_saved: 9, cost: 144 }]
}

test "the budget can be spent to its last byte, and no further" {
  expect recommend_for(interleaved(), 64, 144, pads([1, 2])).size == 1
  expect recommend_for(interleaved(), 64, 143, pads([1, 2])).is_empty()
}

test "nothing is recommended that doesn't help" {
  expect recommend_for(interleaved(), 64, 1000, pads([0])).is_empty()
  expect recommend_for(interleaved(), 64, 1000, []).is_empty()
}

test "whatever is proposed, the model agrees with each recommendation" (seed: u64, budget: u8) {
  sample = generate(seed)
  trace = sample.trace()
  proposed = random_fixes(trace, seed)
  var changes = model.count_changes(sample, Map()), spent = 0
  steps = recommend_for(trace, sample.line_size, budget, proposed)
  for at, step in steps {
    remedies = model.remedies_of(trace, fixes_in(steps[..at + 1]))
    changes -= step.changes_saved
    spent += step.cost
    expect step.changes_saved > 0 and changes == model.count_changes(sample, remedies)
    expect spent <= budget
      and spent == model.lay_out(sample, remedies).size - model.lay_out(sample, Map()).size
  }
}

test "a full replay bears out the recommendations, whatever the Meter was asked before" (
  seed: u64,
  budget: Budget,
) {
  sample = generate(seed)
  trace = sample.trace()
  proposed = random_fixes(trace, seed)
  var meter = Meter.new(trace, sample.line_size)
  for earlier in 0..seed % 3 { _ = meter.measure([random_fixes(trace, earlier)], budget) }
  steps = recommend(edit meter, budget, 1, one_by_one(proposed))
  full = List.filled_by(proposed.size + 1, at => measure(trace, sample.line_size, proposed[..at]))

  var end = 0
  for step in steps {
    start = end
    end += step.fixes.size
    expect step.fixes == proposed[start..end]

    // Each one's benefit and cost are what a full replay and a layout measure.
    expect step.changes_saved == full[start].changes - full[end].changes
      and step.cost == full[end].heap_size - full[start].heap_size

    // Whoever stops after any of them has fewer changes than with none, and is within the budget.
    expect full[end].changes < full[0].changes and full[end].heap_size - full[0].heap_size <= budget
  }

  // It doesn't stop short: no other stopping point in the proposal fits and does better.
  for outcome in full {
    expect outcome.heap_size - full[0].heap_size > budget or outcome.changes >= full[end].changes
  }
}
