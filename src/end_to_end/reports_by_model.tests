// Checks whole reports on generated traces against the slow model.
import server/scenarios { run_command }
import ../heap { Remedy }
import ../main { advice_for, with_tool }
import ../model
import ../samples {
  Sample, all_accesses, generate_either, generate_real, generate_server, generate_turns,
}
import ./printed { counts_under, number_in, rows_under, shown_in }

// Returns the options for a sample's line size and addresses, and for this many labels.
pub fn options_for(sample: Sample, labels: Int) -> Text {
  "--line-size {sample.line_size} --labels {labels}"
    + if sample.addresses is none { "" } else { " --real-addresses" }
}

fn counts_of(causes: model.Causes) -> List<Int> {
  counts: List<Int> = [causes.placement, causes.same_block, causes.same_bytes]
  counts + [counts.sum()]
}

// Follows the printed advice on the model, as a user would on their program. Returns the fixes.
pub fn expect_true_advice(sample: Sample, budget: Int, output: Str) -> Map<Int, Remedy> {
  var remedies = Map<Int, Remedy>(), saved = 0, spent = 0
  shown = shown_in(output)
  if shown.is_empty() { return remedies }

  (changes, size) = (model.count_changes(sample, Map()), model.lay_out(sample, Map()).size)
  for step in shown {
    for (label, remedy) in step.fixes { remedies[label] = remedy }
    (saved, spent) = (saved + step.saved, spent + step.cost)
    expect step.saved > 0 and model.count_changes(sample, remedies) == changes - saved
    expect model.lay_out(sample, remedies).size == size + spent and spent <= budget
  }

  expect counts_under("Ownership changes that remain", output)
    == counts_of(model.causes(sample, remedies))
  remedies
}

// Checks which blocks and labels are named, for how many changes, and in what order.
fn expect_true_blame(sample: Sample, causes: model.Causes, output: Str) {
  var names = List<Text>(), labels = List<Int>(), blamed = Map<Int, Int>()
  for at, event in sample.events {
    :alloc(_, label, _, _) = event else continue
    names.push("{sample.name_of(labels.size)}@{at + 1} ({label})")
    labels.push(label)
    blamed[label] = 0
  }

  for (first, second, _), changes in causes.pairs {
    for label in Set.of([labels[first], labels[second]]) { blamed[label] += changes }
  }

  fights = causes.pairs.entry_list().sorted_by(pair => (-pair.value, pair.key))
  fight_rows = rows_under("Blocks that fight", output).filter(row => row[0] != "changes")
  expect fight_rows.map(row => (number_in(row[0]), row[1], row[2], row[4]))
    == fights.first_items(10).map(pair => {
      (first, second, line) = pair.key
      (pair.value, "0x{(line * sample.line_size).hex(1)}", names[first], names[second])
    })

  worst = blamed.entry_list().filter(label => label.value > 0).sorted_by(label => -label.value)
  label_rows = rows_under("Labels blamed", output).filter(row => row[0] != "changes")
  expect label_rows.map(row => (number_in(row[0]), number_in(row[1])))
    == worst.first_items(10).map(label => (label.value, label.key))
}

// Runs the whole command, and returns how many fixes it recommends.
fn expect_true_report(sample: Sample, budget: Int, labels: Int) -> Int {
  result = run_command("--budget {budget} {options_for(sample, labels)}", input: sample.text())
  expect result.exit_code == 0

  (output, causes) = (result.stdout, model.causes(sample, Map()))
  expect output.contains("Heap: {model.lay_out(sample, Map()).size.with_commas()} byte")
  expect counts_under("Ownership changes\n", output) == counts_of(causes)
  expect_true_blame(sample, causes, output)
  expect_true_advice(sample, budget, output).size
}

test "the model bears out the printed counts, benefits and costs" (seed: u64, lines: u8, labels: u8)
    with scenarios {
  sample = generate_either(seed)
  with_tool(() => {
    _ = expect_true_report(sample, sample.line_size * lines / 8, 8 - labels % 8)
  })
}

test "the model bears out the report at real addresses" (seed: u64, lines: u8, labels: u8)
    with scenarios {
  sample = generate_real(seed)
  with_tool(() => {
    _ = expect_true_report(sample, sample.line_size * (lines % 16), 8 - labels % 8)
  })
}

test "the model bears out the printed advice for fixes that are proposed at random" (
  seed: u64,
  lines: u8,
  is_real: Bool,
) {
  sample = generate_either(seed).real_if(is_real, seed)
  (trace, budget) = (sample.trace(), sample.line_size * lines / 8)
  output = advice_for(trace, sample.line_size, budget, samples.random_fixes(trace, seed))
  _ = expect_true_advice(sample, budget, output)
}

test "the model bears out the report on traces that lose quiet accesses and get several fixes"
    with scenarios {
  set_time_limit(120s)
  with_tool(() => {
    var telling = 0
    for seed in 0..16 {
      sample = generate_server(u64(seed))
      var trace = sample.trace()
      trace.drop_quiet_accesses(sample.line_size)
      if all_accesses(trace).size == trace.access_count { continue }
      telling += Int(expect_true_report(sample, 6 * sample.line_size, 8) > 1)
    }

    expect telling >= 3
  })
}

// Padding every label would leave no changes, and the default budget has room for that.
test "no false sharing is left that the budget could end, unless the report asks for more labels" (
  seed: u64,
  is_real: Bool,
) with scenarios {
  sample = generate_turns(seed, 10).real_if(is_real, seed)
  labels = [2, 5, 10, 10][Int(seed % 4)]
  with_tool(() => {
    output = run_command(options_for(sample, labels), input: sample.text()).stdout
    remedies = expect_true_advice(sample, 4096, output)
    expect model.count_changes(sample, remedies) == 0
      or (labels < sample.trace().labels.size and output.contains("Raise --labels"))
  })
}
