// Words the results for a person to read. Names from the trace are only printed in tables, which
// replace any control characters.
import unicode { Align }
import ./advice { Budget, MinSaving, Recommendation }
import ./judging { Cause }
import ./diagnosis { Diagnosis, Fight, Party }
import ./heap { Fix, Layout, Remedy }
import ./search { Proposal }
import ./traces { Trace }

const max_rows = 10

// Describes the trace as it's laid out with no fixes.
pub fn findings(trace: Trace, layout: Layout, diagnosis: Diagnosis) -> Text {
  summary(trace, layout)
    + causes("Ownership changes", diagnosis)
    + worst_labels(trace, diagnosis)
    + worst_fights(trace, layout, diagnosis.fights)
}

fn summary(trace: Trace, layout: Layout) -> Text {
  counts = [
    trace.access_count.with_noun("access", "accesses"),
    trace.blocks.size.with_noun("block"),
    trace.labels.size.with_noun("label"),
    trace.threads.size.with_noun("thread"),
  ]

  place = if trace.has_real_addresses { " at real addresses" } else { "" }
  "Trace: {counts.join(", ")}\n"
    + "Heap: {layout.heap_size.with_noun("byte")}{place}, in {layout.line_size}-byte lines\n"
}

table describe_cause(cause: Cause) -> Str {
  :placement  => "placement: separate blocks on one line"
  :same_block => "different bytes of one block"
  :same_bytes => "the same bytes"
}

fn causes(title: Str, diagnosis: Diagnosis) -> Text {
  var rows = List<List<Text>>()
  for cause in Cause.all {
    rows.push([diagnosis.count(cause).with_commas(), describe_cause(cause)])
  }

  rows.push([diagnosis.total().with_commas(), "in all"])
  section(title, rows, [:right])
}

fn worst_labels(trace: Trace, diagnosis: Diagnosis) -> Text {
  blame = diagnosis.blame
  if blame.is_empty() { return "" }

  var rows: List<List<Text>> = [["changes", "label"]]
  for (label, changes) in blame.first_items(max_rows) {
    rows.push([changes.with_commas(), trace.labels[label]])
  }

  section(list_title("Labels blamed for placement", blame.size), rows, [:right])
}

fn fight_order(fight: Fight) -> (Int, u32, u32, Int) {
  (-fight.changes, fight.first.block, fight.second.block, fight.offset)
}

fn worst_fights(trace: Trace, layout: Layout, fights: [Fight]) -> Text {
  if fights.is_empty() { return "" }

  var worst = List<Fight>()
  for fight in fights {
    if worst.size == max_rows and fight_order(fight) > fight_order(worst[max_rows - 1]) { continue }
    worst.insert(worst.partition_point(other => fight_order(other) < fight_order(fight)), fight)
    worst.truncate(max_rows)
  }

  var rows: List<List<Text>> = [["changes", "line", "block", "thread", "block", "thread"]]
  for fight in worst {
    row: List<Text> = [fight.changes.with_commas(), "0x{fight.line_address(layout).hex(1)}"]
    rows.push(row + party_cells(trace, fight.first) + party_cells(trace, fight.second))
  }

  section(list_title("Blocks that fight over a line", fights.size), rows, [:right])
}

fn party_cells(trace: Trace, party: Party) -> List<Text> {
  label = trace.labels[trace.label_of(party.block)]
  ["{trace.unique_name_of(party.block)} ({label})", trace.threads[party.thread]]
}

table describe_remedy(remedy: Remedy) -> Str {
  :pad          => "pad to whole lines"
  :pool         => "its own pool"
  :thread_pools => "a pool per thread"
}

// `after` is the diagnosis with all of the recommendations applied.
pub fn recommendations(
  trace: Trace,
  budget: Budget,
  min_saving: MinSaving,
  proposal: Proposal,
  steps: [Recommendation],
  after: Diagnosis,
) -> Text {
  if proposal.tried.is_empty() {
    return "\nNo recommendations: placement causes no changes.\n"
  }

  untried = proposal.untried.size
  reminder = if untried == 0 {
    ""
  } else {
    "\nNot tried: {untried.with_noun("other blamed label")}. Raise --labels to try more.\n"
  }

  limit = budget.with_noun("extra byte")
  minimum = "at least {min_saving.with_noun("change")}"
  if steps.is_empty() {
    reason = if min_saving == 1 {
      "nothing that was tried helps within {limit}"
    } else {
      "none that was found within {limit} saves {minimum}"
    }

    return "\nNo recommendations: {reason}.\n{reminder}"
  }

  var rows: List<List<Text>> = [["", "changes saved", "extra bytes", "label", "remedy"]]
  for at, step in steps {
    numbers: List<Text> = ["{at + 1}.", step.changes_saved.with_commas(), step.cost.with_commas()]
    rows.push(numbers + fix_cells(trace, step.fixes[0]))
    for fix in step.fixes[1..] {
      blanks: List<Text> = ["", "", "with"]
      rows.push(blanks + fix_cells(trace, fix))
    }
  }

  saved = steps.sum(step => step.changes_saved)
  rows.push(["", saved.with_commas(), steps.sum(step => step.cost).with_commas(), "in all"])
  condition = if min_saving == 1 { "" } else { ", each saving {minimum}" }
  section("Recommendations, in order, within {limit}{condition}", rows, [:right, :right, :right])
    + causes("Ownership changes that remain", after)
    + reminder
}

fn fix_cells(trace: Trace, fix: Fix) -> List<Text> {
  [trace.labels[fix.label], describe_remedy(fix.remedy)]
}

fn list_title(title: Str, count: Int) -> Text {
  if count > max_rows { "{title} (the worst {max_rows} of {count.with_commas()})" } else { title }
}

fn section(title: Str, rows: [List<Text>], alignments: [Align]) -> Text {
  var text = "\n{title}\n"
  for line in unicode.format_table(rows, alignments).lines() { text.add("  {line}\n") }
  text
}
