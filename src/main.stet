// falseshare [--budget BYTES] [--line-size BYTES] [--labels N] [--min-saving CHANGES]
//   [--real-addresses] [TRACE]
//
// Reads a trace of allocations and accesses, and reports on its false sharing.
import cli
import cores
import io
import system
import ./advice { Budget, MinSaving, Recommendation, applied }
import ./diagnosis { diagnose }
import ./heap { LineSize, lay_out }
import ./loading
import ./measuring { Meter }
import ./mistakes { BadLine }
import ./replay { full_replay }
import ./report
import ./search { LabelLimit, Proposal }
import ./sifting
import ./traces { Trace }

// For a shorter trace, starting the other cores takes longer than they save.
const min_accesses_to_share = 1000

// Finds allocations whose threads fight over a cache line, and recommends which to separate.
data Options {
  file: cli.FileOrDash?,      // the trace, which is standard input if it's left out
  budget: Budget = 4096,      // how much the recommendations may add to the heap
  line_size: LineSize = 64,   // the size of a cache line
  labels: LabelLimit = 8,     // how many of the worst labels to try
  min_saving: MinSaving = 1,  // the fewest changes that a recommendation has to save
  real_addresses: Bool,       // take each block's name as its address
}

Options is cli.Cli {
  file as "TRACE",
  budget as "--budget BYTES",
  line_size as "--line-size BYTES",
  labels as "--labels N",
  min_saving as "--min-saving CHANGES"
}

fn analyze(trace: Trace, options: Options, core_count: Int) -> Text {
  // The changes that are said to remain are those of the recommended fixes.
  claim before report.recommendations(_, _, _, _, rows, remaining) {
    remaining.is_of(trace, lay_out(trace, options.line_size, applied(rows)))
  }

  // No recommendation that's shown saves less than the minimum, by a full replay.
  claim before report.recommendations(_, _, _, _, rows, _) {
    every at in 0..rows.size {
      full_replay(trace, lay_out(trace, options.line_size, applied(rows[..at])))
          - full_replay(trace, lay_out(trace, options.line_size, applied(rows[..at + 1])))
        >= options.min_saving
    }
  }

  // Whatever was left out, the benefits and costs are those of the fixes that are shown, and
  // whoever stops after any of them is within the budget.
  claim before report.recommendations(_, _, _, _, rows, _) {
    every at, row in rows {
      earlier = lay_out(trace, options.line_size, applied(rows[..at]))
      stopped = lay_out(trace, options.line_size, applied(rows[..at + 1]))
      row.changes_saved == full_replay(trace, earlier) - full_replay(trace, stopped)
        and row.cost == stopped.heap_size - earlier.heap_size
        and stopped.heap_size <= lay_out(trace, options.line_size, []).heap_size + options.budget
    }
  }

  // With a minimum of 1, nothing is sifted out.
  claim before report.recommendations(_, _, _, proposed, rows, _) {
    options.min_saving > 1 or applied(rows).is_prefix_of(proposed.fixes)
  }

  // Nor does the list then stop short: no other number of the proposed fixes fits and does better.
  claim before report.recommendations(_, _, _, proposed, rows, _) {
    options.min_saving > 1 or every end in 0..=proposed.fixes.size {
      other = lay_out(trace, options.line_size, proposed.fixes[..end])
      other.heap_size > lay_out(trace, options.line_size, []).heap_size + options.budget
        or full_replay(trace, other)
          >= full_replay(trace, lay_out(trace, options.line_size, applied(rows)))
    }
  }

  (line_size, budget) = (options.line_size, options.budget)
  layout = lay_out(trace, line_size, [])
  before = diagnose(trace, layout, core_count)
  (findings, heap_size) = (report.findings(trace, layout, before), layout.heap_size)

  var meter = Meter.new(trace, line_size)
  proposal = search.propose(edit meter, budget, options.labels, before, heap_size, core_count)
  findings + advise(edit meter, budget, options.min_saving, proposal, core_count)
}

// Words the advice for any proposal, even one with fixes that don't fit or don't help enough.
fn advise(
  edit meter: Meter,
  budget: Budget,
  min_saving: MinSaving,
  proposal: Proposal,
  core_count: Int,
) -> Text {
  (trace, line_size) = (meter.trace, meter.line_size)
  steps = choose_advice(edit meter, budget, min_saving, proposal)
  recommended = advice.fixes_in(steps)
  after = if recommended == proposal.fixes {
    copy proposal.diagnosis
  } else {
    diagnose(trace, lay_out(trace, line_size, recommended), core_count)
  }

  report.recommendations(trace, budget, min_saving, proposal, steps, after)
}

// The minimum applies to the advice that would be given without it.
fn choose_advice(
  edit meter: Meter,
  budget: Budget,
  min_saving: MinSaving,
  proposal: Proposal,
) -> List<Recommendation> {
  unsifted = advice.recommend(edit meter, budget, 1, advice.one_by_one(proposal.fixes))
  if not sifting.is_needed(min_saving, unsifted) { return unsifted }

  groups = sifting.sift(edit meter, budget, min_saving, unsifted, proposal.tried)
  advice.recommend(edit meter, budget, min_saving, groups)
}

fn report_error(exit_code: u8, message: Str) -> u8 {
  io.report(exit_code, "falseshare: {system.unquoted_line(message)}")
}

fn main() -> u8 {
  options = cli.read<Options>("falseshare") catch e { return cli.report(e) }
  var trace = loading.load(options.file?.path(), options.real_addresses) catch e {
    return match e {
      BadLine(bad) => report_error(1, "line {bad.line_number}: {bad.problem.message()}")
      io.Error(reason) => report_error(2, "{reason}")
    }
  }

  if trace.access_count < min_accesses_to_share { cores.at_most(1) }
  trace.drop_quiet_accesses(options.line_size)
  text = analyze(trace, options, cores.count())
  io.with_stdout(print => print(text)) catch e {
    return report_error(3, "the report is incomplete: {e}")
  }

  0
}
