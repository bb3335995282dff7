// Words the results for a person to read.
import ./traces { Trace }

pub fn summary(trace: Trace) -> Text {
  counts = [
    trace.accesses.size.with_noun("access", "accesses"),
    trace.blocks.size.with_noun("block"),
    trace.labels.size.with_noun("label"),
    trace.threads.size.with_noun("thread"),
  ]

  "Trace: {counts.join(", ")}\n"
}
