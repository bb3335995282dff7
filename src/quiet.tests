import ./heap { lay_out }
import ./plain_diagnosis { diagnose }
import ./samples { all_accesses, generate_server, parse, random_fixes }

// Returns the offsets of the accesses that are kept, in a block of 256 bytes.
fn kept(events: Str) -> List<Int> {
  var trace = parse("alloc 1 a x 256\n{events.replace("; ", "\n")}")
  trace.drop_quiet_accesses(64)
  all_accesses(trace).map(access => access.offset)
}

test "only the middle of a private or read-only block that's settled is quiet" {
  expect kept("write 1 a 62 1; write 1 a 63 130; write 1 a 192 2") == [62, 192]
  expect kept("read 1 a 0 8; read 2 a 64 8; read 3 a 128 8") == [0]
  expect kept("write 1 a 0 8; read 2 a 64 8") == [0, 64]
  expect kept("write 1 a 64 8; free a; alloc 2 b x 256; write 2 b 64 8") == [64, 64]
}

test "the diagnosis is the same without the quiet accesses" (seed: u64) {
  sample = generate_server(seed)
  trace = sample.trace()
  var shorter = copy trace
  shorter.drop_quiet_accesses(sample.line_size)
  layout = lay_out(trace, sample.line_size, random_fixes(trace, seed))
  expect diagnose(shorter, layout) == diagnose(trace, layout)
  expect shorter.access_count == trace.access_count
}

test "an early free of another size leaves a block's middle quiet" {
  var trace = parse("""
    alloc main tmp args 32
    write main tmp 0 32
    free tmp
    alloc 1 a x 256
    write 1 a 100 8
    """)
  trace.drop_quiet_accesses(64)
  expect all_accesses(trace).map(access => access.block) == [0]
}

// A slot only goes to a block that takes as many lines, whatever is padded.
test "early frees only keep the quiet accesses of blocks that are as long, and change no cause" (
  seed: u64,
) {
  plain = generate_server(seed)
  sample = plain.with_early_frees(seed, 10)
  (line_size, trace) = (sample.line_size, sample.trace())
  var shorter = copy trace, without_frees = plain.trace()
  shorter.drop_quiet_accesses(line_size)
  without_frees.drop_quiet_accesses(line_size)
  layout = lay_out(trace, line_size, random_fixes(trace, seed))
  expect diagnose(shorter, layout) == diagnose(trace, layout)

  freed = trace.heap_events.filter_map(event => {
    if event is :free(block) { trace.request_of(block).size.ceil_div(line_size) } else { none }
  })

  expect count_apart_from(freed, shorter, line_size)
    <= count_apart_from(freed, without_frees, line_size)
}

// Counts the accesses to blocks that don't take any of these numbers of lines.
fn count_apart_from(lengths: [Int], trace: Trace, line_size: LineSize) -> Int {
  all_accesses(trace)
    .count(access => not lengths.has(trace.request_of(access.block).size.ceil_div(line_size)))
}
