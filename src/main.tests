// Runs the real main on a simulated machine. The tests here cover its input, options and exit
// codes, and those in end_to_end/ use these helpers to cover its reports.
import server/scenarios { CommandResult, run_command, start_command, write_file }
import ./heap { Fix }

pub const two_counters = """
  alloc main a counter 8
  alloc main b counter 8
  write t1 a 0 8
  write t2 b 0 8
  write t1 a 0 8

  """

const two_counters_report = """
  Trace: 3 accesses, 2 blocks, 1 label, 3 threads
  Heap: 24 bytes, in 64-byte lines

  Ownership changes
    2  placement: separate blocks on one line
    0  different bytes of one block
    0  the same bytes
    2  in all

  Labels blamed for placement
    changes  label
          2  counter

  Blocks that fight over a line
    changes  line  block          thread  block          thread
          2  0x0   a@1 (counter)  t1      b@2 (counter)  t2

  Recommendations, in order, within 4,096 extra bytes
        changes saved  extra bytes  label    remedy
    1.              2          104  counter  pad to whole lines
                    2          104  in all

  Ownership changes that remain
    0  placement: separate blocks on one line
    0  different bytes of one block
    0  the same bytes
    0  in all

  """

pub fn with_tool(scene: fn()) {
  scenarios.run(main, autostart: false, files: [("counters", two_counters)], scene)
}

pub fn expect_at_real_addresses(options: Str, input: Str, expected: CommandResult) {
  with_tool(() => {
    write_file("trace", input)
    expect run_command("--real-addresses {options}", input: input) == expected
    expect run_command("{options} --real-addresses trace") == expected
  })
}

pub fn advice_for(
  trace: Trace,
  line_size: LineSize,
  budget: Budget,
  fixes: [Fix],
  min_saving: MinSaving = 1,
) -> Text {
  proposal = Proposal {
    fixes,
    tried: List.filled_by(trace.labels.size, label => u32(label)),
    untried: [],
    diagnosis: diagnose(trace, lay_out(trace, line_size, fixes)),
  }

  var meter = Meter.new(trace, line_size)
  advise(edit meter, budget, min_saving, proposal, 1)
}

test "the trace can be a file or standard input" with scenarios {
  with_tool(() => {
    expected = CommandResult { stdout: two_counters_report }
    expect run_command("counters") == expected
    expect run_command("", input: two_counters) == expected
    expect run_command("-", input: two_counters.replace("\n", "\r\n")) == expected
  })
}

test "a file may have a byte order mark, any white space, and control characters in its names"
    with scenarios {
  input = "\u{feff}# run 7\r\nalloc\tmain  a hits\u{1b} 8\r\n\r\n\u{c}alloc main b hits\u{1b} 8\r\n"
    + "write t1 a 0 8\r\nread t2 b 0 0\r\nread\tt2\tb\t0\t8\r\n".repeat(2)
  stdout = """
    Trace: 4 accesses, 2 blocks, 1 label, 3 threads
    Heap: 24 bytes, in 64-byte lines

    Ownership changes
      3  placement: separate blocks on one line
      0  different bytes of one block
      0  the same bytes
      3  in all

    Labels blamed for placement
      changes  label
            3  hits\u{fffd}

    Blocks that fight over a line
      changes  line  block        thread  block        thread
            3  0x0   a@2 (hits\u{fffd})  t1      b@4 (hits\u{fffd})  t2

    Recommendations, in order, within 4,096 extra bytes
          changes saved  extra bytes  label   remedy
      1.              3          104  hits\u{fffd}   pad to whole lines
                      3          104  in all

    Ownership changes that remain
      0  placement: separate blocks on one line
      0  different bytes of one block
      0  the same bytes
      0  in all

    """
  with_tool(() => {
    write_file("run.trace", input)
    expect run_command("run.trace") == CommandResult { stdout }
  })
}

test "a missing file exits with 2" with scenarios {
  with_tool(() => {
    expect run_command("x")
      == CommandResult { exit_code: 2, stderr: "falseshare: \"x\": no such file or folder\n" }
  })
}

test "the tool exits with 141 if the reader of its output goes away" with scenarios {
  with_tool(() => {
    process = start_command("counters")
    process.close_output()
    expect process.wait_for_exit(1m) == 141
  })
}

test "the line size decides which blocks are neighbors" with scenarios {
  with_tool(() => {
    expect run_command("counters --line-size 32").stdout.contains("  2  in all")
    expect run_command("counters --line-size 16").stdout.contains("  0  in all")

    refused = run_command("counters --line-size {each(0, 48, 8192)}")
    expect refused.exit_code == 2 and refused.stderr.contains("a power of two from 1 to 4096")
  })
}

test "a negative budget and a limit of no labels are refused" with scenarios {
  with_tool(() => {
    result = run_command("counters {each("--budget=-1", "--labels 0")}")
    expect result.exit_code == 2 and result.stdout == ""
  })
}

test "a minimum under 1 is refused as a limit of no labels is" with scenarios {
  with_tool(() => {
    value = each(0, -1)
    result = run_command("counters --min-saving {value}")
    expect result.exit_code == 2 and result.stdout == "" and result.stderr.contains("at least 1")
    expect result.stderr
      == run_command("counters --labels {value}").stderr.replace("--labels", "--min-saving")
    expect run_command("--help").stdout.contains("--min-saving CHANGES")
  })
}

pub const workers_trace: [u8] = embed "../examples/workers.trace"
const arenas_trace: [u8] = embed "../examples/arenas.trace"
const readme: [u8] = embed "../README.md"

test "the README shows what its examples print" with scenarios {
  with_tool(() => {
    write_file("workers.trace", workers_trace)
    write_file("arenas.trace", arenas_trace)
    result = run_command(each("--budget 256 workers.trace", "--real-addresses arenas.trace"))
    expect result.exit_code == 0 and readme.contains("```text\n{result.stdout}```")
  })
}
