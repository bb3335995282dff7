// These tests run the real main on a simulated machine.
import server/scenarios { CommandResult, run_command, start_command }

const two_counters = """
  alloc main a counter 8
  alloc main b counter 8
  write t1 a 0 8
  write t2 b 0 8
  write t1 a 0 8

  """

const two_counters_report = """
  Trace: 3 accesses, 2 blocks, 1 label, 3 threads
  Heap: 24 bytes, in 64-byte lines

  Ownership changes
    2  placement: separate blocks on one line
    0  different bytes of one block
    0  the same bytes
    2  in all

  Labels blamed for placement
    changes  label
          2  counter

  Blocks that fight over a line
    changes  line  block          thread  block          thread
          2  0x0   a@1 (counter)  t1      b@2 (counter)  t2

  """

fn with_tool(scene: fn()) {
  scenarios.run(main, autostart: false, files: [("counters", two_counters)], scene)
}

test "the trace can be a file or standard input" with scenarios {
  with_tool(() => {
    expected = CommandResult { stdout: two_counters_report }
    expect run_command("counters") == expected
    expect run_command("", input: two_counters) == expected
    expect run_command("-", input: two_counters.replace("\n", "\r\n")) == expected
  })
}

test "the line size decides which blocks are neighbors" with scenarios {
  with_tool(() => {
    expect run_command("counters --line-size 32").stdout.contains("  2  in all")
    expect run_command("counters --line-size 16").stdout.contains("  0  in all")

    refused = run_command("counters --line-size {each(0, 48, 8192)}")
    expect refused.exit_code == 2 and refused.stderr.contains("a power of two from 1 to 4096")
  })
}

test "a bad trace gets its line's number, and no report" with scenarios {
  with_tool(() => {
    expect run_command("", input: two_counters + "free c\n")
      == CommandResult { exit_code: 1, stderr: "falseshare: line 6: no live block has this name\n" }
  })
}

test "a missing file exits with 2" with scenarios {
  with_tool(() => {
    expect run_command("x")
      == CommandResult { exit_code: 2, stderr: "falseshare: \"x\": no such file or folder\n" }
  })
}

test "a reader that goes away ends the tool with 141" with scenarios {
  with_tool(() => {
    process = start_command("counters")
    process.close_output()
    expect process.wait_for_exit(1m) == 141
  })
}
