// These tests run the real main on a simulated machine.
import server/scenarios { CommandResult, run_command, start_command, write_file }
import ./end_to_end/printed { counts_under }
import ./heap { Fix }
import ./samples

const two_counters = """
  alloc main a counter 8
  alloc main b counter 8
  write t1 a 0 8
  write t2 b 0 8
  write t1 a 0 8

  """

const two_counters_report = """
  Trace: 3 accesses, 2 blocks, 1 label, 3 threads
  Heap: 24 bytes, in 64-byte lines

  Ownership changes
    2  placement: separate blocks on one line
    0  different bytes of one block
    0  the same bytes
    2  in all

  Labels blamed for placement
    changes  label
          2  counter

  Blocks that fight over a line
    changes  line  block          thread  block          thread
          2  0x0   a@1 (counter)  t1      b@2 (counter)  t2

  Recommendations, in order, within 4,096 extra bytes
        changes saved  extra bytes  label    remedy
    1.              2          104  counter  pad to whole lines
                    2          104  in all

  Ownership changes that remain
    0  placement: separate blocks on one line
    0  different bytes of one block
    0  the same bytes
    0  in all

  """

pub fn with_tool(scene: fn()) {
  scenarios.run(main, autostart: false, files: [("counters", two_counters)], scene)
}

test "the trace can be a file or standard input" with scenarios {
  with_tool(() => {
    expected = CommandResult { stdout: two_counters_report }
    expect run_command("counters") == expected
    expect run_command("", input: two_counters) == expected
    expect run_command("-", input: two_counters.replace("\n", "\r\n")) == expected
  })
}

test "a file may have a byte order mark, any white space, and control characters in its names"
    with scenarios {
  input = "\u{feff}# run 7\r\nalloc\tmain  a hits\u{1b} 8\r\n\r\n\u{c}alloc main b hits\u{1b} 8\r\n"
    + "write t1 a 0 8\r\nread t2 b 0 0\r\nread\tt2\tb\t0\t8\r\n".repeat(2)
  stdout = """
    Trace: 4 accesses, 2 blocks, 1 label, 3 threads
    Heap: 24 bytes, in 64-byte lines

    Ownership changes
      3  placement: separate blocks on one line
      0  different bytes of one block
      0  the same bytes
      3  in all

    Labels blamed for placement
      changes  label
            3  hits\u{fffd}

    Blocks that fight over a line
      changes  line  block        thread  block        thread
            3  0x0   a@2 (hits\u{fffd})  t1      b@4 (hits\u{fffd})  t2

    Recommendations, in order, within 4,096 extra bytes
          changes saved  extra bytes  label   remedy
      1.              3          104  hits\u{fffd}   pad to whole lines
                      3          104  in all

    Ownership changes that remain
      0  placement: separate blocks on one line
      0  different bytes of one block
      0  the same bytes
      0  in all

    """
  with_tool(() => {
    write_file("run.trace", input)
    expect run_command("run.trace") == CommandResult { stdout }
  })
}

const workers_trace: [u8] = embed "../examples/workers.trace"
const arenas_trace: [u8] = embed "../examples/arenas.trace"
const readme: [u8] = embed "../README.md"

test "the README shows what its examples print" with scenarios {
  with_tool(() => {
    write_file("workers.trace", workers_trace)
    write_file("arenas.trace", arenas_trace)
    result = run_command(each("--budget 256 workers.trace", "--real-addresses arenas.trace"))
    expect result.exit_code == 0 and readme.contains("```text\n{result.stdout}```")
  })
}

test "each kind of pool is named" with scenarios {
  with_tool(() => {
    (second_label, remedy) = each(("y", "its own pool"), ("x", "a pool per thread"))
    var input = ""
    for at in 0..8 {
      input.add("alloc 1 a{at} x 16\nalloc 2 b{at} {second_label} 16\n")
    }

    result = run_command("", input: input + "write 1 a0 0 8\nwrite 2 b0 0 8\n")
    expect result.stdout.contains("  1.              1            0  x       {remedy}\n")
  })
}

test "the line size decides which blocks are neighbors" with scenarios {
  with_tool(() => {
    expect run_command("counters --line-size 32").stdout.contains("  2  in all")
    expect run_command("counters --line-size 16").stdout.contains("  0  in all")

    refused = run_command("counters --line-size {each(0, 48, 8192)}")
    expect refused.exit_code == 2 and refused.stderr.contains("a power of two from 1 to 4096")
  })
}

test "the middle of a private block counts, if it shares a line of the size that was asked for"
    with scenarios {
  with_tool(() => {
    size = 1 << each(2..=12)
    input = "alloc m a x {size - 1} 1\nalloc m b y 1 1\nwrite 1 a {size / 2} 1\nwrite 2 b 0 1\n"
    output = run_command("--line-size {size}", input: input).stdout
    expect counts_under("Ownership changes\n", output) == [1, 0, 0, 1]
  })
}

test "an untouched arena counts in the heap's size and in the addresses" with scenarios {
  with_tool(() => {
    input = "alloc main arena arena 68719476736\nalloc main a counter 8\nalloc main b counter 8\n"
      + "write w1 a 0 8\nwrite w2 b 0 8\n".repeat(3)
    expected = """
      Trace: 6 accesses, 3 blocks, 2 labels, 3 threads
      Heap: 68,719,476,760 bytes, in 64-byte lines

      Ownership changes
        5  placement: separate blocks on one line
        0  different bytes of one block
        0  the same bytes
        5  in all

      Labels blamed for placement
        changes  label
              5  counter

      Blocks that fight over a line
        changes  line          block          thread  block          thread
              5  0x1000000000  a@2 (counter)  w1      b@3 (counter)  w2

      Recommendations, in order, within 4,096 extra bytes
            changes saved  extra bytes  label    remedy
        1.              5          104  counter  pad to whole lines
                        5          104  in all

      Ownership changes that remain
        0  placement: separate blocks on one line
        0  different bytes of one block
        0  the same bytes
        0  in all

      """
    expect run_command("", input: input) == CommandResult { stdout: expected }
  })
}

test "a block in a slot that was freed early fights with that slot's neighbor" with scenarios {
  with_tool(() => {
    input = "alloc main tmp args 8\nalloc main flag stop_flag 8\nalloc main gap config 96\n"
      + "free tmp\nalloc w1 c counter 8\nalloc w2 d other 8\n"
      + "write w1 c 0 8\nread w2 flag 0 8\nwrite w2 d 0 8\n".repeat(3)
    expected = """
      Trace: 9 accesses, 5 blocks, 5 labels, 3 threads
      Heap: 136 bytes, in 64-byte lines

      Ownership changes
        5  placement: separate blocks on one line
        0  different bytes of one block
        0  the same bytes
        5  in all

      Labels blamed for placement
        changes  label
              5  stop_flag
              5  counter

      Blocks that fight over a line
        changes  line  block               thread  block          thread
              5  0x0   flag@2 (stop_flag)  w2      c@5 (counter)  w1

      Recommendations, in order, within 64 extra bytes
            changes saved  extra bytes  label      remedy
        1.              5           56  stop_flag  its own pool
                        5           56  in all

      Ownership changes that remain
        0  placement: separate blocks on one line
        0  different bytes of one block
        0  the same bytes
        0  in all

      """
    expect run_command("--budget 64", input: input) == CommandResult { stdout: expected }
  })
}

test "a fight names the reader that took the line, among 130 that have read it" with scenarios {
  input = "alloc main flag stop_flag 8\nalloc main n counter 8\n"
    + List.filled_by(130, thread => "read r{thread} flag 0 8\n").join("")
    + "write w n 0 8\nread r129 flag 0 8\nwrite w n 0 8\n"
  stdout = """
    Trace: 133 accesses, 2 blocks, 2 labels, 132 threads
    Heap: 24 bytes, in 64-byte lines

    Ownership changes
      3  placement: separate blocks on one line
      0  different bytes of one block
      0  the same bytes
      3  in all

    Labels blamed for placement
      changes  label
            3  stop_flag
            3  counter

    Blocks that fight over a line
      changes  line  block               thread  block          thread
            3  0x0   flag@1 (stop_flag)  r129    n@2 (counter)  w

    Recommendations, in order, within 4,096 extra bytes
          changes saved  extra bytes  label      remedy
      1.              3           48  stop_flag  pad to whole lines
                      3           48  in all

    Ownership changes that remain
      0  placement: separate blocks on one line
      0  different bytes of one block
      0  the same bytes
      0  in all

    """
  with_tool(() => {
    expect run_command("", input: input) == CommandResult { stdout }
  })
}

test "a fix that's one byte over the budget isn't recommended" with scenarios {
  with_tool(() => {
    expect run_command("counters --budget {each(104, Int.max_value())}").stdout
      .contains("104  counter")
    expect run_command("counters --budget 103").stdout
      .ends_with("\nNo recommendations: nothing that was tried helps within 103 extra bytes.\n")
  })
}

test "true sharing and an empty trace get no recommendations" with scenarios {
  with_tool(() => {
    result = run_command("", input: each("", two_counters.replace("t2 b", "t2 a")))
    expect result.exit_code == 0
    expect result.stdout.ends_with(" in all\n\nNo recommendations: placement causes no changes.\n")
  })
}

test "fixes that only help together are shown as one recommendation" with scenarios {
  with_tool(() => {
    blocks = "alloc m a a 8\nalloc m b b 8\nalloc m c c 8\nalloc m d d 8\n"
    writes = "write 1 a 0 8\nwrite 1 c 0 8\nwrite 2 b 0 8\nwrite 2 d 0 8\n"
    expect run_command("", input: blocks + writes.repeat(5)).stdout.contains("""
      1.              9          144  b       pad to whole lines
                                  with  c       pad to whole lines
                        9          144  in all
      """)
  })
}

test "the report says when blamed labels weren't tried" with scenarios {
  with_tool(() => {
    input =
      two_counters + "alloc main c flag 8 64\nalloc main d flag 8\nwrite t1 c 0 1\nread t2 d 0 1"
    expect run_command("--labels 1", input: input).stdout
      .ends_with("\nNot tried: 1 other blamed label. Raise --labels to try more.\n")
    expect not run_command("--labels 2", input: input).stdout.contains("Not tried")
  })
}

// Only the last block of one turn and the first of the next are blamed, so c and d aren't.
fn six_on_a_line() -> Text {
  blocks = ["a", "b", "c", "d", "e", "f"].map(name => "alloc m {name} {name} 8 8\n").join("")
  first_turn = "write 1 a 0 8\nwrite 1 c 0 8\nwrite 1 e 0 8\n"
  second_turn = "write 2 b 0 8\nwrite 2 d 0 8\nwrite 2 f 0 8\n"
  blocks + (first_turn + second_turn).repeat(5)
}

test "a fight that's hidden behind the blamed blocks is ended too" with scenarios {
  with_tool(() => {
    output = run_command("", input: six_on_a_line()).stdout
    expect counts_under("Ownership changes that remain", output) == [0, 0, 0, 0]
    expect run_command("--labels 4", input: six_on_a_line()).stdout
      .ends_with("\nNot tried: 2 other blamed labels. Raise --labels to try more.\n")
  })
}

test "a negative budget and a limit of no labels are refused" with scenarios {
  with_tool(() => {
    result = run_command("counters {each("--budget=-1", "--labels 0")}")
    expect result.exit_code == 2 and result.stdout == ""
  })
}

test "a bad trace gets its line's number, and no report" with scenarios {
  with_tool(() => {
    expect run_command("", input: two_counters + "free c\n")
      == CommandResult { exit_code: 1, stderr: "falseshare: line 6: no live block has this name\n" }
  })
}

test "the access that passes the limit on large ones is refused, with the limit and what to do"
    with scenarios {
  with_tool(() => {
    (options, input, line) = each(
      ("", "alloc main buf buffer 68719476736\nwrite main buf 0 68719476736\n", 2),
      (
        "",
        "alloc main buf buffer 134217728 64\n"
          + "write main buf 0 134217728\n".repeat(16)
          + "read w1 buf 0 16777217\n",
        18,
      ),
      (
        "--line-size 128",
        "# one buffer after another\nalloc w1 a buffer 1073741824\nwrite w1 a 0 1073741824\n"
          + "free a\nalloc w2 b scratch 1073741825\nread w2 b 0 1073741825\nfree nothing\n",
        6,
      ),
    )

    expected = CommandResult {
      exit_code: 1,
      stderr: "falseshare: line {line}: accesses of over 16,777,216 bytes add up to more than "
        + "2,147,483,648 bytes, so shorten them or leave them out\n",
    }

    write_file("large", input)
    expect run_command(options, input: input) == expected
    expect run_command("{options} large") == expected
  })
}

test "an earlier mistake is reported before an access that passes the limit on large ones"
    with scenarios {
  with_tool(() => {
    input = "alloc main buf buffer 4294967296\nwrite main gone 0 8\nwrite main buf 0 4294967296\n"
    expect run_command("", input: input)
      == CommandResult { exit_code: 1, stderr: "falseshare: line 2: no live block has this name\n" }
  })
}

// With a pool per thread, each of these alignments leaves two gaps.
test "a trace whose pools would overflow the heap is refused, and one at the limit isn't"
    with scenarios {
  with_tool(() => {
    var input = "alloc m a x 1 1\nalloc n b x 1 1\nwrite 1 a 0 1\nwrite 2 b 0 1\n"
    skipped = each(0, 60)
    for shift in reverse 12..62 {
      if shift != skipped {
        input.add("alloc {shift} s{shift} x 1 1\nalloc {shift} l{shift} x 1 {1 << shift}\n")
      }
    }

    result = run_command("--line-size 4096", input: input + "alloc p c x 1 1\nalloc q d x 1 1\n")
    if skipped == 60 {
      expect result.exit_code == 0
    } else {
      expect result == CommandResult {
        exit_code: 1,
        stderr: "falseshare: line 8: the blocks' alignments add up to more than 3 * 2^60 bytes\n",
      }
    }
  })
}

test "a missing file exits with 2" with scenarios {
  with_tool(() => {
    expect run_command("x")
      == CommandResult { exit_code: 2, stderr: "falseshare: \"x\": no such file or folder\n" }
  })
}

test "the tool exits with 141 if the reader of its output goes away" with scenarios {
  with_tool(() => {
    process = start_command("counters")
    process.close_output()
    expect process.wait_for_exit(1m) == 141
  })
}

pub fn advice_for(
  trace: Trace,
  line_size: LineSize,
  budget: Budget,
  fixes: [Fix],
  min_saving: MinSaving = 1,
) -> Text {
  proposal = Proposal {
    fixes,
    tried: List.filled_by(trace.labels.size, label => u32(label)),
    untried: [],
    diagnosis: diagnose(trace, lay_out(trace, line_size, fixes)),
  }

  var meter = Meter.new(trace, line_size)
  advise(edit meter, budget, min_saving, proposal, 1)
}

test "the changes that remain are for the fix that fits, even if two are proposed" with scenarios {
  input = "alloc main a hits 8 64\nalloc main b hits 8\n"
    + "alloc main c misses 8 64\nalloc main d misses 8\n"
    + "write w1 a 0 8\nwrite w2 b 0 8\n".repeat(3)
    + "write w1 c 0 8\nwrite w2 d 0 8\n".repeat(2)
  findings = """
    Trace: 10 accesses, 4 blocks, 2 labels, 3 threads
    Heap: 88 bytes, in 64-byte lines

    Ownership changes
      8  placement: separate blocks on one line
      0  different bytes of one block
      0  the same bytes
      8  in all

    Labels blamed for placement
      changes  label
            5  hits
            3  misses

    Blocks that fight over a line
      changes  line  block         thread  block         thread
            5  0x0   a@1 (hits)    w1      b@2 (hits)    w2
            3  0x40  c@3 (misses)  w1      d@4 (misses)  w2

    """
  expected = """

    Recommendations, in order, within 64 extra bytes
          changes saved  extra bytes  label   remedy
      1.              5           64  hits    pad to whole lines
                      5           64  in all

    Ownership changes that remain
      3  placement: separate blocks on one line
      0  different bytes of one block
      0  the same bytes
      3  in all

    """

  both = [Fix { label: 0, remedy: :pad }, Fix { label: 1, remedy: :pad }]
  expect advice_for(samples.parse(input), 64, 64, both) == expected
  with_tool(() => {
    expect run_command("--budget 64", input: input) == CommandResult { stdout: findings + expected }
  })
}

fn expect_at_real_addresses(options: Str, input: Str, expected: CommandResult) {
  with_tool(() => {
    write_file("trace", input)
    expect run_command("--real-addresses {options}", input: input) == expected
    expect run_command("{options} --real-addresses trace") == expected
  })
}

test "padding gives back the line that it empties, and a fight's line is its real one"
    with scenarios {
  blocks = """
    alloc main 0x7f3a00001A10 counter 8
    alloc main 0x55d0c8a01000 buffer 200
    alloc main 0x7f3a00001A30 counter 8

    """
  turn = "write w1 0x7f3a00001A10 0 8\nwrite w2 0x7f3a00001A30 0 8\nwrite w1 0x55d0c8a01000 0 8\n"
  input = blocks + turn.repeat(3)
  stdout = """
    Trace: 9 accesses, 3 blocks, 2 labels, 3 threads
    Heap: 320 bytes at real addresses, in 64-byte lines

    Ownership changes
      5  placement: separate blocks on one line
      0  different bytes of one block
      0  the same bytes
      5  in all

    Labels blamed for placement
      changes  label
            5  counter

    Blocks that fight over a line
      changes  line            block                       thread  block                       thread
            5  0x7f3a00001a00  0x7f3a00001A10@1 (counter)  w1      0x7f3a00001A30@3 (counter)  w2

    Recommendations, in order, within 64 extra bytes
          changes saved  extra bytes  label    remedy
      1.              5           64  counter  pad to whole lines
                      5           64  in all

    Ownership changes that remain
      0  placement: separate blocks on one line
      0  different bytes of one block
      0  the same bytes
      0  in all

    """
  expect_at_real_addresses("--budget 64", input, CommandResult { stdout })
}

test "the space between arenas counts for nothing, and their blocks don't fight" with scenarios {
  input = """
    alloc w1 0x7f7884000b70 seed 16
    alloc w2 0x7f7888000b78 seed 8 8
    alloc main 0x1ffffffffffff80 table 128
    write w1 0x7f7884000b70 0 16
    write w2 0x7f7888000b78 0 8
    write w1 0x7f7884000b70 0 16
    write w2 0x7f7888000b78 0 8
    write w1 0x7f7884000b70 0 16
    write w2 0x7f7888000b78 0 8
    read w1 0x1ffffffffffff80 120 8

    """
  stdout = """
    Trace: 7 accesses, 3 blocks, 2 labels, 3 threads
    Heap: 384 bytes at real addresses, in 128-byte lines

    Ownership changes
      0  placement: separate blocks on one line
      0  different bytes of one block
      0  the same bytes
      0  in all

    No recommendations: placement causes no changes.

    """
  expect_at_real_addresses("--line-size 128", input, CommandResult { stdout })
}

test "reused bytes are the same bytes, and blocks that begin together are one block"
    with scenarios {
  input = """
    alloc w1 0x1000 request 256
    write w1 0x1000 136 8
    write w1 0x1000 0 8
    free 0x1000
    alloc w2 0x1080 reply 16
    write w2 0x1080 8 8
    alloc w2 0x1000 token 32
    write w2 0x1000 16 8

    """
  stdout = """
    Trace: 4 accesses, 3 blocks, 3 labels, 2 threads
    Heap: 256 bytes at real addresses, in 64-byte lines

    Ownership changes
      0  placement: separate blocks on one line
      1  different bytes of one block
      1  the same bytes
      2  in all

    No recommendations: placement causes no changes.

    """
  expect_at_real_addresses("", input, CommandResult { stdout })
}

test "a line is only given back once all of its blocks have moved" with scenarios {
  blocks = """
    alloc w1 0x5000 node 16
    alloc w2 0x5010 node 16
    alloc w1 0x5020 node 16
    alloc w2 0x5030 node 16
    alloc w1 0x6000 option 8
    alloc main 0x6010 queue 8
    alloc w2 0x7000 option 8
    alloc main 0x7010 queue 8
    alloc main 0x8000 queue 8
    alloc main 0x8010 spare 8

    """
  input = blocks
    + "write w1 0x5000 0 8\nwrite w2 0x5010 0 8\nwrite w1 0x5020 0 8\nwrite w2 0x5030 0 8\n".repeat(
      3
    )
    + "read w2 0x6000 0 8\nwrite w1 0x6010 0 8\nread w1 0x7000 0 8\nwrite w2 0x7010 0 8\n".repeat(2)
  stdout = """
    Trace: 20 accesses, 10 blocks, 4 labels, 3 threads
    Heap: 256 bytes at real addresses, in 64-byte lines

    Ownership changes
      17  placement: separate blocks on one line
       0  different bytes of one block
       0  the same bytes
      17  in all

    Labels blamed for placement
      changes  label
           11  node
            6  option
            6  queue

    Blocks that fight over a line
      changes  line    block              thread  block             thread
            3  0x5000  0x5000@1 (node)    w1      0x5010@2 (node)   w2
            3  0x5000  0x5010@2 (node)    w2      0x5020@3 (node)   w1
            3  0x5000  0x5020@3 (node)    w1      0x5030@4 (node)   w2
            3  0x6000  0x6000@5 (option)  w2      0x6010@6 (queue)  w1
            3  0x7000  0x7000@7 (option)  w1      0x7010@8 (queue)  w2
            2  0x5000  0x5000@1 (node)    w1      0x5030@4 (node)   w2

    Recommendations, in order, within 4,096 extra bytes
          changes saved  extra bytes  label   remedy
      1.             11           64  node    a pool per thread
      2.              6           64  option  its own pool
                     17          128  in all

    Ownership changes that remain
      0  placement: separate blocks on one line
      0  different bytes of one block
      0  the same bytes
      0  in all

    """
  expect_at_real_addresses("", input, CommandResult { stdout })
}

test "a remedy that gives back more lines than it takes has a negative cost" with scenarios {
  pages = ["0x1", "0x2", "0x3"]
  blocks = pages.map(page => "alloc w0 {page}000 counter 8\nalloc w1 {page}010 counter 8\n")
  writes = pages.map(page => "write w0 {page}000 0 8\nwrite w1 {page}010 0 8\n")
  input = blocks.join("") + writes.join("").repeat(2)
  stdout = """
    Trace: 12 accesses, 6 blocks, 1 label, 2 threads
    Heap: 192 bytes at real addresses, in 64-byte lines

    Ownership changes
      9  placement: separate blocks on one line
      0  different bytes of one block
      0  the same bytes
      9  in all

    Labels blamed for placement
      changes  label
            9  counter

    Blocks that fight over a line
      changes  line    block               thread  block               thread
            3  0x1000  0x1000@1 (counter)  w0      0x1010@2 (counter)  w1
            3  0x2000  0x2000@3 (counter)  w0      0x2010@4 (counter)  w1
            3  0x3000  0x3000@5 (counter)  w0      0x3010@6 (counter)  w1

    Recommendations, in order, within 0 extra bytes
          changes saved  extra bytes  label    remedy
      1.              9          -64  counter  a pool per thread
                      9          -64  in all

    Ownership changes that remain
      0  placement: separate blocks on one line
      0  different bytes of one block
      0  the same bytes
      0  in all

    """
  expect_at_real_addresses("--budget 0", input, CommandResult { stdout })
}

test "two blocks get a row for each line that they fight over" with scenarios {
  input = """
    alloc main 0x1000 request 512
    write w1 0x1000 128 8
    write w1 0x1000 256 8
    free 0x1000
    alloc main 0x1010 reply 512
    write w2 0x1010 128 8
    read w3 0x1010 256 8

    """
  stdout = """
    Trace: 4 accesses, 2 blocks, 2 labels, 4 threads
    Heap: 576 bytes at real addresses, in 64-byte lines

    Ownership changes
      2  placement: separate blocks on one line
      0  different bytes of one block
      0  the same bytes
      2  in all

    Labels blamed for placement
      changes  label
            2  request
            2  reply

    Blocks that fight over a line
      changes  line    block               thread  block             thread
            1  0x1080  0x1000@1 (request)  w1      0x1010@5 (reply)  w2
            1  0x1100  0x1000@1 (request)  w1      0x1010@5 (reply)  w3

    No recommendations: nothing that was tried helps within 0 extra bytes.

    """
  expect_at_real_addresses("--budget 0", input, CommandResult { stdout })
}

test "the new heap's alignment gaps count in a cost" with scenarios {
  input = """
    alloc main 0x1000 ring 8 256
    alloc main 0x1010 ring 8
    alloc main 0x9000 ring 8 256
    write w1 0x1000 0 8
    write w2 0x1010 0 8
    write w1 0x1000 0 8
    write w2 0x1010 0 8

    """
  stdout = """
    Trace: 4 accesses, 3 blocks, 1 label, 3 threads
    Heap: 128 bytes at real addresses, in 64-byte lines

    Ownership changes
      3  placement: separate blocks on one line
      0  different bytes of one block
      0  the same bytes
      3  in all

    Labels blamed for placement
      changes  label
            3  ring

    Blocks that fight over a line
      changes  line    block            thread  block            thread
            3  0x1000  0x1000@1 (ring)  w1      0x1010@2 (ring)  w2

    No recommendations: nothing that was tried helps within 191 extra bytes.

    """
  expect_at_real_addresses("--budget 191", input, CommandResult { stdout })
}

test "a mistake in an address gets its line's number, and says what's wrong" with scenarios {
  (input, message) = each(
    (
      "alloc main 0x1000 a 32\nfree 0x1000\nalloc main 0x1010 b 16\nalloc main 0x1020 c 0\n"
        + "alloc main 0x1000 d 17\nwrite w1 0x1000 0 8\n",
      "line 5: the block shares a byte with the live block 0x1010@3",
    ),
    (
      "alloc main 0x1008 a 8 8\nalloc main 0x1018 b 8\n",
      "line 2: the address isn't a multiple of the alignment, which is 16 by default, so give the "
        + "real one",
    ),
    (
      "alloc main 0x1000 a 8\nwrite w1 0x1000 0 8\nalloc main 8192 b 8\n",
      "line 3: expected a name that's an address: 0x and 1 to 16 hexadecimal digits",
    ),
    ("alloc main 0x1fffffffffffff0 a 17\n", "line 1: the address plus the size is over 2^57"),
  )

  expect_at_real_addresses("", input, CommandResult {
    exit_code: 1,
    stderr: "falseshare: {message}\n",
  })
}

test "the middle of a private block counts, if a smaller block had its bytes before"
    with scenarios {
  input = "alloc m 0x1080 x 8\nwrite 1 0x1080 0 8\nfree 0x1080\n"
    + "alloc m 0x1000 y 256\nwrite 2 0x1000 128 8\n"
  with_tool(() => {
    output = run_command("--real-addresses", input: input).stdout
    expect counts_under("Ownership changes\n", output) == [0, 0, 1, 1]
  })
}

test "a recommendation that saves just the minimum is shown, and a smaller one isn't"
    with scenarios {
  blocks = """
    alloc main 0x1000 hits 8
    alloc main 0x1010 hits 8
    alloc main 0x2000 seed 8
    alloc main 0x2010 seed 8
    alloc main 0x3000 entry 8
    alloc main 0x3010 entry 8

    """
  input = blocks
    + "write w1 0x1000 0 8\nwrite w2 0x1010 0 8\n".repeat(5)
    + "write w1 0x2000 0 8\nwrite w2 0x2010 0 8\n".repeat(3)
    + "write w1 0x3000 0 8\nwrite w2 0x3010 0 8\nwrite w1 0x3000 0 8\n"
  findings = """
    Trace: 19 accesses, 6 blocks, 3 labels, 3 threads
    Heap: 192 bytes at real addresses, in 64-byte lines

    Ownership changes
      16  placement: separate blocks on one line
       0  different bytes of one block
       0  the same bytes
      16  in all

    Labels blamed for placement
      changes  label
            9  hits
            5  seed
            2  entry

    Blocks that fight over a line
      changes  line    block             thread  block             thread
            9  0x1000  0x1000@1 (hits)   w1      0x1010@2 (hits)   w2
            5  0x2000  0x2000@3 (seed)   w1      0x2010@4 (seed)   w2
            2  0x3000  0x3000@5 (entry)  w1      0x3010@6 (entry)  w2

    """
  two_of_three = """

    Recommendations, in order, within 4,096 extra bytes, each saving at least 5 changes
          changes saved  extra bytes  label   remedy
      1.              9           64  hits    pad to whole lines
      2.              5           64  seed    pad to whole lines
                     14          128  in all

    Ownership changes that remain
      2  placement: separate blocks on one line
      0  different bytes of one block
      0  the same bytes
      2  in all

    """
  (minimum, rest) = each(
    (5, two_of_three),
    (
      10,
      "\nNo recommendations: none that was found within 4,096 extra bytes saves at least 10 changes.\n",
    ),
  )

  expect_at_real_addresses("--min-saving {minimum}", input, CommandResult {
    stdout: findings + rest,
  })
}

test "the report only names a minimum that's over 1" with scenarios {
  input = "alloc main a1 hits 8 64\nalloc main a2 hits 8\n"
    + "alloc main b1 entry 8 64\nalloc main b2 entry 8\n"
    + "write w1 a1 0 8\nwrite w2 a2 0 8\n".repeat(4)
    + "write w1 a1 0 8\nwrite w1 b1 0 8\nwrite w2 b2 0 8\nwrite w1 b1 0 8\n"
  findings = """
    Trace: 12 accesses, 4 blocks, 2 labels, 3 threads
    Heap: 88 bytes, in 64-byte lines

    Ownership changes
      10  placement: separate blocks on one line
       0  different bytes of one block
       0  the same bytes
      10  in all

    Labels blamed for placement
      changes  label
            8  hits
            2  entry

    Blocks that fight over a line
      changes  line  block         thread  block         thread
            8  0x0   a1@1 (hits)   w1      a2@2 (hits)   w2
            2  0x40  b1@3 (entry)  w1      b2@4 (entry)  w2

    """
  first = """

    Recommendations, in order, within 1,000 extra bytes, each saving at least 3 changes
          changes saved  extra bytes  label   remedy
      1.              8           64  hits    pad to whole lines
                      8           64  in all

    Ownership changes that remain
      2  placement: separate blocks on one line
      0  different bytes of one block
      0  the same bytes
      2  in all

    """
  both = """

    Recommendations, in order, within 4,096 extra bytes
          changes saved  extra bytes  label   remedy
      1.              8           64  hits    pad to whole lines
      2.              2          104  entry   pad to whole lines
                     10          168  in all

    Ownership changes that remain
      0  placement: separate blocks on one line
      0  different bytes of one block
      0  the same bytes
      0  in all

    """
  (options, rest) = each(
    ("--budget 1000 --min-saving 3", first),
    ("--min-saving 1", both),
    ("", both),
    (
      "--budget 256 --min-saving 1000",
      "\nNo recommendations: none that was found within 256 extra bytes saves at least 1,000 changes.\n",
    ),
  )

  with_tool(() => {
    expect run_command(options, input: input) == CommandResult { stdout: findings + rest }
  })
}

test "a recommendation is judged by what all of its rows save together" with scenarios {
  blocks = """
    alloc main 0x1000 head 8
    alloc main 0x1010 count 8
    alloc main 0x1020 tail 8
    alloc main 0x1030 flag 8
    alloc main 0x3000 entry 8
    alloc main 0x3010 entry 8

    """
  first_turn = "write w1 0x1000 0 8\nwrite w1 0x1010 0 8\n"
  input = blocks
    + (first_turn + "write w2 0x1020 0 8\nwrite w2 0x1030 0 8\n").repeat(3)
    + first_turn
    + "write w1 0x3000 0 8\nwrite w2 0x3010 0 8\nwrite w1 0x3000 0 8\n"
  stdout = """
    Trace: 17 accesses, 6 blocks, 5 labels, 3 threads
    Heap: 128 bytes at real addresses, in 64-byte lines

    Ownership changes
      8  placement: separate blocks on one line
      0  different bytes of one block
      0  the same bytes
      8  in all

    Labels blamed for placement
      changes  label
            3  head
            3  count
            3  tail
            3  flag
            2  entry

    Blocks that fight over a line
      changes  line    block             thread  block             thread
            3  0x1000  0x1000@1 (head)   w1      0x1030@4 (flag)   w2
            3  0x1000  0x1010@2 (count)  w1      0x1020@3 (tail)   w2
            2  0x3000  0x3000@5 (entry)  w1      0x3010@6 (entry)  w2

    Recommendations, in order, within 4,096 extra bytes, each saving at least 6 changes
          changes saved  extra bytes  label   remedy
      1.              6          128  head    pad to whole lines
                                with  count   pad to whole lines
                      6          128  in all

    Ownership changes that remain
      2  placement: separate blocks on one line
      0  different bytes of one block
      0  the same bytes
      2  in all

    """
  expect_at_real_addresses("--min-saving 6", input, CommandResult { stdout })
}

test "with a minimum, the report still says when placement causes no changes" with scenarios {
  input = "alloc main a lock 8\nwrite w1 a 0 8\nwrite w2 a 0 8\nwrite w1 a 0 8\n"
  stdout = """
    Trace: 3 accesses, 1 block, 1 label, 3 threads
    Heap: 8 bytes, in 64-byte lines

    Ownership changes
      0  placement: separate blocks on one line
      0  different bytes of one block
      2  the same bytes
      2  in all

    No recommendations: placement causes no changes.

    """
  with_tool(() => {
    expect run_command("--min-saving 5", input: input) == CommandResult { stdout }
  })
}

test "when no remedy that fits saves the minimum, the report still counts the untried labels"
    with scenarios {
  input = List.filled_by(4, at => "alloc main 0x10{at}0 hits 8\n").join("")
    + "write w1 0x1000 0 8\nwrite w2 0x1010 0 8\n".repeat(4)
    + "alloc main 0x2000 seed 8\nalloc main 0x2010 seed 8\n"
    + "write w1 0x2000 0 8\nwrite w2 0x2010 0 8\n".repeat(3)
  stdout = """
    Trace: 14 accesses, 6 blocks, 2 labels, 3 threads
    Heap: 128 bytes at real addresses, in 64-byte lines

    Ownership changes
      12  placement: separate blocks on one line
       0  different bytes of one block
       0  the same bytes
      12  in all

    Labels blamed for placement
      changes  label
            7  hits
            5  seed

    Blocks that fight over a line
      changes  line    block             thread  block             thread
            7  0x1000  0x1000@1 (hits)   w1      0x1010@2 (hits)   w2
            5  0x2000  0x2000@13 (seed)  w1      0x2010@14 (seed)  w2

    No recommendations: none that was found within 64 extra bytes saves at least 3 changes.

    Not tried: 1 other blamed label. Raise --labels to try more.

    """
  expect_at_real_addresses("--budget 64 --labels 1 --min-saving 3", input, CommandResult { stdout })
}

test "savings that are each under the minimum aren't bundled to reach it" with scenarios {
  input = """
    alloc main 0x1000 x 8
    alloc main 0x1010 x 8
    write w1 0x1000 0 8
    write w2 0x1010 0 8
    write w1 0x1000 0 8
    write w2 0x1010 0 8
    alloc main 0x2000 y 8
    alloc main 0x2010 y 8
    write w1 0x2000 0 8
    write w2 0x2010 0 8
    write w1 0x2000 0 8
    write w2 0x2010 0 8
    alloc main 0x3000 z 8
    alloc main 0x3010 z 8
    write w1 0x3000 0 8
    write w2 0x3010 0 8
    write w1 0x3000 0 8

    """
  stdout = """
    Trace: 11 accesses, 6 blocks, 3 labels, 3 threads
    Heap: 192 bytes at real addresses, in 64-byte lines

    Ownership changes
      8  placement: separate blocks on one line
      0  different bytes of one block
      0  the same bytes
      8  in all

    Labels blamed for placement
      changes  label
            3  x
            3  y
            2  z

    Blocks that fight over a line
      changes  line    block          thread  block          thread
            3  0x1000  0x1000@1 (x)   w1      0x1010@2 (x)   w2
            3  0x2000  0x2000@7 (y)   w1      0x2010@8 (y)   w2
            2  0x3000  0x3000@13 (z)  w1      0x3010@14 (z)  w2

    No recommendations: none that was found within 4,096 extra bytes saves at least 4 changes.

    """
  expect_at_real_addresses("--min-saving 4", input, CommandResult { stdout })
}

test "a minimum under 1 is refused as a limit of no labels is" with scenarios {
  with_tool(() => {
    value = each(0, -1)
    result = run_command("counters --min-saving {value}")
    expect result.exit_code == 2 and result.stdout == "" and result.stderr.contains("at least 1")
    expect result.stderr
      == run_command("counters --labels {value}").stderr.replace("--labels", "--min-saving")
    expect run_command("--help").stdout.contains("--min-saving CHANGES")
  })
}

// The findings have to be those without a minimum, and the rest has to be `advice`.
fn expect_advice(options: Str, minimum: Int, input: [u8], advice: Str) {
  with_tool(() => {
    write_file("trace", input)
    (findings, _) = run_command("{options} trace").stdout.cut_text("\nRecommendations")
    expect run_command("{options} --min-saving {minimum} trace")
      == CommandResult { stdout: "{findings}\n{advice}" }
  })
}

test "a large saving keeps the small one that it follows" with scenarios {
  expect_advice("--budget 256", 2, workers_trace, """
    Recommendations, in order, within 256 extra bytes, each saving at least 2 changes
          changes saved  extra bytes  label      remedy
      1.              7           64  job_count  pad to whole lines
      2.              9          128  list_node  pad to whole lines
                                with  stop_flag  pad to whole lines
                     16          192  in all

    Ownership changes that remain
       0  placement: separate blocks on one line
       7  different bytes of one block
       7  the same bytes
      14  in all

    """)
}

test "a large saving doesn't keep a small one that it has no need of" with scenarios {
  blocks = """
    alloc main 0x1000 a 8
    alloc main 0x1010 b 8
    alloc main 0x1020 c 8
    alloc main 0x1030 d 8
    alloc main 0x2000 e 8
    alloc main 0x2010 e 8

    """
  round = "write t1 0x1000 0 8\nwrite t1 0x1010 0 8\nwrite t2 0x1020 0 8\nwrite t2 0x1030 0 8\n"
  input = blocks
    + "write t1 0x2000 0 8\nwrite t2 0x2010 0 8\n".repeat(2)
    + "write t1 0x1000 0 8\nwrite t2 0x1020 0 8\n"
    + round.repeat(10)
  expect_advice("--real-addresses", 4, input, """
    Recommendations, in order, within 4,096 extra bytes, each saving at least 4 changes
          changes saved  extra bytes  label   remedy
      1.             21          128  c       pad to whole lines
                                with  d       pad to whole lines
                     21          128  in all

    Ownership changes that remain
      3  placement: separate blocks on one line
      0  different bytes of one block
      0  the same bytes
      3  in all

    """)
}

test "a large saving keeps a small one that it needs in order to fit" with scenarios {
  input = """
    alloc main 0x1000 a 8
    alloc main 0x1040 d 8 64
    alloc main 0x1050 a 24
    alloc main 0x1070 d 8
    write t2 0x1070 0 8
    write t3 0x1040 0 8
    write t2 0x1070 0 8
    write t3 0x1040 0 8
    write t1 0x1050 0 8
    write t2 0x1070 0 8
    write t1 0x1050 0 8

    """
  expect_advice("--real-addresses --budget 64", 4, input, """
    Recommendations, in order, within 64 extra bytes, each saving at least 4 changes
          changes saved  extra bytes  label   remedy
      1.              6           64  a       its own pool
                                with  d       pad to whole lines
                      6           64  in all

    Ownership changes that remain
      0  placement: separate blocks on one line
      0  different bytes of one block
      0  the same bytes
      0  in all

    """)
}

test "one remedy that saves the minimum is shown, though the search spent the budget on others"
    with scenarios {
  blocks = [
    ("0x0", "big"),
    ("0x10", "big"),
    ("0x20", "big"),
    ("0x100", "x"),
    ("0x110", "x"),
    ("0x200", "y"),
    ("0x210", "y"),
  ]

  var input = blocks.map(((name, label)) => "alloc main {name} {label} 8\n").join("")
  for _ in 0..4 {
    for thread, (name, _) in blocks { input.add("write t{thread} {name} 0 8\n") }
  }

  expect_advice("--real-addresses --budget 128", 10, input, """
    Recommendations, in order, within 128 extra bytes, each saving at least 10 changes
          changes saved  extra bytes  label   remedy
      1.             11          128  big     pad to whole lines
                     11          128  in all

    Ownership changes that remain
      14  placement: separate blocks on one line
       0  different bytes of one block
       0  the same bytes
      14  in all

    """)
}

test "one remedy that saves the minimum is shown, though the search chose another for its label"
    with scenarios {
  input = """
    alloc t3 b13 L2 24 8
    alloc t2 b8 L0 8 4
    alloc t0 b21 L3 8 4
    write t2 b8 0 3
    read t0 b21 0 8
    write t0 b21 2 6
    write t3 b13 0 1
    free b13
    alloc t1 b1 L2 8 4
    alloc t0 b12 L0 8 8
    alloc t0 b13 L3 8
    read t1 b1 0 5

    """
  expect_advice("", 3, input, """
    Recommendations, in order, within 4,096 extra bytes, each saving at least 3 changes
          changes saved  extra bytes  label   remedy
      1.              3          184  L3      pad to whole lines
                      3          184  in all

    Ownership changes that remain
      1  placement: separate blocks on one line
      0  different bytes of one block
      0  the same bytes
      1  in all

    """)
}

test "a comment that would swallow events after a lone carriage return is refused" with scenarios {
  with_tool(() => {
    (input, line) = each(
      (
        "# a trace\r\nalloc main a hits 8\r\nalloc main b hits 8\r\n"
          + "# round 1\rwrite t1 a 0 8\rwrite t2 b 0 8\r",
        4,
      ),
      ("# a trace\r" + two_counters.replace("\n", "\r"), 1),
    )

    expect run_command("", input: input) == CommandResult {
      exit_code: 1,
      stderr: "falseshare: line {line}: a comment has more after a carriage return, so end each "
        + "line with a line feed\n",
    }
  })
}
