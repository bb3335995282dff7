// Checks the reports that --min-saving gives.
import server/scenarios { CommandResult, run_command, write_file }
import ../main { expect_at_real_addresses, with_tool, workers_trace }

test "a recommendation that saves just the minimum is shown, and a smaller one isn't"
    with scenarios {
  blocks = """
    alloc main 0x1000 hits 8
    alloc main 0x1010 hits 8
    alloc main 0x2000 seed 8
    alloc main 0x2010 seed 8
    alloc main 0x3000 entry 8
    alloc main 0x3010 entry 8

    """
  input = blocks
    + "write w1 0x1000 0 8\nwrite w2 0x1010 0 8\n".repeat(5)
    + "write w1 0x2000 0 8\nwrite w2 0x2010 0 8\n".repeat(3)
    + "write w1 0x3000 0 8\nwrite w2 0x3010 0 8\nwrite w1 0x3000 0 8\n"
  findings = """
    Trace: 19 accesses, 6 blocks, 3 labels, 3 threads
    Heap: 192 bytes at real addresses, in 64-byte lines

    Ownership changes
      16  placement: separate blocks on one line
       0  different bytes of one block
       0  the same bytes
      16  in all

    Labels blamed for placement
      changes  label
            9  hits
            5  seed
            2  entry

    Blocks that fight over a line
      changes  line    block             thread  block             thread
            9  0x1000  0x1000@1 (hits)   w1      0x1010@2 (hits)   w2
            5  0x2000  0x2000@3 (seed)   w1      0x2010@4 (seed)   w2
            2  0x3000  0x3000@5 (entry)  w1      0x3010@6 (entry)  w2

    """
  two_of_three = """

    Recommendations, in order, within 4,096 extra bytes, each saving at least 5 changes
          changes saved  extra bytes  label   remedy
      1.              9           64  hits    pad to whole lines
      2.              5           64  seed    pad to whole lines
                     14          128  in all

    Ownership changes that remain
      2  placement: separate blocks on one line
      0  different bytes of one block
      0  the same bytes
      2  in all

    """
  (minimum, rest) = each(
    (5, two_of_three),
    (
      10,
      "\nNo recommendations: none that was found within 4,096 extra bytes saves at least 10 changes.\n",
    ),
  )

  expect_at_real_addresses("--min-saving {minimum}", input, CommandResult {
    stdout: findings + rest,
  })
}

test "the report only names a minimum that's over 1" with scenarios {
  input = "alloc main a1 hits 8 64\nalloc main a2 hits 8\n"
    + "alloc main b1 entry 8 64\nalloc main b2 entry 8\n"
    + "write w1 a1 0 8\nwrite w2 a2 0 8\n".repeat(4)
    + "write w1 a1 0 8\nwrite w1 b1 0 8\nwrite w2 b2 0 8\nwrite w1 b1 0 8\n"
  findings = """
    Trace: 12 accesses, 4 blocks, 2 labels, 3 threads
    Heap: 88 bytes, in 64-byte lines

    Ownership changes
      10  placement: separate blocks on one line
       0  different bytes of one block
       0  the same bytes
      10  in all

    Labels blamed for placement
      changes  label
            8  hits
            2  entry

    Blocks that fight over a line
      changes  line  block         thread  block         thread
            8  0x0   a1@1 (hits)   w1      a2@2 (hits)   w2
            2  0x40  b1@3 (entry)  w1      b2@4 (entry)  w2

    """
  first = """

    Recommendations, in order, within 1,000 extra bytes, each saving at least 3 changes
          changes saved  extra bytes  label   remedy
      1.              8           64  hits    pad to whole lines
                      8           64  in all

    Ownership changes that remain
      2  placement: separate blocks on one line
      0  different bytes of one block
      0  the same bytes
      2  in all

    """
  both = """

    Recommendations, in order, within 4,096 extra bytes
          changes saved  extra bytes  label   remedy
      1.              8           64  hits    pad to whole lines
      2.              2          104  entry   pad to whole lines
                     10          168  in all

    Ownership changes that remain
      0  placement: separate blocks on one line
      0  different bytes of one block
      0  the same bytes
      0  in all

    """
  (options, rest) = each(
    ("--budget 1000 --min-saving 3", first),
    ("--min-saving 1", both),
    ("", both),
    (
      "--budget 256 --min-saving 1000",
      "\nNo recommendations: none that was found within 256 extra bytes saves at least 1,000 changes.\n",
    ),
  )

  with_tool(() => {
    expect run_command(options, input: input) == CommandResult { stdout: findings + rest }
  })
}

test "a recommendation is judged by what all of its rows save together" with scenarios {
  blocks = """
    alloc main 0x1000 head 8
    alloc main 0x1010 count 8
    alloc main 0x1020 tail 8
    alloc main 0x1030 flag 8
    alloc main 0x3000 entry 8
    alloc main 0x3010 entry 8

    """
  first_turn = "write w1 0x1000 0 8\nwrite w1 0x1010 0 8\n"
  input = blocks
    + (first_turn + "write w2 0x1020 0 8\nwrite w2 0x1030 0 8\n").repeat(3)
    + first_turn
    + "write w1 0x3000 0 8\nwrite w2 0x3010 0 8\nwrite w1 0x3000 0 8\n"
  stdout = """
    Trace: 17 accesses, 6 blocks, 5 labels, 3 threads
    Heap: 128 bytes at real addresses, in 64-byte lines

    Ownership changes
      8  placement: separate blocks on one line
      0  different bytes of one block
      0  the same bytes
      8  in all

    Labels blamed for placement
      changes  label
            3  head
            3  count
            3  tail
            3  flag
            2  entry

    Blocks that fight over a line
      changes  line    block             thread  block             thread
            3  0x1000  0x1000@1 (head)   w1      0x1030@4 (flag)   w2
            3  0x1000  0x1010@2 (count)  w1      0x1020@3 (tail)   w2
            2  0x3000  0x3000@5 (entry)  w1      0x3010@6 (entry)  w2

    Recommendations, in order, within 4,096 extra bytes, each saving at least 6 changes
          changes saved  extra bytes  label   remedy
      1.              6          128  head    pad to whole lines
                                with  count   pad to whole lines
                      6          128  in all

    Ownership changes that remain
      2  placement: separate blocks on one line
      0  different bytes of one block
      0  the same bytes
      2  in all

    """
  expect_at_real_addresses("--min-saving 6", input, CommandResult { stdout })
}

test "savings that are each under the minimum aren't bundled to reach it" with scenarios {
  input = """
    alloc main 0x1000 x 8
    alloc main 0x1010 x 8
    write w1 0x1000 0 8
    write w2 0x1010 0 8
    write w1 0x1000 0 8
    write w2 0x1010 0 8
    alloc main 0x2000 y 8
    alloc main 0x2010 y 8
    write w1 0x2000 0 8
    write w2 0x2010 0 8
    write w1 0x2000 0 8
    write w2 0x2010 0 8
    alloc main 0x3000 z 8
    alloc main 0x3010 z 8
    write w1 0x3000 0 8
    write w2 0x3010 0 8
    write w1 0x3000 0 8

    """
  stdout = """
    Trace: 11 accesses, 6 blocks, 3 labels, 3 threads
    Heap: 192 bytes at real addresses, in 64-byte lines

    Ownership changes
      8  placement: separate blocks on one line
      0  different bytes of one block
      0  the same bytes
      8  in all

    Labels blamed for placement
      changes  label
            3  x
            3  y
            2  z

    Blocks that fight over a line
      changes  line    block          thread  block          thread
            3  0x1000  0x1000@1 (x)   w1      0x1010@2 (x)   w2
            3  0x2000  0x2000@7 (y)   w1      0x2010@8 (y)   w2
            2  0x3000  0x3000@13 (z)  w1      0x3010@14 (z)  w2

    No recommendations: none that was found within 4,096 extra bytes saves at least 4 changes.

    """
  expect_at_real_addresses("--min-saving 4", input, CommandResult { stdout })
}

test "with a minimum, the report still says when placement causes no changes" with scenarios {
  input = "alloc main a lock 8\nwrite w1 a 0 8\nwrite w2 a 0 8\nwrite w1 a 0 8\n"
  stdout = """
    Trace: 3 accesses, 1 block, 1 label, 3 threads
    Heap: 8 bytes, in 64-byte lines

    Ownership changes
      0  placement: separate blocks on one line
      0  different bytes of one block
      2  the same bytes
      2  in all

    No recommendations: placement causes no changes.

    """
  with_tool(() => {
    expect run_command("--min-saving 5", input: input) == CommandResult { stdout }
  })
}

test "when no remedy that fits saves the minimum, the report still counts the untried labels"
    with scenarios {
  input = List.filled_by(4, at => "alloc main 0x10{at}0 hits 8\n").join("")
    + "write w1 0x1000 0 8\nwrite w2 0x1010 0 8\n".repeat(4)
    + "alloc main 0x2000 seed 8\nalloc main 0x2010 seed 8\n"
    + "write w1 0x2000 0 8\nwrite w2 0x2010 0 8\n".repeat(3)
  stdout = """
    Trace: 14 accesses, 6 blocks, 2 labels, 3 threads
    Heap: 128 bytes at real addresses, in 64-byte lines

    Ownership changes
      12  placement: separate blocks on one line
       0  different bytes of one block
       0  the same bytes
      12  in all

    Labels blamed for placement
      changes  label
            7  hits
            5  seed

    Blocks that fight over a line
      changes  line    block             thread  block             thread
            7  0x1000  0x1000@1 (hits)   w1      0x1010@2 (hits)   w2
            5  0x2000  0x2000@13 (seed)  w1      0x2010@14 (seed)  w2

    No recommendations: none that was found within 64 extra bytes saves at least 3 changes.

    Not tried: 1 other blamed label. Raise --labels to try more.

    """
  expect_at_real_addresses("--budget 64 --labels 1 --min-saving 3", input, CommandResult { stdout })
}

// The findings have to be those without a minimum, and the rest has to be `advice`.
fn expect_advice(options: Str, minimum: Int, input: [u8], advice: Str) {
  with_tool(() => {
    write_file("trace", input)
    (findings, _) = run_command("{options} trace").stdout.cut_text("\nRecommendations")
    expect run_command("{options} --min-saving {minimum} trace")
      == CommandResult { stdout: "{findings}\n{advice}" }
  })
}

test "a large saving keeps the small one that it follows" with scenarios {
  expect_advice("--budget 256", 2, workers_trace, """
    Recommendations, in order, within 256 extra bytes, each saving at least 2 changes
          changes saved  extra bytes  label      remedy
      1.              7           64  job_count  pad to whole lines
      2.              9          128  list_node  pad to whole lines
                                with  stop_flag  pad to whole lines
                     16          192  in all

    Ownership changes that remain
       0  placement: separate blocks on one line
       7  different bytes of one block
       7  the same bytes
      14  in all

    """)
}

test "a large saving doesn't keep a small one that it has no need of" with scenarios {
  blocks = """
    alloc main 0x1000 a 8
    alloc main 0x1010 b 8
    alloc main 0x1020 c 8
    alloc main 0x1030 d 8
    alloc main 0x2000 e 8
    alloc main 0x2010 e 8

    """
  round = "write t1 0x1000 0 8\nwrite t1 0x1010 0 8\nwrite t2 0x1020 0 8\nwrite t2 0x1030 0 8\n"
  input = blocks
    + "write t1 0x2000 0 8\nwrite t2 0x2010 0 8\n".repeat(2)
    + "write t1 0x1000 0 8\nwrite t2 0x1020 0 8\n"
    + round.repeat(10)
  expect_advice("--real-addresses", 4, input, """
    Recommendations, in order, within 4,096 extra bytes, each saving at least 4 changes
          changes saved  extra bytes  label   remedy
      1.             21          128  c       pad to whole lines
                                with  d       pad to whole lines
                     21          128  in all

    Ownership changes that remain
      3  placement: separate blocks on one line
      0  different bytes of one block
      0  the same bytes
      3  in all

    """)
}

test "a large saving keeps a small one that it needs in order to fit" with scenarios {
  input = """
    alloc main 0x1000 a 8
    alloc main 0x1040 d 8 64
    alloc main 0x1050 a 24
    alloc main 0x1070 d 8
    write t2 0x1070 0 8
    write t3 0x1040 0 8
    write t2 0x1070 0 8
    write t3 0x1040 0 8
    write t1 0x1050 0 8
    write t2 0x1070 0 8
    write t1 0x1050 0 8

    """
  expect_advice("--real-addresses --budget 64", 4, input, """
    Recommendations, in order, within 64 extra bytes, each saving at least 4 changes
          changes saved  extra bytes  label   remedy
      1.              6           64  a       its own pool
                                with  d       pad to whole lines
                      6           64  in all

    Ownership changes that remain
      0  placement: separate blocks on one line
      0  different bytes of one block
      0  the same bytes
      0  in all

    """)
}

test "one remedy that saves the minimum is shown, though the search spent the budget on others"
    with scenarios {
  blocks = [
    ("0x0", "big"),
    ("0x10", "big"),
    ("0x20", "big"),
    ("0x100", "x"),
    ("0x110", "x"),
    ("0x200", "y"),
    ("0x210", "y"),
  ]

  var input = blocks.map(((name, label)) => "alloc main {name} {label} 8\n").join("")
  for _ in 0..4 {
    for thread, (name, _) in blocks { input.add("write t{thread} {name} 0 8\n") }
  }

  expect_advice("--real-addresses --budget 128", 10, input, """
    Recommendations, in order, within 128 extra bytes, each saving at least 10 changes
          changes saved  extra bytes  label   remedy
      1.             11          128  big     pad to whole lines
                     11          128  in all

    Ownership changes that remain
      14  placement: separate blocks on one line
       0  different bytes of one block
       0  the same bytes
      14  in all

    """)
}

test "one remedy that saves the minimum is shown, though the search chose another for its label"
    with scenarios {
  input = """
    alloc t3 b13 L2 24 8
    alloc t2 b8 L0 8 4
    alloc t0 b21 L3 8 4
    write t2 b8 0 3
    read t0 b21 0 8
    write t0 b21 2 6
    write t3 b13 0 1
    free b13
    alloc t1 b1 L2 8 4
    alloc t0 b12 L0 8 8
    alloc t0 b13 L3 8
    read t1 b1 0 5

    """
  expect_advice("", 3, input, """
    Recommendations, in order, within 4,096 extra bytes, each saving at least 3 changes
          changes saved  extra bytes  label   remedy
      1.              3          184  L3      pad to whole lines
                      3          184  in all

    Ownership changes that remain
      1  placement: separate blocks on one line
      0  different bytes of one block
      0  the same bytes
      1  in all

    """)
}
