// Checks the advice in the simulated heap, with no minimum.
import server/scenarios { CommandResult, run_command }
import ../heap { Fix }
import ../main { advice_for, two_counters, with_tool }
import ../samples
import ./printed { counts_under }

test "each kind of pool is named" with scenarios {
  with_tool(() => {
    (second_label, remedy) = each(("y", "its own pool"), ("x", "a pool per thread"))
    var input = ""
    for at in 0..8 {
      input.add("alloc 1 a{at} x 16\nalloc 2 b{at} {second_label} 16\n")
    }

    result = run_command("", input: input + "write 1 a0 0 8\nwrite 2 b0 0 8\n")
    expect result.stdout.contains("  1.              1            0  x       {remedy}\n")
  })
}

test "a fix that's one byte over the budget isn't recommended" with scenarios {
  with_tool(() => {
    expect run_command("counters --budget {each(104, Int.max_value())}").stdout
      .contains("104  counter")
    expect run_command("counters --budget 103").stdout
      .ends_with("\nNo recommendations: nothing that was tried helps within 103 extra bytes.\n")
  })
}

test "true sharing and an empty trace get no recommendations" with scenarios {
  with_tool(() => {
    result = run_command("", input: each("", two_counters.replace("t2 b", "t2 a")))
    expect result.exit_code == 0
    expect result.stdout.ends_with(" in all\n\nNo recommendations: placement causes no changes.\n")
  })
}

test "fixes that only help together are shown as one recommendation" with scenarios {
  with_tool(() => {
    blocks = "alloc m a a 8\nalloc m b b 8\nalloc m c c 8\nalloc m d d 8\n"
    writes = "write 1 a 0 8\nwrite 1 c 0 8\nwrite 2 b 0 8\nwrite 2 d 0 8\n"
    expect run_command("", input: blocks + writes.repeat(5)).stdout.contains("""
      1.              9          144  b       pad to whole lines
                                  with  c       pad to whole lines
                        9          144  in all
      """)
  })
}

test "the report says when blamed labels weren't tried" with scenarios {
  with_tool(() => {
    input =
      two_counters + "alloc main c flag 8 64\nalloc main d flag 8\nwrite t1 c 0 1\nread t2 d 0 1"
    expect run_command("--labels 1", input: input).stdout
      .ends_with("\nNot tried: 1 other blamed label. Raise --labels to try more.\n")
    expect not run_command("--labels 2", input: input).stdout.contains("Not tried")
  })
}

// Only the last block of one turn and the first of the next are blamed, so c and d aren't.
fn six_on_a_line() -> Text {
  blocks = ["a", "b", "c", "d", "e", "f"].map(name => "alloc m {name} {name} 8 8\n").join("")
  first_turn = "write 1 a 0 8\nwrite 1 c 0 8\nwrite 1 e 0 8\n"
  second_turn = "write 2 b 0 8\nwrite 2 d 0 8\nwrite 2 f 0 8\n"
  blocks + (first_turn + second_turn).repeat(5)
}

test "a fight that's hidden behind the blamed blocks is ended too" with scenarios {
  with_tool(() => {
    output = run_command("", input: six_on_a_line()).stdout
    expect counts_under("Ownership changes that remain", output) == [0, 0, 0, 0]
    expect run_command("--labels 4", input: six_on_a_line()).stdout
      .ends_with("\nNot tried: 2 other blamed labels. Raise --labels to try more.\n")
  })
}

test "the changes that remain are for the fix that fits, even if two are proposed" with scenarios {
  input = "alloc main a hits 8 64\nalloc main b hits 8\n"
    + "alloc main c misses 8 64\nalloc main d misses 8\n"
    + "write w1 a 0 8\nwrite w2 b 0 8\n".repeat(3)
    + "write w1 c 0 8\nwrite w2 d 0 8\n".repeat(2)
  findings = """
    Trace: 10 accesses, 4 blocks, 2 labels, 3 threads
    Heap: 88 bytes, in 64-byte lines

    Ownership changes
      8  placement: separate blocks on one line
      0  different bytes of one block
      0  the same bytes
      8  in all

    Labels blamed for placement
      changes  label
            5  hits
            3  misses

    Blocks that fight over a line
      changes  line  block         thread  block         thread
            5  0x0   a@1 (hits)    w1      b@2 (hits)    w2
            3  0x40  c@3 (misses)  w1      d@4 (misses)  w2

    """
  expected = """

    Recommendations, in order, within 64 extra bytes
          changes saved  extra bytes  label   remedy
      1.              5           64  hits    pad to whole lines
                      5           64  in all

    Ownership changes that remain
      3  placement: separate blocks on one line
      0  different bytes of one block
      0  the same bytes
      3  in all

    """

  both = [Fix { label: 0, remedy: :pad }, Fix { label: 1, remedy: :pad }]
  expect advice_for(samples.parse(input), 64, 64, both) == expected
  with_tool(() => {
    expect run_command("--budget 64", input: input) == CommandResult { stdout: findings + expected }
  })
}
