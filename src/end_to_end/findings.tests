// Checks what the report says of a trace in the simulated heap: its size, causes and fights.
import server/scenarios { CommandResult, run_command }
import ../main { with_tool }
import ./printed { counts_under }

test "the middle of a private block counts, if it shares a line of the size that was asked for"
    with scenarios {
  with_tool(() => {
    size = 1 << each(2..=12)
    input = "alloc m a x {size - 1} 1\nalloc m b y 1 1\nwrite 1 a {size / 2} 1\nwrite 2 b 0 1\n"
    output = run_command("--line-size {size}", input: input).stdout
    expect counts_under("Ownership changes\n", output) == [1, 0, 0, 1]
  })
}

test "an untouched arena counts in the heap's size and in the addresses" with scenarios {
  with_tool(() => {
    input = "alloc main arena arena 68719476736\nalloc main a counter 8\nalloc main b counter 8\n"
      + "write w1 a 0 8\nwrite w2 b 0 8\n".repeat(3)
    expected = """
      Trace: 6 accesses, 3 blocks, 2 labels, 3 threads
      Heap: 68,719,476,760 bytes, in 64-byte lines

      Ownership changes
        5  placement: separate blocks on one line
        0  different bytes of one block
        0  the same bytes
        5  in all

      Labels blamed for placement
        changes  label
              5  counter

      Blocks that fight over a line
        changes  line          block          thread  block          thread
              5  0x1000000000  a@2 (counter)  w1      b@3 (counter)  w2

      Recommendations, in order, within 4,096 extra bytes
            changes saved  extra bytes  label    remedy
        1.              5          104  counter  pad to whole lines
                        5          104  in all

      Ownership changes that remain
        0  placement: separate blocks on one line
        0  different bytes of one block
        0  the same bytes
        0  in all

      """
    expect run_command("", input: input) == CommandResult { stdout: expected }
  })
}

test "a block in a slot that was freed early fights with that slot's neighbor" with scenarios {
  with_tool(() => {
    input = "alloc main tmp args 8\nalloc main flag stop_flag 8\nalloc main gap config 96\n"
      + "free tmp\nalloc w1 c counter 8\nalloc w2 d other 8\n"
      + "write w1 c 0 8\nread w2 flag 0 8\nwrite w2 d 0 8\n".repeat(3)
    expected = """
      Trace: 9 accesses, 5 blocks, 5 labels, 3 threads
      Heap: 136 bytes, in 64-byte lines

      Ownership changes
        5  placement: separate blocks on one line
        0  different bytes of one block
        0  the same bytes
        5  in all

      Labels blamed for placement
        changes  label
              5  stop_flag
              5  counter

      Blocks that fight over a line
        changes  line  block               thread  block          thread
              5  0x0   flag@2 (stop_flag)  w2      c@5 (counter)  w1

      Recommendations, in order, within 64 extra bytes
            changes saved  extra bytes  label      remedy
        1.              5           56  stop_flag  its own pool
                        5           56  in all

      Ownership changes that remain
        0  placement: separate blocks on one line
        0  different bytes of one block
        0  the same bytes
        0  in all

      """
    expect run_command("--budget 64", input: input) == CommandResult { stdout: expected }
  })
}

test "a fight names the reader that took the line, among 130 that have read it" with scenarios {
  input = "alloc main flag stop_flag 8\nalloc main n counter 8\n"
    + List.filled_by(130, thread => "read r{thread} flag 0 8\n").join("")
    + "write w n 0 8\nread r129 flag 0 8\nwrite w n 0 8\n"
  stdout = """
    Trace: 133 accesses, 2 blocks, 2 labels, 132 threads
    Heap: 24 bytes, in 64-byte lines

    Ownership changes
      3  placement: separate blocks on one line
      0  different bytes of one block
      0  the same bytes
      3  in all

    Labels blamed for placement
      changes  label
            3  stop_flag
            3  counter

    Blocks that fight over a line
      changes  line  block               thread  block          thread
            3  0x0   flag@1 (stop_flag)  r129    n@2 (counter)  w

    Recommendations, in order, within 4,096 extra bytes
          changes saved  extra bytes  label      remedy
      1.              3           48  stop_flag  pad to whole lines
                      3           48  in all

    Ownership changes that remain
      0  placement: separate blocks on one line
      0  different bytes of one block
      0  the same bytes
      0  in all

    """
  with_tool(() => {
    expect run_command("", input: input) == CommandResult { stdout }
  })
}
