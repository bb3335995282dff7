// Checks how a mistake in a trace is reported.
import server/scenarios { CommandResult, run_command, write_file }
import ../main { expect_at_real_addresses, two_counters, with_tool }

test "a bad trace gets its line's number, and no report" with scenarios {
  with_tool(() => {
    expect run_command("", input: two_counters + "free c\n")
      == CommandResult { exit_code: 1, stderr: "falseshare: line 6: no live block has this name\n" }
  })
}

test "a comment that would swallow events after a lone carriage return is refused" with scenarios {
  with_tool(() => {
    (input, line) = each(
      (
        "# a trace\r\nalloc main a hits 8\r\nalloc main b hits 8\r\n"
          + "# round 1\rwrite t1 a 0 8\rwrite t2 b 0 8\r",
        4,
      ),
      ("# a trace\r" + two_counters.replace("\n", "\r"), 1),
    )

    expect run_command("", input: input) == CommandResult {
      exit_code: 1,
      stderr: "falseshare: line {line}: a comment has more after a carriage return, so end each "
        + "line with a line feed\n",
    }
  })
}

test "the access that passes the limit on large ones is refused, with the limit and what to do"
    with scenarios {
  with_tool(() => {
    (options, input, line) = each(
      ("", "alloc main buf buffer 68719476736\nwrite main buf 0 68719476736\n", 2),
      (
        "",
        "alloc main buf buffer 134217728 64\n"
          + "write main buf 0 134217728\n".repeat(16)
          + "read w1 buf 0 16777217\n",
        18,
      ),
      (
        "--line-size 128",
        "# one buffer after another\nalloc w1 a buffer 1073741824\nwrite w1 a 0 1073741824\n"
          + "free a\nalloc w2 b scratch 1073741825\nread w2 b 0 1073741825\nfree nothing\n",
        6,
      ),
    )

    expected = CommandResult {
      exit_code: 1,
      stderr: "falseshare: line {line}: accesses of over 16,777,216 bytes add up to more than "
        + "2,147,483,648 bytes, so shorten them or leave them out\n",
    }

    write_file("large", input)
    expect run_command(options, input: input) == expected
    expect run_command("{options} large") == expected
  })
}

test "an earlier mistake is reported before an access that passes the limit on large ones"
    with scenarios {
  with_tool(() => {
    input = "alloc main buf buffer 4294967296\nwrite main gone 0 8\nwrite main buf 0 4294967296\n"
    expect run_command("", input: input)
      == CommandResult { exit_code: 1, stderr: "falseshare: line 2: no live block has this name\n" }
  })
}

// With a pool per thread, each of these alignments leaves two gaps.
test "a trace whose pools would overflow the heap is refused, and one at the limit isn't"
    with scenarios {
  with_tool(() => {
    var input = "alloc m a x 1 1\nalloc n b x 1 1\nwrite 1 a 0 1\nwrite 2 b 0 1\n"
    skipped = each(0, 60)
    for shift in reverse 12..62 {
      if shift != skipped {
        input.add("alloc {shift} s{shift} x 1 1\nalloc {shift} l{shift} x 1 {1 << shift}\n")
      }
    }

    result = run_command("--line-size 4096", input: input + "alloc p c x 1 1\nalloc q d x 1 1\n")
    if skipped == 60 {
      expect result.exit_code == 0
    } else {
      expect result == CommandResult {
        exit_code: 1,
        stderr: "falseshare: line 8: the blocks' alignments add up to more than 3 * 2^60 bytes\n",
      }
    }
  })
}

test "a mistake in an address gets its line's number, and says what's wrong" with scenarios {
  (input, message) = each(
    (
      "alloc main 0x1000 a 32\nfree 0x1000\nalloc main 0x1010 b 16\nalloc main 0x1020 c 0\n"
        + "alloc main 0x1000 d 17\nwrite w1 0x1000 0 8\n",
      "line 5: the block shares a byte with the live block 0x1010@3",
    ),
    (
      "alloc main 0x1008 a 8 8\nalloc main 0x1018 b 8\n",
      "line 2: the address isn't a multiple of the alignment, which is 16 by default, so give the "
        + "real one",
    ),
    (
      "alloc main 0x1000 a 8\nwrite w1 0x1000 0 8\nalloc main 8192 b 8\n",
      "line 3: expected a name that's an address: 0x and 1 to 16 hexadecimal digits",
    ),
    ("alloc main 0x1fffffffffffff0 a 17\n", "line 1: the address plus the size is over 2^57"),
  )

  expect_at_real_addresses("", input, CommandResult {
    exit_code: 1,
    stderr: "falseshare: {message}\n",
  })
}
