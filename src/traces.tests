import ./samples { all_accesses, parse }

test "names become indexes, and a freed block's name can be used again" {
  trace = parse("""
    # A comment, which may have any number of words in it.
    alloc main a counter 8 4

      write t1 a 4 4
    free a
    alloc main a buffer#2 100
    alloc main b counter 8 4
    read\tmain  a 0 100
    """)
  expect trace.labels == ["counter", "buffer#2"] and trace.threads == ["main", "t1"]
  expect trace.requests == [
    Request { label: 0, thread: 0, size: 8, alignment: 4 },
    Request { label: 1, thread: 0, size: 100, alignment: 16 },
  ]
  expect trace.blocks == [
    Block { name: 0, line_number: 2, request: 0 },
    Block { name: 0, line_number: 6, request: 1 },
    Block { name: 1, line_number: 7, request: 0 },
  ]
  expect trace.name_of(1) == "a" and trace.name_of(2) == "b"
  expect trace.heap_events == [:allocate(0), :free(0), :allocate(1), :allocate(2)]
  expect all_accesses(trace) == [
    Access { block: 0, action: Action.new(1, true), offset: 4, size: 4 },
    Access { block: 1, action: Action.new(0, false), offset: 0, size: 100 },
  ]
}

test "an empty block and an empty access are allowed, and touch nothing" {
  trace = parse("alloc t a x 0\nwrite t a 0 0")
  expect trace.blocks.size == 1 and all_accesses(trace).is_empty() and trace.access_count == 0
}

// Reads the line after two that leave `a` live with 8 bytes.
fn problem_in(line: [u8]) -> Problem? {
  _ = parse(concat(["# first\nalloc t a x 8\n", line])) catch bad {
    if bad.line_number != 3 { panic("the wrong line is named") }
    return bad.problem
  }

  none
}

test problem_in {
  "write t a 0 8"                   => none
  "\r# a comment\r \t\r"            => none
  "# a comment\r# another"          => :bad_comment
  "store t a 0 8"                   => :unknown_event
  "alloc t b x"                     => :bad_alloc
  "alloc t b x 8 8 8"               => :bad_alloc
  "alloc t b x 8 8 8 8 8"           => :bad_alloc
  "read t a 0"                      => :bad_access
  "write t a 0 1 1"                 => :bad_access
  "free"                            => :bad_free
  "free t a"                        => :bad_free
  "read t a -1 1"                   => :bad_number
  "alloc t b x 9223372036854775808" => :bad_number
  "alloc t b x 8 0"                 => :bad_alignment
  "alloc t b x 8 24"                => :bad_alignment
  "alloc t a x 8"                   => :already_live
  "read t b 0 1"                    => :not_live
  "free b"                          => :not_live
  "write t a 1 8"                   => :outside_block
  "write t a 9 0"                   => :outside_block
  "write t a 0 4294967296"          => :outside_block
  "write t a 9223372036854775807 9223372036854775807" => :outside_block
  "alloc t b x 4611686018427387864" => none
  "alloc t b x 4611686018427387865" => :heap_too_large
  "alloc t b x 9223372036854775807 4611686018427387904" => :heap_too_large
}

test "each kind of name has to be UTF-8" {
  line = each("alloc ? b x 8", "alloc t ? x 8", "alloc t b ? 8", "read ? a 0 1")
  expect problem_in(line.bytes.replace("?", [u8(0xff)])) == :not_utf8
}

test "a freed block can't be used or freed again" {
  expect parse("alloc t a x 8\nfree a\n{each("read t a 0 1", "free a")}") fails BadLine {
    line_number: 3,
    problem: :not_live,
  }
}

test "an access of 64 GiB is refused" {
  expect parse("alloc main buf buffer 68719476736\nwrite main buf 0 68719476736\n") fails BadLine {
    line_number: 2,
    problem: :too_many_bytes,
  }
}

// Reads an alloc of this name, size and alignment, while 0x1010 is live with 16 bytes.
fn real_problem_in(name: Str, shape: Str) -> Problem? {
  text = "alloc t 0x1000 x 64\nfree 0x1000\nalloc t 0x1010 x 16\nalloc t {name} y {shape}"
  _ = parse(text, true) catch bad {
    if bad.line_number != 4 { panic("the wrong line is named") }
    return bad.problem
  }

  none
}

test real_problem_in {
  "0x0", "8"                     => none
  "0xaBcDeF0", "8"               => none
  "0x0000000000002000", "8"      => none
  "0x00000000000002000", "8"     => :bad_address
  "0x", "8"                      => :bad_address
  "0X2000", "8"                  => :bad_address
  "0x+2000", "8"                 => :bad_address
  "0x20g0", "8"                  => :bad_address
  "8192", "8"                    => :bad_address
  "0x2008", "8"                  => :misaligned
  "0x2008", "8 8"                => none
  "0x2000", "8 16384"            => :misaligned
  "0x1fffffffffffff0", "16"      => none
  "0x1fffffffffffff0", "17"      => :past_limit
  "0x200000000000000", "0"       => :past_limit
  "0xfffffffffffffff0", "32"     => :past_limit
  "0x2000", "144115188075855872" => :past_limit
  "0x1000", "16"                 => none
  "0x1020", "8"                  => none
  "0x1000", "17"                 => :overlaps("0x1010@3")
  "0x1000", "4096"               => :overlaps("0x1010@3")
  "0x101f", "0 1"                => :overlaps("0x1010@3")
  "0x01010", "8"                 => :overlaps("0x1010@3")
  "0x1010", "8"                  => :already_live
}

test "a block of no bytes takes one, and later lines have to spell its address as it did" {
  (line, problem) =
    each(("alloc t 0xa0 x 0", Problem.overlaps("0xA0@1")), ("free 0xa0", Problem.not_live))
  expect parse("alloc t 0xA0 x 0\n{line}", true) fails BadLine { line_number: 2, problem }
}
