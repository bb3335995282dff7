// Checks the reports that --real-addresses gives.
import server/scenarios { CommandResult, run_command }
import ../main { expect_at_real_addresses, with_tool }
import ./printed { counts_under }

test "the space between arenas counts for nothing, and their blocks don't fight" with scenarios {
  input = """
    alloc w1 0x7f7884000b70 seed 16
    alloc w2 0x7f7888000b78 seed 8 8
    alloc main 0x1ffffffffffff80 table 128
    write w1 0x7f7884000b70 0 16
    write w2 0x7f7888000b78 0 8
    write w1 0x7f7884000b70 0 16
    write w2 0x7f7888000b78 0 8
    write w1 0x7f7884000b70 0 16
    write w2 0x7f7888000b78 0 8
    read w1 0x1ffffffffffff80 120 8

    """
  stdout = """
    Trace: 7 accesses, 3 blocks, 2 labels, 3 threads
    Heap: 384 bytes at real addresses, in 128-byte lines

    Ownership changes
      0  placement: separate blocks on one line
      0  different bytes of one block
      0  the same bytes
      0  in all

    No recommendations: placement causes no changes.

    """
  expect_at_real_addresses("--line-size 128", input, CommandResult { stdout })
}

test "reused bytes are the same bytes, and blocks that begin together are one block"
    with scenarios {
  input = """
    alloc w1 0x1000 request 256
    write w1 0x1000 136 8
    write w1 0x1000 0 8
    free 0x1000
    alloc w2 0x1080 reply 16
    write w2 0x1080 8 8
    alloc w2 0x1000 token 32
    write w2 0x1000 16 8

    """
  stdout = """
    Trace: 4 accesses, 3 blocks, 3 labels, 2 threads
    Heap: 256 bytes at real addresses, in 64-byte lines

    Ownership changes
      0  placement: separate blocks on one line
      1  different bytes of one block
      1  the same bytes
      2  in all

    No recommendations: placement causes no changes.

    """
  expect_at_real_addresses("", input, CommandResult { stdout })
}

test "the middle of a private block counts, if a smaller block had its bytes before"
    with scenarios {
  input = "alloc m 0x1080 x 8\nwrite 1 0x1080 0 8\nfree 0x1080\n"
    + "alloc m 0x1000 y 256\nwrite 2 0x1000 128 8\n"
  with_tool(() => {
    output = run_command("--real-addresses", input: input).stdout
    expect counts_under("Ownership changes\n", output) == [0, 0, 1, 1]
  })
}

test "two blocks get a row for each line that they fight over" with scenarios {
  input = """
    alloc main 0x1000 request 512
    write w1 0x1000 128 8
    write w1 0x1000 256 8
    free 0x1000
    alloc main 0x1010 reply 512
    write w2 0x1010 128 8
    read w3 0x1010 256 8

    """
  stdout = """
    Trace: 4 accesses, 2 blocks, 2 labels, 4 threads
    Heap: 576 bytes at real addresses, in 64-byte lines

    Ownership changes
      2  placement: separate blocks on one line
      0  different bytes of one block
      0  the same bytes
      2  in all

    Labels blamed for placement
      changes  label
            2  request
            2  reply

    Blocks that fight over a line
      changes  line    block               thread  block             thread
            1  0x1080  0x1000@1 (request)  w1      0x1010@5 (reply)  w2
            1  0x1100  0x1000@1 (request)  w1      0x1010@5 (reply)  w3

    No recommendations: nothing that was tried helps within 0 extra bytes.

    """
  expect_at_real_addresses("--budget 0", input, CommandResult { stdout })
}

test "padding gives back the line that it empties, and a fight's line is its real one"
    with scenarios {
  blocks = """
    alloc main 0x7f3a00001A10 counter 8
    alloc main 0x55d0c8a01000 buffer 200
    alloc main 0x7f3a00001A30 counter 8

    """
  turn = "write w1 0x7f3a00001A10 0 8\nwrite w2 0x7f3a00001A30 0 8\nwrite w1 0x55d0c8a01000 0 8\n"
  input = blocks + turn.repeat(3)
  stdout = """
    Trace: 9 accesses, 3 blocks, 2 labels, 3 threads
    Heap: 320 bytes at real addresses, in 64-byte lines

    Ownership changes
      5  placement: separate blocks on one line
      0  different bytes of one block
      0  the same bytes
      5  in all

    Labels blamed for placement
      changes  label
            5  counter

    Blocks that fight over a line
      changes  line            block                       thread  block                       thread
            5  0x7f3a00001a00  0x7f3a00001A10@1 (counter)  w1      0x7f3a00001A30@3 (counter)  w2

    Recommendations, in order, within 64 extra bytes
          changes saved  extra bytes  label    remedy
      1.              5           64  counter  pad to whole lines
                      5           64  in all

    Ownership changes that remain
      0  placement: separate blocks on one line
      0  different bytes of one block
      0  the same bytes
      0  in all

    """
  expect_at_real_addresses("--budget 64", input, CommandResult { stdout })
}

test "a line is only given back once all of its blocks have moved" with scenarios {
  blocks = """
    alloc w1 0x5000 node 16
    alloc w2 0x5010 node 16
    alloc w1 0x5020 node 16
    alloc w2 0x5030 node 16
    alloc w1 0x6000 option 8
    alloc main 0x6010 queue 8
    alloc w2 0x7000 option 8
    alloc main 0x7010 queue 8
    alloc main 0x8000 queue 8
    alloc main 0x8010 spare 8

    """
  input = blocks
    + "write w1 0x5000 0 8\nwrite w2 0x5010 0 8\nwrite w1 0x5020 0 8\nwrite w2 0x5030 0 8\n".repeat(
      3
    )
    + "read w2 0x6000 0 8\nwrite w1 0x6010 0 8\nread w1 0x7000 0 8\nwrite w2 0x7010 0 8\n".repeat(2)
  stdout = """
    Trace: 20 accesses, 10 blocks, 4 labels, 3 threads
    Heap: 256 bytes at real addresses, in 64-byte lines

    Ownership changes
      17  placement: separate blocks on one line
       0  different bytes of one block
       0  the same bytes
      17  in all

    Labels blamed for placement
      changes  label
           11  node
            6  option
            6  queue

    Blocks that fight over a line
      changes  line    block              thread  block             thread
            3  0x5000  0x5000@1 (node)    w1      0x5010@2 (node)   w2
            3  0x5000  0x5010@2 (node)    w2      0x5020@3 (node)   w1
            3  0x5000  0x5020@3 (node)    w1      0x5030@4 (node)   w2
            3  0x6000  0x6000@5 (option)  w2      0x6010@6 (queue)  w1
            3  0x7000  0x7000@7 (option)  w1      0x7010@8 (queue)  w2
            2  0x5000  0x5000@1 (node)    w1      0x5030@4 (node)   w2

    Recommendations, in order, within 4,096 extra bytes
          changes saved  extra bytes  label   remedy
      1.             11           64  node    a pool per thread
      2.              6           64  option  its own pool
                     17          128  in all

    Ownership changes that remain
      0  placement: separate blocks on one line
      0  different bytes of one block
      0  the same bytes
      0  in all

    """
  expect_at_real_addresses("", input, CommandResult { stdout })
}

test "a remedy that gives back more lines than it takes has a negative cost" with scenarios {
  pages = ["0x1", "0x2", "0x3"]
  blocks = pages.map(page => "alloc w0 {page}000 counter 8\nalloc w1 {page}010 counter 8\n")
  writes = pages.map(page => "write w0 {page}000 0 8\nwrite w1 {page}010 0 8\n")
  input = blocks.join("") + writes.join("").repeat(2)
  stdout = """
    Trace: 12 accesses, 6 blocks, 1 label, 2 threads
    Heap: 192 bytes at real addresses, in 64-byte lines

    Ownership changes
      9  placement: separate blocks on one line
      0  different bytes of one block
      0  the same bytes
      9  in all

    Labels blamed for placement
      changes  label
            9  counter

    Blocks that fight over a line
      changes  line    block               thread  block               thread
            3  0x1000  0x1000@1 (counter)  w0      0x1010@2 (counter)  w1
            3  0x2000  0x2000@3 (counter)  w0      0x2010@4 (counter)  w1
            3  0x3000  0x3000@5 (counter)  w0      0x3010@6 (counter)  w1

    Recommendations, in order, within 0 extra bytes
          changes saved  extra bytes  label    remedy
      1.              9          -64  counter  a pool per thread
                      9          -64  in all

    Ownership changes that remain
      0  placement: separate blocks on one line
      0  different bytes of one block
      0  the same bytes
      0  in all

    """
  expect_at_real_addresses("--budget 0", input, CommandResult { stdout })
}

test "the new heap's alignment gaps count in a cost" with scenarios {
  input = """
    alloc main 0x1000 ring 8 256
    alloc main 0x1010 ring 8
    alloc main 0x9000 ring 8 256
    write w1 0x1000 0 8
    write w2 0x1010 0 8
    write w1 0x1000 0 8
    write w2 0x1010 0 8

    """
  stdout = """
    Trace: 4 accesses, 3 blocks, 1 label, 3 threads
    Heap: 128 bytes at real addresses, in 64-byte lines

    Ownership changes
      3  placement: separate blocks on one line
      0  different bytes of one block
      0  the same bytes
      3  in all

    Labels blamed for placement
      changes  label
            3  ring

    Blocks that fight over a line
      changes  line    block            thread  block            thread
            3  0x1000  0x1000@1 (ring)  w1      0x1010@2 (ring)  w2

    No recommendations: nothing that was tried helps within 191 extra bytes.

    """
  expect_at_real_addresses("--budget 191", input, CommandResult { stdout })
}
