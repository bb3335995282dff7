# falseshare

Finds separate allocations whose threads fight over one cache line, and spends a budget of extra
bytes on the separations that help most. It lays a trace out in a simulated heap, counts the changes
of line ownership, and replays the whole trace for each padding or pool that it tries.

    stet build
    tmp/main --budget 256 examples/workers.trace

```text
Trace: 48 accesses, 7 blocks, 5 labels, 4 threads
Heap: 208 bytes, in 64-byte lines

Ownership changes
  16  placement: separate blocks on one line
   7  different bytes of one block
   7  the same bytes
  30  in all

Labels blamed for placement
  changes  label
        9  stop_flag
        8  queue_lock
        7  job_count
        1  list_node

Blocks that fight over a line
  changes  line  block                thread   block                thread
        8  0x40  lock@4 (queue_lock)  w1       stop@5 (stop_flag)   monitor
        7  0x0   jobs1@2 (job_count)  w1       jobs2@3 (job_count)  w2
        1  0x40  stop@5 (stop_flag)   monitor  node1@6 (list_node)  w1

Recommendations, in order, within 256 extra bytes
      changes saved  extra bytes  label      remedy
  1.              7           64  job_count  pad to whole lines
  2.              1           64  list_node  pad to whole lines
  3.              8           64  stop_flag  pad to whole lines
                 16          192  in all

Ownership changes that remain
   0  placement: separate blocks on one line
   7  different bytes of one block
   7  the same bytes
  14  in all
```

`lock@4` is the block that line 4 of the trace allocates. Each recommendation is measured on top of
those above it, so apply them in order, and stop wherever you like. A row marked `with` belongs to
the recommendation above it, which needs both.

| Option | Default | Meaning |
|-|-|-|
| `--budget BYTES` | 4096 | How much the recommendations may add to the heap |
| `--line-size BYTES` | 64 | A power of two, up to 4096 |
| `--labels N` | 8 | How many of the worst labels to try. The time grows with its square |

With no file, or `-`, it reads standard input. It exits with 1 for a mistake in the trace, 2 for a
bad option or an unreadable file, and 3 if the report couldn't be written.

## The trace
There's one event on each line, in the order that they happened. Blank lines, and lines that begin
with `#`, are skipped.

    alloc THREAD BLOCK LABEL SIZE [ALIGNMENT]
    read THREAD BLOCK OFFSET SIZE
    write THREAD BLOCK OFFSET SIZE
    free BLOCK

Threads, blocks and labels are named by any word, such as a thread id, a pointer and a call site. A
block's name can be used again once it's freed. Numbers are decimal bytes, and the alignment is a
power of two, 16 by default. An access has to be inside a live block.

## The model
**The heap** puts each block at the next aligned address, or in the latest freed slot of the same
size and alignment. A real allocator may choose other neighbors. A label can get one remedy:
- *Pad to whole lines* aligns each of its blocks to a line, and rounds the size up to whole lines.
- *Its own pool* moves its blocks to a pool of whole lines, after the rest of the heap.
- *A pool per thread* makes such a pool for each thread that allocates them.

The extra bytes are the growth of the whole heap, so they include every alignment gap.

**Ownership changes** when a thread writes a line that another holds, or reads one that another has
written and still holds alone. Readers share a line freely, and nothing is ever evicted. A change's
cause is the first of these that fits any access from then until the line's next change:
1. *The same bytes:* one of the bytes changes its owner too.
2. *Different bytes of one block:* it would be a change even if the block had the line to itself.
3. *Placement:* the rest. Only these are blamed, on the block that took the line and the one that
   lost it.

## Speed
On four cores, a whole run over ten million accesses takes about 6 s and 240 MB with 2,000 blocks.
That includes some 400 replays. With a million blocks used at random it takes 30 s and 620 MB. A heap
of many gigabytes that's barely touched takes little memory, but is up to five times slower. Each
line that changes its owner takes about ten times its size in memory.

## What's proved
The first three are about the program's own layout and replay. That those follow the model above is
only tested.
- Every recommendation lowers the ownership changes in a full replay, on top of those before it.
- After any of them, the heap has grown by no more than the budget, and their costs add up to no
  more than it.
- Each one's benefit and cost are the differences that the replay and the layout measure.
- For one line and one access, the packed ownership state follows the rule above.
- Once a change is found to involve the same bytes, it's counted as that, and no block is blamed.
  Finding that is only tested.

## What's only tested
- The layout, the replay, the causes and the fights agree with a slow model on generated traces,
  where live blocks are also aligned and never overlap.
- The search's vector replay agrees with the plain one, which measures the recommendations.
- The search isn't always optimal. No change to one tried label would improve its plan, and on 100
  small traces it saves at least 95% of what trying every plan for those labels does.
- Reading the trace and printing the report. test/large.sh runs ten million accesses, and a million
  blocks.
