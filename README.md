# falseshare

Two threads can slow each other badly by writing to separate blocks of memory that happen to share a
cache line, because their processors keep passing that line between them. This is called false
sharing. falseshare reads a trace of your program's allocations and accesses, finds the blocks that
fight over a line, and tells you which ones to separate, within a budget of extra bytes. It measures
the benefit and the cost of each recommendation by replaying the trace.

## A first run
Build the program, and give it the example trace with a budget of 256 bytes:

    stet build
    tmp/main --budget 256 examples/workers.trace

```text
Trace: 48 accesses, 7 blocks, 5 labels, 4 threads
Heap: 208 bytes, in 64-byte lines

Ownership changes
  16  placement: separate blocks on one line
   7  different bytes of one block
   7  the same bytes
  30  in all

Labels blamed for placement
  changes  label
        9  stop_flag
        8  queue_lock
        7  job_count
        1  list_node

Blocks that fight over a line
  changes  line  block                thread   block                thread
        8  0x40  lock@4 (queue_lock)  w1       stop@5 (stop_flag)   monitor
        7  0x0   jobs1@2 (job_count)  w1       jobs2@3 (job_count)  w2
        1  0x40  stop@5 (stop_flag)   monitor  node1@6 (list_node)  w1

Recommendations, in order, within 256 extra bytes
      changes saved  extra bytes  label      remedy
  1.              7           64  job_count  pad to whole lines
  2.              1           64  list_node  pad to whole lines
  3.              8           64  stop_flag  pad to whole lines
                 16          192  in all

Ownership changes that remain
   0  placement: separate blocks on one line
   7  different bytes of one block
   7  the same bytes
  14  in all
```

The report counts *ownership changes*, which are the times that a line passes between threads. Here
16 of the 30 come from where the blocks were placed, and those are the ones that the advice goes
after. A *label* names a kind of block, such as those from one call site, and `lock@4` is the block
that line 4 of the trace allocates.

Each recommendation is measured on top of those above it, so apply them in order, and stop wherever
you like. A row marked `with` belongs to the recommendation above it, whose benefit and cost are for
all of its rows together. A label can get one of three remedies:
- *Pad to whole lines* aligns each of its blocks to a line, and rounds the size up to whole lines.
- *Its own pool* moves its blocks to a pool of whole lines, after the rest of the heap.
- *A pool per thread* makes such a pool for each thread that allocates them.

## Writing a trace
falseshare doesn't record traces, so your program or its allocator has to write one. It's a text
file with one event on each line, in the order that they happened:

    alloc THREAD BLOCK LABEL SIZE [ALIGNMENT]
    read THREAD BLOCK OFFSET SIZE
    write THREAD BLOCK OFFSET SIZE
    free BLOCK

In this trace, two threads take turns to write two counters. The advice is to pad them, which saves
2 changes for 104 bytes.

    tmp/main <<END
    alloc main a counter 8
    alloc main b counter 8
    write t1 a 0 8
    write t2 b 0 8
    write t1 a 0 8
    END

Threads, blocks and labels are named by any word, such as a thread id, a pointer and a call site. A
block's name can be used again once it's freed. Numbers are decimal bytes, and the alignment is a
power of two, 16 by default. An access has to be inside a live block.

Blank lines, and lines that begin with `#`, are skipped. Lines end in LF or CRLF, so a comment that
has anything but white space after a carriage return is a mistake. A trace with a mistake is refused
with that line's number. Of several mistakes, the earliest is reported.

## Options
| Option | Default | Meaning |
|-|-|-|
| `--budget BYTES` | 4096 | How much the recommendations may add to the heap |
| `--line-size BYTES` | 64 | The size of a cache line, which is a power of two up to 4096 |
| `--labels N` | 8 | How many of the worst labels to try. The time can grow with [its cube](#time-and-memory) |
| `--min-saving CHANGES` | 1 | Leaves out each recommendation that [saves fewer](#leaving-out-small-savings) |
| `--real-addresses` | off | Puts each block at [the address in its name](#real-addresses) |

With no file, or `-`, the program reads standard input. It exits with 1 for a mistake in the trace,
2 for a bad option or an unreadable file, and 3 if the report couldn't be written.

## The model
**The heap** is simulated. It puts each block at the next aligned address, or in the latest freed
slot of the same size and alignment. A block of no bytes still takes one. A real allocator may
choose other neighbors, so use `--real-addresses` if you can.

**Ownership changes** when a thread writes a line that another holds, or reads one that another has
written and still holds alone. Readers share a line freely, and nothing is ever evicted. A change's
cause is the first of these that fits any access from then until the line's next change:
1. It's *the same bytes* if one of the bytes changes its owner too. A reused byte is the same byte,
   whichever blocks it was in.
2. It's *different bytes of one block* if it would be a change even if the block had the line to
   itself. Blocks that begin at the same address count as one block, and no others do.
3. Otherwise it's *placement*. Only these changes are blamed, on the block that took the line and
   the one that lost it.

**A recommendation's benefit** is the fall in all ownership changes, whatever their causes. Its cost
is the growth of the whole heap, so it includes every alignment gap. A cost can be negative, if
moving blocks closes gaps, lets slots be reused or gives lines back.

## Real addresses
Use `--real-addresses` when your trace names each block by its pointer, and was recorded with the
allocator that you'll ship. One that gives each thread an arena has quite other neighbors than the
simulated heap. Without the option, this trace is told to separate `job_count`, whose blocks are
really 64 MB apart, and the fight over `stop_flag` is missed.

    tmp/main --real-addresses examples/arenas.trace

```text
Trace: 16 accesses, 7 blocks, 6 labels, 3 threads
Heap: 512 bytes at real addresses, in 64-byte lines

Ownership changes
  7  placement: separate blocks on one line
  0  different bytes of one block
  0  the same bytes
  7  in all

Labels blamed for placement
  changes  label
        7  queue_lock
        7  stop_flag

Blocks that fight over a line
  changes  line            block                          thread  block                         thread
        7  0x55d0c8a01280  0x55d0c8a012a0@5 (queue_lock)  w1      0x55d0c8a012b0@9 (stop_flag)  w2

Recommendations, in order, within 4,096 extra bytes
      changes saved  extra bytes  label       remedy
  1.              7           64  queue_lock  pad to whole lines
                  7           64  in all

Ownership changes that remain
  0  placement: separate blocks on one line
  0  different bytes of one block
  0  the same bytes
  0  in all
```

**In the trace,** an alloc's BLOCK is `0x` and 1 to 16 hexadecimal digits, in either case, and later
lines spell it the same way. It's a mistake if the name isn't that, if the address isn't a multiple
of the alignment, if the address plus the size is over 2^57, or if the block shares a byte with a
live one. A block of no bytes takes one here too. The alignment is still 16 by default, so give the
real one where it's less.

**Freed bytes** may go to blocks of any size, beginning anywhere. So two blocks can fight over
several lines, and they get a row for each, with that line's changes.

**A remedy** takes its label's blocks from their addresses. Every other block stays where it was,
and nothing fills the gaps. The moved blocks are laid out as above, as if the trace had no others,
in a new heap that shares no line with a real address. They're aligned from that heap's start.

**The heap's size** is that of the new heap, with its alignment gaps, plus every line that an
unmoved block covers at any time. So the space between arenas counts for nothing, and a line is only
given back when every block that ever covered it has moved.

## Leaving out small savings
With `--min-saving 1000`, you're only shown recommendations that save at least 1,000 changes. One
with `with` rows is judged by all of them together. Leaving one out can change what the later ones
save and cost, so the program goes down the list that it would give without the option:
1. Each recommendation is measured again, on top of those that are shown above it. It's shown if it
   now saves the minimum and fits the budget. Savings that are each too small aren't bundled.
2. If one saved enough without the option, but would now save too little or not fit, it keeps the
   smaller ones above it that it needs. They're shown with it as one recommendation, at its place.
   It has to save the minimum itself on top of them, and they have to save that much together.
3. If that leaves nothing to show, the best single remedy for a tried label is recommended alone, if
   it saves the minimum and fits. That's the one that saves most, and then the cheapest. Otherwise
   the report says that none was found.

In the first example, `--min-saving 2` shows `list_node` with `stop_flag`, saving 9, because padding
`stop_flag` alone would put the two nodes on one line.

The recommendations keep their order, and the spared bytes aren't spent on other fixes. The
findings, the labels that are tried and the "Not tried" line stay the same.

## Limits
### The advice
The program can't try every combination of remedies, so it improves its plan a step at a time, and
may miss the best one. A larger budget, or a larger `--labels`, can get worse advice. That's rare,
but if many changes from placement remain, it's worth trying other values.

The search chooses its fixes before `--min-saving` is applied, so with that option it can also miss:
- several remedies that would save the minimum together, if the search chose others
- any remedy for a label that wasn't tried
- a remedy that the spared bytes would pay for, or a better one, when something else is shown

### Large accesses
A read or write of over 16,777,216 bytes is *large*. The sizes of a trace's large accesses may add
up to 2,147,483,648 bytes, whatever their threads and blocks, and whatever the options. A free gives
nothing back. The access that passes this limit is a mistake, so shorten such accesses or leave them
out. Smaller accesses have no limit, and can still touch more lines than memory holds.

A pipe is read in pieces of 256 KB, so a mistake may only be reported once more of it has come.

### Time and memory
`python3 bench/server_trace.py` prints a threaded server's trace of ten million accesses, in 340 MB.
With `--budget 65536`, a whole run over such a file takes this on four cores:

| Accesses | `--labels 8` | `--labels 16` | Memory |
|-|-|-|-|
| 10 million | 0.5 to 0.7 s | 0.75 to 1.1 s | 170 MB |
| 40 million | 2.2 to 2.6 s | 3.1 to 3.7 s | 570 MB |

`--real-addresses` about doubles the time and the memory, however far apart the addresses are.
`--min-saving` adds up to a quarter to the time if it leaves anything out, and a minimum of 1 adds
nothing. A huge block that's never touched, or a few blocks that are freed as the program starts, at
most double this trace's time.

**Memory grows with the lines that are touched,** however short the trace is. One write of 1 GiB
takes 2 s and 500 MB. If another thread reads it, that becomes 10 to 13 s and 3.8 GB. Eight labels
then take at most twice as long as one, unless short accesses are scattered all over the buffer,
when they took three to four times as long.

**Memory grows as lines get shorter.** One write of 256 MiB takes about 130 MB, 1 GB with
`--line-size 8`, and 4 GB with `--line-size 2`. Very long lines cost memory too. With
`--line-size 4096`, each line that changes its owner takes 5 to 33 KB.

**Time can grow with the cube of `--labels`.** If every label has two blocks that fight and the
budget has room for all, 100 labels take 0.2 s, and 200 take 1.5 s. 400 take 11 to 13 s and 560 MB,
or about 18 s with real addresses.

**Some traces take longer,** though their answers are the same. The program is quick when it can
replay just the part of the heap that a remedy changes, and these get less from that:

| If the trace has | A run took |
|-|-|
| Over 32,767 threads, accesses that span many lines on average, a block that's used 1 GiB or more from its start, or many gigabytes of blocks that are each barely touched | 20 to 40 times as long |
| Many of its first blocks freed, which means over 256, or over 16 in a short trace, or fewer if busy blocks could get their bytes | 3 to 6 times as long |
| Up to nine of its first blocks freed, whose bytes go to short-lived blocks with labels that are tried | up to 2.2 times as long, or 5.5 with `--labels 16` |
| Busy buffers that are private or read-only, after an older one of their size was freed | 1.8 times as long |
| A block that's aligned to more than a line, or a label that's best given a pool | a sixth longer, or a third with over 126 threads |
| A million blocks that are used at random | 3.5 s and 350 MB for three million accesses, or three times as long with real addresses |
| Real addresses, with 20,000 buffers of 64 KB that reuse one megabyte from random addresses | twice as long as without the option, and 400 MB |

## What's proved
The proofs are about the trace as it was read, in a run that finishes. Reading it, handing your
options and each stage's answer to the next stage, and printing the report are only tested. All of
it holds with `--real-addresses` too, unless it says otherwise.

A *fix* is one remedy for one label. A *full replay* counts the ownership changes over every
access. src/replay.stet defines it, and src/judging.stet the causes. Benefits, costs and causes are
proved for the layout that the program makes. That this is the one in [the model](#the-model) is
only tested: a block's exact address in the simulated heap, that heap's exact size, and that a
remedy pads or pools as it says.

**The recommendations**
- Each one's benefit is the fall in a full replay's changes, and its cost is the heap's growth, on
  top of those before it.
- Each saves at least one change, and at least `--min-saving`. With a minimum of 1, none is left out
  for saving too little. Which are left out with a higher one, and which are kept for a later one,
  is only tested.
- Wherever you stop in the list, the heap has grown by no more than the budget.
- The list ends at the best place. Of the fixes that the search chose and the minimum kept, taking
  more or fewer from the top would pass the budget, or save no more. With a minimum, that isn't
  proved of a gain that's under it, or of stopping between the rows of one recommendation.
- The changes that remain are counted, by cause, with just the recommended fixes.

It isn't proved that the advice is the best, or that any is found. So "No recommendations" doesn't
mean that no fix would help.

**The causes**
- Each cause's count follows the model's rules, on any number of cores, and the three add up to a
  full replay's. So a change that involves the same bytes is never counted as placement.
- The fights add up to just the placement changes, and a blamed label's count is the sum of its
  fights. Which blocks, threads and line a fight names is only tested, and so is which labels are
  blamed.

**The heap and the trace**
- With any fixes, every block is aligned and inside the heap, and no two live blocks overlap.
- Without real addresses, a freed block's bytes only go to a block that needs as many lines.
- A trace that's accepted frees only live blocks, and has every access inside its block. That a
  correct trace is accepted is only tested.

**The shortcuts that make it fast**
- Each faster form of the ownership rule finds the same changes as the plain one.
- Counting the lines of long accesses together gives a full replay's count.
- Closing the untouched gaps in a huge heap, or between real arenas, changes neither a full replay's
  count nor that of any cause.
- Without real addresses, accesses to the middle of a private or read-only block may be skipped.
  That leaves a full replay's count the same, with any fixes. That each cause's count stays the same
  too is only tested.

**With real addresses**
- In a trace that's accepted, each block is aligned, ends by 2^57, and shares no byte with a block
  that's live at the same time. That its address is the one in its name is only tested.
- A block whose label has no fix stays at that address, and never shares a line with a moved block.
  The moved ones are aligned from the new heap's start.
- The heap's size is the new heap's, plus just the lines that an unmoved block ever covers.

## What's checked at run time
The search measures its plans in a quick way that isn't proved. So before a benefit or a cost is
shown, the search's layout is compared with a plain one. If they differ, and always with real
addresses, the fixes get a full replay. That check is proved. A fault in the search could mean
poorer advice or none, a slower run or a panic, but not a wrong benefit or cost.

## What's only tested
- On generated traces, the whole command prints the counts, benefits and costs that a slow model
  gives, and blames the same blocks and labels. That covers the printing. So does its advice for
  fixes that are proposed at random.
- The addresses and the fights agree with that model.
- With `--min-saving`, that model bears out the advice too. The recommendations keep their order,
  and one that still saves enough and fits isn't left out. Nor is one that saved enough without the
  option, if any choice of the smaller ones above it is enough for it, and it keeps no more of them
  than it needs. The findings and the "Not tried" line don't change.
- It only says that none was found if no single remedy for a tried label saves the minimum and fits.
- The outcomes that the search chooses its plan by agree with a plain layout and a full replay,
  also with huge untouched blocks, and blocks that are freed as the program starts.
- The search isn't always optimal. No change to one tried label would improve its plan, and over 100
  small traces together it saves at least 95% of what trying every plan for those labels does.
- If each block has one thread, and the budget has room to pad them all, the advice with no minimum
  leaves no changes, or else says to raise `--labels`.
- Reading a trace in pieces gives what reading it line by line does, or refuses the same line.
- No mix of line ends loses an event from a trace that's accepted.
- Each kind of mistake in a trace is refused, with its line's number. That includes the limit on
  large accesses, on generated traces, from a file and from a pipe.
- With real addresses, the whole report, the addresses and the fights agree with the slow model, and
  the search's outcomes with a plain layout and a full replay. Each mistake in an address is refused
  at its line, an overlap names a block that it meets, and traces without one are accepted. The 95%
  above is only tested without the option.
- A run finishes without a panic. test/large.sh runs ten million accesses, a million blocks, and
  100,000 real arenas. Two more scripts time a shared buffer and 400 labels.
- The scripts in slow/, which are run by hand, check those two at full size. They also check that an
  untouched block or a few freed ones at most double the server trace's time, and that real
  addresses at most triple it.
