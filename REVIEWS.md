# Reviews

## 2027-01-08, at 344d999
I found one bug, which is about speed. I saw no wrong count, benefit or cost, and no panic.

**What I tried.** About 190,000 random traces, against a model that I wrote from README.md,
comparing the counts, blame, fights, benefits, costs and `with` rows. They mixed all five options,
lines of 1 to 4,096 bytes, early frees, huge blocks and alignments, long names, tabs and CRLF, from
files and pipes. Five traces of up to 400,000 lines agreed with it too, one with 33,000 threads. I
also tried mistakes at the edges of the pieces that are read, odd numbers and options, a link, a
file that's cut or replaced while it's read, a report piped back in, 16.8 million blocks, and a
dozen shapes of program for speed.

### Bug: a few hundred labels take minutes, on a trace of 160 KB
This has 400 call sites, each with two blocks that fight, and 8,000 accesses:

    awk -v n=400 'BEGIN {
      for (i = 0; i < n; i++) print "alloc main a" i, "site" i, "8\nalloc main b" i, "site" i, 8
      for (r = 0; r < 10; r++) for (i = 0; i < n; i++)
        print "write t1 a" i, "0 8\nwrite t2 b" i, "0 8"
    }' > sites.trace
    tmp/main --budget 1000000 --labels 400 sites.trace

Without `--labels`, the report ends "Not tried: 392 other blamed labels. Raise --labels to try
more", so a user is led to this.

*The right answer* is the same report, in seconds. SPEC.md says that replays must be quick, and
README.md only warns that the plans grow with the square of `--labels`. That's about 1.1 million
plans here. A plain C loop that lays out and replays this whole trace for each of that many took
16 s on one core.

*The program* took 247 s and 570 MB, with four cores. The advice does end all 7,800 changes. Each
doubling of both `n` and `--labels` takes 13 to 15 times as long: 1.3 s for 100, and 16 s for 200.
With 1,000 labels of one block each and 10,000 random writes, `--labels 400` took 296 s.

### For the owner to decide
These follow the ticket, README.md or NOTES.md, but could hurt a user.

1. **`--min-saving` can lose a large saving that follows a tiny one.** Allocate 8-byte blocks with
   labels a, b, c and d at 0x1000, 0x1010, 0x1020 and 0x1030. Have t1 write a and t2 write c. Then,
   1,000 times, have t1 write a and b, and t2 write c and d. `--real-addresses` recommends c, which
   saves 2, and then d, which saves 1,999. Add `--min-saving 3`, and it says "none within 4,096
   extra bytes saves at least 3 changes". A `with` group that saves enough is lost in the same way,
   if its first row comes to save a little alone (26 of 36,000 random runs ended with no advice like
   that). Should the report say when the minimum has cost more than the minimum?
2. **"None ... saves at least" can be untrue even of a single fix.** Allocate 8-byte blocks with
   label big at 0x0, 0x10 and 0x20, x at 0x100 and 0x110, and y at 0x200 and 0x210. Have a label's
   blocks written in turn, each by its own thread, 400 times. With
   `--real-addresses --budget 128 --min-saving 1000`, it says that none saves at least 1,000
   changes, since the search spent the budget on x and y, at 799 each. Add `--labels 1`, and it
   recommends big, which saves 1,199 for 128 bytes. Should it search again, or word that line more
   narrowly?
3. **Threads that take turns with a freed slot get no advice.** Repeat `alloc t1 a tmp 8`,
   `write t1 a 0 8`, `free a` and the same for t2, 1,000 times. All 1,999 changes count as "the same
   bytes", and it says that placement causes none. No block is shared, and a pool per thread would
   end them all. Should such a label be tried?
4. **Short traces of buffer traffic take minutes and gigabytes,** as README.md warns. With eight
   small counters that fight, passing one 16 MiB buffer between two threads 100 times (4,200
   accesses) took 66 s. Passing 20,000 buffers of 64 KB, each at a new real address, took 93 s and
   3.2 GB. Writing and then reading 64 buffers of 16 MiB (196 lines) took 46 s and 3.8 GB, and the
   limit on large accesses counts none of those. I didn't go on until memory ran out. Should it warn
   or refuse?
5. **A trace whose lines end in a lone CR reads as empty, if it begins with a comment.**
   `tr '\n' '\r' < examples/workers.trace | tmp/main` succeeds, and reports 0 accesses. Should a
   trace with no events be refused?

## 2027-01-08, at 0279f15, a second look
I found one bug, again about speed. I saw no wrong benefit or cost, and no panic.

**What I tried.** The last review checked the numbers, so I mostly checked the advice.
- In 28,000 random traces, by a model of my own, the totals were right, and no change to one listed
  or recommended label gave a better plan. They had early frees, blocks of up to 8 GiB, large
  alignments, up to 85 labels and 600 threads, and real addresses.
- In 12,000 with one thread for each block and no frees, the default budget always ended every
  change, or said to raise `--labels`. I compared their answers at several budgets and `--labels`.
- On both server traces, `--min-saving 1` gives the report of the build before the ticket, as
  quickly, and so does one core. None of about 50 untouched blocks doubled the time.
- For speed: 34,000 threads, 500,000 labels, 40,000 one-byte blocks on 4,096-byte lines, blocks of
  random sizes, and large accesses. For input: a folder, closed streams, a partly read standard
  input, UTF-16, gzip, and a trace joined to itself.

### Bug: a 1 GiB buffer takes nearly eight minutes, where README.md says about one
One thread writes the buffer and another reads it, and eight call sites have two counters each.
That's 179 lines, within the limit on large accesses, with no options:

    awk -v size=1073741824 -v n=8 'BEGIN {
      print "alloc main buf buffer", size
      for (i = 0; i < 2 * n; i++) print "alloc main c" i, "site" i % n, 8
      print "write t0 buf 0", size "\nread t1 buf 0", size
      for (r = 0; r < 10; r++) for (i = 0; i < 2 * n; i++) print "write t" i, "c" i, "0 8"
    }' > buffer.trace
    tmp/main buffer.trace

*The right answer* is the same report, in a minute at most. README.md says of a 1 GiB write: "If
another thread reads it, and there are labels to try, that becomes about a minute and 3.8 GB."
Seconds would do: the run takes 11 s with `n=0`, the buffer is never blamed or moved, and the
recommendations are just those for `size=4096`.

*The program* took 462 s on four cores, and printed nothing until the end. README.md's figure holds
for one label (43 s with `n=1`), but not for the default eight. A like trace with 256 MiB took 99 s,
or 142 s with `--real-addresses`. This is akin to case 4 above, but goes well past the warning.

### For the owner to decide
1. **A larger budget can get much worse advice.** For this trace, `--budget 192` ends all 3,999
   changes, for 160 bytes. `--budget 256` spends 216 bytes, and leaves 1,999, with no hint of that.

       awk 'BEGIN {
         split("y 8,y 24,x 8,z 24,x 40,x 8,x 8", blocks, ","); split("2 1 2 3 3 3 1", by)
         for (i = 1; i <= 7; i++) print "alloc main b" i, blocks[i]
         for (r = 0; r < 1000; r++) for (i = 1; i <= 7; i++) print "write t" by[i], "b" i, "0 8"
       }' > budget.trace

   The search is allowed to be a heuristic, and this is rare. In the 12,000 traces, a larger budget
   left over 40% more of the changes 8 times, and a larger `--labels` did so 5 times. On the server
   trace of a million accesses, a larger budget was never worse. Should README.md warn of it?
2. **The limit on large accesses doesn't bound the memory when lines are short.**
   `alloc main buf buffer 2147483648` and `write main buf 0 2147483648` take 5 s and 1.1 GB. With
   `--line-size 8`, they take 53 s and 8.6 GB. At that rate `--line-size 1` needs 69 GB, which I
   didn't try. Should the limit count lines, or such short lines be refused?
