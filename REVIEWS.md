# Reviews

## 2027-01-08, at 344d999
I found one bug, which is about speed. I saw no wrong count, benefit or cost, and no panic.

**What I tried.** About 190,000 random traces, against a model that I wrote from README.md,
comparing the counts, blame, fights, benefits, costs and `with` rows. They mixed all five options,
lines of 1 to 4,096 bytes, early frees, huge blocks and alignments, long names, tabs and CRLF, from
files and pipes. Five traces of up to 400,000 lines agreed with it too, one with 33,000 threads. I
also tried mistakes at the edges of the pieces that are read, odd numbers and options, a link, a
file that's cut or replaced while it's read, a report piped back in, 16.8 million blocks, and a
dozen shapes of program for speed.

### Bug: a few hundred labels take minutes, on a trace of 160 KB
This has 400 call sites, each with two blocks that fight, and 8,000 accesses:

    awk -v n=400 'BEGIN {
      for (i = 0; i < n; i++) print "alloc main a" i, "site" i, "8\nalloc main b" i, "site" i, 8
      for (r = 0; r < 10; r++) for (i = 0; i < n; i++)
        print "write t1 a" i, "0 8\nwrite t2 b" i, "0 8"
    }' > sites.trace
    tmp/main --budget 1000000 --labels 400 sites.trace

Without `--labels`, the report ends "Not tried: 392 other blamed labels. Raise --labels to try
more", so a user is led to this.

*The right answer* is the same report, in seconds. SPEC.md says that replays must be quick, and
README.md only warns that the plans grow with the square of `--labels`. That's about 1.1 million
plans here. A plain C loop that lays out and replays this whole trace for each of that many took
16 s on one core.

*The program* took 247 s and 570 MB, with four cores. The advice does end all 7,800 changes. Each
doubling of both `n` and `--labels` takes 13 to 15 times as long: 1.3 s for 100, and 16 s for 200.
With 1,000 labels of one block each and 10,000 random writes, `--labels 400` took 296 s.

### For the owner to decide
These follow the ticket, README.md or NOTES.md, but could hurt a user.

1. **`--min-saving` can lose a large saving that follows a tiny one.** Allocate 8-byte blocks with
   labels a, b, c and d at 0x1000, 0x1010, 0x1020 and 0x1030. Have t1 write a and t2 write c. Then,
   1,000 times, have t1 write a and b, and t2 write c and d. `--real-addresses` recommends c, which
   saves 2, and then d, which saves 1,999. Add `--min-saving 3`, and it says "none within 4,096
   extra bytes saves at least 3 changes". A `with` group that saves enough is lost in the same way,
   if its first row comes to save a little alone (26 of 36,000 random runs ended with no advice like
   that). Should the report say when the minimum has cost more than the minimum?
2. **"None ... saves at least" can be untrue even of a single fix.** Allocate 8-byte blocks with
   label big at 0x0, 0x10 and 0x20, x at 0x100 and 0x110, and y at 0x200 and 0x210. Have a label's
   blocks written in turn, each by its own thread, 400 times. With
   `--real-addresses --budget 128 --min-saving 1000`, it says that none saves at least 1,000
   changes, since the search spent the budget on x and y, at 799 each. Add `--labels 1`, and it
   recommends big, which saves 1,199 for 128 bytes. Should it search again, or word that line more
   narrowly?
3. **Threads that take turns with a freed slot get no advice.** Repeat `alloc t1 a tmp 8`,
   `write t1 a 0 8`, `free a` and the same for t2, 1,000 times. All 1,999 changes count as "the same
   bytes", and it says that placement causes none. No block is shared, and a pool per thread would
   end them all. Should such a label be tried?
4. **Short traces of buffer traffic take minutes and gigabytes,** as README.md warns. With eight
   small counters that fight, passing one 16 MiB buffer between two threads 100 times (4,200
   accesses) took 66 s. Passing 20,000 buffers of 64 KB, each at a new real address, took 93 s and
   3.2 GB. Writing and then reading 64 buffers of 16 MiB (196 lines) took 46 s and 3.8 GB, and the
   limit on large accesses counts none of those. I didn't go on until memory ran out. Should it warn
   or refuse?
5. **A trace whose lines end in a lone CR reads as empty, if it begins with a comment.**
   `tr '\n' '\r' < examples/workers.trace | tmp/main` succeeds, and reports 0 accesses. Should a
   trace with no events be refused?
