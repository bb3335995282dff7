# Notes

## Rules that must always hold
1. A conflict over the same bytes is counted separately, and is never blamed on placement.
2. Each recommendation lowers the ownership changes in a full replay, by at least my minimum. Its
   benefit and cost, and the changes that I'm told remain, are what a replay and a layout measure
   with the recommended fixes.
3. The recommended set never costs more extra bytes than my budget, including alignment.
4. My minimum never loses a recommendation that saves it for want of a smaller one, and I'm never
   told that none was found when one remedy for a tried label would save it within my budget.
5. No two live blocks overlap in the heap, and each is aligned as it asked to be.
6. With `--real-addresses`, a block whose label has no remedy is at its recorded address in every
   layout that's measured, and never shares a line with a moved block.
7. A trace with a mistake in it, such as passing the limit on large accesses, is refused with that
   line's number, from a file or a pipe, before any replay or advice.

## Other rules
These are the ones that neither SPEC.md nor README.md gives.

**Reading a trace**
- White space is a space, a tab, a carriage return or a form feed. A carriage return before a
  comment's `#` isn't in the comment.
- Names have to be UTF-8, and control characters in them are printed as U+FFFD.
- An access of no bytes is checked, and then isn't counted.
- An access that's outside its block is refused for that, even if it also passes the limit on large
  accesses.
- A trace is refused if its blocks' sizes and alignments add up to more than 2^62 bytes, or
  their alignments alone to more than 3 * 2^60.
- With `--real-addresses`, a name that begins with `0X` is refused. Two spellings of one address are
  two names, and their blocks can't be live together. If an alloc has several of the mistakes that
  README.md lists for that option, the first of them is reported.

**The findings**
- An access that spans several lines can change the owner of each.
- Freeing a block doesn't release its lines.
- The report lists the ten worst labels and fights. Ties go to what came first in the trace, and
  then to the lower line. A fight's threads are those of its first change.

**The search**
- A label is only tried if it's blamed for placement: with no fixes, after some, or once the labels
  that were tried in vain are padded. So a recommended label may not be among those listed as
  blamed, and "Not tried" can count such a label too.
- Between plans that leave the same changes, the one with fewer fixes wins, and then the smaller.

**With `--min-saving`**
- A recommendation that needs smaller ones keeps the fewest that are enough for it. Of several such
  choices, the one that saves most wins, and then the cheapest. With over ten to choose from, it may
  keep more than the fewest, but none that could be dropped by itself.
- If one that saved enough needs no others, and its own first rows come to help alone, it's split
  only where each part saves the minimum.
- One that saved too little is split if its first rows come to help alone. If it no longer helps or
  fits, it's left out, unless it does with those after it, and adds at least the minimum to what
  they save alone. Then they're shown as one recommendation.
- Of single remedies that save as much for as many bytes, the label that was tried first wins, and
  then padding, and then one pool.
