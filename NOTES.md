# Notes

## Open questions about the spec
With `--min-saving`, a recommendation keeps the smaller ones that it *needs*. I take that to mean
that it has to save the minimum itself, on top of them. So if it would save 2 after one that saves
3, they aren't shown as 5, and it keeps whichever give it back its own saving. Should 5 be enough?

## Rules that must always hold
1. A conflict over the same bytes is counted separately, and is never blamed on placement.
2. Every recommendation lowers the ownership changes in a full replay.
3. The recommended set never costs more extra bytes than my budget, including alignment.
4. The benefit and the cost that I'm shown are the ones that a replay and a layout measure.
5. No two live blocks overlap in the heap, and each is aligned as it asked to be.
6. A trace with a mistake in it is refused, with the line's number, and gets no advice.
7. A trace whose large accesses pass the limit is refused at the line that passes it, from a file or
   a pipe, before any replay.
8. The changes that I'm told remain are those of the recommended fixes.
9. With `--real-addresses`, a block whose label has no remedy is at its recorded address in every
   layout that's measured, and never shares a line with a moved block.
10. No recommendation that I'm shown saves fewer changes than my minimum.
11. Without `--min-saving`, or with a minimum of 1, no recommendation is left out, and no time is
    spent on that.
12. A recommendation that saves my minimum is never lost for want of a smaller one.
13. I'm never told that none was found when one remedy for a tried label would save my minimum
    within my budget.

## Other rules
- A block of no bytes still takes one. An access of no bytes is checked, and then isn't counted.
- An access that's outside its block is refused for that, even if it also passes the limit on large
  accesses.
- An access that spans several lines can change the owner of each.
- Freeing a block doesn't release its lines. When a cause is judged, blocks that begin at the same
  address count as one block, and no others do. A reused byte is the same byte, whichever blocks it
  was in.
- A label is only tried if it's blamed for placement: with no fixes, after some, or once the labels
  that were tried in vain are padded. So a recommended label may not be among those listed as
  blamed, and "Not tried" can count such a label too.
- An untouched block of any size, or a few blocks that are freed early, at most double the time of
  the server trace's run. README.md has the figures, and the cases that take longer.
- With a large buffer that threads share, eight labels take at most twice as long as one. README.md
  has the case that takes longer.
- A benefit is the fall in all ownership changes, whatever their causes.
- Between plans that leave the same changes, the one with fewer fixes wins, and then the smaller.
- A recommendation that saves less than `--min-saving` is left out, wherever it comes, unless a
  later one needs it. Exactly the minimum is enough, and one with `with` rows is judged as a whole.
- One that saved enough without the option keeps the fewest smaller ones that are enough for it. Of
  several such choices, the one that saves most wins, and then the cheapest. With over ten to choose
  from, it may keep more than the fewest, but none that could be dropped by itself.
- If its own first rows come to help alone, it's split only where each part saves the minimum.
- One that saved too little is split if its first rows come to help alone. If it no longer helps or
  fits, it's left out, unless it does with those after it, and adds at least the minimum to what
  they save alone. Then they're shown as one recommendation.
- Of single remedies that save as much for as many bytes, the label that was tried first wins, and
  then padding, and then one pool.
- The minimum changes neither the findings, the labels that are tried nor the "Not tried" line.
- A cost can be negative, if moving blocks closes gaps, lets slots be reused or gives lines back.
- The report lists the ten worst labels and fights. Ties go to what came first in the trace, and
  then to the lower line. A fight's threads are those of its first change.
- White space is a space, a tab, a carriage return or a form feed. A carriage return before a
  comment's `#` isn't in the comment.
- Names have to be UTF-8, and control characters in them are printed as U+FFFD.
- A trace is refused if its blocks' sizes and alignments add up to more than 2^62 bytes, or
  their alignments alone to more than 3 * 2^60.
- With `--real-addresses`, an alloc is refused if its name isn't `0x` and 1 to 16 hexadecimal
  digits, if that address isn't a multiple of its alignment, if the block ends past 2^57, or if it
  shares a byte with a live block. If several of those apply, the first is reported.
- An address's digits can be in either case, but a name that begins with `0X` is refused. A block of
  no bytes takes one, so it's refused at 2^57.
- Two blocks get a row for each line that they fight over, with that line's changes.
- Two spellings of one address are two names, and their blocks can't be live together.
- The moved blocks are laid out in a new heap, as if the trace had no others, and are aligned from
  its start. The heap's size is that heap's, plus every line that an unmoved block ever covers.
