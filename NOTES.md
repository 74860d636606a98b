# Notes

## Open questions about the spec
- **What does a slide do to the items where it lands?** Here it overwrites them and returns them as
  the removed block. It doesn't push them along or swap places with them.
- **Is an item that equals the filler "real content"?** Here it isn't, whoever put it there. So a
  block's trailing spaces aren't pasted at the end of a row.
- **Should an edit trim filler that it leaves at the end of a row?** Here it doesn't, since that
  filler is outside the rectangle. Cutting `b` from `a b` leaves the space, and sliding a block
  past a row's end and back leaves the padding.
- **What if an excluded item is in the way of a paste?** Here the pasted items start after one on
  their left edge, and push one on their right edge along. They push the rest of the row too, filler
  and all, if they must. That row loses its alignment, but no item is lost.
- **What if an item that hangs over a block would land left of column 0?** Here it starts at column 0,
  so even an overwrite or a slide pushes other content right. It could overwrite that content instead.
- **Should inserting a cut block where it was put the rows back?** Here it needn't if an item straddled
  an edge. Cutting columns 1 and 2 of `abcde` and `日cde` under `:exclude`, and inserting them again,
  gives `abcde` and `日 cde`. Only the inverse is exact.
- **What does a hand-built strip overwrite if its offset puts it clear of its block?** Here it covers
  the columns between the two as well, and what was there goes in the removed block.
- **Should an undo notice a change that `==` can't see?** Here it doesn't, and it takes any two items
  that hold a NaN for the same. The undo goes ahead, and its redo keeps the changed item. To refuse it,
  the user would have to supply an exact comparison.

## Rules that must always hold
1. Undoing an edit gives me back exactly the rows that I had, with their lengths and their number.
2. An item is never divided, and one that straddles an edge is included or excluded by the same
   policy in every row.
3. Filler is added only where real content follows it in the row.
4. None of my content is lost or doubled: it's either still in the rows or in the removed block.
5. An undo that no longer fits my rows is refused, and changes nothing.

## Other rules
- A rectangle of no width selects nothing, even in the middle of a wide item.
- A slide to the place where the block already is changes nothing.
- An item is written even over an equal one, so an inverse may list a row that looks unchanged.
- Only an undo removes rows. A cut that empties a row leaves it there.
- A removed block has its rectangle's width and height, but strips only for the rows that existed.
