# Notes

## Open questions about the spec
Both are about items that equal the filler but have another width, such as a long rest.
- **Does a push use up a long rest that it lands on only in part?** Here it uses up all of it, and pads
  the columns that are left, so the next note stays on the beat. That goes for one on the paste's right
  edge too, though it's an excluded item. One on the left edge is kept, and the paste starts after it.
- **Is filler kept if the item of no width that it carries is filler too?** Here both are kept, so a
  push goes on past them.

## Rules that must always hold
1. Undoing an edit gives me back exactly the rows that I had, with their lengths and their number.
2. An item is never divided, and one that straddles an edge is included or excluded by the same
   policy in every row.
3. Filler is added only where real content follows it in the row.
4. None of my content is lost or doubled: it's either still in the rows or in the removed block.
5. An undo that no longer fits my rows is refused, and changes nothing.
6. Under include, an overwrite or a slide leaves all my other content in its columns: whatever it
   doesn't slide or remove.
7. Under exclude, such content moves only if its column has been taken, and only as far as the first
   free one.

## Other rules
- A slide overwrites what it lands on.
- An item that equals the filler isn't content.
- Filler that an edit leaves at a row's end isn't trimmed.
- Inserting a cut block where it was needn't restore rows with straddling items. Only the inverse is
  exact.
- A hand-built strip that's clear of its block covers the columns between the two.
- An undo notices only changes that `==` can see, and takes any two items that hold a NaN for the same.
- Sizes have no limit.
- A rectangle of no width selects nothing, even in the middle of a wide item.
- A slide to the place where the block already is changes nothing.
- An item is written even over an equal one, so an inverse may list a row that looks unchanged.
- Only an undo removes rows. A cut that empties a row leaves it there.
- A removed block has its rectangle's width and height, but strips only for the rows that existed.
