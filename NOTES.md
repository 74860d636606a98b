# Notes

## Open questions about the spec
None.

## Rules that must always hold
The first five cover every edit, including a swap and a move.
1. Undoing an edit gives me back exactly the rows that I had, with their lengths and their number.
2. An item is never divided, and one that straddles an edge is included or excluded by the same
   policy in every row.
3. Filler is added only where real content follows it in the row.
4. None of my content is lost or doubled: it's either still in the rows or in the removed block.
5. An undo that no longer fits my rows is refused, and changes nothing. It doesn't fit if what it would
   replace or the 16 items on either side have changed. A group is one undo, so that holds whichever of
   its inverses is refused.
6. Under include, an overwrite or a slide leaves all my other content in its columns: whatever it
   doesn't slide or remove.
7. Under exclude, such content moves only if its column has been taken, and only as far as the first
   free one.
8. Under either policy, a swap or a move keeps all my content, and whatever takes no part stays in its
   columns.
9. Whatever takes part lands where it aimed, unless I'm told of its row. A refused swap changes nothing.
10. If I join the inverses of edits that I made one after another, the group gives me back exactly the
    rows that I had before the first.
11. Its redo gives me back exactly the rows that I had after the last.
12. After a cut, content on its right has moved left by the cut's width, unless that column is taken.
    Then it's in the first free one.

## Other rules
- A slide overwrites what it lands on.
- An item that equals the filler isn't content.
- A long rest, which equals the filler but is wider, is used up whole if a push, a swap or a move lands
  on part of it. The columns that are left are padded, so the next note stays on the beat. That goes for
  an excluded one on the right edge too. An excluded one on the left edge is kept, and what arrives
  starts after it.
- So is a long rest after a cut, if any of its new columns is taken or would be left of column 0. One
  that starts left of the cut is kept.
- That rest on the left edge is kept even if a swap has no room without its columns, and then the swap
  is refused.
- Filler that carries an item of no width is kept even if that item is filler too. A push goes on past
  both.
- In a swap or a move, filler that carries only filler of no width goes along, or stands in the way,
  wherever content follows it. Elsewhere rule 3 comes first: nothing is padded up to it, and no filler
  goes to the end of another row. On its own, it never gets a row changed or reported.
- Filler that an edit leaves at a row's end isn't trimmed.
- Inserting a cut block where it was needn't restore rows with straddling items. Only the inverse is
  exact.
- A hand-built strip that's clear of its block covers the columns between the two.
- An undo notices only changes that `==` can see, and takes any two items that hold a NaN for the same.
- Sizes have no limit.
- In a block of the largest width, a hand-built strip with no items still ends at its offset.
- A moved or swapped rectangle of that width reaches a row's end even if that's more than 2^56 columns
  away, but the left one of a pair stops at the right one.
- A rectangle of no width selects nothing, even in the middle of a wide item.
- A slide to the place where the block already is changes nothing.
- An item is written even over an equal one, so an inverse may list a row that looks unchanged.
- Only an undo removes rows. A cut that empties a row leaves it there.
- A removed block has its rectangle's width and height, but strips only for the rows that existed.
- Filler that a swap or a move lands on left of its rectangles is used up even at a row's end, since
  the content that arrives follows it.
- Content that's swapped into the middle of an excluded item goes after it.
- Two rectangles of no height share no row, so they can be swapped if they're equally wide.
