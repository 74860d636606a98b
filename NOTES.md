# Notes

## Open questions about the spec
None.

## Rules that must always hold
An edit is a cut, an erase, an insert, an overwrite, a slide, a swap or a move. A group of the inverses
of edits that I made one after another counts as one undo.
1. An undo gives me back exactly the rows that I had before its first edit, with their lengths and their
   number. Its redo gives me back exactly those that I had after its last.
2. An undo that no longer fits my rows is refused, and changes nothing, whichever of a group's inverses
   is the one that doesn't fit. It doesn't fit if what it would replace or the 16 items on either side
   have changed.
3. An item is never divided, and one that straddles an edge is included or excluded by the same policy
   in every row.
4. Filler is added only where real content follows it in the row.
5. None of my content is lost or doubled: it's either still in the rows or in the removed block.
6. A cut moves the content on its right left by the cut's width. An overwrite or a slide leaves the
   content that it doesn't slide or remove in its columns. The only exception is under exclude, where an
   item whose column has been taken goes in the first free one.
7. Under either policy, a swap or a move keeps all my content, and whatever takes no part stays in its
   columns. Whatever takes part lands where it aimed, unless I'm told of its row. A refused swap changes
   nothing.

## Other rules
- A long rest equals the filler but is wider. It's used up whole if a push, a swap or a move lands on
  part of it, even as an excluded item on the right edge, or if a cut would move part of it to a column
  that's taken or left of column 0. The columns that are left are padded, so the next note stays on the
  beat. But an excluded one on the left edge is kept, and what arrives starts after it, even if a swap
  then has no room and is refused.
- A slide is one step, so no padding is added where the block was unless content lies between there and
  where it lands. A long rest between them can therefore move left into the gap, which it wouldn't do
  after an erase and an overwrite.
- Filler that carries an item of no width is kept even if that item is filler too, and a push goes on
  past both. In a swap or a move, filler that carries only filler goes along, or stands in the way,
  wherever content follows it. Elsewhere rule 4 comes first: nothing is padded up to it, and no filler
  goes to the end of another row. On its own, it never gets a row changed or reported.
- Inserting a cut block where it was needn't restore rows with straddling items. Only the inverse is
  exact.
- A hand-built strip that's clear of its block covers the columns between the two.
- In a block of the largest width, a hand-built strip with no items still ends at its offset.
- A moved or swapped rectangle of the largest width reaches a row's end even if that's more than 2^56
  columns away, but the left one of a pair stops at the right one.
- A rectangle of no width selects nothing, even in the middle of a wide item.
- A slide to the place where the block already is changes nothing.
- An item is written even over an equal one, so an inverse may list a row that looks unchanged.
- Filler that a swap or a move lands on left of its rectangles is used up even at a row's end, since
  the content that arrives follows it.
- Content that's swapped into the middle of an excluded item goes after it.
- Two rectangles of no height share no row, so they can be swapped if they're equally wide.
