# ragged
A Stet package for column editing, as in a text editor or a step sequencer. It cuts, inserts,
overwrites, slides, swaps and moves rectangular blocks in rows of unequal length, even past a row's end
or below the last row. Items may be several columns wide, and every edit returns its exact inverse.

Add it with `stet add DIR you/ragged`, where DIR is this folder.

## With text
```stet
import you/ragged { Position, Rect }
import you/ragged/text_rows

fn main() {
  editor = text_rows.editor(:include)
  var rows = text_rows.from_lines(["a12z", "b", "c日"])

  cut = editor.cut(edit rows, Rect { top: 0, left: 1, height: 3, width: 2 })
  undo_insert = editor.insert(edit rows, Position { row: 0, column: 4 }, cut.removed)
  Console.print(text_rows.to_lines(rows).join("|"))  // az  12|b|c   日

  _ = undo_insert.apply(edit rows)
  _ = cut.inverse.apply(edit rows)
  Console.print(text_rows.to_lines(rows).join("|"))  // a12z|b|c日
}
```
An item here is a grapheme, with its width in a terminal.

**A tab has a fixed width,** `tab_width`, which is 8 by default. That matches a terminal only if its tab
stops are that far apart and the tab starts on one, as in indentation that's all tabs. An edit can spoil
that by moving the tab. Here `→` is a tab. If you insert `//` at column 0 of `→foo`, a terminal still
shows `foo` at column 8, but the package has it at 10. So a copy of columns 8 to 10 under `:include`
gives `→f`. To keep to a terminal's columns, expand every tab to spaces, up to its next tab stop, before
you call `from_lines`. That goes for indentation too, and for text that you paste.

## With your own items
Keep your rows in a `List<List<T>>`, for any T that can be copied and compared. Give the editor a
filler that's one column wide, a function that measures an item, and a policy. The filler has to equal
itself, so NaN is refused. For "no value", use an optional and `none`.
```stet
import you/ragged { Editor, Position, Rect }

type Sound = rest | note(Size)

fn steps(sound: Sound) -> Size { if sound is :note(length) { length } else { 1 } }

fn main() {
  editor = Editor<Sound>.new(:rest, steps, :exclude)
  var tracks: List<List<Sound>> = [[:note(2)], [:note(3)]]

  first_beat = Rect { top: 0, left: 0, height: 2, width: 2 }
  _ = editor.slide(edit tracks, first_beat, Position { row: 0, column: 2 })
  Console.print("{tracks}")  // [[rest, rest, note(2)], [note(3)]]
}
```
demo/main.stet has a longer example of each kind.

## Operations
| An editor's method | What it does |
|-|-|
| `copy_block(rows, area)` | Returns the block that's in a rectangle. |
| `block_of(rows)` | Makes a block to paste from your own rows. |
| `cut(edit rows, area)` | Removes the block, and moves the rest of each row left by its width. |
| `erase(edit rows, area)` | Removes the block, and leaves other content in its columns. |
| `insert(edit rows, at, block)` | Moves the rest of each row right, and puts the block in the gap. |
| `overwrite(edit rows, at, block)` | Replaces what's under the block, even where the block is blank. |
| `slide(edit rows, area, to)` | Erases the block and overwrites with it at `to`, in any direction. |
| `swap(edit rows, a, b)` | Exchanges what's in two rectangles, side by side or in different rows. |
| `move(edit rows, area, column)` | Moves the block sideways, and shifts what it passes the other way. |

An edit returns a `Change`, with the `removed` block and the `inverse`. For a slide, `removed` is what
the block landed on. `insert` removes nothing, so it returns just the inverse. `swap` and `move` remove
nothing either, and return a `Reorder`, with the `inverse` and the `missed_rows`.

`inverse.apply(edit rows)` undoes the edit, and returns the redo. Undo the latest edit first. It fails
with `StaleEdit` if the number of rows has changed, or if it would drop a row that's been written to.
In each row that it changes, it also checks the row's length, the items that it would replace, and the
16 items on either side of them, or as many as there are. A redo checks the same.

An undo doesn't hold whole rows, so it doesn't notice a change that's more than 16 items away. If you
swap two rows that are alike that far, it still puts their text back in the wrong ones. Nor does it
notice a change that `==` can't see, and it takes any two items that hold a NaN for the same. So if
you've replaced an item with an equal one, the undo goes ahead and removes it.

`inverse.splices` says which rows were written and where, for redrawing. To drag a block, undo the last
slide and slide again from the start, so that what it passes over comes back.

To reach the end of every row, use the largest width, `1 << 56`. For an insert, a block of exactly that
width ends where its longest row ends, counting offsets and filler. For a move or a side-by-side swap,
so does a rectangle, by the rows that it covers. If no row reaches past its left edge, it has no width.
So if you cut `abc` and `de` from column 1, and insert that block at column 0, you get `bca` and `e.d`,
where a dot is the filler. Everything else goes by the full width: the other edits, the width of a
copied or removed block, and which pairs can be swapped.

An edit's time grows with the lengths of the rows that it touches, which bench/main.stet measures.
Padding is stored as items, so putting content a billion columns out takes a billion items of memory. So
does putting it a billion rows down, or inserting a block that wide before content, even a blank one, or
moving or swapping such a rectangle past content. Only a width of exactly `1 << 56` ends with its rows.

## Undoing several edits in one step
Typing over a column selection is a cut and then an insert. Join their inverses into an `EditGroup`, and
your user can undo and redo them as one action.
```stet
import you/ragged { EditGroup, Position, Rect }
import you/ragged/text_rows

fn main() {
  editor = text_rows.editor(:include)
  var rows = text_rows.from_lines(["ab12z", "c", "de34"])
  typed = editor.block_of(text_rows.from_lines(["X", "X", "X"]))

  cut = editor.cut(edit rows, Rect { top: 0, left: 2, height: 3, width: 2 })
  undo_insert = editor.insert(edit rows, Position { row: 0, column: 2 }, typed)
  undo = EditGroup.of([cut.inverse, undo_insert])
  Console.print("{undo.written_rows()}")  // [0, 1, 2]

  redo = undo.apply(edit rows)
  Console.print(text_rows.to_lines(rows).join("|"))  // ab12z|c|de34
  _ = redo.apply(edit rows)
  Console.print(text_rows.to_lines(rows).join("|"))  // abXz|c X|deX
}
```
| Call | What it does |
|-|-|
| `EditGroup.of(inverses)` | Joins inverses, given in the order that you made their edits. |
| `group.push(inverse)` | Joins the inverse of a later edit. |
| `group.append(later)` | Joins a later group, which stands for its inverses. |
| `group.apply(edit rows)` | Applies the inverses, latest first, and returns the group that redoes them all. Applying that returns the undo again. |
| `group.written_rows()` | Lists the rows in any inverse's `splices`, in ascending order, each once, for redrawing. |

Any inverse can be joined, whichever editor or policy made it, and `group.inverses` lists them. A group
of none changes nothing, on any rows. An empty row that's only added or dropped isn't listed as written.

Each inverse is checked when its turn comes, as it would be alone. If any is refused, the group fails
with `StaleEdit` and changes nothing, since it puts back what it had already undone.

A group takes about as long as its inverses do one at a time, however many other rows you have. One
that's refused can take twice that.

## Wide items
An item is never divided. The editor's policy, `straddle`, settles those that cross an edge.

| | `:include` | `:exclude` |
|-|-|-|
| Copying, cutting, erasing or sliding | It's taken whole, and hangs over the block's edge. | It stays. After a cut, what follows moves left as far as it can, up to the cut's width. |
| Inserting in its middle | That row of the block goes before it. | That row of the block goes after it. |
| Overwriting or landing on part of it | It's removed whole. | It's kept, and if the pasted items don't fit beside it, they push what's in their way right. |

Each row of a block keeps its offset, so the rows still line up when they're pasted. For items that
hang over, `insert` widens the gap in every row, while `overwrite` and `slide` cover more of just their
own row. Anything whose column is taken goes in the first free one.

**Under `:exclude`, typing into a wide item one letter at a time comes out backward,** since each letter
goes just after that item. In `→b`, where `→` is a tab, inserting `X` at column 4, `Y` at 5 and `Z` at 6
gives `→ZYXb`. Instead, for each new letter, undo the last insert, and insert the whole word again at the
column where it began. Inserting `X`, then `XY` and then `XYZ` at column 4 that way gives `→XYZb`.

An item of no width, such as an accent, goes with the item before it, or at the start of a row with
the one after it.

## When an edit is short of room
Here a dot is the filler, and `日` is two columns wide.

**Content that would land left of column 0 overwrites.** That row of the block moves right as a whole,
until its content starts at column 0. It covers all the columns that it takes up there, as well as the
block's own. The policy settles what's in them, and what it takes goes in the removed block. The
block's other rows don't move, and the removed block still has the block's width and height. So if you
copy columns 1 and 2 of `日p` under `:include`, and overwrite `abcd.e` at column 0, you get `日pd.e`.

**A push uses up filler.** Under `:exclude`, the pasted row starts after an excluded item on its left
edge, with its own spacing intact. Each item of content to its right keeps its column if that's still
free, and otherwise goes in the first free one after the item before it. Filler that's landed on is
used up. It isn't in the removed block, and the inverse brings it back. So overwriting `日ab..c.d` with
`XY` at column 1 gives `日XYb.c.d`. Two kinds of filler are never used up, and move along: filler that
no content follows in the new row, and filler that carries an item of no width.

**So does a cut.** Each item of content after the selected items moves left by the rectangle's width, if
that column is free. Under `:exclude` it may not be, and then the item goes in the first free one after
the item before it. Filler whose new column is taken is used up, with the same two exceptions. So cutting
column 0 of `abcdZ` and `日..Z` gives `bcdZ` and `日.Z`, and the Zs still line up.

## Swapping and moving
These reorder a table's columns or a song's bars in one edit. They keep all your content, and whatever
takes no part stays in its columns.
```stet
import you/ragged { Rect }
import you/ragged/text_rows

fn main() {
  editor = text_rows.editor(:include)
  var rows = text_rows.from_lines(["abcdefg", "日本語x"])

  moved = editor.move(edit rows, Rect { top: 0, left: 1, height: 2, width: 2 }, 3)
  Console.print(text_rows.to_lines(rows).join("|"))  // adebcfg|語日本x
  Console.print("{moved.missed_rows}")  // [1]
  _ = moved.inverse.apply(edit rows)

  corner = Rect { top: 0, left: 0, height: 1, width: 2 }
  _ = editor.swap(edit rows, corner, Rect { ..corner, top: 1, left: 4 })
  Console.print(text_rows.to_lines(rows).join("|"))  // 語cdefg|日本abx
}
```
A swap takes its rectangles in either order.
- **Side by side,** they have the same top and height and any widths, and one ends at or before the
  other's left edge. What the policy selects between their outer edges takes part. The right one's items
  shift so that it starts where the left one started, and the left one's so that it ends where the right
  one ended. The rest go between them, shifted by the right width minus the left. An item that both
  select belongs to the left.
- **In different rows,** they have the same width and height, and share no row. What each selects goes
  to the same offsets in the other.
- Any other pair fails with `UnswappablePair`.

A move puts the rectangle's left edge at `column`. It's a swap with a rectangle of no width at the far
side of the columns that it passes, and it never fails.

That gives each item a column to aim for, which wide items can make it miss. From left to right, each
goes there, or else in the first column after the content before it, and never left of column 0. If the
last would run into or past content that takes no part, it backs left just far enough, and so does each
one in its way. `missed_rows` lists the rows where some content missed its aim, in ascending order. Side
by side, everything fits. In different rows it may not, and then the swap fails with `NoRoom`, whose
`row` is the topmost such row. A swap that fails changes nothing.

Filler that carries an item of no width goes with it. Other selected filler is dropped, and gaps are
padded only before content. Filler that isn't selected is used up if it's landed on or passed, though
filler that no content follows moves along. A row in which no content arrives, leaves or changes column
is left exactly as it was, even if it's in `missed_rows`.

## Filler
Filler is added only where content follows it in the row, and content is any item that doesn't equal
the filler. Rows are added at the bottom only down to the last one that gets content. Filler that's
already outside the rectangle is never trimmed, though a push, a cut, a swap or a move may use it up.

## What's proved
An edit here is a cut, an erase, an insert, an overwrite, a slide, a swap or a move, with any rectangle
or block. The proofs are checked for rows of Int, with any widths. Text and other kinds of item run
the same code, but aren't covered by the proofs. Nor do the proofs rule out a panic, or running out of
memory.
- **Undo.** An edit's inverse is accepted by the rows that it left, and restores every row, its length
  and the number of rows. An undo can always be redone.
- **Stale undos.** An undo or a redo is refused if the number of rows, the length of a row that it
  changes, the items that it would replace or the 16 on either side of them have changed, and then it
  changes nothing. It never loses an item from any other row.
- **Undoing a group.** The group of any series of edits, by any editors, is accepted by the rows that
  the last one left, and restores those from before the first. Its redo restores the rows that it found.
- **Refused groups.** A group is accepted exactly if each inverse fits when its turn comes, latest first.
  Then it does what they would do one at a time. Otherwise it changes nothing.
- **Joining.** A group keeps every inverse, in order. `written_rows` is exactly the rows that they
  list, in ascending order, each once.
- **No content is lost or doubled.** Each item that isn't filler occurs as often in the new rows and
  the removed block as it did in the old rows and any pasted block.
- **The policy.** In every row, a rectangle selects exactly the items that overlap it under `:include`,
  and exactly those inside it under `:exclude`. Items of no width are selected with their neighbor.
  An overwrite or a slide selects from the block's columns, widened in each row to reach any content
  that hangs over. An insertion goes before an included item, and after an excluded one.
- **Each row.** An edit takes just the selected content out of a row, puts the content that arrives in
  its place, and keeps the rest in order. It leaves the items of other rows alone.
- **Columns after a cut or an erase.** Everything before the selected items stays as it is. Content
  after them keeps its columns in an erase. In a cut each item of it moves left by the rectangle's width,
  or if that column is taken, goes in the first free one after the item before it. Filler after the
  selected items is in its way only if it carries an item of no width.
- **Where an overwrite or a slide lands.** The pasted content keeps its own spacing, and starts at its
  own column, or else at column 0 or just after what's kept on its left.
- **What an overwrite or a slide pushes.** Content that isn't slid or removed keeps its columns, with
  one exception. Under `:exclude`, an item on the paste's right whose column has been taken goes in the
  first free one after the item before it. Filler is in its way only if it carries an item of no width.
- **Columns after a swap or a move.** Under either policy, content that takes no part keeps its columns.
  What takes part is in its new order. `missed_rows` lists exactly the rows where some of it missed the
  column that it aimed for, in ascending order. In a move or a side-by-side swap, those aims take a
  rectangle of the largest width to end with its longest row.
- **Refused swaps.** A swap that fails changes nothing. It fails with `UnswappablePair` exactly if its
  rectangles are neither kind of pair, and never fails if they're side by side.
- **The number of rows.** An edit drops no row, and the last one that it adds isn't empty.
- **The returned block.** A copied or removed block has its rectangle's width and height, and a strip
  for each row that existed. A strip holds exactly that row's selected items, and their offset from the
  block's left edge. A slide's is only proved to hold the content that was landed on and didn't slide
  away, in order.
- **Your own block.** `block_of` keeps each row as it is, at offset 0, and is as wide as the widest.
- **Filler.** No edit pads a row after its last content. If a row ends in filler, that's filler which it
  already had.

proved.stet has the laws. rules.stet, swap_rules.stet and proofs/places.stet define the words in the claims on
the editor's methods.

## What's only tested
- The columns that items end up in after an insert, and so where a block of the largest width ends. In
  the rows that it touches, the proofs allow any amount of filler before an item, even outside the
  rectangle.
- The offsets in a slide's removed block.
- When a swap fails with `NoRoom`, and which row that gives.
- When content misses its aim in a swap or a move, and where it goes then. The proofs allow any miss
  that's reported, even in a row with no wide items.
- Which filler a swap or a move keeps before a row's last content, and that a row whose content doesn't
  move is left exactly as it was.
- That an undo is still accepted after a change that's more than 16 items away.
- That the group that a redo returns equals the first undo, and how long a group takes.
- `text_rows`, and items such as floats, whose `==` is unusual. That includes what a push or a cut does
  to a long rest, which equals the filler but has another width.

The first two are compared with a slow model, on every short row and on generated series of edits.
Those paste blocks that were copied under either policy, returned by an earlier edit, made by
`block_of` or built by hand. Items that are equal without being the same are followed one by one
through generated edits. Swaps and moves have a slow model of their own, which is compared with them on
short and generated rows of such items, with long rests and filler of no width. Groups are compared with
walking their inverses by hand, on generated edits of such items, including series that leave an edit
out. test/many_rows.stet times 1,000 groups among 200,000 rows.
