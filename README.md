# ragged
This is a Stet package for editing by columns, as in a text editor or a step sequencer. You keep rows of
items, such as letters or notes, and it cuts, pastes, slides and swaps rectangular blocks of them.

The rows needn't be equally long. A rectangle may reach past a row's end or below the last row, and the
package pads with a filler item only where it has to. An item may be several columns wide, and is never
divided. Every edit returns its inverse, which undoes it exactly.

## Cut a column, paste it, and undo both
In your program's folder, run `stet add DIR you/ragged`, where DIR is this package's folder. Then put
this in your main file, and run it with `stet run`. Rows and columns count from 0.
```stet
import you/ragged { Position, Rect }
import you/ragged/text_rows

fn main() {
  editor = text_rows.editor(:include)
  var rows = text_rows.from_lines(["a12z", "b", "c日"])

  // Cut columns 1 and 2 of all three rows.
  cut = editor.cut(edit rows, Rect { top: 0, left: 1, height: 3, width: 2 })
  Console.print(text_rows.to_lines(rows).join("|"))  // az|b|c

  // Paste them at column 4, which is past the end of every row.
  undo_paste = editor.insert(edit rows, Position { row: 0, column: 4 }, cut.removed)
  Console.print(text_rows.to_lines(rows).join("|"))  // az  12|b|c   日

  // Undo the latest edit first.
  _ = undo_paste.apply(edit rows)
  _ = cut.inverse.apply(edit rows)
  Console.print(text_rows.to_lines(rows).join("|"))  // a12z|b|c日
}
```
`text_rows` makes an item of each grapheme, which is what a person sees as one character, and gives it
the width that it has in a terminal. So `日` takes up two columns. The filler is a space, and the row `b`
gets none, since nothing was pasted there. Before you edit real files, read
[Cautions about text](#cautions-about-text).

The editor's policy settles a wide item that's only partly inside a rectangle. `:include` takes all of
it, and `:exclude` leaves all of it.

## The edits
| An editor's method | What it does |
|-|-|
| `copy_block(rows, area)` | Returns the block that's in a rectangle. |
| `block_of(rows)` | Makes a block to paste from your own rows. |
| `cut(edit rows, area)` | Removes the block, and moves the rest of each row left by its width. |
| `erase(edit rows, area)` | Removes the block, and leaves other content in its columns. |
| `insert(edit rows, at, block)` | Moves the rest of each row right, and puts the block in the gap. |
| `overwrite(edit rows, at, block)` | Replaces what's under the block, even where the block is blank. |
| `slide(edit rows, area, to)` | Erases the block and overwrites with it at `to`, in any direction. |
| `swap(edit rows, a, b)` | Exchanges what's in two rectangles, side by side or in different rows. |
| `move(edit rows, area, column)` | Moves the block sideways, and shifts what it passes the other way. |

An edit returns a `Change`, with the `removed` block and the `inverse`. For a slide, `removed` is what
the block landed on. `insert` removes nothing, so it returns just the inverse. `swap` and `move` remove
nothing either, and return a `Reorder`, with the `inverse` and the `missed_rows`.

`inverse.apply(edit rows)` undoes the edit, and returns the redo. It fails with `StaleEdit`, and changes
nothing, if it finds that the rows have changed since.

## Using your own items
Keep your rows in a `List<List<T>>`, for any T that can be copied and compared. Give the editor a
filler, a function that measures an item, and a policy. Any item that doesn't equal the filler is called
content.
```stet
import you/ragged { Editor, Position, Rect }

type Sound = rest | note(Size)

fn steps(sound: Sound) -> Size { if sound is :note(length) { length } else { 1 } }

fn main() {
  editor = Editor<Sound>.new(:rest, steps, :exclude)
  var tracks: List<List<Sound>> = [[:note(2)], [:note(3)]]

  first_beat = Rect { top: 0, left: 0, height: 2, width: 2 }
  _ = editor.slide(edit tracks, first_beat, Position { row: 0, column: 2 })
  Console.print("{tracks}")  // [[rest, rest, note(2)], [note(3)]]
}
```
The filler has to be one column wide. It also has to equal itself, so NaN is refused. For "no value",
use an optional and `none`. demo/main.stet has longer examples, with text and with notes.

## What's proved, and what's only tested
An edit here is any call in the table above that takes `edit rows`. The proofs are for rows of Int, with
any widths. Text and other kinds of item run the same code, but aren't covered. Nor do the proofs rule
out a panic, or running out of memory.
- **An undo is exact.** It's accepted by the rows that its edit left, restores every row and the number
  of rows, and can be redone. The same holds for a group that undoes a series of edits.
- **A stale undo is refused.** That happens if the number of rows, the length of a row that it writes,
  what it would replace or the 16 items on either side have changed, and then it changes nothing. A
  group does what its inverses would do one at a time, or else changes nothing.
- **No content is lost or doubled.** Each item of it is in the rows or in the removed block.
- **The policy is the same in every row.** An edit takes out just the content that the policy selects,
  keeps the rest in order, and leaves other rows alone. A copy, a cut, an erase or an overwrite returns
  just the selected items, with their offsets.
- **No row is padded after its last content.** No row is dropped, and the last one that's added isn't
  empty.
- **A cut, an erase, an overwrite or a slide leaves each item of content in the right column.** The
  fine points below say which that is when there's too little room.
- **A swap or a move leaves the content that takes no part in its columns.** It reports exactly the rows
  where some content missed the column that it aimed for. A swap that fails changes nothing, and a
  side-by-side swap never fails.

These are only tested:
- An insert puts items in the right columns. The proofs allow any amount of filler before an item in the
  rows that it touches.
- The strips of a slide's removed block have the right offsets.
- In a swap or a move, content misses its aim only when it must, and then goes to the right column.
  `NoRoom` comes only when there's no room, and gives the right row.
- A swap or a move keeps the right filler, and leaves a row alone if its content doesn't move.
- An undo is still accepted after a change that's more than 16 items away.
- Redoing a group returns the first undo again, and a group's time doesn't grow with your other rows.
- `text_rows` works as described, and so do items whose `==` is unusual, such as floats, or a long rest
  that equals the filler.

The tests compare every edit with a slow model, on generated rows and on every short row of a few kinds
of item. The claims are on the functions and in proved.stet, and `stet prove --list-claims` lists
them.

## Fine points
In the examples from here on, a dot is the filler, `日` is two columns wide, and `→` is a tab.

### Cautions about text
**Strip line endings and any byte order mark before `from_lines`.** They'd count as content, and be
moved with it. If you insert `#` at column 0 of a line that starts with a mark, the mark ends up unseen
after the `#`.

**Keep the rows themselves for as long as you keep their undos,** and not lines made from them. An edit
can leave two items side by side that `to_lines` and then `from_lines` make into one, as cutting the
space out of `क् ष` does. The undo refuses such rows, though their text is just as the edit left it.

**Expand tabs to spaces to keep to a terminal's columns.** Expand each up to its next tab stop before
you call `from_lines`, even in indentation and in text that you paste. The package gives every tab the
same width, `tab_width`, which is 8 by default. That matches a terminal only if its tab stops are that
far apart and the tab starts on one, and an edit can move it off one. If you insert `//` at column 0 of
`→foo`, a terminal still shows `foo` at column 8, but the package has it at 10. So a copy of columns 8
to 10 under `:include` gives `→f`.

**Under `:exclude`, typing into a wide item one letter at a time comes out backward,** since each letter
goes just after that item. In `→b`, inserting `X` at column 4, `Y` at 5 and `Z` at 6 gives `→ZYXb`.
Instead, for each new letter, undo the last insert, and insert the whole word again at the column where
it began. Inserting `X`, then `XY` and then `XYZ` at column 4 that way gives `→XYZb`.

### Undoing
Undo the latest edit first. An undo fails with `StaleEdit` if the number of rows has changed, or if it
would drop a row that's been written to. In each row that it changes, it also checks the row's length,
the items that it would replace, and the 16 items on either side of them, or as many as there are. It
never loses an item from any other row. A redo checks the same.

An undo doesn't hold whole rows, so it doesn't notice a change that's more than 16 items away. If you
swap two rows that are alike that far, it still puts their text back in the wrong ones. Nor does it
notice a change that `==` can't see, and it takes any two items that hold a NaN for the same. So if
you've replaced an item with an equal one, the undo goes ahead and removes it.

`inverse.splices` says which rows were written and where, for redrawing. To drag a block, undo the last
slide and slide again from the start, so that what it passes over comes back.

### Undoing several edits in one step
Typing over a column selection is a cut and then an insert. Join their inverses into an `EditGroup`, and
your user can undo and redo them as one action.
```stet
import you/ragged { EditGroup, Position, Rect }
import you/ragged/text_rows

fn main() {
  editor = text_rows.editor(:include)
  var rows = text_rows.from_lines(["ab12z", "c", "de34"])
  typed = editor.block_of(text_rows.from_lines(["X", "X", "X"]))

  cut = editor.cut(edit rows, Rect { top: 0, left: 2, height: 3, width: 2 })
  undo_insert = editor.insert(edit rows, Position { row: 0, column: 2 }, typed)
  undo = EditGroup.of([cut.inverse, undo_insert])
  Console.print("{undo.written_rows()}")  // [0, 1, 2]

  redo = undo.apply(edit rows)
  Console.print(text_rows.to_lines(rows).join("|"))  // ab12z|c|de34
  _ = redo.apply(edit rows)
  Console.print(text_rows.to_lines(rows).join("|"))  // abXz|c X|deX
}
```
| Call | What it does |
|-|-|
| `EditGroup.of(inverses)` | Joins inverses, given in the order that you made their edits. |
| `group.push(inverse)` | Joins the inverse of a later edit. |
| `group.append(later)` | Joins a later group, which stands for its inverses. |
| `group.apply(edit rows)` | Applies the inverses, latest first, and returns the group that redoes them all. Applying that returns the undo again. |
| `group.written_rows()` | Lists the rows in any inverse's `splices`, in ascending order, each once, for redrawing. |

Any inverse can be joined, whichever editor or policy made it, and `group.inverses` lists them. A group
of none changes nothing, on any rows. An empty row that's only added or dropped isn't listed as written,
so to redraw, watch the number of rows too.

Each inverse is checked when its turn comes, as it would be alone. If any is refused, the group fails
with `StaleEdit` and changes nothing, since it puts back what it had already undone.

A group takes about as long as its inverses do one at a time, however many other rows you have. One
that's refused can take twice that.

### Blocks
A copied or removed block has its rectangle's width and height, but a strip only for each row that
existed. A strip holds that row's items, and their offset from the block's left edge. `block_of` keeps
each of your rows as it is, at offset 0, and is as wide as the widest.

### Wide items
An item is never divided. Under `:include` a rectangle selects the items that overlap it, and under
`:exclude` those that are wholly inside it. The editor's field `straddle` holds the policy, and this is
what it does to an item that crosses an edge.

| | `:include` | `:exclude` |
|-|-|-|
| Copying, cutting, erasing or sliding | It's taken whole, and hangs over the block's edge. | It stays. After a cut, what follows moves left as far as it can, up to the cut's width. |
| Inserting in its middle | That row of the block goes before it. | That row of the block goes after it. |
| Overwriting or landing on part of it | It's removed whole. | It's kept, and if the pasted items don't fit beside it, they push what's in their way right. |

Each row of a block keeps its offset, so the rows still line up when they're pasted. For items that
hang over, `insert` widens the gap in every row, while `overwrite` and `slide` cover more of just their
own row. Anything whose column is taken goes in the first free one.

An item of no width, such as an accent, goes with the item before it, or at the start of a row with
the one after it.

### Filler
Filler is added only where content follows it in the row. Filler that's already outside the rectangle is
never trimmed, even at a row's end, though a push, a cut, a swap or a move may use it up.

Rows are added at the bottom only down to the last one that gets content. Only an undo removes rows, so
a cut that empties a row leaves it there.

### When an edit is short of room
**Content that would land left of column 0 overwrites.** That row of the block moves right as a whole,
until its content starts at column 0. It covers all the columns that it takes up there, as well as the
block's own. The policy settles what's in them, and what it takes goes in the removed block. The
block's other rows don't move, and the removed block still has the block's width and height. So if you
copy columns 1 and 2 of `日p` under `:include`, and overwrite `abcd.e` at column 0, you get `日pd.e`.

**A push uses up filler.** Under `:exclude`, the pasted row starts after an excluded item on its left
edge, with its own spacing intact. Each item of content to its right keeps its column if that's still
free, and otherwise goes in the first free one after the item before it. Filler that's landed on is
used up. It isn't in the removed block, and the inverse brings it back. So overwriting `日ab..c.d` with
`XY` at column 1 gives `日XYb.c.d`. Two kinds of filler are never used up, and move along: filler that
no content follows in the new row, and filler that carries an item of no width.

**So does a cut.** Each item of content after the selected items moves left by the rectangle's width, if
that column is free. Under `:exclude` it may not be, and then the item goes in the first free one after
the item before it. Filler whose new column is taken is used up, with the same two exceptions. So cutting
column 0 of `abcdZ` and `日..Z` gives `bcdZ` and `日.Z`, and the Zs still line up.

### Swapping and moving
These reorder a table's columns or a song's bars in one edit. They keep all your content, and whatever
takes no part stays in its columns.
```stet
import you/ragged { Rect }
import you/ragged/text_rows

fn main() {
  editor = text_rows.editor(:include)
  var rows = text_rows.from_lines(["abcdefg", "日本語x"])

  moved = editor.move(edit rows, Rect { top: 0, left: 1, height: 2, width: 2 }, 3)
  Console.print(text_rows.to_lines(rows).join("|"))  // adebcfg|語日本x
  Console.print("{moved.missed_rows}")  // [1]
  _ = moved.inverse.apply(edit rows)

  corner = Rect { top: 0, left: 0, height: 1, width: 2 }
  _ = editor.swap(edit rows, corner, Rect { ..corner, top: 1, left: 4 })
  Console.print(text_rows.to_lines(rows).join("|"))  // 語cdefg|日本abx
}
```
A swap takes its rectangles in either order.
- **Side by side,** they have the same top and height and any widths, and one ends at or before the
  other's left edge. What the policy selects between their outer edges takes part. The right one's items
  shift so that it starts where the left one started, and the left one's so that it ends where the right
  one ended. The rest go between them, shifted by the right width minus the left. An item that both
  select belongs to the left.
- **In different rows,** they have the same width and height, and share no row. What each selects goes
  to the same offsets in the other.
- Any other pair fails with `UnswappablePair`.

A move puts the rectangle's left edge at `column`. It's a swap with a rectangle of no width at the far
side of the columns that it passes, and it never fails.

That gives each item a column to aim for, which wide items can make it miss. From left to right, each
goes there, or else in the first column after the content before it, and never left of column 0. If the
last would run into or past content that takes no part, it backs left just far enough, and so does each
one in its way. `missed_rows` lists the rows where some content missed its aim, in ascending order. Side
by side, everything fits. In different rows it may not, and then the swap fails with `NoRoom`, whose
`row` is the topmost such row. A swap that fails changes nothing.

Filler that carries an item of no width goes with it. Other selected filler is dropped, and gaps are
padded only before content. Filler that isn't selected is used up if it's landed on or passed, though
filler that no content follows moves along. A row in which no content arrives, leaves or changes column
is left exactly as it was, even if it's in `missed_rows`.

### To the end of every row
To reach the end of every row, use the largest width, `1 << 56`. For an insert, a block of exactly that
width ends where its longest row ends, counting offsets and filler. For a move or a side-by-side swap,
so does a rectangle, by the rows that it covers. If no row reaches past its left edge, it has no width.
So if you cut `abc` and `de` from column 1, and insert that block at column 0, you get `bca` and `e.d`,
where a dot is the filler. Everything else goes by the full width: the other edits, the width of a
copied or removed block, and which pairs can be swapped.

### Time and memory
The package sets no limit on sizes. An edit's time grows with the lengths of the rows that it touches,
which bench/main.stet measures.

Padding is stored as items, so putting content a billion columns out takes a billion items of memory. So
does putting it a billion rows down, or inserting a block that wide before content, even a blank one, or
moving or swapping such a rectangle past content. Only a width of exactly `1 << 56` ends with its rows.
