// Each edit, on rows that are written as text. These also check that its inverse restores them.
import ragged { Block, Position, Rect, Reorder, RowIndex, Straddle, Strip }
import ./notation { editor, parse, show, undone }

// Returns the rows that are left and the removed block.
pub fn cut(text: Str, area: Rect, straddle: Straddle = :include) -> (Text, Text) {
  var rows = parse(text)
  change = editor(straddle).cut(edit rows, area)
  expect undone(rows, change.inverse) == text
  (show(rows), show(change.removed.rows()))
}

pub fn erase(text: Str, area: Rect, straddle: Straddle = :include) -> (Text, Text) {
  var rows = parse(text)
  change = editor(straddle).erase(edit rows, area)
  expect undone(rows, change.inverse) == text
  (show(rows), show(change.removed.rows()))
}

pub fn insert(text: Str, to: Position, pasted: Block<Char>, straddle: Straddle = :include) -> Text {
  var rows = parse(text)
  inverse = editor(straddle).insert(edit rows, to, pasted)
  expect undone(rows, inverse) == text
  show(rows)
}

// Returns the new rows and the removed strips, and checks the removed block's size.
pub fn overwrite(
  text: Str,
  to: Position,
  pasted: Block<Char>,
  straddle: Straddle = :include,
) -> (Text, List<Strip<Char>>) {
  var rows = parse(text)
  change = editor(straddle).overwrite(edit rows, to, pasted)
  expect undone(rows, change.inverse) == text
  expect (change.removed.width, change.removed.height) == (pasted.width, pasted.height)
  (show(rows), change.removed.strips)
}

// Returns the new rows and the removed block.
pub fn slide(text: Str, area: Rect, to: Position, straddle: Straddle = :include) -> (Text, Text) {
  var rows = parse(text)
  change = editor(straddle).slide(edit rows, area, to)
  expect undone(rows, change.inverse) == text
  (show(rows), show(change.removed.rows()))
}

pub fn moved(text: Str, area: Rect, column: Size, straddle: Straddle) -> (Text, List<RowIndex>) {
  var rows = parse(text)
  reorder = editor(straddle).move(edit rows, area, column)
  outcome(text, rows, reorder)
}

// Tries the rectangles in both orders.
pub fn swapped(text: Str, a: Rect, b: Rect, straddle: Straddle) -> (Text, List<RowIndex>) {
  var rows = parse(text), other_rows = parse(text)
  reorder = editor(straddle).swap(edit rows, a, b)
  other_reorder = editor(straddle).swap(edit other_rows, b, a)
  expect outcome(text, other_rows, other_reorder) == outcome(text, rows, reorder)
  outcome(text, rows, reorder)
}

// Returns the new rows and those that were reported, and checks the inverse.
pub fn outcome(
  text: Str,
  take rows: List<List<Char>>,
  reorder: Reorder<Char>,
) -> (Text, List<RowIndex>) {
  edited = show(rows)
  _ = reorder.inverse.apply(edit rows)
  expect rows == parse(text)
  (edited, reorder.missed_rows)
}
