// Laws about several calls. This file is only here for its proofs, and users can't import it.
import ./editor as lemmas { count_in_block, count_in_rows }
import ./groups { all_turn }
import ./ragged { Block, Edit, EditGroup, Editor, Position, Rect }

pub type Operation =
  | cut(Rect)
  | erase(Rect)
  | insert(Position, Block<Int>)
  | overwrite(Position, Block<Int>)
  | slide(Rect, Position)
  | move(Rect, Size)

fn perform(editor: Editor<Int>, edit rows: List<List<Int>>, operation: Operation) -> Edit<Int> {
  claim result.turns(rows, old rows)

  match operation {
    :cut(area) => editor.cut(edit rows, area).inverse
    :erase(area) => editor.erase(edit rows, area).inverse
    :insert(at, block) => editor.insert(edit rows, at, block)
    :overwrite(at, block) => editor.overwrite(edit rows, at, block).inverse
    :slide(area, to) => editor.slide(edit rows, area, to).inverse
    :move(area, column) => editor.move(edit rows, area, column).inverse
  }
}

// An operation's inverse is always accepted, and restores the rows exactly.
pub fn undo_restores(editor: Editor<Int>, edit rows: List<List<Int>>, operation: Operation) {
  claim succeeds and rows == old rows

  undo = perform(editor, edit rows, operation)
  _ = undo.apply(edit rows)
}

// The same holds for applying any edit, so an undo can be redone.
pub fn redo_restores(undo: Edit<Int>, edit rows: List<List<Int>>) {
  claim succeeds == undo.fits(old rows)
  claim rows == old rows

  redo = undo.apply(edit rows)
  _ = redo.apply(edit rows)
}

// No content is lost or doubled. An item occurs as often in the new rows and the removed block,
// which this returns, as it did in the old rows and any pasted block.
pub fn content_is_conserved(
  editor: Editor<Int>,
  edit rows: List<List<Int>>,
  operation: Operation,
  item: Int,
) -> Block<Int> {
  require item != editor.filler

  spec pasted = if operation is :insert(_, block) | :overwrite(_, block) {
    count_in_block(block, item)
  } else {
    0
  }

  claim count_in_rows(rows, item) + count_in_block(result, item)
    == count_in_rows(old rows, item) + pasted

  match operation {
    :cut(area) => {
      removed = editor.cut(edit rows, area).removed
      proof lemmas.clearing_conserves(editor, old rows, rows, area, removed, item)
      removed
    }
    :erase(area) => {
      removed = editor.erase(edit rows, area).removed
      proof lemmas.clearing_conserves(editor, old rows, rows, area, removed, item)
      removed
    }
    :insert(at, block) => {
      _ = editor.insert(edit rows, at, block)
      proof lemmas.inserting_conserves(editor, old rows, rows, at, block, item)
      Block { width: 0, height: 0, strips: [] }
    }
    :overwrite(at, block) => {
      removed = editor.overwrite(edit rows, at, block).removed
      proof lemmas.overwriting_conserves(editor, old rows, rows, at, block, removed, item)
      removed
    }
    :slide(area, to) => {
      block = editor.copy_block(rows, area)
      removed = editor.slide(edit rows, area, to).removed
      proof lemmas.sliding_conserves(editor, old rows, rows, area, to, block, removed, item)
      removed
    }
    :move(area, column) => {
      moved = editor.move(edit rows, area, column)
      proof lemmas.moving_conserves(editor, old rows, rows, area, column, moved.missed_rows, item)
      Block { width: 0, height: 0, strips: [] }
    }
  }
}

// A swap may be refused, so it has these two laws to itself.
pub fn undo_restores_a_swap(editor: Editor<Int>, edit rows: List<List<Int>>, a: Rect, b: Rect) {
  claim succeeds and rows == old rows

  swapped = editor.swap(edit rows, a, b) catch _ { return }
  _ = swapped.inverse.apply(edit rows)
}

pub fn swap_conserves_content(
  editor: Editor<Int>,
  edit rows: List<List<Int>>,
  a: Rect,
  b: Rect,
  item: Int,
) {
  require item != editor.filler

  claim count_in_rows(rows, item) == count_in_rows(old rows, item)

  swapped = editor.swap(edit rows, a, b)
  proof lemmas.swapping_conserves(editor, old rows, rows, a, b, swapped.missed_rows, item)
}

// Which undos are refused, without the `fits` that decides it in the code.
pub fn stale_undo_is_refused(undo: Edit<Int>, edit rows: List<List<Int>>) {
  // The rows that it changes are as long as the edit left them, and hold what the edit wrote.
  claim fails or (old rows).size == undo.row_count
  claim fails or every index, splice in undo.splices {
    row = (old rows).get(index) else []
    end = splice.at + splice.removed.size
    row.size == splice.row_size and end <= row.size and row[splice.at..end] == splice.removed
  }

  // Nothing in any other row is lost, even if the edit added that row.
  claim every index, row in old rows { undo.splices.has(index) or row == (rows.get(index) else []) }

  _ = undo.apply(edit rows)
}

// `left` is any rows that the undo fits, such as those that its edit left. It's refused unless what
// it would replace, and the 16 items on either side, are as they are there.
pub fn undo_notices_nearby_changes(undo: Edit<Int>, left: [List<Int>], edit rows: List<List<Int>>) {
  require undo.fits(left)

  claim fails or every index, splice in undo.splices {
    (row, row_left) = ((old rows).get(index) else [], left.get(index) else [])
    row.size == row_left.size and every at in 0..row.size {
      row[at] == row_left[at] or not splice.at - 16 <= at < splice.at + splice.removed.size + 16
    }
  }

  _ = undo.apply(edit rows)
}

// One edit in a series, in which each may have an editor of its own.
pub type Step = operation(Editor<Int>, Operation) | swap(Editor<Int>, Rect, Rect)

fn perform_all(edit rows: List<List<Int>>, steps: [Step]) -> EditGroup<Int> {
  claim all_turn(result.inverses, rows, old rows)

  var undo = EditGroup<Int>.of([])
  for step in steps {
    match step {
      :operation(editor, operation) => undo.push(perform(editor, edit rows, operation))
      :swap(editor, a, b) => {
        swapped = editor.swap(edit rows, a, b) catch _ { continue }
        undo.push(swapped.inverse)
      }
    }
  }

  undo
}

// The group of a series of edits is always accepted, and restores the rows from before the first.
pub fn group_restores(edit rows: List<List<Int>>, steps: [Step]) {
  claim succeeds and rows == old rows

  undo = perform_all(edit rows, steps)
  _ = undo.apply(edit rows)
}

// Any group, on any rows, is either refused and changes nothing, or can be redone exactly.
pub fn group_redo_restores(undo: EditGroup<Int>, edit rows: List<List<Int>>) {
  claim succeeds and rows == old rows

  redo = undo.apply(edit rows) catch _ { return }
  _ = redo.apply(edit rows)
}

// Which fillers are refused. This also has Editor's own claims checked for a type that has a NaN.
pub fn only_bad_filler_is_refused(filler: F64, take width_of: fn(F64) -> Size) -> Editor<F64> {
  claim fails == (filler.is_nan() or width_of(filler) != 1)

  Editor<F64>.new(filler, width_of, :include)
}
