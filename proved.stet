// Laws about several calls. This file is only here for its proofs, and users can't import it.
import ./ragged { Block, Edit, Editor, Position, Rect }

pub type Operation =
  | cut(Rect)
  | erase(Rect)
  | insert(Position, Block<Int>)
  | overwrite(Position, Block<Int>)
  | slide(Rect, Position)

fn perform(editor: Editor<Int>, edit rows: List<List<Int>>, operation: Operation) -> Edit<Int> {
  claim result.turns(rows, old rows)

  match operation {
    :cut(area) => editor.cut(edit rows, area).inverse
    :erase(area) => editor.erase(edit rows, area).inverse
    :insert(at, block) => editor.insert(edit rows, at, block)
    :overwrite(at, block) => editor.overwrite(edit rows, at, block).inverse
    :slide(area, to) => editor.slide(edit rows, area, to).inverse
  }
}

// An operation's inverse is always accepted, and restores the rows exactly.
pub fn undo_restores(editor: Editor<Int>, edit rows: List<List<Int>>, operation: Operation) {
  claim succeeds and rows == old rows

  undo = perform(editor, edit rows, operation)
  _ = undo.apply(edit rows)
}

// The same holds for applying any edit, so an undo can be redone.
pub fn redo_restores(undo: Edit<Int>, edit rows: List<List<Int>>) {
  claim succeeds == undo.fits(old rows)
  claim rows == old rows

  redo = undo.apply(edit rows)
  _ = redo.apply(edit rows)
}
