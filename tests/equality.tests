// Items that are equal without being the same.
import ragged { EditGroup, Rect, StaleEdit, Straddle }
import ./helpers/notation { at }
import ./helpers/notes { Note, Pattern, Small, SmallRect, content_ids, ids, numbered, sequencer }
import ./helpers/operations { Operation }

test "a note that slides onto an equal one takes its place" {
  var rows: List<List<Note>> = [[Note(60, id: 1)], [Note(60, id: 2)]]
  change = sequencer().slide(edit rows, Rect { top: 0, left: 0, height: 1, width: 1 }, at(1, 0))
  expect ids(rows) == [[], [1]]
  expect ids(change.removed.rows()) == [[2]]
}

test "an undo doesn't notice that a note was replaced with an equal one" {
  var rows = List<List<Note>>()
  undo = sequencer().insert(edit rows, at(0, 0), sequencer().block_of([[Note(60, id: 1)]]))
  rows[0][0] = Note(60, id: 2)
  redo = undo.apply(edit rows)
  expect rows.is_empty()
  _ = redo.apply(edit rows)
  expect ids(rows) == [[2]]
}

test "a refused group puts back the very notes that it found, and not equal ones" {
  note = sequencer().block_of([[Note(60, id: 1)]])
  var rows = List<List<Note>>(), undo = EditGroup<Note>.of([])
  for row in 0..2 { undo.push(sequencer().insert(edit rows, at(row, 0), note)) }

  rows[0][0] = Note(61, id: 1)
  rows[1][0] = Note(60, id: 2)
  expect undo.apply(edit rows) fails StaleEdit {}
  expect ids(rows) == [[1], [2]]
}

test "no edit, undo or redo takes a note for an equal one" (
  pattern: Pattern,
  clipboard: Pattern,
  area: SmallRect,
  row: Small,
  column: Small,
) {
  editor = sequencer(each(Straddle.all))
  operation = each(Operation.all)
  before = numbered(pattern, 1)
  pasted = if operation is :insert | :overwrite {
    numbered(clipboard, 100)
  } else {
    List<List<Note>>()
  }

  block = editor.block_of(pasted)
  to = at(row, column)

  var rows = copy before
  change = operation.run(editor, edit rows, area.rect(), to, block) catch _ { return }
  removed = change.removed?.rows() else []
  expect content_ids(rows + removed) == content_ids(before + pasted)

  edited = ids(rows)
  redo = change.inverse.apply(edit rows)
  expect ids(rows) == ids(before)
  _ = redo.apply(edit rows)
  expect ids(rows) == edited
}
