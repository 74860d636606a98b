// Compares a group with a list of inverses that's walked by hand, on generated series of edits.
// The notes have ids, so one that's taken for an equal one is noticed.
import ragged { Edit, EditGroup, Rect, RowIndex, StaleEdit, Straddle }
import ./helpers/notation { at }
import ./helpers/notes { Note, Pitch, Small, ids, numbered, sequencer }
import ./helpers/operations { Operation }

type Track = List<(Pitch, Small)> where it.size <= 5
type Pattern = List<Track> where it.size <= 4

data Step {
  operation: Operation,
  straddle: Straddle,
  from: (Small, Small),
  size: (Small, Small),
  to: (Small, Small),
  clipboard: Pattern,
}

type Steps = List<Step> where it.size <= 8

// Returns the inverse, or none for a swap that's refused.
fn Step.run(self, edit rows: List<List<Note>>, first_id: Int) -> Edit<Note>? {
  editor = sequencer(@straddle)
  area = Rect { top: @from.0, left: @from.1, height: @size.0, width: @size.1 }
  to = at(@to.0, @to.1)
  block = editor.block_of(numbered(@clipboard, first_id))
  edited = @operation.run(editor, edit rows, area, to, block) catch _ { return none }
  edited.inverse
}

fn run_all(edit rows: List<List<Note>>, steps: [Step]) -> List<Edit<Note>> {
  var inverses = List<Edit<Note>>()
  for index, step in steps {
    if step.run(edit rows, 100 * (index + 1)) is some(inverse) { inverses.push(inverse) }
  }

  inverses
}

test "a group undoes and redoes any series of edits, however it's joined" (
  pattern: Pattern,
  earlier: Steps,
  later: Steps,
) {
  var rows = numbered(pattern, 1)
  first = ids(rows)
  var undo = EditGroup.of(run_all(edit rows, earlier))
  undo.append(EditGroup.of(run_all(edit rows, later)))
  last = ids(rows)

  redo = undo.apply(edit rows)
  expect ids(rows) == first
  undo_again = redo.apply(edit rows)
  expect ids(rows) == last
  expect undo_again == undo and redo.written_rows() == undo.written_rows()
  _ = undo_again.apply(edit rows)
  expect ids(rows) == first
}

test "a group lists just the rows that its inverses do" (pattern: Pattern, steps: Steps) {
  var rows = numbered(pattern, 1), expected = List<RowIndex>()
  inverses = run_all(edit rows, steps)
  for row in 0..rows.size {
    if inverses.any(inverse => inverse.splices.has(row)) { expected.push(row) }
  }

  expect EditGroup.of(inverses).written_rows() == expected
}

// Returns the rows that the inverses leave, or none if one of them is refused.
fn undone_by_hand(take rows: List<List<Note>>, inverses: [Edit<Note>]) -> List<List<Note>>? {
  for inverse in reverse inverses {
    _ = inverse.apply(edit rows) catch _ { return none }
  }

  rows
}

test "a group that lacks an edit does what its inverses do, or else is refused whole" (
  pattern: Pattern,
  earlier: Steps,
  left_out: Step,
  later: Steps,
) {
  var rows = numbered(pattern, 1)
  var inverses = run_all(edit rows, earlier)
  _ = left_out.run(edit rows, 1000)
  inverses.append(run_all(edit rows, later))

  last = ids(rows)
  undo = EditGroup.of(inverses)
  if undone_by_hand(rows, inverses) is some(expected) {
    redo = undo.apply(edit rows)
    expect ids(rows) == ids(expected)
    _ = redo.apply(edit rows)
  } else {
    expect undo.apply(edit rows) fails StaleEdit {}
  }

  expect ids(rows) == last
}
