// Undoing one edit, and which later changes get that refused. Groups are in group.tests.
import ragged { Edit, EditGroup, Rect, Splice, StaleEdit, Straddle }
import ./helpers/notation { at, block, columns, editor, parse, rect, show }
import ./helpers/notes { Note, Pitch, Small, ids, numbered, sequencer }
import ./helpers/operations { Operation }

fn sample() -> List<List<Char>> { parse("a2c|d") }

// Changes the first row, and writes a row that's two below the last.
fn change(edit rows: List<List<Char>>) -> Edit<Char> {
  editor().overwrite(edit rows, at(0, 1), block("xy|||z")).inverse
}

test "an inverse restores the rows, and its own inverse redoes the change" {
  var rows = sample()
  undo = change(edit rows)
  changed = parse("axyc|d||.z")
  expect rows == changed
  redo = undo.apply(edit rows)
  expect rows == sample()
  expect redo.apply(edit rows) == undo
  expect rows == changed
}

type Meddling =
  | change_item
  | change_later_item
  | lengthen_row
  | add_row
  | drop_row
  | write_in_added_row

test "an inverse that no longer fits is refused, and changes nothing" {
  var rows = sample()
  undo = change(edit rows)
  match each(Meddling.all) {
    :change_item => rows[3][1] = 'q'
    :change_later_item => rows[0][2] = 'q'
    :lengthen_row => rows[0].push('q')
    :add_row => rows.push([])
    :drop_row => rows.truncate(3)
    :write_in_added_row => rows[2].push('q')
  }

  before = rows
  expect undo.apply(edit rows) fails StaleEdit {}
  expect rows == before
}

test "an inverse keeps a later change to a row that it doesn't touch" {
  var rows = sample()
  undo = change(edit rows)
  rows[1].push('e')
  _ = undo.apply(edit rows)
  expect show(rows) == "a2c|de"
}

test "an inverse holds what to put back, where, and the items on either side" {
  var rows = parse("abcd")
  inverse = editor(each(Straddle.all)).cut(edit rows, columns(1, 1)).inverse
  expect inverse.splices.keys() == [0]
  expect inverse.splices[0] == Splice<Char> {
    row_size: 3,
    at: 1,
    removed: [],
    inserted: ['b'],
    leading: ['a'],
    trailing: ['c', 'd'],
  }
}

test "the undo of a move is refused once its items have changed" {
  var rows = parse("abc")
  undo = editor(:include).move(edit rows, columns(0, 1), 1).inverse
  rows[0][0] = 'x'
  expect undo.apply(edit rows) fails StaleEdit {}
  expect show(rows) == "xac"
}

test "a cut's undo is refused while its rows are swapped" {
  real = editor(each(Straddle.all))
  var rows = parse("abc|xyz")
  undo = real.cut(edit rows, columns(1, 1)).inverse
  swapped = real.swap(edit rows, rect(0, 0, 1, 2), rect(1, 0, 1, 2))
  expect undo.apply(edit rows) fails StaleEdit {}
  expect EditGroup.of([undo]).apply(edit rows) fails StaleEdit {}
  expect show(rows) == "xz|ac"

  _ = swapped.inverse.apply(edit rows)
  _ = undo.apply(edit rows)
  expect show(rows) == "abc|xyz"
}

// Cuts column 20 of forty letters, puts an X in this column, and undoes the cut. Returns where the
// X is then.
fn undo_past_an_x(column: Size, straddle: Straddle) -> Size? {
  var rows: List<List<Char>> = [List.filled(40, 'a')]
  undo = editor(straddle).cut(edit rows, columns(20, 1)).inverse
  rows[0][column] = 'X'
  _ = undo.apply(edit rows)
  rows[0].find('X')
}

test "an undo checks 16 items on either side, and no more" {
  straddle = each(Straddle.all)
  expect undo_past_an_x(4, straddle) fails StaleEdit {}
  expect undo_past_an_x(35, straddle) fails StaleEdit {}
  expect undo_past_an_x(3, straddle) == 3
  expect undo_past_an_x(36, straddle) == 37
}

// Changes each pitch in turn. The undo has to notice just those that it would replace, and the 16
// on either side.
fn expect_to_notice_nearby_changes(undo: Edit<Note>, left: [List<Note>]) {
  for index, row in left {
    for place, note in row {
      var rows = copy left
      rows[index][place] = Note(if note.is_rest() { 1 } else { 0 }, id: 999)
      before = ids(rows)
      if undo.splices.get(index) is some(splice) and splice.at - 16 <= place < splice.end() + 16 {
        expect undo.apply(edit rows) fails StaleEdit {}
        expect EditGroup.of([undo]).apply(edit rows) fails StaleEdit {}
        expect ids(rows) == before
      } else {
        _ = undo.apply(edit rows)
        expect ids(rows)[index].has(999)
      }
    }
  }
}

type Across = Int where 0 <= it <= 40
type Bar = List<(Pitch, Small)> where it.size <= 6

test "every undo and redo notices the changes within 16 items, and keeps the others" (
  bars: (Bar, Bar),
  operation: Operation,
  straddle: Straddle,
  left: Across,
  width: Small,
  column: Across,
) {
  real = sequencer(straddle)
  var rows = numbered([bars.0, bars.1].map(bar => List.filled(8, bar).flat_map(notes => notes)), 1)

  // A swap's rectangles can't share a row.
  area = Rect { top: 0, left, height: if operation is :swap { 1 } else { 2 }, width }
  copied = real.copy_block(rows, area)
  edited = operation.run(real, edit rows, area, at(1, column), copied) catch _ { return }

  undo = edited.inverse
  expect_to_notice_nearby_changes(undo, rows)
  redo = undo.apply(edit rows)
  expect_to_notice_nearby_changes(redo, rows)
}
