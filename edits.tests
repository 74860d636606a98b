fn sample() -> List<List<Int>> { [[1, 2, 3], [4]] }

// Changes the first row, and writes a row that's two below the last.
fn change(edit rows: List<List<Int>>) -> Edit<Int> {
  var splices = Map<RowIndex, Splice<Int>>()
  splices[0] = splice_of(rows[0], 1, 2, [7, 8])
  splices[3] = splice_of(row_at(rows, 3), 0, 0, [9])
  commit(edit rows, splices)
}

test "an inverse restores the rows, and its own inverse redoes the change" {
  var rows = sample()
  undo = change(edit rows)
  changed: List<List<Int>> = [[1, 7, 8, 3], [4], [], [9]]
  expect rows == changed
  redo = undo.apply(edit rows)
  expect rows == sample()
  expect redo.apply(edit rows) == undo
  expect rows == changed
}

type Meddling =
  | change_item
  | change_later_item
  | lengthen_row
  | add_row
  | drop_row
  | write_in_added_row

test "an inverse that no longer fits is refused, and changes nothing" {
  var rows = sample()
  undo = change(edit rows)
  match each(Meddling.all) {
    :change_item => rows[3][0] = 0
    :change_later_item => rows[0][2] = 0
    :lengthen_row => rows[0].push(0)
    :add_row => rows.push([])
    :drop_row => rows.truncate(3)
    :write_in_added_row => rows[2].push(0)
  }

  before = rows
  expect undo.apply(edit rows) fails StaleEdit {}
  expect rows == before
}

test "an inverse keeps a later change to a row that it doesn't touch" {
  var rows = sample()
  undo = change(edit rows)
  rows[1].push(5)
  _ = undo.apply(edit rows)
  expect rows == [[1, 2, 3], [4, 5]]
}
