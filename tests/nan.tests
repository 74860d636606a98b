// Items that hold a NaN, and so don't equal themselves.
import ragged { EditGroup, Editor, FillerNotEqualToItself, Rect, StaleEdit }
import ./helpers/notation { at, columns }

fn one_step(_level: F64) -> Size { 1 }

test "a filler that doesn't equal itself is refused" {
  expect Editor<F64>.new(0.0 / 0.0, one_step, :include) fails FillerNotEqualToItself {}
  expect "{FillerNotEqualToItself {}}" == "the filler has to equal itself, so it can't hold a NaN"
}

test "sliding an item that doesn't equal itself can be undone" {
  levels = Editor<F64>.new(0.0, one_step, :include)
  var rows: List<List<F64>> = [[0.0 / 0.0, 1.0]]
  change = levels.slide(edit rows, columns(0, 1), at(0, 3))
  _ = change.inverse.apply(edit rows)
  expect rows[0].size == 2 and rows[0][0].is_nan() and rows[0][1] == 1.0
}

test "moving an item that doesn't equal itself can be undone" {
  var rows: List<List<F64>> = [[0.0 / 0.0, 1.0]]
  area = Rect { top: 0, left: 0, height: 1, width: 1 }
  moved = Editor<F64>.new(0.0, one_step, :include).move(edit rows, area, 1)
  expect rows[0][0] == 1.0 and rows[0][1].is_nan()
  _ = moved.inverse.apply(edit rows)
  expect rows[0].size == 2 and rows[0][0].is_nan() and rows[0][1] == 1.0
}

test "a NaN beside an edit doesn't get its undo refused" {
  var rows: List<List<F64>> = [[0.0 / 0.0, 1.0, 0.0 / 0.0]]
  area = Rect { top: 0, left: 1, height: 1, width: 1 }
  cut = Editor<F64>.new(0.0, one_step, :include).cut(edit rows, area)
  _ = cut.inverse.apply(edit rows)
  expect rows[0].size == 3 and rows[0][1] == 1.0
}

fn one_step_or_blank(_level: F64?) -> Size { 1 }

test "an undo is refused once a NaN has replaced a number, or a number a NaN" {
  (written, later) = each((0.0 / 0.0, 1.0), (1.0, 0.0 / 0.0))
  levels = Editor<F64?>.new(none, one_step_or_blank, :include)
  var rows = List<List<F64?>>()
  undo = levels.insert(edit rows, at(0, 1), levels.block_of([[written, none]]))
  expect rows[0].size == 2 and undo.fits(rows)
  rows[0][1] = later
  expect undo.apply(edit rows) fails StaleEdit {}
}

test "a refused group puts back an item that doesn't equal itself" {
  levels = Editor<F64>.new(0.0, one_step, :include)
  var rows: List<List<F64>> = [[1.0, 2.0], [0.0 / 0.0, 3.0]], undo = EditGroup<F64>.of([])
  for row in 0..2 {
    undo.push(levels.move(edit rows, Rect { top: row, left: 0, height: 1, width: 1 }, 1).inverse)
  }

  rows[0].clear()
  expect undo.apply(edit rows) fails StaleEdit {}
  expect rows[1].size == 2 and rows[1][0] == 3.0 and rows[1][1].is_nan()
}
