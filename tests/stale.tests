// Which changes near an edit its undo notices. Rows are written as in swap.tests.
import ragged { EditGroup, StaleEdit, Straddle }
import ./helpers { columns }
import ./swap { editor, parse, rect, show }

test "a cut's undo is refused while its rows are swapped" {
  real = editor(each(Straddle.all))
  var rows = parse("abc|xyz")
  undo = real.cut(edit rows, columns(1, 1)).inverse
  swapped = real.swap(edit rows, rect(0, 0, 1, 2), rect(1, 0, 1, 2))
  expect undo.apply(edit rows) fails StaleEdit {}
  expect EditGroup.of([undo]).apply(edit rows) fails StaleEdit {}
  expect show(rows) == "xz|ac"

  _ = swapped.inverse.apply(edit rows)
  _ = undo.apply(edit rows)
  expect show(rows) == "abc|xyz"
}

// Cuts column 20 of forty letters, puts an X in this column, and undoes the cut. Returns where the
// X is then.
fn undo_past_an_x(column: Size, straddle: Straddle) -> Size? {
  var rows: List<List<Char>> = [List.filled(40, 'a')]
  undo = editor(straddle).cut(edit rows, columns(20, 1)).inverse
  rows[0][column] = 'X'
  _ = undo.apply(edit rows)
  rows[0].find('X')
}

test "an undo checks 16 items on either side, and no more" {
  straddle = each(Straddle.all)
  expect undo_past_an_x(4, straddle) fails StaleEdit {}
  expect undo_past_an_x(35, straddle) fails StaleEdit {}
  expect undo_past_an_x(3, straddle) == 3
  expect undo_past_an_x(36, straddle) == 37
}
