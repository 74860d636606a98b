// Blocks and rectangles that reach "to the end of every row". Rows are written as in swap.tests.
import ragged { Straddle }
import ./helpers { at, columns, largest }
import ./swap { editor, moved, parse, rect, show, swapped }

test "a cut to the end of every row can be inserted" {
  real = editor(each(Straddle.all))
  var rows = parse("abc|de")
  cut = real.cut(edit rows, columns(1, largest))
  expect show(rows) == "a|d" and cut.removed.width == largest

  undo = real.insert(edit rows, at(0, 0), cut.removed)
  expect show(rows) == "bca|e.d"
  _ = undo.apply(edit rows)
  _ = cut.inverse.apply(edit rows)
  expect show(rows) == "abc|de"
}

test "such a block still overwrites to the end of every row" {
  real = editor(each(Straddle.all))
  block = real.copy_block(parse("abc|de"), columns(1, largest))
  var rows = parse("uvwxyz|uvwxyz")
  change = real.overwrite(edit rows, at(0, 1), block)
  expect show(rows) == "ubc|ue" and change.removed.width == largest
  _ = change.inverse.apply(edit rows)
  expect show(rows) == "uvwxyz|uvwxyz"
}

test "the ends of the rows can be moved" {
  expect moved("tea..350|日本.9|salt", rect(0, 5, 3, largest), 0, each(Straddle.all))
    == ("350tea|9..日本|...salt", [])
}

test "the ends of the rows can be swapped with what's beside them" {
  ends = rect(0, 5, 3, largest)
  expect swapped("tea..350|日本.9|salt", ends, rect(0, 0, 3, 4), each(Straddle.all))
    == ("350.tea|9...日本|....salt", [])
}
