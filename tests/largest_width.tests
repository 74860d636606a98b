// Blocks and rectangles that reach "to the end of every row".
import ragged { Block, Editor, Straddle, UnswappablePair }
import ./helpers/notation { at, columns, editor, largest, parse, rect, show, strip }
import ./helpers/outcomes { moved, swapped }

test "a cut to the end of every row can be inserted" {
  real = editor(each(Straddle.all))
  var rows = parse("abc|de")
  cut = real.cut(edit rows, columns(1, largest))
  expect show(rows) == "a|d" and cut.removed.width == largest

  undo = real.insert(edit rows, at(0, 0), cut.removed)
  expect show(rows) == "bca|e.d"
  _ = undo.apply(edit rows)
  _ = cut.inverse.apply(edit rows)
  expect show(rows) == "abc|de"
}

test "such a block still overwrites to the end of every row" {
  real = editor(each(Straddle.all))
  block = real.copy_block(parse("abc|de"), columns(1, largest))
  var rows = parse("uvwxyz|uvwxyz")
  change = real.overwrite(edit rows, at(0, 1), block)
  expect show(rows) == "ubc|ue" and change.removed.width == largest
  _ = change.inverse.apply(edit rows)
  expect show(rows) == "uvwxyz|uvwxyz"
}

test "the ends of the rows can be moved" {
  expect moved("tea..xyz|日本.w|salt", rect(0, 5, 3, largest), 0, each(Straddle.all))
    == ("xyztea|w..日本|...salt", [])
}

test "the ends of the rows can be moved right" {
  expect moved("abc|de", rect(0, 1, 2, largest), 3, each(Straddle.all)) == ("a..bc|d..e", [])
}

test "the ends of the rows can be swapped with what's beside them" {
  ends = rect(0, 5, 3, largest)
  expect swapped("tea..xyz|日本.w|salt", ends, rect(0, 0, 3, 4), each(Straddle.all))
    == ("xyz.tea|w...日本|....salt", [])
}

// Inserts a block of the largest width at column 1.
fn inserted(text: Str, strips: [(Int, Str)]) -> Text {
  block = Block<Char> {
    width: largest,
    height: 2,
    strips: strips.map(((offset, items)) => strip(offset, items)),
  }

  var rows = parse(text)
  _ = editor(:include).insert(edit rows, at(0, 1), block)
  show(rows)
}

test "a block's longest row counts its offset and its filler" {
  expect inserted("ab|cd", [(1, "x.."), (0, "yz")]) == "a.x..b|cyz..d"
  expect inserted("ab|cd", [(-1, "日x")]) == "a日xb|c...d"
  expect inserted("ab|cd", [(2, "")]) == "a..b|c..d"
}

test "a rectangle's longest row counts its filler, and is one that it covers" {
  expect moved("ab..|cd|efghijk", rect(0, 1, 2, largest), 0, each(Straddle.all))
    == ("b..a|d..c|efghijk", [])
}

test "a block or a rectangle that no row reaches into has no width" {
  expect inserted("ab|cd", []) == "ab|cd"

  straddle = each(Straddle.all)
  expect moved("ab|c", columns(4, largest), 0, straddle) == ("ab|c", [])
  expect swapped("ab|c", columns(4, largest), columns(0, 1), straddle) == ("b..a|...c", [])
}

test "which pairs can be swapped doesn't depend on where the rows end" {
  straddle = each(Straddle.all)
  (upper, lower) = (rect(0, 1, 1, largest), rect(1, 0, 1, largest))
  expect swapped("ab|cde", upper, lower, straddle) == ("acde|b", [])
  expect swapped("ab|cde", upper, rect(0, 5, 1, 1), straddle) fails UnswappablePair {}
  expect swapped("ab|cde", upper, rect(1, 0, 1, 1), straddle) fails UnswappablePair {}
}

fn huge_letters(item: Char) -> Size {
  if item == '.' { 1 } else { largest }
}

test "a row may be longer than the largest width" {
  real = Editor<Char>.new('.', huge_letters, each(Straddle.all))
  var rows: List<List<Char>> = [['a', 'b', 'c']]
  first = real.move(edit rows, columns(largest, largest), 0)
  expect show(rows) == "bca" and first.missed_rows.is_empty()
  second = real.swap(edit rows, columns(0, largest), columns(largest, largest))
  expect show(rows) == "cab" and second.missed_rows.is_empty()
}
