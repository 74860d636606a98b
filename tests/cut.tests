import ragged { Rect, Straddle }
import ./helpers/notation { columns, editor, parse, show, strip }
import ./helpers/outcomes { cut, erase }

test "a cut closes the gap, and doesn't pad short rows" {
  expect cut("abcd|ef|g|", columns(1, 2)) == ("ad|e|g|", "bc|f||")
}

test "what follows an included item stays in line with the other rows" {
  expect cut("abcde|22e|22", columns(1, 2)) == ("ade|..e|", "bc|22|22")
}

test "what follows an excluded item moves only as far as it can" {
  expect cut("abcde|2cde|22e", columns(1, 2), :exclude) == ("ade|2de|22e", "bc|c|")
}

test "filler outside the rectangle is kept" {
  expect cut("a.b|a.b..", columns(2, 1)) == ("a.|a...", "b|b")
}

test "erasing leaves filler only before content" {
  expect erase("abcd|abc|abc.|a", columns(1, 2)) == ("a..d|a|a.|a", "bc|bc|bc|")
}

test "erasing follows the policy" {
  expect erase("2a2b", columns(1, 3), :include) == (".....b", "2a2")
  expect erase("2a2b", columns(1, 3), :exclude) == ("2.2b", "a")
}

test "the inverse names only the rows that changed" {
  var rows = parse("abc|a|abc")
  expect editor().cut(edit rows, columns(1, 1)).inverse.splices.keys() == [0, 2]
}

test "the largest rectangles cost nothing" {
  far = 1 << 56
  expect cut("abc|d", columns(1, far)) == ("a|d", "bc|")
  expect erase("abc", Rect { top: far, left: far, height: far, width: far }) == ("abc", "")
}

test "a cut uses up the filler whose new column is taken, so the rest stays in line" {
  expect cut("abcdZ|2..Z", columns(0, 1), :exclude) == ("bcdZ|2.Z", "a|")
  expect cut("abcdZ|2..Z", columns(0, 1), :include) == ("bcdZ|...Z", "a|2")
}

test "a cut doesn't use up filler that no content follows" {
  text = "a2b2c..d.e|a2b2c.."
  expect cut(text, columns(2, 3), :exclude) == ("a22cd.e|a22c..", "b|b")

  var rows = parse(text)
  expect editor(:exclude).cut(edit rows, columns(2, 3)).removed.strips
    == [strip(1, "b"), strip(1, "b")]
}

test "a cut doesn't use up filler that carries an item of no width" {
  expect cut("2.0.c", columns(0, 1), :exclude) == ("2.0c", "")
}
