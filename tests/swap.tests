import ragged { NoRoom, Rect, RowIndex, Straddle, UnswappablePair }
import ./helpers/notation { columns, editor, parse, rect, show }
import ./helpers/outcomes { moved, outcome, swapped }

test "a move reorders a table's columns" {
  expect moved("tea..pq.x|日本.r|salt|", columns(5, 3), 0, each(Straddle.all))
    == ("pq.tea..x|r..日本|...salt|", [])
}

test "a row is reported if wide items miss their aim, even if it doesn't change" {
  expect moved("abcdefg|日本語x", columns(1, 2), 3, :include) == ("adebcfg|語日本x", [1])
  expect moved("abcdefg|日本語x", columns(1, 2), 3, :exclude) == ("adebcfg|日本語x", [1])
}

test "an item that hangs over uses up filler, but gives way to content" {
  expect moved("a...b日c.z|axy.b日c.z", columns(6, 3), 3, :include)
    == ("a.日c..b.z|axy日c.b.z", [1])
}

test "nothing moves left of column 0" {
  expect moved("a日b", columns(2, 2), 0, :include) == ("日ba", [0])
}

test "a row whose content ends up where it was keeps its filler" {
  expect moved("日本.", columns(1, 2), 3, :exclude) == ("日本.", [0])
  expect moved("a日..|a...", columns(2, 3), 2, each(Straddle.all)) == ("a日..|a...", [])
  expect moved("a日..|a...", columns(2, 0), 5, each(Straddle.all)) == ("a日..|a...", [])
}

test "filler that carries an item of no width moves, and stands in the way, as content does" {
  expect moved("a.0.b", columns(1, 2), 0, each(Straddle.all)) == (".0.ab", [])
  expect moved(".0a日|.a日", columns(3, 1), 1, :include) == (".0日a|日a", [0])
}

// These rows aren't parsed, since a thorough run would damage the text, and send content that far.
test "a blank block can move as far as a Size goes" {
  var rows: List<List<Char>> = [['a', '.', '.', 'b']]
  reorder = editor(each(Straddle.all)).move(edit rows, columns(1, 2), 1 << 56)
  expect outcome("a..b", rows, reorder) == ("ab", [])
}

test "rectangles of different widths swap side by side" {
  expect swapped("ab-XYZ!|ab|....", columns(0, 2), columns(3, 3), each(Straddle.all))
    == ("XYZ-ab!|....ab|....", [])
}

test "an item that straddles both sides goes with the left if it's included, or else with the rest" {
  expect swapped("a日bz|a日b|a日b..", columns(0, 2), columns(2, 2), :include)
    == ("ba日z|.ba日|.ba日..", [0])
  expect swapped("a日bz|a日b|a日b..", columns(0, 2), columns(2, 2), :exclude)
    == ("b日az|.b日a|.b日a..", [0, 1, 2])
}

test "filler on the right is used up if content follows it" {
  expect swapped("a日b..z", columns(0, 2), columns(2, 2), :include) == (".ba日.z", [])
}

test "any other pair is refused, and changes nothing" {
  (a, b) = each(
    (rect(0, 0, 1, 2), rect(0, 1, 1, 2)),
    (rect(0, 0, 1, 1), rect(1, 0, 1, 2)),
    (rect(0, 0, 2, 1), rect(1, 2, 2, 1)),
    (rect(0, 0, 1, 1), rect(0, 2, 2, 1)),
    (rect(0, 0, 1, 1), rect(1, 0, 2, 1)),
    (rect(0, 0, 1, 2), rect(0, 1, 1, 0)),
    (rect(0, 0, 1, 1), rect(0, 0, 1, 1)),
  )

  real = editor(each(Straddle.all))
  var rows = parse("abcd|efgh")
  expect real.swap(edit rows, a, b) fails UnswappablePair {}
  expect real.swap(edit rows, b, a) fails UnswappablePair {}
  expect show(rows) == "abcd|efgh"
}

// Returns the row that has no room, and checks that nothing changed.
fn crowded_row(text: Str, a: Rect, b: Rect, straddle: Straddle) -> RowIndex? {
  var rows = parse(text)
  _ = editor(straddle).swap(edit rows, a, b) catch NoRoom(refusal) {
    expect rows == parse(text)
    expect editor(straddle).swap(edit rows, b, a) fails NoRoom { row: refusal.row }
    return refusal.row
  }

  none
}

test "rectangles in different rows swap if there's room" {
  (a, b) = (rect(0, 0, 1, 2), rect(1, 0, 1, 2))
  expect swapped("a日b|xy.z", a, b, :include) == ("xy.b|a日z", [])
  expect crowded_row("a日b|xy.z", a, b, :exclude) == 0
  expect crowded_row("a日b|xyz", a, b, :include) == 1
}

test "a refusal gives the topmost row that has no room" {
  expect crowded_row("日|ab|cd|本", rect(0, 0, 2, 1), rect(2, 0, 2, 1), :include) == 1
}

test "content backs away from what stays, and its rows are reported in ascending order" {
  expect swapped(".日|.ab|.cd|.本", rect(0, 1, 2, 1), rect(2, 1, 2, 1), :include)
    == (".c|本b|日d|.a", [1, 2])
}

test "only the items that are in the way back left" {
  expect swapped("a..b日|.....z", rect(0, 0, 1, 5), rect(1, 0, 1, 5), :include) == ("|a.b日z", [1])
}

test "content that aims into the middle of an excluded item goes after it" {
  (a, b) = (rect(0, 0, 1, 1), rect(1, 2, 1, 1))
  expect swapped("a|.4.z", a, b, :exclude) == ("|.4az", [1])
  expect crowded_row("a|.4z", a, b, :exclude) == 1
}

test "filler on the left is used up even at a row's end" {
  expect swapped("日|..", rect(0, 1, 1, 1), rect(1, 2, 1, 1), :include) == ("|.日", [])
}

test "rows are added only down to the last one that gets content" {
  expect swapped("abc..|d", rect(0, 1, 2, 2), rect(3, 2, 2, 2), each(Straddle.all))
    == ("a..|d||..bc", [])
}

test "blank height below the last row costs no time" {
  far = rect(1 << 56, 1 << 56, 1 << 56, 1)
  var rows: List<List<Char>> = [['a', '.', 'b'], ['c', '.']]
  reorder = editor(each(Straddle.all)).swap(edit rows, columns(1, 1), far)
  expect outcome("a.b|c.", rows, reorder) == ("a.b|c.", [])
}

test "rectangles of no height share no row" {
  expect swapped("abc", rect(0, 0, 0, 2), rect(0, 1, 0, 2), each(Straddle.all)) == ("abc", [])
}

test "a refusal says why" {
  expect "{NoRoom { row: 3 }}" == "there's no room for the swap in row 3"
  expect "{UnswappablePair {}}".starts_with("the rectangles have to be side by side")
}
