// Groups of inverses.
import ragged { EditGroup, StaleEdit, Straddle }
import ./helpers/notation { at, block, columns, editor, parse, rect, show }

// Undoes, redoes, and undoes again with the group that the redo returns.
fn expect_round_trip(undo: EditGroup<Char>, first: [List<Char>], last: [List<Char>]) {
  var rows = copy last
  redo = undo.apply(edit rows)
  expect rows == first
  undo_again = redo.apply(edit rows)
  expect rows == last and undo_again == undo
  _ = undo_again.apply(edit rows)
  expect rows == first
}

test "typing over a column selection is undone in one step" {
  real = editor(each(Straddle.all))
  first = parse("abpqz|c|ders")
  var rows = copy first
  cut = real.cut(edit rows, rect(0, 2, 3, 2))
  undo_insert = real.insert(edit rows, at(0, 2), block("X|X|X"))
  expect show(rows) == "abXz|c.X|deX"

  undo = EditGroup.of([cut.inverse, undo_insert])
  expect undo.written_rows() == [0, 1, 2]
  expect_round_trip(undo, first, rows)
}

test "a group removes the rows that its edits added" {
  real = editor(each(Straddle.all))
  first = parse("ab..")
  var rows = copy first
  written = real.overwrite(edit rows, at(2, 1), block("XY"))
  slid = real.slide(edit rows, rect(2, 1, 1, 2), at(4, 0))
  expect show(rows) == "ab..||.||XY"

  undo = EditGroup.of([written.inverse, slid.inverse])
  expect undo.written_rows() == [2, 4]
  expect_round_trip(undo, first, rows)
}

test "inverses from different editors and policies can be joined" {
  first = parse("abcdefg|日本語x")
  var rows = copy first
  moved = editor(:include).move(edit rows, rect(0, 1, 2, 2), 3)
  written = editor(:exclude).overwrite(edit rows, at(1, 1), block("XY"))
  expect show(rows) == "adebcfg|語XY日本x"

  undo = EditGroup.of([moved.inverse, written.inverse])
  expect undo.written_rows() == [0, 1]
  expect_round_trip(undo, first, rows)
}

test "a group that's joined stands for its inverses" {
  real = editor(each(Straddle.all))
  first = parse("abcdef")
  var rows = copy first
  a = real.cut(edit rows, columns(0, 1)).inverse
  b = real.cut(edit rows, columns(4, 1)).inverse
  c = real.swap(edit rows, columns(0, 1), columns(3, 1)).inverse
  expect show(rows) == "ecdb"

  var two_then_one = EditGroup.of([a, b]), one_then_two = EditGroup.of([a])
  two_then_one.push(c)
  one_then_two.append(EditGroup.of([b, c]))
  for undo in [two_then_one, one_then_two, EditGroup.of([a, b, c])] {
    expect_round_trip(undo, first, rows)
  }
}

test "a group may come back to a row, and leave it as it was" {
  real = editor(each(Straddle.all))
  first = parse("abc|d|efg")
  var rows = copy first, undo = EditGroup<Char>.of([])
  undo.push(real.move(edit rows, rect(2, 0, 1, 1), 2).inverse)
  undo.push(real.move(edit rows, rect(0, 0, 1, 1), 2).inverse)
  undo.push(real.move(edit rows, rect(2, 2, 1, 1), 0).inverse)
  expect show(rows) == "bca|d|efg"
  expect undo.written_rows() == [0, 2]
  expect_round_trip(undo, first, rows)
}

test "a group of none changes nothing" {
  rows = each(parse("ab.."), List<List<Char>>())
  undo = EditGroup<Char>.of([])
  expect undo.written_rows().is_empty()
  expect_round_trip(undo, rows, rows)
}

// Cuts the first item of each row, in an edit of its own.
fn cut_each_row(edit rows: List<List<Char>>) -> EditGroup<Char> {
  var undo = EditGroup<Char>.of([])
  for row in 0..rows.size {
    undo.push(editor(:include).cut(edit rows, rect(row, 0, 1, 1)).inverse)
  }

  undo
}

test "a group changes nothing whichever inverse is refused, and can be tried again" {
  var rows = parse("ab|cd|ef")
  undo = cut_each_row(edit rows)
  stale_row = each(0..3)
  rows[stale_row].push('x')

  before = rows
  expect undo.apply(edit rows) fails StaleEdit {}
  expect rows == before

  _ = rows[stale_row].pop()
  expect_round_trip(undo, parse("ab|cd|ef"), rows)
}

test "a refused group puts back the rows that it had removed, and a refused redo adds none" {
  real = editor(:include)
  var rows = parse("ab|cd"), undo = EditGroup<Char>.of([])
  for row in [0, 3, 5, 1] {
    undo.push(real.overwrite(edit rows, at(row, 0), block("X")).inverse)
  }

  rows[0][0] = 'y'
  expect undo.apply(edit rows) fails StaleEdit {}
  expect show(rows) == "yb|Xd||X||X"

  rows[0][0] = 'X'
  redo = undo.apply(edit rows)
  rows[1][0] = 'y'
  expect redo.apply(edit rows) fails StaleEdit {}
  expect show(rows) == "ab|yd"
}

test "a group keeps a later change that none of its inverses notices" {
  between = "b".repeat(16)
  var rows = parse("a{between}b|cd")
  undo = cut_each_row(edit rows)
  rows[0][16] = 'x'
  expect_round_trip(undo, parse("a{between}x|cd"), rows)
}
