// Pastes the blocks that edits return.
import ragged { Block, Rect, Straddle }
import ./helpers/notation { at, block, columns, editor, parse, rect, show, strip }
import ./helpers/operations { Operation }

test "a removed block has its rectangle's size, and strips for the rows that existed" {
  var rows = parse("wxyz|2ab|c")
  operation = each(Operation.cut, :erase, :overwrite, :slide)
  area = if operation is :slide { rect(0, 9, 4, 5) } else { rect(1, 1, 4, 5) }
  change = operation.run(editor(), edit rows, area, at(1, 1), block("p|p|p|ppppp"))
  expect change.removed == Block { width: 5, height: 4, strips: [strip(-1, "2ab"), strip(0, "")] }
}

test "a block of a user's rows is as wide as the widest, in columns" {
  expect editor().block_of(parse("abc|4|"))
    == Block { width: 4, height: 3, strips: [strip(0, "abc"), strip(0, "4"), strip(0, "")] }
  expect editor().block_of([]) == Block<Char> { width: 0, height: 0, strips: [] }
}

test "inserting a cut block where it was puts the rows back" {
  var rows = parse("abcde|a2b|a..b|ab|a|")
  either = editor(each(Straddle.all))
  cut = either.cut(edit rows, columns(1, 2))
  expect show(rows) == "ade|ab|ab|a|a|"
  _ = either.insert(edit rows, at(0, 1), cut.removed)
  expect show(rows) == "abcde|a2b|a..b|ab|a|"
}

test "where items straddle the edges, only the inverses put the rows back" {
  (straddle, after_cut, after_insert) =
    each((Straddle.include, "..語x", ".日本.語x"), (:exclude, "日本語x", "日..本語x"))
  real = editor(straddle)
  var rows = parse("日本語x")
  cut = real.cut(edit rows, columns(1, 2))
  expect show(rows) == after_cut
  undo_insert = real.insert(edit rows, at(0, 1), cut.removed)
  expect show(rows) == after_insert

  _ = undo_insert.apply(edit rows)
  _ = cut.inverse.apply(edit rows)
  expect show(rows) == "日本語x"
}

test "a cut block opens a gap of its whole size, even where it's blank" {
  var source = parse("ax"), rows = parse("ab|cd|ef|gh")
  cut = editor().cut(edit source, Rect { top: 0, left: 1, height: 3, width: 3 })
  _ = editor().insert(edit rows, at(0, 1), cut.removed)
  expect show(rows) == "ax..b|c...d|e...f|gh"
}

test "an erased block overwrites its whole size, even where it's blank" {
  var source = parse("ax"), rows = parse("abcd|efgh|ijkl")
  erased = editor().erase(edit source, Rect { top: 0, left: 1, height: 2, width: 2 })
  _ = editor().overwrite(edit rows, at(0, 1), erased.removed)
  expect show(rows) == "ax.d|e..h|ijkl"
}

test "the rows of a cut block still line up when they're pasted, under either policy" {
  (straddle, expected) =
    each((Straddle.include, "..2x|...ax|...a2"), (:exclude, "....x|...ax|...a"))
  var source = parse("2x|.ax|.a2"), rows = parse("")
  cut = editor(straddle).cut(edit source, columns(1, 2))
  _ = editor(each(Straddle.all)).overwrite(edit rows, at(0, 3), cut.removed)
  expect show(rows) == expected
}

test "overwriting with what was overwritten puts it back, blanks and all" {
  var rows = parse("ab|c")
  change = editor().overwrite(edit rows, at(0, 1), block("xyz|xyz"))
  expect show(rows) == "axyz|cxyz"
  _ = editor().overwrite(edit rows, at(0, 1), change.removed)
  expect show(rows) == "ab|c"
}

test "what a slide landed on can be pasted back beside it" {
  var rows = parse("xya|zw")
  change = editor().slide(edit rows, columns(0, 2), at(0, 2))
  expect show(rows) == "..xy|..zw"
  _ = editor().insert(edit rows, at(0, 2), change.removed)
  expect show(rows) == "..a.xy|....zw"
}
