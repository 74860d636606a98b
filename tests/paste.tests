import ragged { Block, Straddle, Strip }
import ./helpers/notation { at, block, columns, editor, parse, show, strip }
import ./helpers/outcomes { insert, overwrite }

// Two columns wide. Its first row hangs over the left edge, and its second over the right.
fn overhanging() -> Block<Char> {
  editor(:include).copy_block(parse("2x|.x2|.xy"), columns(1, 2))
}

test "an insertion pads a short row only if it puts content there" {
  expect insert("abcd|a|a|a|abcd", at(0, 3), block("xy|x||..|x")) == "abcxyd|a..x|a|a|abcx.d"
}

test "an insertion doesn't pad for a tail that's all filler" {
  expect insert("a..|ab", at(0, 1), block("x|xyz")) == "ax..|axyzb"
}

test "rows are added only down to the last content" {
  expect insert("a", at(2, 1), block("x||y|.|")) == "a||.x||.y"
  expect overwrite("a", at(2, 1), block("x||y|.|")) == ("a||.x||.y", [])
}

test "a block can be pasted where there are no rows at all" {
  var rows = List<List<Char>>()
  inverse = editor().insert(edit rows, at(0, 1), block("x"))
  expect show(rows) == ".x"
  _ = inverse.apply(edit rows)
  expect rows.is_empty()
}

test "an insertion goes before an included item, and after an excluded one" {
  expect insert("a2b|abcd", at(0, 2), block("x|x"), :include) == "ax2b|abxcd"
  expect insert("a2b|abcd", at(0, 2), block("x|x"), :exclude) == "a2xb|abxcd"
}

test "an insertion makes room in every row for items that hang over" {
  expect insert("ab|ab|ab|ab", at(0, 1), overhanging()) == "a2x.b|a.x2b|a.xy.b|a....b"
}

test "a block's blanks overwrite too" {
  expect overwrite("abcd|abcd|abc|", at(0, 1), block("xy|x||.y"))
    == ("axyd|ax.d|a|..y", [strip(0, "bc"), strip(0, "bc"), strip(0, "bc"), strip(0, "")])
}

test "overwriting removes all of an included item, and moves nothing else" {
  expect overwrite("22a", at(0, 1), block("xy"), :include) == (".xy.a", [strip(-1, "22")])
}

test "overwriting keeps an excluded item, and pushes the row only if it must" {
  expect overwrite("2ab|2ab|2ab", at(0, 1), block("x|.y|xy"), :exclude)
    == ("2xb|2yb|2xyb", [strip(1, "a"), strip(1, "a"), strip(1, "a")])
  expect overwrite("4a", at(0, 1), block("xy"), :exclude) == ("4xya", [strip(0, "")])
}

test "an item that hangs over overwrites only in its own row" {
  expect overwrite("abcd|abcd|abcd", at(0, 1), overhanging())
    == ("2xd|ax2|axyd", [strip(-1, "abc"), strip(0, "bcd"), strip(0, "bc")])
}

test "an item that would hang over column 0 starts there" {
  expect overwrite("abcd", at(0, 0), overhanging()) == ("2xd|x2|xy", [strip(0, "abc")])
}

test "an item of no width keeps the filler that it's on" {
  expect overwrite("2", at(0, 1), block(".0"), :exclude) == ("2.0", [strip(0, "")])
}

test "a blank block adds nothing, however far away it's pasted" {
  far = at(each(0, 1 << 56), 1 << 56)
  removed: List<Strip<Char>> = if far.row == 0 { [strip(0, "")] } else { [] }
  expect insert("a", far, block("..|.")) == "a"
  expect overwrite("a", far, block("..|.")) == ("a", removed)
}

test "a strip that's clear of its block covers the columns between them too" {
  detached = Block<Char> { width: 1, height: 2, strips: [Strip { offset: 3, items: ['x'] }] }
  expect overwrite("abcdef|abcdef", at(0, 1), detached)
    == ("a...xf|a.cdef", [strip(0, "bcde"), strip(0, "b")])
  expect insert("ab|ab", at(0, 1), detached) == "a...xb|a....b"
}

test "the furthest offsets cost nothing where they need no padding" {
  far = 1 << 56
  blank = Strip<Char> { offset: each(-far, far), items: ['.'] }
  expect insert("ab", at(0, 1), Block { width: 1, height: 1, strips: [blank] }) == "a.b"

  leftmost = Block<Char> { width: 1, height: 1, strips: [Strip { offset: -far, items: ['x'] }] }
  expect overwrite("abc", at(0, 1), leftmost) == ("x.c", [strip(-1, "ab")])
}
