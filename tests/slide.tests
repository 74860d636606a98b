import ragged { Rect, Straddle }
import ./helpers/notation { at, columns, editor, parse, show }
import ./helpers/outcomes { slide }

test "a block slides past the ends of rows, and its blank rows add no filler" {
  expect slide("axyb|ax|a", columns(1, 2), at(0, 5)) == ("a..b.xy|a....x|a", "||")
}

test "a block that overlaps its old place removes only what it lands on" {
  expect slide("axybc", columns(1, 2), at(0, 2)) == ("a.xyc", "b")
  expect slide("axybc|axy", columns(1, 2), at(0, 0)) == ("xy.bc|xy", "a|a")
}

test "a block slides down past the last row" {
  expect slide("axb|cyd", columns(1, 1), at(1, 1)) == ("a.b|cxd|.y", "")
}

test "the part of a block that's below the last row is blank" {
  area = Rect { top: 2, left: 0, height: 2, width: 1 }
  expect slide("ab|cd|xe", area, at(0, 0)) == ("xb|.d|.e", "a|c")
}

test "no filler is left for content that the block's blank then overwrites" {
  expect slide("x.ab", columns(0, 2), at(0, 2)) == ("..x", "ab")
  expect slide("|xa", columns(0, 1), at(1, 1)) == ("||.x", "a")
}

test "a straddling item slides along if it's included, and stays if it's excluded" {
  expect slide("2x|abx", columns(1, 2), at(0, 4), :include) == ("...2x|a...bx", "|")
  expect slide("2x|abx", columns(1, 2), at(0, 4), :exclude) == ("2...x|a...bx", "|")
}

test "the removed block keeps a place for items that slid out of its middle" {
  expect slide("3|axb", columns(1, 1), at(1, 1)) == ("|3|.x", "a.b")
}

test "a block that doesn't move changes nothing" {
  expect slide("2a..|a3", columns(1, 4), at(0, 1), each(Straddle.all)) == ("2a..|a3", "|")
}

fn top_row(left: Size, width: Size) -> Rect { Rect { top: 0, left, height: 1, width } }

test "content that would slide left of column 0 overwrites from there" {
  expect slide("2p|abcd.e", top_row(1, 2), at(1, 0)) == ("|2pd.e", "abc")
  expect slide("a2pq", top_row(2, 2), at(0, 0)) == ("2p.q", "a")
}

test "a slide's push uses up filler, but not at the row's end" {
  expect slide("XY|a2b.c..", top_row(0, 2), at(1, 0), :exclude) == ("|XY2bc..", "a")
}

test "filler isn't used up if the only content after it slides away" {
  expect slide("a2.XY", top_row(4, 2), at(0, 0), :exclude) == ("XY2.", "a")
}

test "a push ends in the gap that the block leaves" {
  expect slide("a2bXY.c", top_row(4, 2), at(0, 0), :exclude) == ("XY2b..c", "a")
}

test "a push uses up filler on both sides of a gap that's too small for it" {
  area = Rect { top: 0, left: 5, height: 2, width: 3 }
  expect slide(".....XYZ|4.a3.b.c", area, at(1, 0), :exclude) == (".....|XYZ43b.c|a", "")
}

test "dragging a block by undoing and sliding again brings back what it passed" {
  real = editor(each(Straddle.all))
  var rows = parse("Xabc")
  first = real.slide(edit rows, columns(0, 1), at(0, 1))
  expect show(rows) == ".Xbc"
  _ = first.inverse.apply(edit rows)
  _ = real.slide(edit rows, columns(0, 1), at(0, 2))
  expect show(rows) == ".aXc"
}
