// An overwrite or a slide that's short of room leaves the rest of the row where it is, if it can.
import ragged { Block, Straddle }
import ./helpers/notation { at, block, columns, editor, parse, show, strip }
import ./helpers/outcomes { overwrite }

// Columns 1 and 2 of these rows, with any item that hangs over them.
fn hanging(text: Str = "2p") -> Block<Char> {
  editor(:include).copy_block(parse(text), columns(1, 2))
}

test "content that would land left of column 0 overwrites, and the block's other rows don't move" {
  expect overwrite("abcd.e|uvwx.y", at(0, 0), hanging("2p|ijk"), :include)
    == ("2pd.e|jkwx.y", [strip(0, "abc"), strip(0, "uv")])
}

test "the policy settles what's under a row that moved right to column 0" {
  expect overwrite("ab2c", at(0, 0), hanging(), :include) == ("2p.c", [strip(0, "ab2")])
  expect overwrite("ab2.c", at(0, 0), hanging(), :exclude) == ("2p2c", [strip(0, "ab")])
}

test "a row that moved right to column 0 still covers the block's own columns" {
  wide = editor(:include).copy_block(parse("3"), columns(2, 4))
  expect overwrite("abcdef", at(0, 1), wide, each(Straddle.all)) == ("3..f", [strip(-1, "abcde")])
}

test "a push uses up the filler that it lands on, and no more" {
  expect overwrite("2ab..c.d", at(0, 1), block("XY"), :exclude) == ("2XYb.c.d", [strip(1, "a")])
  expect overwrite("22.a.b.c", at(0, 1), block("XY"), :exclude) == ("2XY2ab.c", [strip(0, "")])
}

test "a pasted row keeps its own spacing when it's pushed" {
  spaced = block("X.Y")
  expect overwrite("2ab.c", at(0, 1), spaced, :exclude) == ("2X.Yc", [strip(1, "ab")])
}

test "a push doesn't use up filler that carries an item of no width" {
  expect overwrite("2a.0.c", at(0, 1), block("XY"), :exclude) == ("2XY.0c", [strip(1, "a")])
  expect overwrite("2a..0c", at(0, 1), block("XY"), :exclude) == ("2XY.0c", [strip(1, "a")])
}

test "a push doesn't use up filler that no content follows" {
  expect overwrite("2a..", at(0, 1), block("XY"), :exclude) == ("2XY..", [strip(1, "a")])
}

test "a push rewrites the row only as far as the last filler that it uses up" {
  var rows = parse("2ab.c.d|2abcd")
  inverse = editor(:exclude).overwrite(edit rows, at(0, 1), block("XY|XY")).inverse
  expect show(inverse.splices.values().map(splice => splice.inserted)) == "ab.|a"
}
