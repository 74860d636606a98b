// An overwrite or a slide that's short of room leaves the rest of the row where it is, if it can.
import ragged { Block, Straddle, Strip }
import ./helpers { at, columns, editor, parse, show, strip, undone }

// Overwrites from the top row down. Returns the new rows and the removed strips, and checks the
// inverse and the removed block's size.
fn overwrite(
  text: Str,
  column: Size,
  pasted: Block<u8>,
  straddle: Straddle,
) -> (Text, List<Strip<u8>>) {
  var rows = parse(text)
  change = editor(straddle).overwrite(edit rows, at(0, column), pasted)
  expect undone(rows, change.inverse) == text
  expect (change.removed.width, change.removed.height) == (pasted.width, pasted.height)
  (show(rows), change.removed.strips)
}

// Columns 1 and 2 of these rows, with any item that hangs over them.
fn hanging(text: Str = "2p") -> Block<u8> {
  editor(:include).copy_block(parse(text), columns(1, 2))
}

test "content that would land left of column 0 overwrites, and the block's other rows don't move" {
  expect overwrite("abcd.e|uvwx.y", 0, hanging("2p|ijk"), :include)
    == ("2pd.e|jkwx.y", [strip(0, "abc"), strip(0, "uv")])
}

test "the policy settles what's under a row that moved right to column 0" {
  expect overwrite("ab2c", 0, hanging(), :include) == ("2p.c", [strip(0, "ab2")])
}

test "a row that moved right to column 0 still covers the block's own columns" {
  wide = editor(:include).copy_block(parse("3"), columns(2, 4))
  expect overwrite("abcdef", 1, wide, each(Straddle.all)) == ("3..f", [strip(-1, "abcde")])
}
