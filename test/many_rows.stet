// A group's time mustn't grow with the rows that it doesn't write. This is a script because a
// test's clock is simulated.
import ragged { EditGroup, Editor, Position, Rect }

const time_limit = 500ms

// `stet prove` checks the methods that this script doesn't call for Int, and can't do that unless
// the script has a function that measures one.
type Item = Int

fn one_column(_item: Item) -> Size { 1 }

// Types an X over column 1 of each of the first 1,000 rows, and returns a group for each.
fn type_over(edit rows: List<List<Item>>) -> List<EditGroup<Item>> {
  editor = Editor<Item>.new('.', one_column, :include)
  block = editor.block_of([['X']])
  var undos = List<EditGroup<Item>>()
  for row in 0..1000 {
    cut = editor.cut(edit rows, Rect { top: row, left: 1, height: 1, width: 1 })
    undo_insert = editor.insert(edit rows, Position { row, column: 1 }, block)
    undos.push(EditGroup.of([cut.inverse, undo_insert]))
  }

  undos
}

fn main() -> u8 {
  original = List.filled(200_000, "abcdef".bytes.map(byte => Int(byte)))
  var rows = copy original
  undos = type_over(edit rows)

  start = Clock.monotonic()
  for undo in reverse undos { _ = undo.apply(edit rows) }
  elapsed = Clock.monotonic() - start

  is_restored = rows == original
  Console.print("{undos.size} groups took {elapsed}, and restored every row: {is_restored}")
  if is_restored and elapsed < time_limit { 0 } else { 1 }
}
