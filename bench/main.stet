// Times each operation and its undo, on many rows and on very long ones.
import ragged { Edit, EditGroup, Editor, Position, Rect }

fn width_of(item: u8) -> Size {
  if item == 'W' { 2 } else { 1 }
}

fn time(name: Str, edit rows: List<List<u8>>, operation: fn(edit List<List<u8>>) -> Edit<u8>) {
  start = Clock.monotonic()
  inverse = operation(edit rows)
  done = Clock.monotonic()
  _ = inverse.apply(edit rows)
  Console.print("  {name}: {(done - start).ms()} ms, undo {(Clock.monotonic() - done).ms()} ms")
}

fn time_all(height: Size, length: Size) {
  Console.print("{height} rows of up to {length} items")
  editor = Editor<u8>.new(' ', width_of, :include)
  var rows =
    List.filled_by(height, row => List.filled_by(length / (1 + row % 4), at => "abW c"[at % 5]))
  area = Rect { top: 0, left: length / 4, height, width: length / 4 }
  to = Position { row: 1, column: length / 2 }
  time("cut", edit rows, (edit edited) => editor.cut(edit edited, area).inverse)
  block = editor.copy_block(rows, area)
  time("insert", edit rows, (edit edited) => editor.insert(edit edited, to, block))
  time("overwrite", edit rows, (edit edited) => editor.overwrite(edit edited, to, block).inverse)
  time("slide", edit rows, (edit edited) => editor.slide(edit edited, area, to).inverse)
  time("move", edit rows, (edit edited) => editor.move(edit edited, area, to.column).inverse)
  upper = Rect { ..area, height: height / 2 - 1 }
  lower = Rect { ..upper, top: height / 2 + 1 }
  time("swap", edit rows, (edit edited) => {
    swapped = editor.swap(edit edited, upper, lower) catch _ { panic("the rows' items line up") }
    swapped.inverse
  })

  time_push(height, length)
}

// The only filler is near each row's end, so the push goes all the way along.
fn time_push(height: Size, length: Size) {
  editor = Editor<u8>.new(' ', width_of, :exclude)
  var rows = List.filled(height, concat(["W".repeat(length - 2), " c"]))
  block = editor.block_of(List.filled(height, copy "xy".bytes))
  to = Position { row: 0, column: 1 }
  time("push", edit rows, (edit edited) => editor.overwrite(edit edited, to, block).inverse)
  edge = Rect { top: 0, left: 0, height, width: 1 }
  time("crowded cut", edit rows, (edit edited) => editor.cut(edit edited, edge).inverse)
}

// Makes a series of cuts, and undoes them by hand and as a group.
fn time_group(count: Size, height: Size) {
  Console.print("{count} cuts of {height.with_noun("row", "rows")} each, in 1000000 rows")
  editor = Editor<u8>.new(' ', width_of, :include)
  var rows = List.filled(1_000_000, copy "abcdefgh".bytes), undo = EditGroup<u8>.of([])
  for index in 0..count {
    area = Rect { top: index * height % rows.size, left: 1, height, width: 1 }
    undo.push(editor.cut(edit rows, area).inverse)
  }

  var other_rows = copy rows, redos = List<Edit<u8>>()
  start = Clock.monotonic()
  for inverse in reverse undo.inverses { redos.push(inverse.apply(edit other_rows)) }
  walked = Clock.monotonic()
  redo = undo.apply(edit rows)
  applied = Clock.monotonic()
  written = redo.written_rows()
  listed = Clock.monotonic()
  if rows != other_rows or redo.inverses != redos { panic("the group did something else") }

  Console.print("  undo one at a time: {(walked - start).ms()} ms")
  Console.print("  undo as a group: {(applied - walked).ms()} ms")
  Console.print("  list its {written.size} rows: {(listed - applied).ms()} ms")
}

fn main() {
  time_all(1_000_000, 80)
  time_all(8, 10_000_000)
  time_group(1_000_000, 1)
  time_group(4, 1_000_000)
}
