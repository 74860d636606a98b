// Items whose `==` doesn't tell the whole story.
import ragged { Change, Editor, Position, Rect, Straddle }
import ./helpers { at }

// Notes are equal if they have the same pitch, so every note of pitch 0 is filler.
type Note { pitch: Int, length: Size = 1, id: Int = 0 }

Note is Equal {
  fn equals(self, other: Note) -> Bool { @pitch == other.pitch }
}

fn length_of(note: Note) -> Size { note.length }

fn sequencer(straddle: Straddle = :include) -> Editor<Note> {
  Editor<Note>.new(Note { pitch: 0 }, length_of, straddle)
}

fn ids(rows: [List<Note>]) -> List<List<Int>> { rows.map(row => row.map(note => note.id)) }

test "a note that slides onto an equal one takes its place" {
  var rows: List<List<Note>> = [[Note { pitch: 60, id: 1 }], [Note { pitch: 60, id: 2 }]]
  change = sequencer().slide(edit rows, Rect { top: 0, left: 0, height: 1, width: 1 }, at(1, 0))
  expect ids(rows) == [[], [1]]
  expect ids(change.removed.rows()) == [[2]]
}

test "a note keeps its place after a long rest that equals the filler" {
  var rows: List<List<Note>> = [[Note { pitch: 0, length: 4 }, Note { pitch: 60 }]]
  _ = sequencer().slide(edit rows, Rect { top: 0, left: 0, height: 1, width: 5 }, at(1, 0))
  expect sequencer().width(rows[1]) == 5
}

// There are just two pitches, so that equal notes often meet.
type Pitch = Int where 0 <= it <= 1
type Small = Int where 0 <= it <= 3
type Track = List<(Pitch, Small)> where it.size <= 4
type Pattern = List<Track> where it.size <= 3

// Gives each note an id of its own.
fn numbered(pattern: Pattern, first_id: Int) -> List<List<Note>> {
  var rows = pattern.map(track => track.map(((pitch, length)) => Note { pitch, length }))
  var next_id = first_id
  for edit row in rows {
    for edit note in row {
      note.id = next_id
      next_id += 1
    }
  }

  rows
}

fn content_ids(rows: [List<Note>]) -> List<Int> {
  rows.flat_map(row => row.filter(note => note.pitch != 0)).map(note => note.id).sorted()
}

data SmallRect { top: Small, left: Small, height: Small, width: Small }

fn SmallRect.rect(self) -> Rect {
  Rect { top: @top, left: @left, height: @height, width: @width }
}

type Operation = cut | erase | insert | overwrite | slide

test "no edit, undo or redo takes a note for an equal one" (
  pattern: Pattern,
  clipboard: Pattern,
  area: SmallRect,
  row: Small,
  column: Small,
) {
  editor = sequencer(each(Straddle.all))
  operation = each(Operation.all)
  before = numbered(pattern, 1)
  pasted = if operation is :insert | :overwrite {
    numbered(clipboard, 100)
  } else {
    List<List<Note>>()
  }

  block = editor.block_of(pasted)
  to = at(row, column)

  var rows = copy before
  change = match operation {
    :cut => editor.cut(edit rows, area.rect())
    :erase => editor.erase(edit rows, area.rect())
    :insert => Change { removed: editor.block_of([]), inverse: editor.insert(edit rows, to, block) }
    :overwrite => editor.overwrite(edit rows, to, block)
    :slide => editor.slide(edit rows, area.rect(), to)
  }

  expect content_ids(rows + change.removed.rows()) == content_ids(before + pasted)

  edited = ids(rows)
  redo = change.inverse.apply(edit rows)
  expect ids(rows) == ids(before)
  _ = redo.apply(edit rows)
  expect ids(rows) == edited
}
