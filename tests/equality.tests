// Items whose `==` doesn't tell the whole story.
import ragged { Editor, Rect, Straddle }
import ./helpers { at }

// Notes are equal if they have the same pitch, so every note of pitch 0 is filler.
type Note { pitch: Int, length: Size = 1, id: Int = 0 }

Note is Equal {
  fn equals(self, other: Note) -> Bool { @pitch == other.pitch }
}

fn length_of(note: Note) -> Size { note.length }

fn sequencer(straddle: Straddle = :include) -> Editor<Note> {
  Editor<Note>.new(Note { pitch: 0 }, length_of, straddle)
}

fn ids(rows: [List<Note>]) -> List<List<Int>> { rows.map(row => row.map(note => note.id)) }

test "a note that slides onto an equal one takes its place" {
  var rows: List<List<Note>> = [[Note { pitch: 60, id: 1 }], [Note { pitch: 60, id: 2 }]]
  change = sequencer().slide(edit rows, Rect { top: 0, left: 0, height: 1, width: 1 }, at(1, 0))
  expect ids(rows) == [[], [1]]
  expect ids(change.removed.rows()) == [[2]]
}
