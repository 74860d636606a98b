// Notes in a sequencer. Each has an id that `==` doesn't see, so a test can follow it through an
// edit, and can tell it from an equal one.
import ragged { Editor, Rect, Straddle }

// Notes are equal if they have the same pitch, so every note of pitch 0 is filler.
pub type Note { pitch: Int, pub readonly length: Size, pub readonly id: Int }

pub fn Note.new(pitch: Int, length: Size = 1, id: Int = 0) -> Note { Note { pitch, length, id } }

pub Note is Equal {
  fn equals(self, other: Note) -> Bool { @pitch == other.pitch }
}

pub fn Note.is_rest(self) -> Bool { @pitch == 0 }

fn length_of(note: Note) -> Size { note.length }

pub fn sequencer(straddle: Straddle = :include) -> Editor<Note> {
  Editor<Note>.new(Note(0), length_of, straddle)
}

pub fn ids(rows: [List<Note>]) -> List<List<Int>> { rows.map(row => row.map(note => note.id)) }

pub fn rest(length: Size, id: Int) -> Note { Note { pitch: 0, length, id } }

// There are just two pitches, so that equal notes often meet.
pub type Pitch = Int where 0 <= it <= 1
pub type Small = Int where 0 <= it <= 3
pub type Track = List<(Pitch, Small)> where it.size <= 4
pub type Pattern = List<Track> where it.size <= 3

// Gives each note an id of its own.
pub fn numbered(pattern: [List<(Pitch, Small)>], first_id: Int) -> List<List<Note>> {
  var rows = pattern.map(track => track.map(((pitch, length)) => Note(pitch, length)))
  var next_id = first_id
  for edit row in rows {
    for edit note in row {
      note.id = next_id
      next_id += 1
    }
  }

  rows
}

pub fn content_ids(rows: [List<Note>]) -> List<Int> {
  rows.flat_map(row => row.filter(note => not note.is_rest())).map(note => note.id).sorted()
}

// Where each note that isn't filler starts, by its id, once it's moved down and right.
pub fn places(rows: [List<Note>], down: Int = 0, right: Int = 0) -> Map<Int, (Int, Int)> {
  var found = Map<Int, (Int, Int)>()
  for index, row in rows {
    var column = right
    for note in row {
      if not note.is_rest() { found[note.id] = (index + down, column) }
      column += note.length
    }
  }

  found
}

pub data SmallRect { top: Small, left: Small, height: Small, width: Small }

pub fn SmallRect.rect(self) -> Rect {
  Rect { top: @top, left: @left, height: @height, width: @width }
}
