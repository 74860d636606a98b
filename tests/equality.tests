// Items whose `==` doesn't tell the whole story.
import ragged {
  Change, EditGroup, Editor, FillerNotEqualToItself, NoRoom, Rect, StaleEdit, Straddle,
}
import ./helpers/notation { at }

// Notes are equal if they have the same pitch, so every note of pitch 0 is filler.
pub type Note { pitch: Int, length: Size = 1, id: Int = 0 }

pub Note is Equal {
  fn equals(self, other: Note) -> Bool { @pitch == other.pitch }
}

fn length_of(note: Note) -> Size { note.length }

pub fn sequencer(straddle: Straddle = :include) -> Editor<Note> {
  Editor<Note>.new(Note { pitch: 0 }, length_of, straddle)
}

pub fn ids(rows: [List<Note>]) -> List<List<Int>> { rows.map(row => row.map(note => note.id)) }

test "a note that slides onto an equal one takes its place" {
  var rows: List<List<Note>> = [[Note { pitch: 60, id: 1 }], [Note { pitch: 60, id: 2 }]]
  change = sequencer().slide(edit rows, Rect { top: 0, left: 0, height: 1, width: 1 }, at(1, 0))
  expect ids(rows) == [[], [1]]
  expect ids(change.removed.rows()) == [[2]]
}

test "a note keeps its place after a long rest that equals the filler" {
  var rows: List<List<Note>> = [[Note { pitch: 0, length: 4 }, Note { pitch: 60 }]]
  _ = sequencer().slide(edit rows, Rect { top: 0, left: 0, height: 1, width: 5 }, at(1, 0))
  expect sequencer().width(rows[1]) == 5
}

test "an undo doesn't notice that a note was replaced with an equal one" {
  var rows = List<List<Note>>()
  undo =
    sequencer().insert(edit rows, at(0, 0), sequencer().block_of([[Note { pitch: 60, id: 1 }]]))
  rows[0][0].id = 2
  redo = undo.apply(edit rows)
  expect rows.is_empty()
  _ = redo.apply(edit rows)
  expect ids(rows) == [[2]]
}

pub fn rest(length: Size, id: Int) -> Note { Note { pitch: 0, length, id } }

// Overwrites the track with note 9, which is two steps long, and returns the ids. Padding's is 0.
fn pushed(track: [Note], column: Size) -> List<Int> {
  var rows: List<List<Note>> = [track]
  block = sequencer().block_of([[Note { pitch: 60, length: 2, id: 9 }]])
  change = sequencer(:exclude).overwrite(edit rows, at(0, column), block)
  edited = ids(rows)
  _ = change.inverse.apply(edit rows)
  expect ids(rows) == ids([track])
  edited[0]
}

test "a push uses up just the rests that it lands on, even in part" {
  held = Note { pitch: 60, length: 2, id: 1 }
  expect pushed([held, rest(1, 2), rest(1, 3), rest(1, 4), held], 1) == [1, 9, 4, 1]
  expect pushed([held, held, rest(4, 2), rest(1, 3), held], 1) == [1, 9, 1, 0, 0, 3, 1]
}

test "a long rest is used up on a paste's right edge, and kept on its left" {
  track = [rest(3, 1), rest(2, 2), Note { pitch: 60, id: 3 }]
  expect pushed(track, 0) == [9, 0, 2, 3]
  expect pushed(track, 1) == [1, 9, 3]
}

test "a rest that carries an item of no width is kept, whichever side that's on" {
  grace = Note { pitch: each(0, 60), length: 0, id: 1 }
  last = Note { pitch: 60, id: 4 }
  expect pushed([rest(3, 2), grace, rest(2, 3), last], 0) == [9, 2, 1, 4]
  expect pushed([grace, rest(3, 2), rest(2, 3), last], 0) == [9, 1, 2, 4]
}

// Cuts these columns of the track, and returns the ids.
fn closed_up(track: [Note], left: Size, width: Size) -> List<Int> {
  var rows: List<List<Note>> = [track]
  _ = sequencer(:exclude).cut(edit rows, Rect { top: 0, left, height: 1, width })
  ids(rows)[0]
}

test "a cut uses up a long rest whole, unless it's on the left edge or no note follows it" {
  held = Note { pitch: 60, length: 2, id: 1 }
  expect closed_up([held, rest(3, 2), rest(1, 3), held], 0, 1) == [1, 0, 0, 3, 1]
  expect closed_up([rest(3, 2), held], 0, 1) == [0, 0, 1]
  expect closed_up([rest(3, 2), rest(1, 3), rest(1, 4), held], 2, 1) == [2, 4, 1]
  expect closed_up([held, rest(3, 2)], 0, 1) == [1, 2]
}

// Swaps note 9, which is two steps long, into the track from the row below. Returns the ids in
// both.
fn swapped_in(track: [Note], column: Size) -> List<List<Int>> {
  var rows: List<List<Note>> = [track, [Note { pitch: 60, length: 2, id: 9 }]]
  area = Rect { top: 0, left: column, height: 1, width: 2 }
  _ = sequencer(:exclude).swap(edit rows, area, Rect { ..area, top: 1, left: 0 })
  ids(rows)
}

test "a swap uses up a long rest on its right edge, and keeps one on its left" {
  track = [rest(3, 1), rest(2, 2), Note { pitch: 60, id: 3 }]
  expect swapped_in(track, 0) == [[9, 0, 2, 3], []]
  expect swapped_in(track, 1) == [[1, 9, 3], []]
  expect swapped_in([track[0], track[2]], 1) fails NoRoom { row: 0 }
}

test "a rest that carries only filler moves as content does, wherever content follows it" {
  (first, last) = (Note { pitch: 60, id: 4 }, Note { pitch: 60, id: 5 })
  track: List<Note> = [rest(1, 1), rest(0, 2), first, rest(1, 3)]
  var rows: List<List<Note>> = [track + [last], track]
  moved = sequencer().move(edit rows, Rect { top: 0, left: 0, height: 2, width: 1 }, 2)
  expect ids(rows) == [[4, 0, 1, 2, 5], [4, 1, 2]]
  expect moved.missed_rows.is_empty()
}

test "a swap takes no filler to the end of another row" {
  expect swapped_in([rest(1, 1), rest(0, 2)], 0) == [[9], []]
}

fn one_step(_level: F64) -> Size { 1 }

test "a filler that doesn't equal itself is refused" {
  expect Editor<F64>.new(0.0 / 0.0, one_step, :include) fails FillerNotEqualToItself {}
}

test "moving an item that doesn't equal itself can be undone" {
  var rows: List<List<F64>> = [[0.0 / 0.0, 1.0]]
  area = Rect { top: 0, left: 0, height: 1, width: 1 }
  moved = Editor<F64>.new(0.0, one_step, :include).move(edit rows, area, 1)
  expect rows[0][0] == 1.0 and rows[0][1].is_nan()
  _ = moved.inverse.apply(edit rows)
  expect rows[0].size == 2 and rows[0][0].is_nan() and rows[0][1] == 1.0
}

test "a NaN beside an edit doesn't get its undo refused" {
  var rows: List<List<F64>> = [[0.0 / 0.0, 1.0, 0.0 / 0.0]]
  area = Rect { top: 0, left: 1, height: 1, width: 1 }
  cut = Editor<F64>.new(0.0, one_step, :include).cut(edit rows, area)
  _ = cut.inverse.apply(edit rows)
  expect rows[0].size == 3 and rows[0][1] == 1.0
}

fn one_step_or_blank(_level: F64?) -> Size { 1 }

test "an undo is refused once a NaN has replaced a number, or a number a NaN" {
  (written, later) = each((0.0 / 0.0, 1.0), (1.0, 0.0 / 0.0))
  levels = Editor<F64?>.new(none, one_step_or_blank, :include)
  var rows = List<List<F64?>>()
  undo = levels.insert(edit rows, at(0, 1), levels.block_of([[written, none]]))
  expect rows[0].size == 2 and undo.fits(rows)
  rows[0][1] = later
  expect undo.apply(edit rows) fails StaleEdit {}
}

test "a refused group puts back the very notes that it found, and not equal ones" {
  note = sequencer().block_of([[Note { pitch: 60, id: 1 }]])
  var rows = List<List<Note>>(), undo = EditGroup<Note>.of([])
  for row in 0..2 { undo.push(sequencer().insert(edit rows, at(row, 0), note)) }

  rows[0][0].pitch = 61
  rows[1][0].id = 2
  expect undo.apply(edit rows) fails StaleEdit {}
  expect ids(rows) == [[1], [2]]
}

test "a refused group puts back an item that doesn't equal itself" {
  levels = Editor<F64>.new(0.0, one_step, :include)
  var rows: List<List<F64>> = [[1.0, 2.0], [0.0 / 0.0, 3.0]], undo = EditGroup<F64>.of([])
  for row in 0..2 {
    undo.push(levels.move(edit rows, Rect { top: row, left: 0, height: 1, width: 1 }, 1).inverse)
  }

  rows[0].clear()
  expect undo.apply(edit rows) fails StaleEdit {}
  expect rows[1].size == 2 and rows[1][0] == 3.0 and rows[1][1].is_nan()
}

// There are just two pitches, so that equal notes often meet.
pub type Pitch = Int where 0 <= it <= 1
pub type Small = Int where 0 <= it <= 3
type Track = List<(Pitch, Small)> where it.size <= 4
type Pattern = List<Track> where it.size <= 3

// Gives each note an id of its own.
pub fn numbered(pattern: [List<(Pitch, Small)>], first_id: Int) -> List<List<Note>> {
  var rows = pattern.map(track => track.map(((pitch, length)) => Note { pitch, length }))
  var next_id = first_id
  for edit row in rows {
    for edit note in row {
      note.id = next_id
      next_id += 1
    }
  }

  rows
}

pub fn content_ids(rows: [List<Note>]) -> List<Int> {
  rows.flat_map(row => row.filter(note => note.pitch != 0)).map(note => note.id).sorted()
}

data SmallRect { top: Small, left: Small, height: Small, width: Small }

fn SmallRect.rect(self) -> Rect {
  Rect { top: @top, left: @left, height: @height, width: @width }
}

type Operation = cut | erase | insert | overwrite | slide

test "no edit, undo or redo takes a note for an equal one" (
  pattern: Pattern,
  clipboard: Pattern,
  area: SmallRect,
  row: Small,
  column: Small,
) {
  editor = sequencer(each(Straddle.all))
  operation = each(Operation.all)
  before = numbered(pattern, 1)
  pasted = if operation is :insert | :overwrite {
    numbered(clipboard, 100)
  } else {
    List<List<Note>>()
  }

  block = editor.block_of(pasted)
  to = at(row, column)

  var rows = copy before
  change = match operation {
    :cut => editor.cut(edit rows, area.rect())
    :erase => editor.erase(edit rows, area.rect())
    :insert => Change { removed: editor.block_of([]), inverse: editor.insert(edit rows, to, block) }
    :overwrite => editor.overwrite(edit rows, to, block)
    :slide => editor.slide(edit rows, area.rect(), to)
  }

  expect content_ids(rows + change.removed.rows()) == content_ids(before + pasted)

  edited = ids(rows)
  redo = change.inverse.apply(edit rows)
  expect ids(rows) == ids(before)
  _ = redo.apply(edit rows)
  expect ids(rows) == edited
}

// Where each note that isn't filler starts, by its id, once it's moved down and right.
pub fn places(rows: [List<Note>], down: Int = 0, right: Int = 0) -> Map<Int, (Int, Int)> {
  var found = Map<Int, (Int, Int)>()
  for index, row in rows {
    var column = right
    for note in row {
      if note.pitch != 0 { found[note.id] = (index + down, column) }
      column += note.length
    }
  }

  found
}

test "an overwrite puts each note at its place in the block, and moves no other" (
  pattern: Pattern,
  clipboard: Pattern,
  row: Small,
  column: Small,
) {
  before = numbered(pattern, 1)
  pasted = numbered(clipboard, 100)

  // A block of no width wouldn't remove a wide note that's in its way.
  var block = sequencer().block_of(pasted)
  block.width = max(block.width, 1)

  var rows = copy before
  _ = sequencer().overwrite(edit rows, at(row, column), block)
  for id, place in places(rows) {
    expect place == (places(pasted, row, column).get(id) else places(before)[id])
  }
}

test "a slide moves each of its notes equally far, and moves no other" (
  pattern: Pattern,
  area: SmallRect,
  down: Small,
  right: Small,
) {
  before = numbered(pattern, 1)
  sliding = content_ids(sequencer().copy_block(before, area.rect()).rows())

  var rows = copy before
  _ = sequencer().slide(edit rows, area.rect(), at(area.top + down, area.left + right))
  for id, place in places(rows) {
    expect place
      == if sliding.has(id) { places(before, down, right)[id] } else { places(before)[id] }
  }
}

fn index_of(row: [Note], id: Int) -> Size {
  row.find_where(note => note.id == id) else panic("note {id} isn't in the row")
}

// Whether the note could start further left, because a rest that carries nothing is just before it.
fn has_room_before(row: [Note], old_row: [Note], id: Int) -> Bool {
  // A note of no length moves with the one before it, or at a row's start with the one after it.
  leader = old_row[..index_of(old_row, id) + 1].last_where(note => note.length > 0)?.id else id
  previous = row[..index_of(row, leader)].last() else return false
  carries_start =
    old_row[0].length == 0 and old_row.first_where(note => note.length > 0)?.id == previous.id
  previous.pitch == 0 and previous.length > 0 and not carries_start
}

type LongTrack = List<(Pitch, Small)> where it.size <= 10

test "other notes move only under exclude, and only as far as they must" (
  tracks: (LongTrack, LongTrack),
  width: Small,
) {
  editor = sequencer(each(Straddle.all))
  area = Rect { top: 0, left: each(0..6), height: 2, width: width + 1 }
  to = at(each(0..2), each(0..4))
  before = numbered([tracks.0, tracks.1], 1)

  var rows = copy before, others = places(before)
  if each(Operation.overwrite, :slide) is :slide {
    for id in content_ids(editor.copy_block(before, area).rows()) { _ = others.swap_remove(id) }
    _ = editor.slide(edit rows, area, to)
  } else {
    _ = editor.overwrite(
      edit rows,
      to,
      editor.copy_block(numbered([tracks.1, tracks.0], 100), area),
    )
  }

  for id, (row, column) in places(rows) {
    (old_row, old_column) = others.get(id) else continue
    expect row == old_row and column >= old_column
    if column > old_column {
      expect editor.straddle is :exclude and not has_room_before(rows[row], before[row], id)
    }
  }
}

test "a cut moves each later note by its width, unless there's no room" (
  track: LongTrack,
  width: Small,
) {
  editor = sequencer(each(Straddle.all))
  area = Rect { top: 0, left: each(0..8), height: 1, width: width + 1 }
  before = numbered([track], 1)
  var rows = copy before
  _ = editor.cut(edit rows, area)

  (old_row, row) = (before[0], rows[0])
  for id, (_, column) in places(rows) {
    // A note of no length goes with the one before it.
    leader = old_row[..index_of(old_row, id) + 1].find_last_where(note => note.length > 0) else 0
    old_column = places(before)[id].1
    if editor.width(old_row[..leader]) < area.left {
      expect column == old_column
    } else if column != old_column - area.width {
      expect editor.straddle is :exclude and column > old_column - area.width

      // A rest that starts left of the cut stays, so it isn't room.
      start = index_of(row, old_row[leader].id)
      is_after_kept = start == 0 or editor.width(row[..start - 1]) < area.left
      expect is_after_kept or not has_room_before(row, old_row, id)
    }
  }
}
