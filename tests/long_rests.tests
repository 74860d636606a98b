// Rests that equal the filler, but are longer than it or have no length.
import ragged { NoRoom, Rect }
import ./helpers/notation { at }
import ./helpers/notes { Note, ids, places, rest, sequencer }

test "a note keeps its place after a long rest that equals the filler" {
  var rows: List<List<Note>> = [[Note(0, length: 4), Note(60)]]
  _ = sequencer().slide(edit rows, Rect { top: 0, left: 0, height: 1, width: 5 }, at(1, 0))
  expect sequencer().width(rows[1]) == 5
}

test "a long rest moves into the gap that a slide leaves" {
  var rows: List<List<Note>> = [[Note(60, length: 2, id: 1), rest(4, 2), Note(62, id: 3)]]
  _ = sequencer(:exclude).slide(edit rows, Rect { top: 0, left: 0, height: 1, width: 2 }, at(0, 3))
  expect ids(rows) == [[2, 1, 3]]
  expect places(rows) == Map.of_pairs([(1, (0, 4)), (3, (0, 6))])
}

// Overwrites the track with note 9, which is two steps long, and returns the ids. Padding's is 0.
fn pushed(track: [Note], column: Size) -> List<Int> {
  var rows: List<List<Note>> = [track]
  block = sequencer().block_of([[Note(60, length: 2, id: 9)]])
  change = sequencer(:exclude).overwrite(edit rows, at(0, column), block)
  edited = ids(rows)
  _ = change.inverse.apply(edit rows)
  expect ids(rows) == ids([track])
  edited[0]
}

test "a push uses up just the rests that it lands on, even in part" {
  held = Note(60, length: 2, id: 1)
  expect pushed([held, rest(1, 2), rest(1, 3), rest(1, 4), held], 1) == [1, 9, 4, 1]
  expect pushed([held, held, rest(4, 2), rest(1, 3), held], 1) == [1, 9, 1, 0, 0, 3, 1]
}

test "a long rest is used up on a paste's right edge, and kept on its left" {
  track = [rest(3, 1), rest(2, 2), Note(60, id: 3)]
  expect pushed(track, 0) == [9, 0, 2, 3]
  expect pushed(track, 1) == [1, 9, 3]
}

test "a rest that carries an item of no width is kept, whichever side that's on" {
  grace = Note(each(0, 60), length: 0, id: 1)
  last = Note(60, id: 4)
  expect pushed([rest(3, 2), grace, rest(2, 3), last], 0) == [9, 2, 1, 4]
  expect pushed([grace, rest(3, 2), rest(2, 3), last], 0) == [9, 1, 2, 4]
}

// Cuts these columns of the track, and returns the ids.
fn closed_up(track: [Note], left: Size, width: Size) -> List<Int> {
  var rows: List<List<Note>> = [track]
  _ = sequencer(:exclude).cut(edit rows, Rect { top: 0, left, height: 1, width })
  ids(rows)[0]
}

test "a cut uses up a long rest whole, unless it's on the left edge or no note follows it" {
  held = Note(60, length: 2, id: 1)
  expect closed_up([held, rest(3, 2), rest(1, 3), held], 0, 1) == [1, 0, 0, 3, 1]
  expect closed_up([rest(3, 2), held], 0, 1) == [0, 0, 1]
  expect closed_up([rest(3, 2), rest(1, 3), rest(1, 4), held], 2, 1) == [2, 4, 1]
  expect closed_up([held, rest(3, 2)], 0, 1) == [1, 2]
}

// Swaps note 9, which is two steps long, into the track from the row below. Returns the ids in
// both.
fn swapped_in(track: [Note], column: Size) -> List<List<Int>> {
  var rows: List<List<Note>> = [track, [Note(60, length: 2, id: 9)]]
  area = Rect { top: 0, left: column, height: 1, width: 2 }
  _ = sequencer(:exclude).swap(edit rows, area, Rect { ..area, top: 1, left: 0 })
  ids(rows)
}

test "a swap uses up a long rest on its right edge, and keeps one on its left" {
  track = [rest(3, 1), rest(2, 2), Note(60, id: 3)]
  expect swapped_in(track, 0) == [[9, 0, 2, 3], []]
  expect swapped_in(track, 1) == [[1, 9, 3], []]
  expect swapped_in([track[0], track[2]], 1) fails NoRoom { row: 0 }
}

test "a rest that carries only filler moves as content does, wherever content follows it" {
  (first, last) = (Note(60, id: 4), Note(60, id: 5))
  track: List<Note> = [rest(1, 1), rest(0, 2), first, rest(1, 3)]
  var rows: List<List<Note>> = [track + [last], track]
  moved = sequencer().move(edit rows, Rect { top: 0, left: 0, height: 2, width: 1 }, 2)
  expect ids(rows) == [[4, 0, 1, 2, 5], [4, 1, 2]]
  expect moved.missed_rows.is_empty()
}

test "a swap takes no filler to the end of another row" {
  expect swapped_in([rest(1, 1), rest(0, 2)], 0) == [[9], []]
}
