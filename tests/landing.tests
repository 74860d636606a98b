// Which columns notes end up in, on generated tracks and without a model.
import ragged { Rect, Straddle }
import ./helpers/notation { at }
import ./helpers/notes {
  Note, Pattern, Pitch, Small, SmallRect, content_ids, numbered, places, sequencer,
}

test "an overwrite puts each note at its place in the block, and moves no other" (
  pattern: Pattern,
  clipboard: Pattern,
  row: Small,
  column: Small,
) {
  before = numbered(pattern, 1)
  pasted = numbered(clipboard, 100)

  // A block of no width wouldn't remove a wide note that's in its way.
  var block = sequencer().block_of(pasted)
  block.width = max(block.width, 1)

  var rows = copy before
  _ = sequencer().overwrite(edit rows, at(row, column), block)
  for id, place in places(rows) {
    expect place == (places(pasted, row, column).get(id) else places(before)[id])
  }
}

test "a slide moves each of its notes equally far, and moves no other" (
  pattern: Pattern,
  area: SmallRect,
  down: Small,
  right: Small,
) {
  before = numbered(pattern, 1)
  sliding = content_ids(sequencer().copy_block(before, area.rect()).rows())

  var rows = copy before
  _ = sequencer().slide(edit rows, area.rect(), at(area.top + down, area.left + right))
  for id, place in places(rows) {
    expect place
      == if sliding.has(id) { places(before, down, right)[id] } else { places(before)[id] }
  }
}

fn index_of(row: [Note], id: Int) -> Size {
  row.find_where(note => note.id == id) else panic("note {id} isn't in the row")
}

// Whether the note could start further left, because a rest that carries nothing is just before it.
fn has_room_before(row: [Note], old_row: [Note], id: Int) -> Bool {
  // A note of no length moves with the one before it, or at a row's start with the one after it.
  leader = old_row[..index_of(old_row, id) + 1].last_where(note => note.length > 0)?.id else id
  previous = row[..index_of(row, leader)].last() else return false
  carries_start =
    old_row[0].length == 0 and old_row.first_where(note => note.length > 0)?.id == previous.id
  previous.is_rest() and previous.length > 0 and not carries_start
}

type LongTrack = List<(Pitch, Small)> where it.size <= 10

test "other notes move only under exclude, and only as far as they must" (
  tracks: (LongTrack, LongTrack),
  width: Small,
) {
  editor = sequencer(each(Straddle.all))
  area = Rect { top: 0, left: each(0..6), height: 2, width: width + 1 }
  to = at(each(0..2), each(0..4))
  is_slide = each(false, true)
  before = numbered([tracks.0, tracks.1], 1)

  var rows = copy before, others = places(before)
  if is_slide {
    for id in content_ids(editor.copy_block(before, area).rows()) { _ = others.swap_remove(id) }
    _ = editor.slide(edit rows, area, to)
  } else {
    _ = editor.overwrite(
      edit rows,
      to,
      editor.copy_block(numbered([tracks.1, tracks.0], 100), area),
    )
  }

  for id, (row, column) in places(rows) {
    (old_row, old_column) = others.get(id) else continue
    expect row == old_row and column >= old_column
    if column > old_column {
      expect editor.straddle is :exclude and not has_room_before(rows[row], before[row], id)
    }
  }
}

test "a cut moves each later note by its width, unless there's no room" (
  track: LongTrack,
  width: Small,
) {
  editor = sequencer(each(Straddle.all))
  area = Rect { top: 0, left: each(0..8), height: 1, width: width + 1 }
  before = numbered([track], 1)
  var rows = copy before
  _ = editor.cut(edit rows, area)

  (old_row, row) = (before[0], rows[0])
  for id, (_, column) in places(rows) {
    // A note of no length goes with the one before it.
    leader = old_row[..index_of(old_row, id) + 1].find_last_where(note => note.length > 0) else 0
    old_column = places(before)[id].1
    if editor.width(old_row[..leader]) < area.left {
      expect column == old_column
    } else if column != old_column - area.width {
      expect editor.straddle is :exclude and column > old_column - area.width

      // A rest that starts left of the cut stays, so it isn't room.
      start = index_of(row, old_row[leader].id)
      is_after_kept = start == 0 or editor.width(row[..start - 1]) < area.left
      expect is_after_kept or not has_room_before(row, old_row, id)
    }
  }
}
