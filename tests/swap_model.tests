// Compares swaps and moves with a slow model that places one item at a time, and checks the rules
// in NOTES.md without the model's placing.
import ragged { NoRoom, Rect, Reorder, RowIndex, Straddle, UnswappablePair }
import ./helpers/notation { largest }
import ./helpers/notes { Note, Pitch, Small, content_ids, ids, numbered, places, sequencer }

// An item and those of no width that go with it, and the columns where it is and where it aims.
data Unit { notes: List<Note>, column: Int, aim: Int }

fn width_of(notes: [Note]) -> Int { notes.sum(note => Int(note.length)) }

fn Unit.end(self) -> Int { @column + width_of(@notes) }

fn Unit.is_content(self) -> Bool { @notes.any(note => not note.is_rest()) }

fn Unit.is_spare(self) -> Bool { @notes.all(note => note.is_rest() and note.length > 0) }

fn Unit.is_in(self, area: Rect, straddle: Straddle) -> Bool {
  if @column == @end() { return area.left <= @column < area.left + area.width }
  inside = min(@end(), area.left + area.width) - max(@column, area.left)
  if straddle is :include { inside > 0 } else { inside == width_of(@notes) }
}

fn has_content(units: [Unit]) -> Bool { units.any(unit => unit.is_content()) }

fn units_of(rows: [List<Note>], index: Int) -> List<Unit> {
  row = rows.get(index) else return []
  var units = List<Unit>(), column = 0
  for note in row {
    if units.is_empty() or (note.length > 0 and column > 0) {
      units.push(Unit { notes: [], column, aim: column })
    }

    units[units.size - 1].notes.push(note)
    column += note.length
  }

  units
}

fn aimed(units: [Unit], shift: Int) -> List<Unit> {
  units.map(unit => Unit { ..unit, aim: unit.column + shift })
}

// `a` is the upper rectangle, or else the left one.
data Pair { a: Rect, b: Rect, straddle: Straddle }

fn Pair.new(a: Rect, b: Rect, straddle: Straddle) -> Pair {
  sorted = [a, b].sorted_by(area => (area.top, area.left, area.width))
  Pair { a: sorted[0], b: sorted[1], straddle }
}

fn Pair.is_side_by_side(self) -> Bool {
  @a.top == @b.top and @a.height == @b.height and @a.left + @a.width <= @b.left
}

fn Pair.is_in_different_rows(self) -> Bool {
  @a.width == @b.width and @a.height == @b.height and @a.top + @a.height <= @b.top
}

// The rectangle whose items leave this row, and what arrives in it, in the new order.
fn Pair.exchange(self, rows: [List<Note>], index: Int) -> (Rect, List<Unit>)? {
  (area, source) = if index < @b.top { (@a, @b) } else { (@b, @a) }
  if not area.top <= index < area.top + area.height { return none }
  if not @is_side_by_side() {
    others = units_of(rows, index - area.top + source.top)
    return (
      area,
      aimed(others.filter(unit => unit.is_in(source, @straddle)), area.left - source.left),
    )
  }

  outer = Rect { ..@a, width: @b.left + @b.width - @a.left }
  var left = List<Unit>(), rest = List<Unit>(), right = List<Unit>()
  for unit in units_of(rows, index).filter(unit => unit.is_in(outer, @straddle)) {
    if unit.is_in(@a, @straddle) {
      left.push(unit)
    } else if unit.is_in(@b, @straddle) {
      right.push(unit)
    } else {
      rest.push(unit)
    }
  }

  arriving = aimed(right, @a.left - @b.left)
    + aimed(rest, @b.width - @a.width)
    + aimed(left, (@b.left + @b.width) - (@a.left + @a.width))
  (outer, arriving)
}

// Places the units from left to right, and then backs them away from the column `end`.
fn placed_between(take units: List<Unit>, start: Int, end: Int?) -> List<Unit>? {
  var free = start
  for edit unit in units {
    unit.column = max(unit.aim, free)
    free = unit.end()
  }

  var next = end else return units
  for at in reverse 0..units.size {
    while units[at].end() > next { units[at].column -= 1 }
    next = units[at].column
  }

  if next >= start { units } else { none }
}

fn render(units: [Unit]) -> List<Note> {
  var row = List<Note>()
  for at, unit in units {
    while width_of(row) < unit.column and has_content(units[at..]) {
      row.push(notes.rest(1, id: 0))
    }

    row.extend(unit.notes)
  }

  row
}

// Returns the new row and whether it's reported, or none if there's no room in it.
fn Pair.model_row(self, rows: [List<Note>], index: Int) -> (List<Note>, Bool)? {
  units = units_of(rows, index)
  (area, selected) = @exchange(rows, index) else return (render(units), false)
  leaving = units.filter(unit => unit.is_in(area, @straddle))
  if not has_content(leaving + selected) { return (render(units), false) }

  staying = units.filter(unit => not unit.is_in(area, @straddle))
  var head = staying.filter(unit => unit.column < area.left)
  var tail = staying.filter(unit => unit.column >= area.left)
  var arriving = selected.filter(unit => not unit.is_spare())
  if not @is_side_by_side() and not has_content(tail) {
    while edit arriving.last() is some(unit)
        and unit.notes.last() is some(last)
        and last.is_rest() {
      if unit.notes.size > 1 { _ = unit.notes.pop() } else { _ = arriving.pop() }
    }
  }

  start = head.last_where(unit => not unit.is_spare() or unit.end() > area.left)?.end() else 0
  end = tail.first_where(unit => not unit.is_spare() and has_content(tail))?.column
  placed = try placed_between(arriving, start, end)
  has_missed = placed.any(unit => unit.is_content() and unit.column != unit.aim)
  is_unchanged = @is_side_by_side()
    and every at, unit in placed { unit.column == arriving[at].column or not unit.is_content() }

  if is_unchanged { return (render(units), has_missed) }

  head.retain(unit => not unit.is_spare() or placed.all(other => other.column >= unit.end()))
  if has_content(tail) {
    tail.retain(unit => not unit.is_spare() or placed.all(other => other.end() <= unit.column))
  }

  (render(head + placed + tail), has_missed)
}

// The ids in the new rows and the rows that are reported, or why there are none.
type Outcome = done(List<List<Int>>, List<RowIndex>) | unswappable | no_room(RowIndex)

fn Pair.model(self, rows: [List<Note>]) -> Outcome {
  if not @is_side_by_side() and not @is_in_different_rows() { return :unswappable }

  var new_rows = List<List<Note>>(), missed_rows = List<RowIndex>()
  for index in 0..max(rows.size, @b.top + @b.height) {
    (row, has_missed) = @model_row(rows, index) else return :no_room(index)
    new_rows.push(row)
    if has_missed { missed_rows.push(index) }
  }

  while new_rows.size > rows.size and content_ids(new_rows.last_items(1)).is_empty() {
    _ = new_rows.pop()
  }

  :done(ids(new_rows), missed_rows)
}

fn Pair.check_rules(self, before: [List<Note>], after: [List<Note>], reorder: Reorder<Note>) {
  expect content_ids(after) == content_ids(before)

  // Each note is where it aimed, unless its row is reported. Any other is where it was.
  found = places(after)
  var staying = places(before)
  for index in 0..after.size {
    (_, arriving) = @exchange(before, index) else continue
    for unit in arriving {
      for id, aim in places([unit.notes], index, unit.aim) {
        expect found[id] == aim or (found[id].0 == index and reorder.missed_rows.has(index))
        _ = staying.swap_remove(id)
      }
    }
  }

  for id, place in staying { expect found[id] == place }

  // A row can only end in filler that it already had.
  for index, row in after {
    last_content = row.find_last_where(note => not note.is_rest()) else -1
    for filler in row[last_content + 1..] { expect before[index].any(note => note.id == filler.id) }
  }

  var rows = copy after
  redo = reorder.inverse.apply(edit rows)
  expect ids(rows) == ids(before)
  _ = redo.apply(edit rows)
  expect ids(rows) == ids(after)
}

// A rectangle of the largest width ends where the longest of its rows does.
fn ended(area: Rect, rows: [List<Note>]) -> Rect {
  if area.width != largest { return area }

  var width = 0
  for index, row in rows {
    while area.top <= index < area.bottom() and area.left + width < width_of(row) { width += 1 }
  }

  Rect { ..area, width }
}

fn check_swap(before: [List<Note>], a: Rect, b: Rect, straddle: Straddle) {
  var pair = Pair(a, b, straddle)
  if pair.is_side_by_side() { pair = Pair(ended(a, before), ended(b, before), straddle) }

  real = sequencer(straddle)
  var rows = copy before
  reorder = real.swap(edit rows, a, b) catch failure {
    refusal: Outcome = match failure {
      UnswappablePair(_) => :unswappable
      NoRoom(crowded) => :no_room(crowded.row)
    }

    expect refusal == pair.model(before)
    expect ids(rows) == ids(before)
    return
  }

  pair.check_rules(before, rows, reorder)
  expect pair.model(before) == :done(ids(rows), reorder.missed_rows)
}

fn check_move(before: [List<Note>], area: Rect, column: Size, straddle: Straddle) {
  moving = ended(area, before)
  far_side = if column <= area.left { column } else { column + moving.width }
  pair = Pair(moving, Rect { ..area, left: far_side, width: 0 }, straddle)
  var rows = copy before
  reorder = sequencer(straddle).move(edit rows, area, column)
  pair.check_rules(before, rows, reorder)
  expect pair.model(before) == :done(ids(rows), reorder.missed_rows)
}

type Across = Int where 0 <= it <= 9
type Track = List<(Pitch, Small)> where it.size <= 12
type Pattern = List<Track> where it.size <= 4

test "swaps and moves of any pattern match the model" (
  pattern: Pattern,
  top: Small,
  height: Small,
  widths: (Across, Across),
) {
  before = numbered(pattern, 1)
  straddle = each(Straddle.all)
  for left in 0..6 {
    for other in 0..6 {
      a = Rect { top, left, height, width: widths.0 }
      check_move(before, a, other, straddle)
      check_swap(before, Rect { ..a, left: a.right() + other, width: widths.1 }, a, straddle)
      check_swap(before, a, Rect { ..a, top: 0, left: other }, straddle)
      check_swap(before, a, Rect { top: 1, left: other, height: 1, width: widths.1 }, straddle)
    }
  }
}

test "swaps and moves of the ends of any pattern's rows match the model" (
  pattern: Pattern,
  top: Small,
  height: Small,
  width: Small,
) {
  before = numbered(pattern, 1)
  straddle = each(Straddle.all)
  for left in 0..10 {
    for other in 0..6 {
      ends = Rect { top, left, height, width: largest }
      check_move(before, ends, other, straddle)
      check_swap(before, ends, Rect { top, left: other, height, width }, straddle)
      check_swap(before, ends, Rect { ..ends, top: 0, left: other }, straddle)
    }
  }
}

// Every track of up to this many notes and rests, each of which is 0, 1 or 3 steps long.
fn all_tracks(size: Size) -> List<List<(Pitch, Small)>> {
  if size == 0 { return [[]] }

  kinds: List<(Pitch, Small)> = [(0, 0), (0, 1), (0, 3), (1, 0), (1, 1), (1, 3)]
  all_tracks(0) + all_tracks(size - 1).flat_map(track => kinds.map(kind => track + [kind]))
}

test "every small swap within a short track matches the model" {
  a = Rect { top: 0, left: each(0..4), height: 1, width: each(0..4) }
  b = Rect { ..a, left: a.right() + each(0..3), width: each(0..4) }
  straddle = each(Straddle.all)
  for track in all_tracks(3) { check_swap(numbered([track], 1), a, b, straddle) }
}

test "every small swap between two short tracks matches the model" {
  a = Rect { top: 0, left: each(0..4), height: 1, width: each(0..4) }
  b = Rect { ..a, top: 1, left: each(0..4) }
  straddle = each(Straddle.all)
  tracks = all_tracks(2)
  for upper in tracks {
    for lower in tracks { check_swap(numbered([upper, lower], 1), a, b, straddle) }
  }
}
