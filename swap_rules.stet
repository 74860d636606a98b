// The definitions that the claims on a swap and a move use. Like those in rules.stet, they mustn't
// call the code that they check.

part of editor

// The columns of a rectangle that's moved, or swapped side by side. One of the largest width ends
// where its longest row does. That width is spelled out here, so that it checks width_to_end.
spec fn Editor.columns_of(self, rows: [List<T>], area: Rect) -> ColumnRange {
  if area.width != 1 << 56 {
    return ColumnRange { from: area.left, to: area.left + area.width }
  }

  ColumnRange {
    from: area.left,
    to: max(area.left, @longest(rows, area.top, area.top + area.height)),
  }
}

// The width of the longest of the rows top..bottom.
spec fn Editor.longest(self, rows: [List<T>], top: Int, bottom: Int) -> Int {
  opaque

  decreases max(bottom, 0)

  last = min(bottom, rows.size) - 1
  if not 0 <= top <= last { return 0 }
  max(@longest(rows, top, last), @ruler.column_of(rows[last], rows[last].size))
}

// The rows from..to.
pub spec data RowRange { from: Int, to: Int }

spec fn rows_of(area: Rect) -> RowRange { RowRange { from: area.top, to: area.top + area.height } }

// The columns of two rectangles that are side by side.
pub spec data Pair { left: ColumnRange, right: ColumnRange }

spec fn Pair.is_in_order(self) -> Bool { 0 <= @left.from <= @left.to <= @right.from <= @right.to }

// A move is a swap with a rectangle of no width, at the far side of the columns that it passes.
spec fn Editor.pair_for_move(self, rows: [List<T>], area: Rect, column: Int) -> Pair {
  moving = @columns_of(rows, area)
  if column < area.left {
    return Pair { left: ColumnRange { from: column, to: column }, right: moving }
  }

  far_side = column + moving.to - moving.from
  Pair { left: moving, right: ColumnRange { from: far_side, to: far_side } }
}

pub spec fn Editor.is_moved(
  self,
  after: [List<T>],
  rows: [List<T>],
  area: Rect,
  column: Int,
  missed_rows: [RowIndex],
) -> Bool {
  @are_reordered(after, rows, rows_of(area), @pair_for_move(rows, area, column), missed_rows)
}

// The pair has been swapped in these rows. Any other row is as it was, and isn't reported.
spec fn Editor.are_reordered(
  self,
  after: [List<T>],
  rows: [List<T>],
  band: RowRange,
  pair: Pair,
  missed_rows: [RowIndex],
) -> Bool {
  every index: RowIndex {
    @is_reordered_at(row_at(after, index), rows, index, band, pair, missed_rows.has(index))
  }
}

spec fn Editor.is_reordered_at(
  self,
  after: [T],
  rows: [List<T>],
  index: RowIndex,
  band: RowRange,
  pair: Pair,
  is_reported: Bool,
) -> Bool {
  row = row_at(rows, index)
  if not band.from <= index < min(band.to, rows.size) { return after == row and not is_reported }
  @is_row_reordered(after, row, pair, is_reported)
}

spec fn Editor.is_row_reordered(self, after: [T], row: [T], pair: Pair, is_reported: Bool) -> Bool {
  taking_part = @selection(row, pair.left.from, pair.right.to)
  @is_refilled(after, row, taking_part, @reordered(row, pair), is_reported)
}

// What takes part, in its new order, and where it aims.
spec fn Editor.reordered(self, row: [T], pair: Pair) -> Arrival<T> {
  opaque
  grid = @grid()
  Pair { left, right } = pair
  whole = @selection(row, left.from, right.to)
  rest = @between(row, pair)
  grid.arrival(row, rest.to, whole.to, left.from - right.from)
    .followed_by(
      grid.arrival(row, rest.from, rest.to, (right.to - right.from) - (left.to - left.from))
    )
    .followed_by(grid.arrival(row, whole.from, rest.from, right.to - left.to))
}

// The items that take part, but that neither rectangle selects.
spec fn Editor.between(self, row: [T], pair: Pair) -> Range {
  whole = @selection(row, pair.left.from, pair.right.to)
  left = @selection(row, pair.left.from, pair.left.to)
  right = @selection(row, pair.right.from, pair.right.to)
  from = if left.from < left.to { left.to } else { whole.from }
  Range { from, to: if right.from < right.to { max(right.from, from) } else { whole.to } }
}

// The row has the arrival's content in place of what's leaving. Unless it's as it was, it ends in
// just as much filler as if they'd been joined with no padding. Its other content is in its old
// columns, and it's reported just if some that arrived isn't at its aim.
spec fn Editor.is_refilled(
  self,
  after: [T],
  row: [T],
  leaving: Range,
  arrival: Arrival<T>,
  is_reported: Bool,
) -> Bool {
  opaque
  if not 0 <= leaving.from <= leaving.to <= row.size { return false }

  grid = @grid()
  plain = row[..leaving.from] + arrival.items + row[leaving.to..]
  head = grid.own_places(row, 0, leaving.from)
  tail = grid.own_places(row, leaving.to, row.size)
  found = grid.places(after, 0)
  if found.size != head.size + arrival.aims.size + tail.size { return false }

  landed = found[head.size..head.size + arrival.aims.size]
  padding.content(after, @filler) == padding.content(plain, @filler)
    and (after == row or is_padded(after, plain, @filler))
    and found == head + landed + tail
    and is_reported == (landed != arrival.aims)
}

spec fn is_ascending(indexes: [RowIndex]) -> Bool {
  every at in 1..indexes.size { indexes[at - 1] < indexes[at] }
}

spec fn is_left_of(a: Rect, b: Rect) -> Bool {
  a.top == b.top and a.height == b.height and a.left + a.width <= b.left
}

spec fn are_side_by_side(a: Rect, b: Rect) -> Bool { is_left_of(a, b) or is_left_of(b, a) }

spec fn are_in_different_rows(a: Rect, b: Rect) -> Bool {
  a.width == b.width
    and a.height == b.height
    and (a.top + a.height <= b.top or b.top + b.height <= a.top)
}

pub spec fn Editor.is_swapped(
  self,
  after: [List<T>],
  rows: [List<T>],
  a: Rect,
  b: Rect,
  missed_rows: [RowIndex],
) -> Bool {
  if are_side_by_side(a, b) {
    return @are_reordered(after, rows, rows_of(a), @pair_of(rows, a, b), missed_rows)
  }

  are_in_different_rows(a, b) and every index: RowIndex {
    @is_exchanged_at(row_at(after, index), rows, index, a, b, missed_rows.has(index))
  }
}

// The left one stops at the right one, even if a row is longer than the largest width.
spec fn Editor.pair_of(self, rows: [List<T>], a: Rect, b: Rect) -> Pair {
  (left, right) = if is_left_of(a, b) { (a, b) } else { (b, a) }
  end = min(@columns_of(rows, left).to, right.left)
  Pair { left: ColumnRange { from: left.left, to: end }, right: @columns_of(rows, right) }
}

// A row of either rectangle has the other's content. Any other row is as it was, and isn't
// reported.
spec fn Editor.is_exchanged_at(
  self,
  after: [T],
  rows: [List<T>],
  index: RowIndex,
  a: Rect,
  b: Rect,
  is_reported: Bool,
) -> Bool {
  if a.top <= index < a.top + a.height {
    return @has_arrived_at(after, rows, index, a, b, is_reported)
  }

  if b.top <= index < b.top + b.height {
    return @has_arrived_at(after, rows, index, b, a, is_reported)
  }

  after == row_at(rows, index) and not is_reported
}

spec fn Editor.has_arrived_at(
  self,
  after: [T],
  rows: [List<T>],
  index: RowIndex,
  area: Rect,
  source: Rect,
  is_reported: Bool,
) -> Bool {
  source_row = rows.get(source.top + index - area.top) else []
  @has_arrived(after, row_at(rows, index), area, source_row, source, is_reported)
}

spec fn Editor.has_arrived(
  self,
  after: [T],
  row: [T],
  area: Rect,
  source_row: [T],
  source: Rect,
  is_reported: Bool,
) -> Bool {
  opaque
  leaving = @selection(row, area.left, area.left + area.width)
  @is_refilled(after, row, leaving, @sent(source_row, source, area.left), is_reported)
}

// The content that the area selects, aimed at the same offsets from the column `left`.
spec fn Editor.sent(self, row: [T], area: Rect, left: Int) -> Arrival<T> {
  grid = @grid()
  Range { from, to } = @selection(row, area.left, area.left + area.width)
  aims = grid.places(row[from..to], @ruler.column_of(row, from) - area.left + left)
  Arrival { items: padding.content(row[from..to], @filler), aims }
}
