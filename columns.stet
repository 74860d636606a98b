// Finds the items of a row that a range of columns selects.

// What to do with a wide item that's partly inside a rectangle.
pub type Straddle = include | exclude

// A place where a row can be split, with `index` items before it, which take up `column` columns.
pub data Boundary { index: Size, column: Int }

// The items between two boundaries.
pub data Span { start: Boundary, end: Boundary }

// The empty span at this boundary.
pub fn Boundary.gap(self) -> Span { Span { start: self, end: self } }

pub fn Span.is_empty(self) -> Bool { @start.index == @end.index }

// The part of the span that's before the boundary, which may be anywhere in the row.
pub fn Span.before(self, boundary: Boundary) -> Span { Span { ..self, end: @clamp(boundary) } }

pub fn Span.after(self, boundary: Boundary) -> Span { Span { ..self, start: @clamp(boundary) } }

fn Span.clamp(self, boundary: Boundary) -> Boundary { later(@start, earlier(boundary, @end)) }

// Both spans, and whatever is between them.
pub fn Span.hull(self, other: Span) -> Span {
  Span { start: earlier(@start, other.start), end: later(@end, other.end) }
}

fn earlier(a: Boundary, b: Boundary) -> Boundary {
  if a.index <= b.index { a } else { b }
}

fn later(a: Boundary, b: Boundary) -> Boundary {
  if a.index >= b.index { a } else { b }
}

// Measures items. The function is kept in a value, and isn't passed as a closure, so that a proof
// can tell that two calls measure alike.
pub data Ruler<T: Owned> { width_of: fn(T) -> Size }

// Returns the nearest boundaries on either side of a column's left edge. They're the same unless an
// item straddles that edge, and both are the row's end if the row doesn't reach it.
pub fn Ruler.boundaries_around(self, row: [T], column: Int) -> Span {
  claim result.start.is_in(row, self) and result.end.is_in(row, self)
  claim every index, item in row {
    if @width_of(item) > 0 {
      (index < result.start.index) == (@column_of(row, index + 1) <= column)
        and (index < result.end.index) == (@column_of(row, index) < column)
    }
  }

  var previous = Boundary { index: 0, column: 0 }, reached = 0
  if column <= 0 { return previous.gap() }

  for index, item in row {
    invariant reached == @column_of(row, index)
    invariant previous.is_in(row, self) and previous.index <= index and previous.column < column

    // There's no boundary before an item of no width, so that an accent stays with its letter. If a
    // row starts with such items, they stay with the item after them.
    width = @width_of(item)
    if width > 0 and reached > 0 {
      here = Boundary { index, column: reached }
      if reached >= column { return nearest(previous, here, column) }
      previous = here
    }

    reached += width
  }

  nearest(previous, Boundary { index: row.size, column: reached }, column)
}

fn nearest(previous: Boundary, next: Boundary, column: Int) -> Span {
  Span { start: if next.column > column { previous } else { next }, end: next }
}

// Returns the items in the columns left..right. If there are none, the span is empty, and is at the
// first boundary from `left` on.
pub fn Ruler.select(self, row: [T], left: Int, right: Int, straddle: Straddle) -> Span {
  claim result.start.is_in(row, self) and result.end.is_in(row, self)
  claim result.start.index <= result.end.index
  claim every index, item in row {
    width = @width_of(item)
    start = @column_of(row, index)
    inside = min(start + width, right) - max(start, left)
    is_wanted = if straddle is :include { inside > 0 } else { inside == width }
    if width > 0 {
      (result.start.index <= index < result.end.index) == is_wanted
    }
  }

  at_left = @boundaries_around(row, left)
  at_right = @boundaries_around(row, right)
  span = match straddle {
    :include => Span { start: at_left.start, end: at_right.end }
    :exclude => Span { start: at_left.end, end: at_right.start }
  }

  if left < right and span.start.index < span.end.index { return span }
  at_left.end.gap()
}

// Returns where to split a row for an insertion, and the column where the new items start. That's
// the column that was asked for, unless an item straddles it.
pub fn Ruler.insertion_point(self, row: [T], column: Int, straddle: Straddle) -> (Boundary, Int) {
  around = @boundaries_around(row, column)
  if around.end.column <= column { return (around.end, column) }

  boundary = match straddle {
    :include => around.start
    :exclude => around.end
  }

  (boundary, boundary.column)
}

// The column where the item at this index starts.
pub spec fn Ruler.column_of(self, row: [T], index: Int) -> Int {
  row[..index].sum(item => @width_of(item))
}

pub spec fn Boundary.is_in<T: Owned>(self, row: [T], ruler: Ruler<T>) -> Bool {
  @index <= row.size and @column == ruler.column_of(row, @index)
}
