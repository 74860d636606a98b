// Finds the items of a row that a range of columns selects.

// What to do with a wide item that's partly inside a rectangle.
pub type Straddle = include | exclude

// A place where a row can be split, with `index` items before it, which take up `column` columns.
pub data Boundary { index: Size, column: Int }

// The items between two boundaries.
pub data Span { start: Boundary, end: Boundary }

// The empty span at this boundary.
pub fn Boundary.gap(self) -> Span { Span { start: self, end: self } }

pub fn Span.is_empty(self) -> Bool { @start.index == @end.index }

// The part of the span that's before the boundary, which may be anywhere in the row.
pub fn Span.before(self, boundary: Boundary) -> Span { Span { ..self, end: @clamp(boundary) } }

pub fn Span.after(self, boundary: Boundary) -> Span { Span { ..self, start: @clamp(boundary) } }

fn Span.clamp(self, boundary: Boundary) -> Boundary { later(@start, earlier(boundary, @end)) }

// Both spans, and whatever is between them.
pub fn Span.hull(self, other: Span) -> Span {
  Span { start: earlier(@start, other.start), end: later(@end, other.end) }
}

fn earlier(a: Boundary, b: Boundary) -> Boundary {
  if a.index <= b.index { a } else { b }
}

fn later(a: Boundary, b: Boundary) -> Boundary {
  if a.index >= b.index { a } else { b }
}

// Measures items. The function is kept in a value, and isn't passed as a closure, so that a proof
// can tell that two calls measure alike.
pub data Ruler<T: Owned> { width_of: fn(T) -> Size }

// Returns the nearest boundaries on either side of a column's left edge. They're the same unless an
// item straddles that edge, and both are the row's end if the row doesn't reach it.
pub fn Ruler.boundaries_around(self, row: [T], column: Int) -> Span {
  claim result.start.is_in(row, self) and result.end.is_in(row, self)
  claim result.start.index == @split_up_to(row, column)
  claim result.end.index == @split_from(row, column)

  var previous = Boundary { index: 0, column: 0 }, reached = 0
  if column <= 0 { return previous.gap() }

  for index, item in row {
    invariant reached == @column_of(row, index)
    invariant previous.is_in(row, self) and previous.index <= index and previous.column < column
    invariant @can_split(row, previous.index)
    invariant every other in previous.index + 1..index { not @can_split(row, other) }

    // There's no boundary before an item of no width, so that an accent stays with its letter. If a
    // row starts with such items, they stay with the item after them.
    width = @width_of(item)
    if width > 0 and reached > 0 {
      here = Boundary { index, column: reached }
      if reached >= column { return nearest(previous, here, column) }
      previous = here
    }

    reached += width
  }

  nearest(previous, Boundary { index: row.size, column: reached }, column)
}

fn nearest(previous: Boundary, next: Boundary, column: Int) -> Span {
  Span { start: if next.column > column { previous } else { next }, end: next }
}

// Returns the items in the columns left..right. If there are none, the span is empty, and is at the
// first boundary from `left` on.
pub fn Ruler.select(self, row: [T], left: Int, right: Int, straddle: Straddle) -> Span {
  claim result.start.is_in(row, self) and result.end.is_in(row, self)
  claim result.start.index <= result.end.index
  claim result.range() == @selection(row, left, right, straddle)

  at_left = @boundaries_around(row, left)
  at_right = @boundaries_around(row, right)
  span = match straddle {
    :include => Span { start: at_left.start, end: at_right.end }
    :exclude => Span { start: at_left.end, end: at_right.start }
  }

  if left < right and span.start.index < span.end.index { return span }
  at_left.end.gap()
}

// Returns where to split a row for an insertion, and the column where the new items start. That's
// the column that was asked for, unless an item straddles it.
pub fn Ruler.insertion_point(self, row: [T], column: Int, straddle: Straddle) -> (Boundary, Int) {
  claim result.0.index == @insertion_index(row, column, straddle)

  around = @boundaries_around(row, column)
  if around.end.column <= column { return (around.end, column) }

  boundary = match straddle {
    :include => around.start
    :exclude => around.end
  }

  (boundary, boundary.column)
}

// Whether the item at this index, which starts at this column, has a width, and carries no item of
// no width.
pub fn Ruler.is_bare(self, row: [T], index: Size, column: Int) -> Bool {
  claim if column == @column_of(row, index) {
    result == (@width(row[index]) > 0 and @can_split(row, index) and @can_split(row, index + 1))
  }

  @width_of(row[index]) > 0
    and (index == 0 or column > 0)
    and (index + 1 == row.size or @width_of(row[index + 1]) > 0)
}

// An item's width, for claims, which need one even for an item that makes `width_of` panic.
pub spec fn Ruler.width(self, item: T) -> Size { @try_width(item) else 0 }

// To a proof, this is none if the call doesn't return.
fn Ruler.try_width(self, item: T) -> Size? { @width_of(item) }

// The column where the item at this index starts.
pub spec fn Ruler.column_of(self, row: [T], index: Int) -> Int {
  row[..index].sum(item => @width(item))
}

pub spec fn Boundary.is_in<T: Owned>(self, row: [T], ruler: Ruler<T>) -> Bool {
  @index <= row.size and @column == ruler.column_of(row, @index)
}

pub spec fn Span.is_in<T: Owned>(self, row: [T], ruler: Ruler<T>) -> Bool {
  @start.is_in(row, ruler) and @end.is_in(row, ruler) and @start.index <= @end.index
}

// The columns from..to.
pub spec data ColumnRange { from: Int, to: Int }

// The items from..to of a row.
pub spec data Range { from: Int, to: Int }

pub spec fn Span.range(self) -> Range { Range { from: @start.index, to: @end.index } }

// The part of the range that's before this index.
pub spec fn Range.before(self, index: Int) -> Range {
  Range { from: min(@from, index), to: min(@to, index) }
}

pub spec fn Range.after(self, index: Int) -> Range {
  Range { from: max(@from, index), to: max(@to, index) }
}

// The items from..to, without any that are in the hole.
pub spec fn without<T: Owned + Copy>(row: [T], from: Int, to: Int, hole: Range) -> [T] {
  row[from..max(from, min(hole.from, to))] + row[max(from, min(hole.to, to))..to]
}

// The items that the columns left..right select. Every operation's claims are in terms of this.
pub spec fn Ruler.selection(self, row: [T], left: Int, right: Int, straddle: Straddle) -> Range {
  opaque

  claim 0 <= result.from <= result.to <= row.size

  first_inside = @split_from(row, left)
  range = match straddle {
    :include => Range { from: @split_up_to(row, left), to: @split_from(row, right) }
    :exclude => Range { from: first_inside, to: @split_up_to(row, right) }
  }

  if left < right and range.from < range.to { return range }
  Range { from: first_inside, to: first_inside }
}

// The policy, item by item, and that an item of no width stays with its neighbor.
pub proof fn Ruler.selection_follows_policy(
  self,
  row: [T],
  left: Int,
  right: Int,
  straddle: Straddle,
) {
  spec range = @selection(row, left, right, straddle)

  claim @can_split(row, range.from) and @can_split(row, range.to)
  claim every index, item in row {
    width = @width(item)
    start = @column_of(row, index)
    inside = min(start + width, right) - max(start, left)
    is_wanted = if straddle is :include { inside > 0 } else { inside == width }
    if width > 0 { (range.from <= index < range.to) == is_wanted }
  } by {
    @splits_around_item(row, left, index)
    @splits_around_item(row, right, index)
  }
}

// The number of a row's items that stay left of an insertion.
pub spec fn Ruler.insertion_index(self, row: [T], column: Int, straddle: Straddle) -> Int {
  opaque

  claim 0 <= result <= row.size

  if straddle is :include { @split_up_to(row, column) } else { @split_from(row, column) }
}

pub proof fn Ruler.insertion_follows_policy(self, row: [T], column: Int, straddle: Straddle) {
  spec split = @insertion_index(row, column, straddle)

  claim @can_split(row, split)
  claim every index, item in row {
    start = @column_of(row, index)
    stays = if straddle is :include { start + @width(item) <= column } else { start < column }
    if @width(item) > 0 { (index < split) == stays }
  } by {
    @splits_around_item(row, column, index)
  }
}

proof fn Ruler.splits_around_item(self, row: [T], column: Int, index: Int) {
  require 0 <= index < row.size

  claim if @width(row[index]) > 0 {
    (index < @split_up_to(row, column)) == (@column_of(row, index + 1) <= column)
      and (index < @split_from(row, column)) == (@column_of(row, index) < column)
  }

  // Only items of no width come between this one and the next split.
  if @width(row[index]) > 0 {
    end = @column_of(row, index + 1)
    next = @split_from(row, end)
    prove next > index
    prove every other in index + 1..next { @width(row[other]) == 0 } by {
      prove not @can_split(row, other)
    }

    prove @column_of(row, next) == end
    prove @column_of(row, index) == 0 or @can_split(row, index)
  }
}

// A row isn't split before an item of no width, or after any that it starts with.
pub spec fn Ruler.can_split(self, row: [T], index: Int) -> Bool {
  if not 0 < index < row.size { return index == 0 or index == row.size }
  @width(row[index]) > 0 and @column_of(row, index) > 0
}

// The first place to split the row that's at the column or right of it, or else the row's end.
pub spec fn Ruler.split_from(self, row: [T], column: Int) -> Int {
  opaque

  claim 0 <= result <= row.size and @can_split(row, result)
  claim result == row.size or @column_of(row, result) >= column
  claim every index in 0..result {
    not @can_split(row, index) or @column_of(row, index) < column
  }

  for index in 0..row.size {
    if @can_split(row, index) and @column_of(row, index) >= column { return index }
  }

  row.size
}

// The last place to split the row that's at the column or left of it. Nothing is left of column 0.
pub spec fn Ruler.split_up_to(self, row: [T], column: Int) -> Int {
  opaque

  claim 0 <= result <= row.size and @can_split(row, result)
  claim if column <= 0 { result == 0 } else { @column_of(row, result) <= column }
  claim column <= 0 or every index in result + 1..row.size + 1 {
    not @can_split(row, index) or @column_of(row, index) > column
  }

  if column <= 0 { return 0 }
  for index in reverse 0..row.size + 1 {
    if @can_split(row, index) and @column_of(row, index) <= column { return index }
  }

  0
}
