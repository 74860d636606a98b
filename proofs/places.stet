// Which columns a row's content is in, and where a push puts it. Only claims and proofs use this,
// and it mustn't call the code in grids.stet, or one slip would change both.

part of grids

pub spec fn Grid.width(self, items: [T]) -> Int { @ruler.column_of(items, items.size) }

pub spec fn Grid.has_content(self, items: [T]) -> Bool { items.any(item => item != @filler) }

// The column of each item of content, if the items begin at the column `start`.
pub spec fn Grid.places(self, items: [T], start: Int) -> [Int] {
  opaque
  last = items.last() else return []
  earlier = items[..items.size - 1]
  if last == @filler { return @places(earlier, start) }
  @places(earlier, start) + [start + @width(earlier)]
}

// The columns that the content of row[from..to] is in.
pub spec fn Grid.own_places(self, row: [T], from: Int, to: Int) -> [Int] {
  @places(row[from..to], @ruler.column_of(row, from))
}

// Filler that has a width, and that the row can be split on both sides of, so it carries nothing.
pub spec fn Grid.is_spare(self, row: [T], index: Int) -> Bool {
  row[index] == @filler
    and @ruler.width(row[index]) > 0
    and @ruler.can_split(row, index)
    and @ruler.can_split(row, index + 1)
}

// Where the item at this index goes, if those from the index `from` on can't start before the
// column `free`. That's its own column, or else the first one after the item before it. Spare
// filler is never in the way.
pub spec fn Grid.pushed_column(self, row: [T], from: Int, index: Int, free: Int) -> Int {
  opaque
  if not 0 <= from <= index <= row.size { return free }

  own = @ruler.column_of(row, index)
  if index == from { return max(own, free) }

  taken = if @is_spare(row, index - 1) { 0 } else { @ruler.width(row[index - 1]) }
  max(own, @pushed_column(row, from, index - 1, free) + taken)
}

// Where each item of content in row[from..to] goes.
pub spec fn Grid.pushed_places(self, row: [T], from: Int, to: Int, free: Int) -> [Int] {
  opaque
  if not 0 <= from < to <= row.size { return [] }

  earlier = @pushed_places(row, from, to - 1, free)
  if row[to - 1] == @filler { return earlier }
  earlier + [@pushed_column(row, from, to - 1, free)]
}

// The row has lost the range, and what followed it has moved `distance` columns left if it could.
// If there was room for all of it, it moved as one. Columns are counted as they were before that
// move, so an item that got there has its own.
pub spec fn Grid.is_closed_up(self, after: [T], row: [T], taken: Range, distance: Int) -> Bool {
  opaque
  if not 0 <= taken.from <= min(taken.to, after.size) or taken.to > row.size { return false }

  (head, tail) = (row[..taken.from], row[taken.to..])
  free = @ruler.column_of(row, taken.from) + distance
  room = @ruler.column_of(row, taken.to) - free
  after[..taken.from] == head
    and @places(after[taken.from..], free) == @pushed_places(row, taken.to, row.size, free)
    and if room >= 0 { is_spaced(after, head, room, tail, @filler) } else { true }
}

// One row of a paste. The row loses the ranges `lifted` and `covered`, which may overlap, and gets
// the items in place of `covered`. They're meant to start at `column`.
pub spec data Paste<T: Owned + Copy + Equal> {
  lifted: Range,
  covered: Range,
  items: List<T>,
  column: Int,
}

// The paste starts after whatever is kept on its left. That keeps its columns, except that filler
// with no content before the paste closes the gap that was lifted.
pub spec fn Grid.paste_start(self, row: [T], paste: Paste<T>) -> Int {
  opaque
  gap = paste.lifted.before(paste.covered.from)
  between = row[gap.to..paste.covered.from]
  free =
    @ruler.column_of(row, if @has_content(between) { gap.to } else { gap.from }) + @width(between)
  if @has_content(paste.items) { max(paste.column, free) } else { free }
}

// The columns of the content up to the end of the paste. What's left of the paste doesn't move.
pub spec fn Grid.places_through(self, row: [T], paste: Paste<T>) -> [Int] {
  opaque
  gap = paste.lifted.before(paste.covered.from)
  @own_places(row, 0, gap.from)
    + @own_places(row, gap.to, paste.covered.from)
    + @places(paste.items, @paste_start(row, paste))
}

// The columns of the content that's right of the paste. A push goes on across the lifted gap.
pub spec fn Grid.places_after(self, row: [T], paste: Paste<T>) -> [Int] {
  opaque
  end = @paste_start(row, paste) + @width(paste.items)
  gap = paste.lifted.after(paste.covered.to)
  @pushed_places(row, paste.covered.to, gap.from, end)
    + @pushed_places(row, gap.to, row.size, @pushed_column(row, paste.covered.to, gap.from, end))
}

// Every item of content in the new row is in the column that the rules give it.
pub spec fn Grid.is_laid_out(self, after: [T], row: [T], paste: Paste<T>) -> Bool {
  @places(after, 0) == @places_through(row, paste) + @places_after(row, paste)
}

// All the content that wasn't lifted or covered is still in its columns.
pub spec fn Grid.moves_nothing_else(self, after: [T], row: [T], paste: Paste<T>) -> Bool {
  gap = paste.lifted.after(paste.covered.to)
  @places(after, 0)
    == @places_through(row, paste)
      + @own_places(row, paste.covered.to, gap.from)
      + @own_places(row, gap.to, row.size)
}

pub proof fn Grid.places_of_join(self, a: [T], b: [T], start: Int) {
  claim @places(a + b, start) == @places(a, start) + @places(b, start + @width(a))

  if b.size > 0 { @places_of_join(a, b[..b.size - 1], start) }
}

pub proof fn Grid.filler_has_no_places(self, items: [T], start: Int) {
  claim @has_content(items) or @places(items, start).size == 0

  if items.size > 0 { @filler_has_no_places(items[..items.size - 1], start) }
}

pub proof fn Grid.places_of_spaced(self, items: [T], head: [T], gap: Int, tail: [T], start: Int) {
  require @ruler.width(@filler) == 1, is_spaced(items, head, gap, tail, @filler)

  claim @width(items)
    == @width(head) + (if @has_content(tail) { max(gap, 0) } else { 0 }) + @width(tail)
  claim @places(items, start)
    == @places(head, start) + @places(tail, start + @width(head) + max(gap, 0))

  fillers = items[head.size..items.size - tail.size]
  @places_of_join(head + fillers, tail, start)
  @filler_has_no_places(fillers, start + @width(head))
}

// A push can be worked out in two stretches.
pub proof fn Grid.push_splits(self, row: [T], from: Int, middle: Int, to: Int, free: Int) {
  require 0 <= from <= middle <= to <= row.size

  spec next = @pushed_column(row, from, middle, free)

  claim @pushed_column(row, from, to, free) == @pushed_column(row, middle, to, next)
  claim @pushed_places(row, from, to, free)
    == @pushed_places(row, from, middle, free) + @pushed_places(row, middle, to, next)

  if to > middle { @push_splits(row, from, middle, to - 1, free) }
}

// Items move as one if they aren't pushed, or if there's no spare filler among them.
pub proof fn Grid.moves_as_one(self, row: [T], from: Int, to: Int, free: Int) {
  require 0 <= from <= to <= row.size
  require free <= @ruler.column_of(row, from)
    or every index in from..to { not @is_spare(row, index) }

  spec start = max(free, @ruler.column_of(row, from))

  claim @pushed_column(row, from, to, free) == start + @width(row[from..to])
  claim @pushed_places(row, from, to, free) == @places(row[from..to], start)

  if to > from { @moves_as_one(row, from, to - 1, free) }
}

// Nor does spare filler matter after the last content, which is before the index `limit`.
pub proof fn Grid.content_moves_as_one(self, row: [T], from: Int, limit: Int, to: Int, free: Int) {
  require 0 <= from <= limit <= to <= row.size, not @has_content(row[limit..to])
  require every index in from..limit { not @is_spare(row, index) }

  claim @pushed_places(row, from, to, free)
    == @places(row[from..to], max(free, @ruler.column_of(row, from)))

  if to > limit {
    @content_moves_as_one(row, from, limit, to - 1, free)
  } else {
    @moves_as_one(row, from, to, free)
  }
}

// Where a push comes from only matters if it reaches the items, and they have content.
pub proof fn Grid.pushes_alike(self, row: [T], from: Int, free: Int, other: Int) {
  require 0 <= from <= row.size
  require max(free, @ruler.column_of(row, from)) == max(other, @ruler.column_of(row, from))
    or not @has_content(row[from..])

  claim @pushed_places(row, from, row.size, free) == @pushed_places(row, from, row.size, other)

  if @has_content(row[from..]) {
    @push_splits(row, from, from, row.size, free)
    @push_splits(row, from, from, row.size, other)
  }
}

pub proof fn Grid.room_saves_a_push(self, after: [T], row: [T], paste: Paste<T>) {
  spec end = @paste_start(row, paste) + @width(paste.items)
  spec next = paste.covered.to

  require 0 <= paste.lifted.from <= paste.lifted.to <= row.size,
    0 <= paste.covered.from <= next <= row.size
  require @is_laid_out(after, row, paste), next == row.size or end <= @ruler.column_of(row, next)

  claim @moves_nothing_else(after, row, paste)

  gap = paste.lifted.after(next)
  @moves_as_one(row, next, gap.from, end)
  @moves_as_one(row, gap.to, row.size, @pushed_column(row, next, gap.from, end))
}

// The items that a swap puts in a row, and the column that each item of content aims for.
pub spec data Arrival<T: Owned + Copy + Equal> { items: List<T>, aims: List<Int> }

pub spec fn Arrival.followed_by(self, next: Arrival<T>) -> Arrival<T> {
  Arrival { items: @items + next.items, aims: @aims + next.aims }
}

// The items of row[from..to] that a swap takes along, aimed `shift` columns to the right.
pub spec fn Grid.arrival(self, row: [T], from: Int, to: Int, shift: Int) -> Arrival<T> {
  if not 0 <= from <= to <= row.size { return Arrival { items: [], aims: [] } }

  aims = @places(row[from..to], @ruler.column_of(row, from) + shift)
  Arrival { items: @without_spare(row, from, to), aims }
}

pub spec fn Grid.without_spare(self, row: [T], from: Int, to: Int) -> [T] {
  opaque
  if not 0 <= from < to <= row.size { return [] }

  earlier = @without_spare(row, from, to - 1)
  if @is_spare(row, to - 1) { earlier } else { earlier + [row[to - 1]] }
}

pub spec fn shifted(places: [Int], distance: Int) -> [Int] {
  places.map(column => column + distance)
}

pub proof fn Grid.places_shift(self, items: [T], start: Int, distance: Int) {
  claim @places(items, start + distance) == shifted(@places(items, start), distance)
  claim @has_content(items) == (@places(items, start).size > 0)
  claim (@places(items, start + distance) == @places(items, start))
    == (distance == 0 or not @has_content(items))

  if items.size > 0 { @places_shift(items[..items.size - 1], start, distance) }
}

// An arrival grows by a run that has no spare filler, and not by any spare filler after that.
pub proof fn Grid.arrival_grows(self, row: [T], from: Int, middle: Int, to: Int, shift: Int) {
  require 0 <= from <= middle <= to <= row.size
  require every index in middle..to { not @is_spare(row, index) }

  spec run = row[middle..to]
  spec earlier = @arrival(row, from, middle, shift)
  spec whole = @arrival(row, from, to, shift)

  claim whole.items == earlier.items + run
  claim whole.aims == earlier.aims + @places(run, @ruler.column_of(row, middle) + shift)
  claim @width(run) == @ruler.column_of(row, to) - @ruler.column_of(row, middle)
  claim if to < row.size and @is_spare(row, to) { @arrival(row, from, to + 1, shift) == whole }

  if to > middle { @arrival_grows(row, from, middle, to - 1, shift) }
}

pub proof fn Grid.only_filler_is_spare(self, row: [T], from: Int, to: Int) {
  require 0 <= from <= to <= row.size

  spec kept = @without_spare(row, from, to)

  claim padding.content(kept, @filler) == padding.content(row[from..to], @filler)
  claim @has_content(kept) == @has_content(row[from..to])
  claim @width(kept) <= @ruler.column_of(row, to) - @ruler.column_of(row, from)

  if to > from { @only_filler_is_spare(row, from, to - 1) }
}

pub proof fn Grid.filler_is_nowhere(self, items: [T]) {
  claim @has_content(items) or padding.content(items, @filler).size == 0
  claim every start: Int { @has_content(items) or @places(items, start).size == 0 } by {
    @filler_has_no_places(items, start)
  }
}

pub proof fn Grid.places_split(self, row: [T], from: Int, middle: Int, to: Int, shift: Int) {
  require 0 <= from <= middle <= to <= row.size

  spec start = @ruler.column_of(row, from) + shift

  claim @places(row[from..to], start)
    == @places(row[from..middle], start)
      + @places(row[middle..to], @ruler.column_of(row, middle) + shift)

  // The range is its two parts joined.
  @places_of_join(row[from..middle], row[middle..to], start)
}
