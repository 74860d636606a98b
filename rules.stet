// The definitions that the editor's claims use. They work out a selection for themselves, and
// mustn't call the code that does, or one slip would change both.

part of editor

// The items of a row that the policy selects from the columns left..right.
spec fn Editor.selection(self, row: [T], left: Int, right: Int) -> Range {
  @ruler.selection(row, left, right, @straddle)
}

// The block has the area's size, and a strip for each of the area's rows that exists.
pub spec fn has_shape<T: Owned + Copy + Equal>(
  block: Block<T>,
  area: Rect,
  row_count: Int,
) -> Bool {
  block.width == area.width
    and block.height == area.height
    and block.strips.size == max(0, min(area.height, row_count - area.top))
}

// The block holds exactly what the policy selects in each row of the area.
pub spec fn Editor.is_copy(self, block: Block<T>, rows: [List<T>], area: Rect) -> Bool {
  has_shape(block, area, rows.size)
    and every down, strip in block.strips { @is_row_copy(strip, rows[area.top + down], area) }
}

spec fn Editor.is_row_copy(self, strip: Strip<T>, row: [T], area: Rect) -> Bool {
  @is_strip_of(strip, row, @selection(row, area.left, area.left + area.width), area.left)
}

// The strip is these items of the row, where they were, in a block whose left edge is at `left`.
spec fn Editor.is_strip_of(self, strip: Strip<T>, row: [T], range: Range, left: Int) -> Bool {
  offset = if range.from < range.to { @ruler.column_of(row, range.from) - left } else { 0 }
  strip.items == row[range.from..range.to] and strip.offset == offset
}

// A row of the area has lost just its selected items. Any other row is as it was.
pub spec fn Editor.is_cleared(
  self,
  after: [T],
  rows: [List<T>],
  index: RowIndex,
  area: Rect,
) -> Bool {
  row = row_at(rows, index)
  if not area.top <= index < min(area.top + area.height, rows.size) { return after == row }

  taken = @selection(row, area.left, area.left + area.width)
  is_padded(after, row[..taken.from] + row[taken.to..], @filler)
}

// In a row of the area, what's before the selected items is as it was. Each item of content after
// them has moved `distance` columns left, or else is in the first free column. If there's room, as
// there always is for a distance of 0, they've moved as one, with all their filler.
pub spec fn Editor.is_closed_up(
  self,
  after: [T],
  rows: [List<T>],
  index: RowIndex,
  area: Rect,
  distance: Int,
) -> Bool {
  if not area.top <= index < min(area.top + area.height, rows.size) { return true }

  row = rows[index]
  taken = @selection(row, area.left, area.left + area.width)
  @grid().is_closed_up(after, row, taken, distance)
}

// A row beside the block has all of its items, and the block's content. Any other row is as it was.
pub spec fn Editor.is_inserted(
  self,
  after: [T],
  rows: [List<T>],
  index: RowIndex,
  at: Position,
  block: Block<T>,
) -> Bool {
  row = row_at(rows, index)
  if not at.row <= index < at.row + block.height { return after == row }

  split = @ruler.insertion_index(row, at.column, @straddle)
  is_padded(after, row[..split] + @pasted(block, index - at.row) + row[split..], @filler)
}

// A row under the block has its content in place of the covered items. Any other row is as it was.
pub spec fn Editor.is_overwritten(
  self,
  after: [T],
  rows: [List<T>],
  index: RowIndex,
  at: Position,
  block: Block<T>,
) -> Bool {
  row = row_at(rows, index)
  if not at.row <= index < at.row + block.height { return after == row }

  covered = @covered(row, at.column, block, index - at.row)
  is_padded(
    after,
    row[..covered.from] + @pasted(block, index - at.row) + row[covered.to..],
    @filler,
  )
}

// In a row under the block, each item of content is in its proper column.
pub spec fn Editor.is_placed(
  self,
  after: [T],
  rows: [List<T>],
  index: RowIndex,
  at: Position,
  block: Block<T>,
) -> Bool {
  if not at.row <= index < at.row + block.height { return true }
  @has_landed(after, row_at(rows, index), at.column, block, index - at.row, none)
}

// The same for a slide. A row that the block only leaves is as it would be after an erase.
pub spec fn Editor.is_placed_by_slide(
  self,
  after: [T],
  rows: [List<T>],
  index: RowIndex,
  area: Rect,
  to: Position,
  block: Block<T>,
) -> Bool {
  if to.row == area.top and to.column == area.left { return true }
  if not to.row <= index < to.row + area.height {
    return @is_closed_up(after, rows, index, area, 0)
  }

  row = row_at(rows, index)
  lifted: Range? = if area.top <= index < area.top + area.height {
    @lifted(row, index, area)
  } else {
    none
  }

  @has_landed(after, row, to.column, block, index - to.row, lifted)
}

// The content's columns follow the rules of a push, and under include nothing is pushed.
spec fn Editor.has_landed(
  self,
  after: [T],
  row: [T],
  left: Int,
  block: Block<T>,
  down: Int,
  lifted: Range?,
) -> Bool {
  opaque
  grid = @grid()
  paste = @paste(row, left, block, down, lifted)
  grid.is_laid_out(after, row, paste)
    and (@straddle is :exclude or grid.moves_nothing_else(after, row, paste))
}

spec fn Editor.paste(
  self,
  row: [T],
  left: Int,
  block: Block<T>,
  down: Int,
  lifted: Range?,
) -> Paste<T> {
  covered = @covered(row, left, block, down)
  Paste {
    lifted: lifted else Range { from: covered.from, to: covered.from },
    covered,
    items: @trimmed(block, down),
    column: max(left + @reach(block, down).from, 0),
  }
}

// `removed` holds exactly what the block covers in each row.
pub spec fn Editor.is_under(
  self,
  removed: Block<T>,
  rows: [List<T>],
  at: Position,
  block: Block<T>,
) -> Bool {
  has_shape(removed, area_of(block, at), rows.size) and every down, strip in removed.strips {
    @is_row_under(strip, rows[at.row + down], at.column, block, down)
  }
}

spec fn Editor.is_row_under(
  self,
  strip: Strip<T>,
  row: [T],
  left: Int,
  block: Block<T>,
  down: Int,
) -> Bool {
  @is_strip_of(strip, row, @covered(row, left, block, down), left)
}

// All that a slide does to the rows, and what it removes. `block` is the copy of the area.
pub spec fn Editor.has_slid(
  self,
  after: [List<T>],
  removed: Block<T>,
  rows: [List<T>],
  area: Rect,
  to: Position,
  block: Block<T>,
) -> Bool {
  @is_landed_on(removed, rows, area, to, block) and every index: RowIndex {
    @is_slid(row_at(after, index), rows, index, area, to, block)
      and @is_placed_by_slide(row_at(after, index), rows, index, area, to, block)
  }
}

// A row where the block lands has its content, and has lost just the items that slid away and those
// that were covered. `block` is the copy of the area.
pub spec fn Editor.is_slid(
  self,
  after: [T],
  rows: [List<T>],
  index: RowIndex,
  area: Rect,
  to: Position,
  block: Block<T>,
) -> Bool {
  row = row_at(rows, index)
  if to.row == area.top and to.column == area.left { return after == row }
  if not to.row <= index < to.row + area.height { return @is_cleared(after, rows, index, area) }

  covered = @covered(row, to.column, block, index - to.row)
  lifted = @lifted(row, index, area)
  head = without(row, 0, covered.from, lifted)
  tail = without(row, covered.to, row.size, lifted)
  is_padded(after, head + @pasted(block, index - to.row) + tail, @filler)
}

// `removed` holds what the block covers in each row, apart from the items that slid away.
pub spec fn Editor.is_landed_on(
  self,
  removed: Block<T>,
  rows: [List<T>],
  area: Rect,
  to: Position,
  block: Block<T>,
) -> Bool {
  has_shape(removed, Rect { ..area, top: to.row }, rows.size)
    and every down, strip in removed.strips {
      @is_row_landed_on(strip, rows[to.row + down], area, to, block, down)
    }
}

spec fn Editor.is_row_landed_on(
  self,
  strip: Strip<T>,
  row: [T],
  area: Rect,
  to: Position,
  block: Block<T>,
  down: Int,
) -> Bool {
  if to.row == area.top and to.column == area.left { return strip.items.size == 0 }

  covered = @covered(row, to.column, block, down)
  is_padded(
    strip.items,
    without(row, covered.from, covered.to, @lifted(row, to.row + down, area)),
    @filler,
  )
}

// The items that slide away from the row at this index.
spec fn Editor.lifted(self, row: [T], index: Int, area: Rect) -> Range {
  if not area.top <= index < area.top + area.height { return Range { from: 0, to: 0 } }
  @selection(row, area.left, area.left + area.width)
}

spec fn area_of<T: Owned + Copy + Equal>(block: Block<T>, at: Position) -> Rect {
  Rect { top: at.row, left: at.column, height: block.height, width: block.width }
}

// The content of one row of a block.
pub spec fn Editor.pasted(self, block: Block<T>, down: Int) -> [T] {
  strip = block.strips.get(down) else return []
  padding.content(strip.items, @filler)
}

// The items that the policy selects under one row of a block, and under whatever hangs over it.
// Content that would start left of column 0 starts there.
spec fn Editor.covered(self, row: [T], left: Int, block: Block<T>, down: Int) -> Range {
  reach = @reach(block, down)
  start = max(left + reach.from, 0)
  @selection(row, min(left, start), max(left + block.width, start + reach.to - reach.from))
}

// The columns that one row's content takes up, counted from the block's left edge.
spec fn Editor.reach(self, block: Block<T>, down: Int) -> ColumnRange {
  opaque
  blank = ColumnRange { from: 0, to: 0 }
  strip = block.strips.get(down) else return blank
  range = @content_range(strip.items) else return blank
  ColumnRange {
    from: strip.offset + @ruler.column_of(strip.items, range.from),
    to: strip.offset + @ruler.column_of(strip.items, range.to),
  }
}

// The content of one row of a block, with its spacing.
spec fn Editor.trimmed(self, block: Block<T>, down: Int) -> [T] {
  opaque
  strip = block.strips.get(down) else return []
  range = @content_range(strip.items) else return []
  strip.items[range.from..range.to]
}

// From the first content, or the filler that carries it, to the last.
spec fn Editor.content_range(self, items: [T]) -> Range? {
  first = try items.find_where(item => item != @filler)
  last = try items.find_last_where(item => item != @filler)
  is_on_filler = first > 0 and @ruler.width(items[first]) == 0
  Range { from: if is_on_filler { first - 1 } else { first }, to: last + 1 }
}

// What an operation wrote is what its inverse would remove.
pub spec fn Editor.wrote_no_loose_filler(self, rows: [List<T>], inverse: Edit<T>) -> Bool {
  every index, splice in inverse.splices {
    row = row_at(rows, index)
    splice.fits(row) and layout.has_no_loose_filler(splice.removed, row[splice.end()..], @filler)
  }
}

spec fn Editor.plans_no_loose_filler(
  self,
  rows: [List<T>],
  splices: Map<RowIndex, Splice<T>>,
) -> Bool {
  every index, splice in splices {
    row = row_at(rows, index)
    splice.fits(row) and layout.has_no_loose_filler(splice.inserted, row[splice.end()..], @filler)
  }
}

pub spec fn count_in_rows(rows: [List<Int>], item: Int) -> Int {
  rows.sum(row => row.count_of(item))
}

pub spec fn count_in_block(block: Block<Int>, item: Int) -> Int {
  block.strips.sum(strip => strip.items.count_of(item))
}
